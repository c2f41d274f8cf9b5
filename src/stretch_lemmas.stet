// Lemmas about the kits that are left as one stretch follows another. They're only steps toward the
// claims in other files, such as forecast_promises.stet. None of this file is built.
import ../share/pace { Pace }
import ./day { Day, Raise, Stretch }
import ./forecast_spec {
  Fraction, Gap, Mark, after_raises, are_on_record, end_of, gap_of, is_finish, is_last_minute,
  kits_to_follow, left_at, less_packed, origin_of, second_at,
}

// Whether this is the first whole minute by which what was left at `second` is packed, at one pace.
pub spec fn runs_out(minute: Int, left: Fraction, second: Int, going: Pace, gap: Gap) -> Bool {
  seconds = gap.seconds_outside(second, minute * 60)
  before = gap.seconds_outside(second, minute * 60 - 60)
  (seconds > 0 and less_packed(left, seconds, going).parts <= 0)
    and (before == 0 or less_packed(left, before, going).parts > 0)
}

pub proof fn runs_out_after(
  seconds: Int,
  minute: Int,
  left: Fraction,
  second: Int,
  going: Pace,
  gap: Gap,
) {
  spec work = left.parts * going.seconds
  spec hands = left.per_kit * going.volunteers

  require left.parts > 0 and left.per_kit > 0 and (seconds - 1) * hands < work <= seconds * hands
  require gap.seconds_outside(second, minute * 60 - 60)
    < max(seconds, 1)
    <= gap.seconds_outside(second, minute * 60)

  claim runs_out(minute, left, second, going, gap)
}

// Until the minute in which the kits run out, some are left.
pub proof fn lasts_until(
  until: Int,
  minute: Int,
  left: Fraction,
  second: Int,
  going: Pace,
  gap: Gap,
) {
  spec seconds = gap.seconds_outside(second, until)
  claim if left.parts > 0
      and left.per_kit > 0
      and seconds > 0
      and until <= minute * 60 - 60
      and runs_out(minute, left, second, going, gap) {
    less_packed(left, seconds, going).parts > 0 and less_packed(left, seconds, going).per_kit > 0
  }

  prove if until <= minute * 60 - 60 { seconds <= gap.seconds_outside(second, minute * 60 - 60) }
}

// The finish follows from just what's left when the stretches end.
pub proof fn finishes_after(
  minute: Int,
  from: Int,
  kits: Int,
  stretches: [Stretch],
  going: Pace,
  gap: Gap,
) {
  spec second = end_of(from, stretches)
  spec left = left_at(second, from, kits, stretches, none, gap)
  claim if left.parts > 0 and runs_out(minute, left, second, going, gap) {
    is_last_minute(minute, from, kits, stretches, going, gap)
  }
}

// Until a stretch ends, it makes no difference how the line goes after it.
pub proof fn same_until_end(
  second: Int,
  from: Int,
  kits: Int,
  stretches: [Stretch],
  latest: Pace?,
  gap: Gap,
) {
  claim if stretches.last() is some(last) and second <= end_of(from, stretches) {
    left_at(second, from, kits, stretches, latest, gap)
      == left_at(second, from, kits, stretches[..stretches.size - 1], last.pace, gap)
  }
}

// Once the first `count` stretches have ended, nothing after them changes what was left before.
pub proof fn same_once_ended(
  second: Int,
  from: Int,
  kits: Int,
  stretches: [Stretch],
  latest: Pace?,
  count: Int,
  gap: Gap,
) {
  require 0 <= count <= stretches.size and second <= end_of(from, stretches[..count])
  claim second <= end_of(from, stretches)
  claim left_at(second, from, kits, stretches, latest, gap)
    == left_at(second, from, kits, stretches[..count], none, gap)

  if count < stretches.size {
    spec earlier = stretches[..stretches.size - 1]
    same_once_ended(second, from, kits, earlier, stretches[stretches.size - 1].pace, count, gap)
    same_until_end(second, from, kits, stretches, latest, gap)
  }
}

// Carrying on at a faster pace never makes the finish later.
pub proof fn faster_is_no_later(a: Int, b: Int, saved: Day, work: Int, fast: Pace, slow: Pace) {
  claim if is_finish(a, saved, work, fast)
      and is_finish(b, saved, work, slow)
      and fast.seconds * slow.volunteers <= slow.seconds * fast.volunteers {
    a <= b
  }

  spec from = origin_of(saved, saved.stretches, work)
  packs_no_less(b * 60, from, kits_to_follow(saved), saved.stretches, fast, slow, gap_of(saved))
  stays_packed(
    b * 60,
    a * 60 - 60,
    from,
    kits_to_follow(saved),
    saved.stretches,
    fast,
    gap_of(saved),
  )
}

proof fn packs_no_less(
  second: Int,
  from: Int,
  kits: Int,
  stretches: [Stretch],
  fast: Pace,
  slow: Pace,
  gap: Gap,
) {
  claim if fast.seconds * slow.volunteers <= slow.seconds * fast.volunteers
      and left_at(second, from, kits, stretches, slow, gap).parts <= 0 {
    left_at(second, from, kits, stretches, fast, gap).parts <= 0
  }

  spec left = left_at(second, from, kits, stretches, none, gap)
  clears_as_much(
    left.parts,
    left.per_kit * gap.seconds_outside(end_of(from, stretches), second),
    fast,
    slow,
  )
}

proof fn clears_as_much(parts: Int, effort: Int, fast: Pace, slow: Pace) {
  claim if effort >= 0
      and fast.seconds * slow.volunteers <= slow.seconds * fast.volunteers
      and parts * slow.seconds <= effort * slow.volunteers {
    parts * fast.seconds <= effort * fast.volunteers
  }
}

pub proof fn stays_packed(
  second: Int,
  later: Int,
  from: Int,
  kits: Int,
  stretches: [Stretch],
  latest: Pace?,
  gap: Gap,
) {
  claim if second <= later and left_at(second, from, kits, stretches, latest, gap).parts <= 0 {
    left_at(later, from, kits, stretches, latest, gap).parts <= 0
  }

  spec end = end_of(from, stretches)
  if stretches.last() is some(last) {
    stays_packed(
      min(second, end),
      min(later, end),
      from,
      kits,
      stretches[..stretches.size - 1],
      last.pace,
      gap,
    )
  }
}

// ## Raises

// Stretches that come after the last raise make no difference to where the forecast goes on from.
pub proof fn same_raises(
  counted: Mark,
  raises: [Raise],
  kits: Int,
  stretches: [Stretch],
  count: Int,
  gap: Gap,
) {
  require 0 <= count <= stretches.size and are_on_record(raises, stretches[..count])
  claim after_raises(counted, raises, kits, stretches, gap)
    == after_raises(counted, raises, kits, stretches[..count], gap)

  if raises.last() is some(last) {
    spec earlier = after_raises(counted, raises[..raises.size - 1], kits, stretches, gap)
    same_raises(counted, raises[..raises.size - 1], kits, stretches, count, gap)
    same_once_ended(
      Int(last.minute) * 60,
      earlier.second,
      earlier.left,
      stretches,
      none,
      count,
      gap,
    )
  }
}

// At a raise's minute, the kits that it added are left, unless the forecast goes on from later.
pub proof fn keeps_added_kits(
  counted: Mark,
  raises: [Raise],
  at: Size,
  kits: Int,
  stretches: [Stretch],
  gap: Gap,
) {
  require are_on_record(raises, stretches) and at < raises.size and raises[at].kits_before < kits

  spec mark = after_raises(counted, raises, kits, stretches, gap)
  spec second = Int(raises[at].minute) * 60
  spec left = left_at(second, mark.second, mark.left, stretches, none, gap)
  claim second < mark.second
    or (left.parts > 0 and left.parts >= (kits - raises[at].kits_before) * left.per_kit)

  if at < raises.size - 1 {
    keeps_added_kits(counted, raises[..raises.size - 1], at, kits, stretches, gap)
  }
}

// ## A line that has never changed

// It takes at least its pace for each kit, even the first.
pub proof fn takes_its_time(minute: Int, saved: Day, work: Int, going: Pace) {
  require saved.stretches.is_empty()
    and going.seconds <= work
    and is_finish(minute, saved, work, going)

  spec since = second_at(saved.tally?.at else saved.details.starts, saved)
  claim saved.kits_left() * going.seconds <= (minute * 60 - since) * going.volunteers

  spec from = origin_of(saved, saved.stretches, work)
  spec seconds = gap_of(saved).seconds_outside(from, minute * 60)
  prove 0 <= seconds <= minute * 60 - from
  prove kits_to_follow(saved) * going.seconds <= seconds * going.volunteers
  prove kits_to_follow(saved) * going.seconds <= (minute * 60 - from) * going.volunteers
}

// A table that's no slower than the line can do its work in the time that the line takes.
pub proof fn keeps_up(line_pace: Pace, work: Int, volunteers: Int, kits: Int, seconds: Int) {
  require kits >= 0 and volunteers >= 0
  require work * line_pace.volunteers <= line_pace.seconds * volunteers
  require kits * line_pace.seconds <= seconds * line_pace.volunteers
  claim kits * work <= seconds * volunteers
}
