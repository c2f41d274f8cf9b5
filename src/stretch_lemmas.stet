// Lemmas about the kits that are left as one stretch follows another. None of this file is built.
import ../share/pace { Pace }
import ./day { Day, Stretch, has_begun }
import ./forecast { pace_of }
import ./forecast_spec {
  Fraction, Gap, end_of, gap_of, going_from, is_finish, is_last_minute, kits_to_follow, left_at,
  less_packed, reckoned_left, second_at,
}

// Whether this is the first whole minute by which what was left at `second` is packed, at one pace.
pub spec fn runs_out(minute: Int, left: Fraction, second: Int, going: Pace, gap: Gap) -> Bool {
  seconds = gap.seconds_outside(second, minute * 60)
  before = gap.seconds_outside(second, minute * 60 - 60)
  (seconds > 0 and less_packed(left, seconds, going).parts <= 0)
    and (before == 0 or less_packed(left, before, going).parts > 0)
}

pub proof fn runs_out_after(
  seconds: Int,
  minute: Int,
  left: Fraction,
  second: Int,
  going: Pace,
  gap: Gap,
) {
  spec work = left.parts * going.seconds
  spec hands = left.per_kit * going.volunteers

  require left.parts > 0 and left.per_kit > 0 and (seconds - 1) * hands < work <= seconds * hands
  require gap.seconds_outside(second, minute * 60 - 60)
    < max(seconds, 1)
    <= gap.seconds_outside(second, minute * 60)

  claim runs_out(minute, left, second, going, gap)
}

// Until the minute in which the kits run out, some are left.
pub proof fn lasts_until(
  until: Int,
  minute: Int,
  left: Fraction,
  second: Int,
  going: Pace,
  gap: Gap,
) {
  spec seconds = gap.seconds_outside(second, until)
  claim if left.parts > 0
      and left.per_kit > 0
      and seconds > 0
      and until <= minute * 60 - 60
      and runs_out(minute, left, second, going, gap) {
    less_packed(left, seconds, going).parts > 0 and less_packed(left, seconds, going).per_kit > 0
  }

  prove if until <= minute * 60 - 60 { seconds <= gap.seconds_outside(second, minute * 60 - 60) }
}

// The finish follows from just what's left when the stretches end.
pub proof fn finishes_after(
  minute: Int,
  from: Int,
  kits: Int,
  stretches: [Stretch],
  going: Pace,
  gap: Gap,
) {
  spec second = end_of(from, stretches)
  spec left = left_at(second, from, kits, stretches, none, gap)
  claim if left.parts > 0 and runs_out(minute, left, second, going, gap) {
    is_last_minute(minute, from, kits, stretches, going, gap)
  }
}

// Until a stretch ends, it makes no difference how the line goes after it.
pub proof fn same_until_end(
  second: Int,
  from: Int,
  kits: Int,
  stretches: [Stretch],
  latest: Pace?,
  gap: Gap,
) {
  claim if stretches.last() is some(last) and second <= end_of(from, stretches) {
    left_at(second, from, kits, stretches, latest, gap)
      == left_at(second, from, kits, stretches[..stretches.size - 1], last.pace, gap)
  }
}

// A line that has never changed takes at least its pace for each kit, even the first.
pub proof fn takes_its_time(minute: Int, saved: Day, work: Int, going: Pace) {
  require saved.stretches.is_empty()
    and going.seconds <= work
    and is_finish(minute, saved, work, going)

  spec since = second_at(saved.tally?.at else saved.details.starts, saved)
  claim saved.kits_left() * going.seconds <= (minute * 60 - since) * going.volunteers

  spec from = going_from(saved, saved.stretches, work)
  spec seconds = gap_of(saved).seconds_outside(from, minute * 60)
  prove 0 <= seconds <= minute * 60 - from
  prove kits_to_follow(saved) * going.seconds <= seconds * going.volunteers
  prove kits_to_follow(saved) * going.seconds <= (minute * 60 - from) * going.volunteers
}

// Whatever work and pace the line is given now, as many kits are left at each second until this
// minute began.
pub proof fn no_change_rewrites_the_past(
  saved: Day,
  now: Moment,
  second: Int,
  work: Int,
  latest: Pace?,
) {
  require saved.details.zone is not none and has_begun(saved.details.date, now)
  require second <= now.seconds().floor_div(60) * 60

  spec old_work = saved.tables.sum(table => table.work())

  require old_work > 0 and work > 0  // A line always has a step.

  claim reckoned_left(second, saved.as_of(now), work, latest)
    == reckoned_left(second, saved, old_work, pace_of(saved.tables))

  spec stretches = saved.as_of(now).stretches
  spec from = going_from(saved, stretches, work)
  same_until_end(second, from, kits_to_follow(saved), stretches, latest, gap_of(saved))
  same_until_end(
    second,
    from,
    kits_to_follow(saved),
    stretches,
    pace_of(saved.tables),
    gap_of(saved),
  )
}

// Two forecasts that are right for the same line have the same finish.
pub proof fn has_one_finish(a: Int, b: Int, saved: Day, work: Int, going: Pace) {
  require is_finish(a, saved, work, going) and is_finish(b, saved, work, going)
  claim a == b

  spec from = going_from(saved, saved.stretches, work)
  stays_packed(
    min(a, b) * 60,
    max(a, b) * 60 - 60,
    from,
    kits_to_follow(saved),
    saved.stretches,
    going,
    gap_of(saved),
  )
}

// Carrying on at a faster pace never makes the finish later.
pub proof fn faster_is_no_later(a: Int, b: Int, saved: Day, work: Int, fast: Pace, slow: Pace) {
  claim if is_finish(a, saved, work, fast)
      and is_finish(b, saved, work, slow)
      and fast.seconds * slow.volunteers <= slow.seconds * fast.volunteers {
    a <= b
  }

  spec from = going_from(saved, saved.stretches, work)
  packs_no_less(b * 60, from, kits_to_follow(saved), saved.stretches, fast, slow, gap_of(saved))
  stays_packed(
    b * 60,
    a * 60 - 60,
    from,
    kits_to_follow(saved),
    saved.stretches,
    fast,
    gap_of(saved),
  )
}

proof fn packs_no_less(
  second: Int,
  from: Int,
  kits: Int,
  stretches: [Stretch],
  fast: Pace,
  slow: Pace,
  gap: Gap,
) {
  claim if fast.seconds * slow.volunteers <= slow.seconds * fast.volunteers
      and left_at(second, from, kits, stretches, slow, gap).parts <= 0 {
    left_at(second, from, kits, stretches, fast, gap).parts <= 0
  }

  spec left = left_at(second, from, kits, stretches, none, gap)
  clears_as_much(
    left.parts,
    left.per_kit * gap.seconds_outside(end_of(from, stretches), second),
    fast,
    slow,
  )
}

proof fn clears_as_much(parts: Int, effort: Int, fast: Pace, slow: Pace) {
  claim if effort >= 0
      and fast.seconds * slow.volunteers <= slow.seconds * fast.volunteers
      and parts * slow.seconds <= effort * slow.volunteers {
    parts * fast.seconds <= effort * fast.volunteers
  }
}

proof fn stays_packed(
  second: Int,
  later: Int,
  from: Int,
  kits: Int,
  stretches: [Stretch],
  latest: Pace?,
  gap: Gap,
) {
  claim if second <= later and left_at(second, from, kits, stretches, latest, gap).parts <= 0 {
    left_at(later, from, kits, stretches, latest, gap).parts <= 0
  }

  spec end = end_of(from, stretches)
  if stretches.last() is some(last) {
    stays_packed(
      min(second, end),
      min(later, end),
      from,
      kits,
      stretches[..stretches.size - 1],
      last.pace,
      gap,
    )
  }
}
