// How far the packing had got when the last of a day's stretches ended. Seconds and minutes here
// are counted from 1970, so that a change of the clocks makes no difference to them.
import big { Integer }
import ../share/pace { Pace }
import ./day { Day, Stretch }
import ./forecast_spec {
  Fraction, Gap, Mark, end_of, first_counted, gap_of, going_from, is_finish, is_last_minute,
  kits_to_follow, left_at, less_packed, mark_of, second_at,
}
import ./pause { Pause }
import ./stretch_lemmas {
  finishes_after, lasts_until, runs_out, runs_out_after, same_once_ended, same_until_end,
  stays_packed,
}

// It's worked out once, and then serves for each line that might carry on from there.
pub type Progress { pub readonly saved: Day, stage: Stage, stop: Pause }
  claim is_stage(@stage, @saved, @saved.stretches) and @stop.gap() == gap_of(@saved)

type Stage = not_yet_run(second: Int) | packing(Packing) | done(minute: Int)

// `parts / per_kit` kits are left at this second. That isn't rounded, since a sliver of a kit that
// was left over when the line stopped would put off the finish until it ran again.
data Packing { second: Int, parts: Integer, per_kit: Integer }

pub fn of(saved: Day) -> Progress {
  claim identical(result.saved, saved)

  stop = pause.of(saved)
  var stage: Stage = if saved.tally is none {
    :not_yet_run(since(saved))
  } else {
    counted(saved, stop)
  }

  for at in 0..saved.stretches.size {
    invariant is_stage(stage, saved, saved.stretches[..at])

    stage = stage.after(saved, at, stop)
  }

  Progress { saved, stage, stop }
}

// The minute by which every kit is done, if the line carries on at this pace and with this work.
pub fn Progress.finish(self, line_pace: Pace, work: Int) -> Int {
  claim is_finish(result, @saved, work, line_pace)

  spec from = going_from(@saved, @saved.stretches, work)
  spec kits = kits_to_follow(@saved)
  running = @stage.once_running(work, @saved.details.kits, @stop)
  prove is_under_way(running, from, kits, @saved.stretches, @stop.gap())
  minute = match running {
    :packing(left) => left.finish(line_pace, @stop)
    :done(finish) => finish
    :not_yet_run(_) => never
  }

  proof finishes_at(minute, running, from, kits, @saved.stretches, line_pace, @stop.gap())
  minute
}

// The whole kits that are taken to be done by a minute on the day's clock.
pub data Reckoned { packed: Int, minute: Int }

// As of when the stretches ended. It's none unless that was after the count, or else the start.
pub fn Progress.reckoned(self) -> Reckoned? {
  until = (try @saved.stretches.last()).until
  if until * 60 <= since(@saved) { return none }

  // A stage that's dated later is waiting for the first kit.
  packed = match @stage {
    :packing(left) if left.second <= until * 60 => @saved.details.kits - left.whole_kits()
    :done(minute) if minute <= until => Int(@saved.details.kits)
    else => 0
  }

  Reckoned { packed, minute: @saved.details.on_the_clock(until) }
}

fn since(saved: Day) -> Int {
  saved.details.moment_of(saved.tally?.at else saved.details.starts).seconds()
}

// Where a day that has a count goes on from. That's the last raise by which the line had run out of
// kits and stood still, or else the count.
fn counted(saved: Day, stop: Pause) -> Stage {
  proved require saved.tally is not none and stop.gap() == gap_of(saved)
  claim is_stage(result, saved, saved.stretches[..0])

  var from = since(saved), kits = saved.kits_left()

  // This follows the line from there, through the stretches before `at`, which end at `reached`.
  var stage = with_left(kits, from), at = 0, reached = from
  for index, raise in saved.raises {
    invariant saved.tally is some(tally)
      and mark_of(saved, tally, saved.raises[..index]) == Mark { second: from, left: kits }
    invariant kits >= 0 and has_reached(reached, stage, from, kits, saved, at)

    (second, added) = (raise.minute * 60, saved.details.kits - raise.kits_before)
    if added <= 0 or second < from { continue }
    while reached < second {
      invariant has_reached(reached, stage, from, kits, saved, at)

      spec before = stage
      stage = stage.through(saved.stretches[at], stop)
      reached = max(reached, saved.stretches[at].until * 60)
      at += 1
      proof stays_under_way(before, stage, from, kits, saved.stretches[..at], stop.gap())
    }

    if reached != second { panic("raises are in order, and a stretch ends at each") }
    proof same_once_ended(second, from, kits, saved.stretches, none, at, stop.gap())
    proof none_left_if_done(stage, from, kits, saved.stretches[..at], stop.gap())
    if stage is :packing(left) and left.whole_kits() > added { continue }
    (from, kits) = (second, added)
    stage = with_left(kits, from)
  }

  with_left(kits, from)
}

// Goes through the day's stretch at this position.
fn Stage.after(take self, saved: Day, at: Size, stop: Pause) -> Stage {
  proved require at < saved.stretches.size and is_stage(self, saved, saved.stretches[..at])
  proved require stop.gap() == gap_of(saved)
  claim is_stage(result, saved, saved.stretches[..at + 1])

  stretch = saved.stretches[at]
  until = stretch.until * 60
  if self is :not_yet_run(second) and (stretch.pace is none or until <= stop.resumes(second)) {
    return :not_yet_run(max(second, until))
  }

  spec from = going_from(saved, saved.stretches[..at], stretch.work)
  running = @once_running(stretch.work, saved.details.kits, stop)
  prove is_under_way(running, from, kits_to_follow(saved), saved.stretches[..at], stop.gap())
  spec before = running
  next = running.through(stretch, stop)
  proof stays_under_way(
    before,
    next,
    from,
    kits_to_follow(saved),
    saved.stretches[..at + 1],
    stop.gap(),
  )
  prove first_counted(saved, saved.stretches[..at + 1]) == from
  next
}

fn Stage.through(take self, stretch: Stretch, stop: Pause) -> Stage {
  match self {
    :packing(left) if left.second < stretch.until * 60 =>
      left.go_on(stretch.until * 60, stretch.pace, stop)
    else => self
  }
}

// The first kit has to pass through every step. The line is then full, so only its pace matters.
fn Stage.once_running(take self, work: Int, kits: Int, stop: Pause) -> Stage {
  require work >= 0

  if self is :not_yet_run(second) { with_left(kits - 1, stop.resumes(second) + work) } else { self }
}

fn with_left(kits: Int, second: Int) -> Stage {
  if kits == 0 { return :done(second.ceil_div(60)) }
  :packing(Packing { second, parts: Integer.from_int(kits), per_kit: Integer.from_int(1) })
}

fn Packing.go_on(self, until: Int, line_pace: Pace?, stop: Pause) -> Stage {
  claim if @has_some() and @second < until and until % 60 == 0 {
    follows(result, self, until, line_pace, stop.gap())
  }

  worked = stop.worked(@second, until)
  going = (if worked > 0 { line_pace } else { none })
    else return :packing(Packing { ..self, second: until })
  minute = @finish(going, stop)
  if minute * 60 <= until { return :done(minute) }
  proof lasts_until(until, minute, @fraction(), @second, going, stop.gap())
  packed = @per_kit.mul_int(worked * going.volunteers)
  rest = Packing {
    second: until,
    parts: @parts.mul_int(going.seconds).sub(packed),
    per_kit: @per_kit.mul_int(going.seconds),
  }

  prove rest.fraction() == less_packed(@fraction(), worked, going)
  :packing(rest)
}

fn Packing.whole_kits(self) -> Int {
  claim if @has_some() {
    (result - 1) * @per_kit.value() < @parts.value() <= result * @per_kit.value()
  }

  @parts.div_rounded(@per_kit, :ceiling)?.to_int() else panic("no more are left than were planned")
}

fn Packing.finish(self, line_pace: Pace, stop: Pause) -> Int {
  claim if @has_some() {
    runs_out(result, @fraction(), @second, line_pace, stop.gap())
  }

  (work, hands) = (@parts.mul_int(line_pace.seconds), @per_kit.mul_int(line_pace.volunteers))
  seconds = work.div_rounded(hands, :ceiling)?.to_int() else panic("a day's work has limits")

  // Something is left at `second`, so the finish is after it.
  minute = stop.after_working(@second, max(seconds, 1)).ceil_div(60)
  prove if @has_some() {
    runs_out(minute, @fraction(), @second, line_pace, stop.gap())
  } by {
    runs_out_after(seconds, minute, @fraction(), @second, line_pace, stop.gap())
  }

  minute
}

// ## Proof

// Whether this is where the day stands once these stretches have ended.
spec fn is_stage(stage: Stage, saved: Day, stretches: [Stretch]) -> Bool {
  match first_counted(saved, stretches) {
    some(from) => is_under_way(stage, from, kits_to_follow(saved), stretches, gap_of(saved))
    none => stage is :not_yet_run(second)
      and second == end_of(second_at(saved.details.starts, saved), stretches)
  }
}

spec fn is_under_way(stage: Stage, from: Int, kits: Int, stretches: [Stretch], gap: Gap) -> Bool {
  match stage {
    :not_yet_run(_) => false
    :packing(left) => left.second == end_of(from, stretches)
      and left.fraction() == left_at(left.second, from, kits, stretches, none, gap)
      and left.has_some()
    :done(minute) => if kits == 0 {
      minute == from.ceil_div(60)
    } else {
      minute * 60 <= end_of(from, stretches)
        and is_last_minute(minute, from, kits, stretches, none, gap)
    }
  }
}

spec fn has_reached(second: Int, stage: Stage, from: Int, kits: Int, saved: Day, at: Int) -> Bool {
  0 <= at <= saved.stretches.size
    and second == end_of(from, saved.stretches[..at])
    and is_under_way(stage, from, kits, saved.stretches[..at], gap_of(saved))
}

proof fn none_left_if_done(stage: Stage, from: Int, kits: Int, stretches: [Stretch], gap: Gap) {
  require is_under_way(stage, from, kits, stretches, gap)

  spec end = end_of(from, stretches)
  claim if stage is :done(_) { left_at(end, from, kits, stretches, none, gap).parts <= 0 }

  if stage is :done(minute) {
    stays_packed(minute * 60, end, from, kits, stretches, none, gap)
  }
}

spec fn Packing.has_some(self) -> Bool { @parts.value() > 0 and @per_kit.value() > 0 }

spec fn Packing.fraction(self) -> Fraction {
  Fraction { parts: @parts.value(), per_kit: @per_kit.value() }
}

// Whether this is the stage at `until`, if the line goes on from `left` at this pace.
spec fn follows(next: Stage, left: Packing, until: Int, line_pace: Pace?, gap: Gap) -> Bool {
  seconds = gap.seconds_outside(left.second, until)
  match (next, if seconds > 0 { line_pace } else { none }) {
    (:done(minute), some(going)) =>
      minute * 60 <= until and runs_out(minute, left.fraction(), left.second, going, gap)
    (:packing(rest), some(going)) => rest.second == until
      and rest.has_some()
      and rest.fraction() == less_packed(left.fraction(), seconds, going)
    (:packing(rest), none) => rest.second == until and rest.fraction() == left.fraction()
    else => false
  }
}

proof fn finishes_at(
  minute: Int,
  stage: Stage,
  from: Int,
  kits: Int,
  stretches: [Stretch],
  going: Pace,
  gap: Gap,
) {
  require is_under_way(stage, from, kits, stretches, gap)
  require if stage is :done(finish) { minute == finish }
  require if stage is :packing(left) { runs_out(minute, left.fraction(), left.second, going, gap) }
  claim is_last_minute(minute, from, kits, stretches, going, gap)

  finishes_after(minute, from, kits, stretches, going, gap)
}

proof fn stays_under_way(
  stage: Stage,
  next: Stage,
  from: Int,
  kits: Int,
  stretches: [Stretch],
  gap: Gap,
) {
  require stretches.size > 0

  spec earlier = stretches[..stretches.size - 1]
  spec last = stretches[stretches.size - 1]

  require is_under_way(stage, from, kits, earlier, gap)
  require match stage {
    :packing(left) if left.second < last.until * 60 =>
      follows(next, left, last.until * 60, last.pace, gap)
    else => identical(next, stage)
  }

  claim is_under_way(next, from, kits, stretches, gap)

  same_until_end(end_of(from, stretches), from, kits, stretches, none, gap)
  if next is :done(minute) {
    if last.pace is some(going) { finishes_at(minute, stage, from, kits, earlier, going, gap) }
    same_until_end(minute * 60, from, kits, stretches, none, gap)
    same_until_end(minute * 60 - 60, from, kits, stretches, none, gap)
  }
}
