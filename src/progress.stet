// How far the packing had got when the last of a day's stretches ended. Seconds and minutes here
// are counted from 1970, so that a change of the clocks makes no difference to them.
import big { Integer }
import ../share/pace { Pace }
import ./day { Day, Stretch }
import ./forecast_spec {
  Fraction, end_of, first_counted, is_finish, is_last_minute, kits_to_follow, left_at, second_at,
}

// It's worked out once, and then serves for each line that might carry on from there.
pub type Progress { pub readonly saved: Day, stage: Stage }
  claim is_stage(@stage, @saved, @saved.stretches)

type Stage = not_yet_run(second: Int) | packing(Packing) | done(minute: Int)

// `parts / per_kit` kits are left at this second. That isn't rounded, since a sliver of a kit that
// was left over when the line stopped would put off the finish until it ran again.
data Packing { second: Int, parts: Integer, per_kit: Integer }

pub fn of(saved: Day) -> Progress {
  claim identical(result.saved, saved)

  var stage: Stage = if saved.tally is none {
    :not_yet_run(since(saved))
  } else {
    with_left(saved.kits_left(), since(saved))
  }

  for stretch in saved.stretches { stage = stage.after(stretch, saved.details.kits) }
  Progress { saved, stage }
}

// The minute by which every kit is done, if the line carries on at this pace and with this work.
pub fn Progress.finish(self, line_pace: Pace, work: Int) -> Int {
  claim is_finish(result, @saved, work, line_pace)

  match @stage.once_running(work, @saved.details.kits) {
    :packing(left) => left.finish(line_pace)
    :done(minute) => minute
    :not_yet_run(_) => never
  }
}

// The whole kits that are taken to be done by a minute on the day's clock.
pub data Reckoned { packed: Int, minute: Int }

// As of when the stretches ended. It's none unless that was after the count, or else the start.
pub fn Progress.reckoned(self) -> Reckoned? {
  until = (try @saved.stretches.last()).until
  if until * 60 <= since(@saved) { return none }

  // A stage that's dated later is waiting for the first kit.
  packed = match @stage {
    :packing(left) if left.second <= until * 60 => @saved.details.kits - left.whole_kits()
    :done(minute) if minute <= until => Int(@saved.details.kits)
    else => 0
  }

  Reckoned { packed, minute: @saved.details.on_the_clock(until) }
}

fn since(saved: Day) -> Int {
  saved.details.moment_of(saved.tally?.at else saved.details.starts).seconds()
}

fn Stage.after(take self, stretch: Stretch, kits: Int) -> Stage {
  until = stretch.until * 60
  if self is :not_yet_run(second) and (stretch.pace is none or until <= second) {
    return :not_yet_run(max(second, until))
  }

  running = @once_running(stretch.work, kits)
  if running is :packing(left) and left.second < until {
    left.go_on(until, stretch.pace)
  } else {
    running
  }
}

// The first kit has to pass through every step. The line is then full, so only its pace matters.
fn Stage.once_running(take self, work: Int, kits: Int) -> Stage {
  if self is :not_yet_run(second) { with_left(kits - 1, second + work) } else { self }
}

fn with_left(kits: Int, second: Int) -> Stage {
  if kits == 0 { return :done(second.ceil_div(60)) }
  :packing(Packing { second, parts: Integer.from_int(kits), per_kit: Integer.from_int(1) })
}

fn Packing.go_on(self, until: Int, line_pace: Pace?) -> Stage {
  going = line_pace else return :packing(Packing { ..self, second: until })
  minute = @finish(going)
  if minute * 60 <= until { return :done(minute) }
  packed = @per_kit.mul_int((until - @second) * going.volunteers)
  :packing(Packing {
    second: until,
    parts: @parts.mul_int(going.seconds).sub(packed),
    per_kit: @per_kit.mul_int(going.seconds),
  })
}

fn Packing.whole_kits(self) -> Int {
  @parts.div_rounded(@per_kit, :ceiling)?.to_int() else panic("no more are left than were planned")
}

fn Packing.finish(self, line_pace: Pace) -> Int {
  (work, hands) = (@parts.mul_int(line_pace.seconds), @per_kit.mul_int(line_pace.volunteers))
  seconds = work.div_rounded(hands, :ceiling)?.to_int() else panic("a day's work has limits")

  // Something is left at `second`, so the finish is after it.
  (@second + max(seconds, 1)).ceil_div(60)
}

// Whether this is where the day stands once these stretches have ended.
spec fn is_stage(stage: Stage, saved: Day, stretches: [Stretch]) -> Bool {
  kits = kits_to_follow(saved)
  from = first_counted(saved, stretches)
    else return stage is :not_yet_run(second)
      and second == end_of(second_at(saved.details.starts, saved), stretches)
  match stage {
    :not_yet_run(_) => false
    :packing(left) => left.second == end_of(from, stretches)
      and left.fraction() == left_at(left.second, from, kits, stretches, none)
      and left.parts.value() > 0
      and left.per_kit.value() > 0
    :done(minute) => if kits == 0 {
      minute == from.ceil_div(60)
    } else {
      minute * 60 <= end_of(from, stretches) and is_last_minute(minute, from, kits, stretches, none)
    }
  }
}

spec fn Packing.fraction(self) -> Fraction {
  Fraction { parts: @parts.value(), per_kit: @per_kit.value() }
}
