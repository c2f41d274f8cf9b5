// How far the packing had got when the last of a day's stretches ended.
import ../share/pace { Pace }
import ../share/times { ClockMinute, EpochMinute }
import ./day { Day, Stretch }
import ./forecast_spec {
  end_of, gap_of, is_finish, kits_to_follow, origin_of, origin_on_record, second_at,
}
import ./pause { Pause }
import ./raises
import ./stage { Stage, finishes_at, is_under_way, stays_under_way }

// It's worked out once, and then serves for each line that might carry on from there.
pub type Progress { pub readonly saved: Day, stage: Stage, stop: Pause }
  claim is_stage(@stage, @saved, @saved.stretches) and @stop.gap() == gap_of(@saved)

pub fn of(saved: Day) -> Progress {
  claim identical(result.saved, saved)

  stop = pause.of(saved)
  var stage: Stage = if saved.tally is none {
    :not_yet_run(saved.counted_or_started())
  } else {
    origin = raises.origin(saved, stop)
    Stage.with_left(origin.kits, origin.second)
  }

  for at in 0..saved.stretches.size {
    invariant is_stage(stage, saved, saved.stretches[..at])

    stage = after_stretch(stage, saved, at, stop)
  }

  Progress { saved, stage, stop }
}

// The minute by which every kit is done, if the line carries on at this pace and with this work.
pub fn Progress.finish(self, line_pace: Pace, work: Int) -> EpochMinute {
  claim is_finish(Int(result), @saved, work, line_pace)

  spec from = origin_of(@saved, @saved.stretches, work)
  spec kits = kits_to_follow(@saved)
  running = once_running(@stage, work, @saved.details.kits, @stop)
  prove is_under_way(running, from, kits, @saved.stretches, @stop.gap())
  minute = match running {
    :packing(left) => left.finish(line_pace, @stop)
    :done(finish) => finish
    :not_yet_run(_) => never
  }

  proof finishes_at(Int(minute), running, from, kits, @saved.stretches, line_pace, @stop.gap())
  minute
}

// The whole kits that are taken to be done by a minute on the day's clock.
pub data Reckoned { packed: Int, minute: ClockMinute }

// As of when the stretches ended. It's none unless that was after the count, or else the start.
pub fn Progress.reckoned(self) -> Reckoned? {
  until = (try @saved.stretches.last()).until
  if until.begins() <= @saved.counted_or_started() { return none }

  // A stage that's dated later is waiting for the first kit.
  packed = match @stage {
    :packing(left) if left.second <= until.begins() => @saved.details.kits - left.whole_kits()
    :done(minute) if minute <= until => Int(@saved.details.kits)
    else => 0
  }

  Reckoned { packed, minute: @saved.details.on_the_clock(until) }
}

// Goes through the day's stretch at this position.
fn after_stretch(take stage: Stage, saved: Day, at: Size, stop: Pause) -> Stage {
  proved require at < saved.stretches.size and is_stage(stage, saved, saved.stretches[..at])
  proved require stop.gap() == gap_of(saved)
  claim is_stage(result, saved, saved.stretches[..at + 1])

  stretch = saved.stretches[at]
  until = stretch.until.begins()
  if stage is :not_yet_run(second) and (stretch.pace is none or until <= stop.resumes(second)) {
    return :not_yet_run(max(second, until))
  }

  spec from = origin_of(saved, saved.stretches[..at], stretch.work)
  running = once_running(stage, stretch.work, saved.details.kits, stop)
  prove is_under_way(running, from, kits_to_follow(saved), saved.stretches[..at], stop.gap())
  spec before = running
  next = running.through(stretch, stop)
  proof stays_under_way(
    before,
    next,
    from,
    kits_to_follow(saved),
    saved.stretches[..at + 1],
    stop.gap(),
  )
  prove origin_on_record(saved, saved.stretches[..at + 1]) == from
  next
}

// The first kit has to pass through every step. The line is then full, so only its pace matters.
fn once_running(take stage: Stage, work: Int, kits: Int, stop: Pause) -> Stage {
  require work >= 0

  if stage is :not_yet_run(second) {
    Stage.with_left(kits - 1, stop.resumes(second).plus(work))
  } else {
    stage
  }
}

// ## Proof

// Whether this is where the day stands once these stretches have ended.
spec fn is_stage(stage: Stage, saved: Day, stretches: [Stretch]) -> Bool {
  match origin_on_record(saved, stretches) {
    some(from) => is_under_way(stage, from, kits_to_follow(saved), stretches, gap_of(saved))
    none => stage is :not_yet_run(second)
      and Int(second) == end_of(second_at(saved.details.starts, saved), stretches)
  }
}
