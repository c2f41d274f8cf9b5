// The time that a day loses to its break.
import time
import ../share/times { EpochSecond }
import ./day { Day, Details }
import ./forecast_spec { Gap, gap_of }

// It's empty unless it ends after it begins. A time that the clocks skip moves forward, which may
// take a break's beginning past its end.
pub data Pause { begins: EpochSecond, ends: EpochSecond }

pub fn of(saved: Day) -> Pause {
  claim result.gap() == gap_of(saved)

  details = saved.details
  times = details.break_times else return Pause { begins: 0, ends: 0 }
  Pause { begins: minute_begins(times.begins, details), ends: minute_begins(times.ends, details) }
}

pub spec fn Pause.gap(self) -> Gap { Gap { begins: Int(@begins), ends: Int(@ends) } }

// A break counts in whole minutes, as any other stop of the line does.
fn minute_begins(clock: time.TimeOfDay, details: Details) -> EpochSecond {
  details.second_of(clock).rounded_down().begins()
}

// The first second from this one on that isn't in the break.
pub fn Pause.resumes(self, second: EpochSecond) -> EpochSecond {
  if @begins <= second < @ends { @ends } else { second }
}

// How many of the seconds between these two aren't in the break.
pub fn Pause.worked(self, from: EpochSecond, until: EpochSecond) -> Int {
  claim if from <= until { result == @gap().seconds_outside(Int(from), Int(until)) }

  Int(until - from - max(0, min(until, @ends) - max(from, @begins)))
}

// When that many seconds have been worked.
pub fn Pause.after_working(self, from: EpochSecond, seconds: Int) -> EpochSecond {
  unbroken = from.plus(seconds)
  if unbroken <= @begins { return unbroken }
  unbroken + max(0, @ends - max(from, @begins))
}
