// The time that a day loses to its break. Seconds here are counted from 1970.
import time
import ./day { Details }

// It has no length on a day with no break.
pub data Pause { begins: Int, ends: Int } where begins <= ends

pub fn of(details: Details) -> Pause {
  times = details.break_times else return Pause { begins: 0, ends: 0 }
  begins = minute_begins(times.begins, details)

  // A time that the clocks skip moves forward, which may take it past the break's end.
  Pause { begins, ends: max(begins, minute_begins(times.ends, details)) }
}

// A break counts in whole minutes, as any other stop of the line does.
fn minute_begins(clock: time.TimeOfDay, details: Details) -> Int {
  details.moment_of(clock).seconds().floor_div(60) * 60
}

// The first second from this one on that isn't in the break.
pub fn Pause.resumes(self, second: Int) -> Int {
  if @begins <= second < @ends { @ends } else { second }
}

// How many of the seconds between these two aren't in the break.
pub fn Pause.worked(self, from: Int, until: Int) -> Int {
  until - from - max(0, min(until, @ends) - max(from, @begins))
}

// When that many seconds have been worked.
pub fn Pause.after_working(self, from: Int, seconds: Int) -> Int {
  if from + seconds <= @begins or @ends <= from { return from + seconds }
  from + seconds + @ends - max(from, @begins)
}
