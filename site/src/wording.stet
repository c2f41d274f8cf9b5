// How figures are put into words.
import locale
import time
import ../../share/pace { Pace }
import ../../share/times { ClockMinute }
import ../../src/day { BreakTimes }
import ../../src/forecast { Forecast }
import ../../src/handover { Handover }
import ../../src/transfers { Transfer }

// Such as "45 s", "3 min 20 s" or "1 h 5 min". Seconds are left out from an hour on.
pub fn length(seconds: Int) -> Text {
  (hours, minutes, rest) = (seconds / 3_600, seconds / 60 % 60, seconds % 60)
  if hours > 0 {
    return if minutes == 0 { "{hours} h" } else { "{hours} h {minutes} min" }
  }

  if minutes == 0 { return "{rest} s" }
  if rest == 0 { "{minutes} min" } else { "{minutes} min {rest} s" }
}

pub fn volunteers(count: Int) -> Text { count.with_noun("volunteer", "volunteers") }

// How the volunteers that we have compare with those that we need.
pub fn surplus(count: Int) -> Text {
  if count == 0 { "just enough" } else if count > 0 { "{count} spare" } else { "{-count} short" }
}

// Such as "America/New York".
pub fn zone(name: Str) -> Text { name.replace("_", " ") }

pub fn pace(load: Pace) -> Text { "{locale.number(load.per_kit(), max_decimals: 1)} s" }

// Such as "2:02 PM", or "12:02 AM, 1 day later".
pub fn clock(minute: ClockMinute) -> Text {
  shown = locale.time(time.TimeOfDay.from_ms_since_midnight(Int(minute) * 60_000))
  days = Int(minute) / (24 * 60)
  if days == 0 { shown } else { "{shown}, {days.with_noun("day", "days")} later" }
}

// Such as "12:00 PM to 12:45 PM".
pub fn span(times: BreakTimes) -> Text {
  "{locale.time(times.begins)} to {locale.time(times.ends)}"
}

// How a finishing time compares with the time to finish by, given the minutes to spare.
pub fn margin(spare: Int) -> Text {
  if spare == 0 { return "Just in time" }
  if spare > 0 { "{length(spare * 60)} to spare" } else { "{length(-spare * 60)} late" }
}

pub fn minutes_saved(now: Forecast, after: Forecast) -> Int {
  Int(now.finish_since_1970 - after.finish_since_1970)
}

pub fn saving(minutes: Int) -> Text {
  if minutes == 0 { return "Same finishing time" }
  if minutes > 0 { "{length(minutes * 60)} sooner" } else { "{length(-minutes * 60)} later" }
}

// What a move is good for, if it speeds up the line but leaves the finish in the same minute.
pub const only_faster = "for a faster pace, though the finishing time stays the same."

pub fn prospect(after: Forecast) -> Text {
  "{pace(after.pace)} a kit, done at {clock(after.finish)}"
}

pub fn transfer(transfer: Transfer) -> Text {
  "{transfer.count} from {transfer.giver} to {transfer.receiver}"
}

pub fn handover(passing: Handover) -> Text {
  "Pass “{passing.step.name}” from {passing.giver} to {passing.receiver}"
}
