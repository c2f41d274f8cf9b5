// How figures are put into words.

// Such as "45 s", "3 min 20 s" or "1 h 5 min". Seconds are left out from an hour on.
pub fn length(seconds: Int) -> Text {
  (hours, minutes, rest) = (seconds / 3_600, seconds / 60 % 60, seconds % 60)
  if hours > 0 {
    return if minutes == 0 { "{hours} h" } else { "{hours} h {minutes} min" }
  }

  if minutes == 0 { return "{rest} s" }
  if rest == 0 { "{minutes} min" } else { "{minutes} min {rest} s" }
}

expect [0, 59, 60, 200, 3_600, 3_959].map(length)
  == ["0 s", "59 s", "1 min", "3 min 20 s", "1 h", "1 h 5 min"]
