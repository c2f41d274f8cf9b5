import messages

with Intl = messages.English {}

test "a length of time uses the units that suit it" {
  expect [0, 59, 60, 200, 3_600, 3_959].map(length)
    == ["0 s", "59 s", "1 min", "3 min 20 s", "1 h", "1 h 5 min"]
}

test "a pace has at most one decimal" {
  expect pace(Pace { seconds: 20, volunteers: 3 }) == "6.7 s"
}

test "a finish after midnight says so" {
  expect clock(24 * 60 - 1).starts_with("11:59") and clock(24 * 60 - 1).ends_with("PM")
  expect clock(24 * 60).ends_with("AM, 1 day later")
}

test "finishing on the minute isn't late" {
  expect [1, 0, -61].map(margin) == ["1 min to spare", "Just in time", "1 h 1 min late"]
}
