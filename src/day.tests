import time
import ./line { Step }

// Ann's table has steps 11 and 12, Bo's has 13 and 14, and Cy's has 15.
pub fn sample_day() -> Day {
  Day {
    details: sample_details(),
    tables: [
      staffed(1, "ann", 2, [step(11, 20), step(12, 10)]),
      staffed(2, "bo", 3, [step(13, 15), step(14, 45)]),
      staffed(3, "cy", 4, [step(15, 24)]),
    ],
    next_id: 20,
  }
}

// Scenes start on March 1, 2027, which is five days before this.
pub fn sample_details() -> Details {
  Details {
    title: "Spring kits",
    place: "Eastside gym",
    date: time.Date { year: 2027, month: 3, day: 6 },
    kits: 601,
    starts: clock(9, 0),
    ends: clock(12, 0),
    zone: "UTC",
  }
}

pub fn clock(hour: Int, minute: Int) -> time.TimeOfDay {
  time.TimeOfDay { hour, minute, second: 0, ms: 0 }
}

pub fn with_break(details: Details, begins: time.TimeOfDay, ends: time.TimeOfDay) -> Details {
  Details { ..details, break_times: BreakTimes { begins, ends } }
}

pub fn step(id: Int, seconds: Int) -> Step { Step { id, name: "Step {id}", seconds } }

fn staffed(id: Int, captain: Str, volunteers: Int, steps: List<Step>) -> Table {
  Table { id, name: "Table {id}", captain_id: Text(captain), volunteers, steps }
}

test "a day lasts from midnight in the first time zone to midnight in the last" {
  date = sample_details().date
  expect not has_begun(date, time.parse("2027-03-05T23:59:59+14:00") else never)
  expect has_begun(date, time.parse("2027-03-06T00:00:00+14:00") else never)
  expect not is_over(date, time.parse("2027-03-06T23:59:59-12:00") else never)
  expect is_over(date, time.parse("2027-03-07T00:00:00-12:00") else never)
}

test "with no zone, a time of day comes when it does in the first time zone" {
  (details, at) = (Details { ..sample_details(), zone: none }, clock(9, 30))
  expect not details.has_come(at, time.parse("2027-03-06T09:29:59+14:00") else never)
  expect details.has_come(at, time.parse("2027-03-06T09:30:00+14:00") else never)
}

// Chicago's clocks go forward at 2:00 on March 14, and back at 2:00 on November 7.
test "a time of day comes when the clock in the day's zone shows it" {
  (name, at, comes) = each(
    ("Asia/Kathmandu", clock(9, 30), "2027-03-06T09:30:00+05:45"),
    ("America/Chicago", clock(1, 30), "2027-03-14T01:30:00-06:00"),
    ("America/Chicago", clock(2, 30), "2027-03-14T03:30:00-05:00"),
    ("America/Chicago", clock(9, 30), "2027-03-14T09:30:00-05:00"),
    ("America/Chicago", clock(1, 30), "2027-11-07T01:30:00-05:00"),
  )
  date = time.Date.parse(comes[..10]) else never
  (details, now) =
    (Details { ..sample_details(), date, zone: Text(name) }, time.parse(comes) else never)
  expect details.has_come(at, now) and not details.has_come(at, now - 1s)
}
