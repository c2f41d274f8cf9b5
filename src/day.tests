import time
import ./samples { clock, sample_details }

test "a day lasts from midnight in the first time zone to midnight in the last" {
  date = sample_details().date
  expect not has_begun(date, time.parse("2027-03-05T23:59:59+14:00") else never)
  expect has_begun(date, time.parse("2027-03-06T00:00:00+14:00") else never)
  expect not is_over(date, time.parse("2027-03-06T23:59:59-12:00") else never)
  expect is_over(date, time.parse("2027-03-07T00:00:00-12:00") else never)
}

test "with no zone, a time of day comes when it does in the first time zone" {
  (details, at) = (Details { ..sample_details(), zone: none }, clock(9, 30))
  expect not details.has_come(at, time.parse("2027-03-06T09:29:59+14:00") else never)
  expect details.has_come(at, time.parse("2027-03-06T09:30:00+14:00") else never)
}

// Chicago's clocks go forward at 2:00 on March 14, and back at 2:00 on November 7.
test "a time of day comes when the clock in the day's zone shows it" {
  (name, at, comes) = each(
    ("Asia/Kathmandu", clock(9, 30), "2027-03-06T09:30:00+05:45"),
    ("America/Chicago", clock(1, 30), "2027-03-14T01:30:00-06:00"),
    ("America/Chicago", clock(2, 30), "2027-03-14T03:30:00-05:00"),
    ("America/Chicago", clock(9, 30), "2027-03-14T09:30:00-05:00"),
    ("America/Chicago", clock(1, 30), "2027-11-07T01:30:00-05:00"),
  )
  date = time.Date.parse(comes[..10]) else never
  (details, now) =
    (Details { ..sample_details(), date, zone: Text(name) }, time.parse(comes) else never)
  expect details.has_come(at, now) and not details.has_come(at, now - 1s)
}
