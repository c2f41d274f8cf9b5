import ./day { Tally }
import ./samples { OneToNine, clock, sample_day }

// The loads are 15, 20 and 6 seconds. The first kit takes 114, and 600 more take 12,000.
test "the sample day finishes at 12:21:54, which is rounded up" {
  expect of(sample_day()) == Forecast {
    pace: Pace { seconds: 60, volunteers: 3 },
    slowest_ids: [2],
    finish: 12 * 60 + 22,
    finish_since_1970: EpochMinute(sample_day().details.date.at(clock(12, 22)).seconds() / 60),
  }
}

test "the slowest table is the one with the most work per volunteer, and not the most work" {
  var saved = sample_day()
  saved.tables[2].volunteers = 1
  expect of(saved)?.slowest_ids == [3]
}

test "tables that are tied are all the slowest" {
  var saved = sample_day()
  saved.tables[1].volunteers = 4
  expect of(saved)?.slowest_ids == [1, 2]
}

test "a table with nobody at it stops the line, unless it has no steps" {
  var saved = sample_day()
  saved.tables[1].volunteers = 0
  expect of(saved) is none
  saved.tables[1].steps.clear()
  expect of(saved)?.slowest_ids == [1]
}

test "a single kit takes as long as its steps" {
  var saved = sample_day()
  saved.details.kits = 1
  expect of(saved)?.finish == 9 * 60 + 2
}

// From 10:30, 420 kits at 20 seconds each take exactly 2 hours and 20 minutes.
test "a finish that falls on a minute isn't rounded up, and one just after it is" {
  var saved = sample_day()
  (packed, minute) = each((181, 50), (180, 51))
  saved.tally = Tally { packed, at: clock(10, 30) }
  expect of(saved)?.finish == ClockMinute(12 * 60 + minute)
}

// Kits enter at the line's pace, and each is taken by the volunteer at a table who is free first.
// Time is counted in parts of a second, so that it's exact.
fn acted_out(saved: Day, line_pace: Pace) -> Int {
  parts = line_pace.volunteers
  var free_at = saved.tables.map(table => List.filled(table.volunteers, 0)), done = 0
  for kit in 0..saved.details.kits {
    done = kit * line_pace.seconds
    for at, table in saved.tables {
      free_at[at].sort()
      done = max(done, free_at[at][0]) + table.work() * parts
      free_at[at][0] = done
    }
  }

  done.ceil_div(parts * 60)
}

test "volunteers who act out the day finish when it's predicted" (
  a: OneToNine,
  b: OneToNine,
  c: OneToNine,
  n: OneToNine,
) {
  var saved = sample_day()
  for at, volunteers in [a, b, c] { saved.tables[at].volunteers = volunteers }
  saved.details.kits = n * n
  predicted = of(saved) else never
  expect Int(predicted.finish) == 9 * 60 + acted_out(saved, predicted.pace)
}
