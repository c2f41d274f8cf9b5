import test_tabs { css }
import server/scenarios { kill, start }
import ../share/times { ClockMinute }
import ./crew {
  Crew, accept_step_as, chicago_crew, count_kits, crew_for, edit_details, enter_headcounts,
  finish_of, newest_question, offer_step_as, offer_volunteers_as, set_headcount_as, wait_until,
}
import ./day { Day, Tally }
import ./days
import ./forecast
import ./main { old_day_id, play, play_with_old_day }
import ./samples {
  ZeroToThree, chicago_day, chicago_details, clock, lunch_details, one_table_day, with_break,
}

with scenarios

// The break is from 12:00 to 12:45, and the finish would be 14:02 without it.
fn lunch_crew(headcounts: [Int] = [3, 2]) -> Crew { chicago_crew(headcounts, lunch_details()) }

fn expect_finish(crew: Crew, hour: Int, minute: Int) {
  finish = ClockMinute(hour * 60 + minute)
  expect crew.board().forecast?.finish == finish
  expect crew.ann.send(Server.days.list()).map(it => it.finish) == [some(finish)]
}

test "the finish allows for the break before, during and after it, until it's removed" {
  play(() => {
    crew = lunch_crew()
    for (hour, minute) in [(8, 0), (12, 20), (13, 0)] {
      wait_until(hour, minute)
      expect_finish(crew, 14, 47)
    }

    kill()
    start([])
    expect_finish(crew, 14, 47)
    edit_details(crew, chicago_details())
    expect_finish(crew, 14, 2)
  })
}

test "a captain sees the break, and the forecast stays through it" with test_tabs {
  play(() => {
    crew = lunch_crew()
    for (hour, minute, words) in [
      (8, 0, "the other 900 follow, one every 20 s."),
      (12, 20, "537 kits by 12:20 PM. The other 364 follow, one every 20 s."),
    ] {
      wait_until(hour, minute)
      tab = crew.ann.open_tab("/")
      expect tab.is_visible("Predicted 2:47 PM · 13 min to spare")
      tab.click("Care kits")
      expect tab.texts(css(".facts span"))[1..3]
        == ["9:00 AM to 3:00 PM", "Break from 12:00 PM to 12:45 PM"]
      expect tab.texts(css(".stats dd"))[0] == "2:47 PM" and not tab.is_visible("Manage day")
      tab.click("How the finish is worked out")
      expect tab.screen().contains(
        "{words} That comes to 2:47 PM, allowing for the break from 12:00 PM to 12:45 PM."
      )
      tab.close()
    }
  })
}

test "a day that's done by the time the break begins isn't delayed" {
  play(() => {
    (kits, minute) = each((537, 0), (538, 46))
    crew = chicago_crew(details: Details { ..lunch_details(), kits })
    expect_finish(crew, 12, minute)
    wait_until(12, 20)
    set_headcount_as(crew.bo, crew, 1, 3)
    expect_finish(crew, 12, minute)
  })
}

test "the forecast goes on from a count that's made before the break, or during it" {
  play(() => {
    crew = lunch_crew()
    (packed, at, finish) = each(
      (300, clock(11, 0), "15:06"),
      (500, clock(12, 20), "14:59"),
      (901, clock(12, 20), "12:20"),
    )
    wait_until(at.hour, at.minute)
    count_kits(crew, packed, at)
    expect finish_of(crew) == finish
  })
}

test "a volunteer who joins during the break packs nothing until it ends" {
  play(() => {
    crew = lunch_crew()
    wait_until(12, 20)
    set_headcount_as(crew.ann, crew, 0, 4)
    expect_finish(crew, 14, 16)
    expect crew.board().reckoned is some(it) and (it.packed, it.minute) == (537, 12 * 60 + 20)
  })
}

test "time that a table has nobody during the break is only lost once" {
  play(() => {
    crew = lunch_crew()
    wait_until(12, 30)
    set_headcount_as(crew.bo, crew, 1, 0)
    expect finish_of(crew) is none
    wait_until(13, 0)
    set_headcount_as(crew.bo, crew, 1, 2)
    expect_finish(crew, 15, 2)
  })
}

test "a break that ran long counts as it now stands, and no offer lapses" {
  play(() => {
    crew = lunch_crew()
    offer_step_as(crew.ann, crew, 0, 1)
    _ = offer_volunteers_as(crew.bo, crew, 1, 0, 1)
    asked = newest_question(crew)
    wait_until(13, 30)
    edit_details(crew, with_break(lunch_details(), clock(12, 0), clock(13, 15)))
    expect_finish(crew, 15, 17)
    shown = crew.board()
    expect shown.step_offers.size == 1 and shown.volunteer_offers.size == 1
    accept_step_as(crew.bo, crew, asked)
    expect crew.board().forecast == shown.step_offers[0].outcome?.forecast
  })
}

// The first kit takes 80 seconds, and the other 900 take five hours.
test "the first kit waits for the break if the line hasn't run, and not if it's on its way" {
  play(() => {
    crew = lunch_crew([3, 0])
    (hour, minute, finish) = each((11, 59, "17:45"), (12, 0, "17:47"), (12, 20, "17:47"))
    wait_until(hour, minute)
    set_headcount_as(crew.bo, crew, 1, 2)
    expect finish_of(crew) == finish
    wait_until(13, 0)
    set_headcount_as(crew.bo, crew, 1, 3)
    expect finish_of(crew) == finish
  })
}

// With 3 at the first table, 1,000 kits take until 14:35, or with the break until 15:20.
test "the needs allow for the break" {
  play(() => {
    crew = chicago_crew(details: Details { ..chicago_details(), kits: 1_000 })
    expect crew.board().needs == some(:at_least([3, 1]))
    edit_details(crew, Details { ..lunch_details(), kits: 1_000 })
    expect crew.board().needs == some(:at_least([4, 2]))
    enter_headcounts(crew, [4, 2])
    expect_finish(crew, 13, 57)
  })
}

test "a day from an earlier release has no break, and can be given one without a zone" {
  play_with_old_day(chicago_day(), () => {
    crew = crew_for(old_day_id)
    expect crew.board().details.break_times is none
    expect_finish(crew, 14, 2)
    wait_until(13, 0)
    edit_details(crew, Details { ..lunch_details(), zone: none })
    expect_finish(crew, 14, 47)
  })
}

// From midnight the kits take 4 hours. Chicago's clocks skip 2:00 to 3:00 on March 14, and repeat
// 1:00 to 2:00 on November 7.
test "a break is as long as it really lasts when the clocks change" {
  (changes_on, begins, ends, lost) = each(
    ("2027-03-14", clock(1, 30), clock(3, 30), 60),
    ("2027-03-14", clock(2, 30), clock(3, 15), 0),
    ("2027-11-07", clock(1, 30), clock(2, 30), 120),
  )
  date = time.Date.parse(changes_on) else never
  details = Details { ..chicago_details(), date, kits: 240, starts: clock(0, 0) }
  plain = forecast.of(one_table_day(details, 60, 1)) else never
  paused = forecast.of(one_table_day(with_break(details, begins, ends), 60, 1)) else never
  expect Int(paused.finish_since_1970 - plain.finish_since_1970) == lost
}

test "a break's times count from the beginning of their minutes" {
  details = with_break(chicago_details(), clock(12, 0).plus(10s), clock(12, 45).plus(50s))
  expect of(Day { details }) == of(Day { details: lunch_details() })
}

// ## Any break, against stopping the line by hand

type Minute = Int where 0 <= it <= 20
type StepSeconds = Int where 1 <= it <= 200
type SomeKits = Int where 1 <= it <= 30

// The minutes count from 9:00. The break is set afterward, so that it may be past or still to come.
test "a break gives the finish that emptying a table for those minutes does" (
  kits: SomeKits,
  begins: Minute,
  length: Minute,
  changes: List<(Minute, ZeroToThree, StepSeconds)>,
  count: (Minute, ZeroToThree)?,
) {
  (from, until) = (begins + 1, begins + length + 2)
  var paused = one_table_day(Details { ..chicago_details(), kits }, 40, 1)
  paused.tally = count.map(it => Tally { packed: min(it.1 + 1, kits), at: clock(9, it.0) })
  var stopped = copy paused
  for minute in 0..=until + 20 {
    now = paused.details.moment_of(clock(9, 0)) + 1m * minute
    for (_, volunteers, seconds) in changes.filter(it => it.0 == minute) {
      paused = paused.as_of(now)
      paused.tables[0].volunteers = volunteers
      paused.tables[0].steps[0].seconds = seconds
    }

    stopped = Day { ..stopped.as_of(now), tables: paused.tables }
    if from <= minute < until { stopped.tables[0].volunteers = 0 }
  }

  paused.details = with_break(paused.details, clock(9, from), clock(9, until))
  expect forecast.of(paused) == forecast.of(stopped)
}
