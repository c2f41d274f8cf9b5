import test_tabs { css }
import time
import server/scenarios { kill, start, wait }
import ./crew {
  Crew, chicago_crew, clear_count, count_kits, crew_for, edit_details, finish_of, needs_on,
  offer_step_as, set_headcount_as, set_plan, wait_until,
}
import ./day { Details, Tally }
import ./forecast
import ./main { old_day_id, play, play_with_old_day }
import ./samples { chicago_day, chicago_details, clock, lunch_details, one_table_day, with_break }

with scenarios

test "a volunteer who joins at 13:00 only speeds up the kits that are left" with test_tabs {
  play(() => {
    crew = chicago_crew()
    expect finish_of(crew) == "14:02"
    wait_until(13, 0)
    tab = crew.tab(crew.ann)
    promised = tab.texts(css(".best .gain"))
    wait_until(13, 0, 40)
    tab.type("Volunteers at Table 1", "4")
    tab.click("Save headcount of Table 1")
    expect tab.texts(css(".stats dd"))[0] == "1:46 PM"
    expect promised == ["16 min sooner · 15 s a kit, done at 1:46 PM"]
    tab.visit("/")
    expect tab.is_visible("Predicted 1:46 PM · 1 h 14 min to spare")
    tab.close()
    wait_until(13, 30)
    expect finish_of(crew) == "13:46"
    kill()
    start([])
    expect finish_of(crew) == "13:46"
  })
}

test "a change before the start counts from the start, and one after the finish does nothing" {
  play(() => {
    crew = chicago_crew()
    (hour, finish) = each((8, "12:47"), (14, "14:02"))
    wait_until(hour, 30)
    set_headcount_as(crew.ann, crew, 0, 4)
    expect finish_of(crew) == finish
  })
}

test "each stretch goes at its own pace" {
  play(() => {
    crew = chicago_crew()
    wait_until(11, 0)
    set_headcount_as(crew.ann, crew, 0, 2)
    wait_until(13, 0)
    set_headcount_as(crew.ann, crew, 0, 4)
    expect crew.board().reckoned?.packed == 597 and finish_of(crew) == "14:16"
  })
}

test "nothing is packed while a table has nobody" {
  play(() => {
    crew = chicago_crew()
    wait_until(12, 0)
    set_headcount_as(crew.bo, crew, 1, 0)
    expect finish_of(crew) is none
    wait_until(12, 30)
    set_headcount_as(crew.bo, crew, 1, 2)
    expect finish_of(crew) == "14:32"
  })
}

test "the first kit waits until the line first runs" {
  play(() => {
    crew = chicago_crew([3, 0])
    wait_until(9, 20)
    set_headcount_as(crew.bo, crew, 1, 2)
    expect finish_of(crew) == "14:22"
  })
}

test "a change outlasts a count, but not a new zone or date" {
  play(() => {
    (crew, was) = (chicago_crew(), chicago_details())
    wait_until(13, 0)
    set_headcount_as(crew.ann, crew, 0, 4)
    wait_until(13, 10)
    expect count_kits(crew, 601, clock(13, 11)) fails e
      and e.message == "That time hasn't come yet."
    count_kits(crew, 601, clock(12, 30))
    expect finish_of(crew) == "13:53"
    moved = each(
      Details { ..was, zone: "America/New_York" },
      Details { ..was, date: was.date.with_day(2) },
    )
    expect edit_details(crew, moved) fails e and e.message.ends_with("Clear the count first.")
    clear_count(crew)
    expect finish_of(crew) == "13:46"
    for details in [moved, was] {
      edit_details(crew, details)
      expect finish_of(crew) == "12:47"
    }
  })
}

test "a new zone forgets the changes of pace, even on the same clock, and a count mends that" {
  play(() => {
    crew = chicago_crew()
    wait_until(13, 0)
    set_headcount_as(crew.ann, crew, 0, 1)
    expect finish_of(crew) == "16:04"
    edit_details(crew, Details { ..chicago_details(), zone: "America/Winnipeg" })
    expect finish_of(crew) == "24:02"
    count_kits(crew, 717, clock(13, 0))
    expect finish_of(crew) == "16:04"
  })
}

// From 8:00, 87 kits are packed by 8:30. The other 814 take 3 hours, 23 minutes and 30 seconds.
test "an earlier start doesn't take with it a change that was made before the old one" {
  play(() => {
    crew = chicago_crew()
    wait_until(8, 30)
    set_headcount_as(crew.ann, crew, 0, 4)
    edit_details(crew, Details { ..chicago_details(), starts: clock(8, 0) })
    expect finish_of(crew) == "11:54"
  })
}

test "a day that was counted early stays finished when everyone leaves" with test_tabs {
  play(() => {
    crew = chicago_crew()
    wait_until(14, 0)
    count_kits(crew, 901, clock(13, 50))
    for at, captain in [crew.ann, crew.bo] { set_headcount_as(captain, crew, at, 0) }
    expect crew.tab(crew.ann).texts(css(".stats div > *"))
      == ["Finished", "1:50 PM", "1 h 10 min to spare"]
    expect crew.ann.open_tab("/").is_visible("All packed")
    clear_count(crew)
    expect finish_of(crew) is none
  })
}

test "on a day from an earlier release, a change still counts from the start" {
  play_with_old_day(chicago_day(), () => {
    crew = crew_for(old_day_id)
    wait_until(each(8, 13, 15), 0)
    expect finish_of(crew) == "14:02"
    set_headcount_as(crew.ann, crew, 0, 4)
    expect finish_of(crew) == "12:47"
  })
}

// A third of a kit and then two thirds make a whole one, just as the line stops for an hour.
test "parts of a kit carry over exactly" {
  var saved = one_table_day(Details { ..chicago_details(), kits: 2 }, 180, 1)
  for (at, volunteers) in [(clock(9, 4), 2), (clock(9, 5), 0), (clock(10, 5), 1)] {
    saved = saved.as_of(saved.details.moment_of(at))
    saved.tables[0].volunteers = volunteers
  }

  expect forecast.of(saved)?.finish == 9 * 60 + 5
}

// The fractions are at their longest here. The first kit takes an hour, and 24 h 30 min at each
// headcount then pack 73 and a half more. The other 999,925 and a half take 30 minutes each.
test "a day can change in every minute until it's over" {
  details = Details {
    ..chicago_details(),
    zone: "Pacific/Kiritimati",
    kits: 1_000_000,
    starts: clock(0, 0),
  }

  var saved = one_table_day(details, 3_600, 2)
  for minute in 1..=3_000 {
    saved = saved.as_of(details.moment_of(details.starts) + 1m * minute)
    saved.tables[0].volunteers = 2 - minute % 2
  }

  expect forecast.of(saved)?.finish == 3_000 + 999_925 * 30 + 15

  // Ten hours at each headcount would have packed 30 kits.
  saved.details = with_break(Details { ..details, ends: clock(23, 0) }, clock(2, 0), clock(22, 0))
  expect forecast.of(saved)?.finish == 3_000 + 999_955 * 30 + 15
}

// From midnight, one volunteer takes 4 hours, and four take 1 hour and 45 seconds.
test "the finish allows for a change of the clocks, and so does the time that a move saves" {
  (changes_on, hour) = each(("2027-03-14", 5), ("2027-11-07", 3))
  date = time.Date.parse(changes_on) else never
  details = Details { ..chicago_details(), date, kits: 240, starts: clock(0, 0) }
  slow = forecast.of(one_table_day(details, 60, 1)) else never
  fast = forecast.of(one_table_day(details, 60, 4)) else never
  expect Int(slow.finish) == hour * 60 and fast.finish == 61
  expect slow.finish_since_1970 - fast.finish_since_1970 == 179
}

test "the screen says how many kits are reckoned to be packed" with test_tabs {
  play(() => {
    crew = chicago_crew()
    for (hour, minute, words) in [
      (9, 0, "From 9:00 AM, the first kit takes 1 min 20 s"),
      (9, 1, "0 kits by 9:01 AM. The first is on its way, and the other 900 follow"),
      (13, 0, "717 kits by 1:00 PM. The other 184 follow, one every 20 s. That comes to 2:02 PM"),
      (14, 30, "901 kits by 2:30 PM. That comes to 2:02 PM"),
    ] {
      wait_until(hour, minute)
      tab = crew.tab(crew.ann)
      tab.click("How the finish is worked out")
      expect tab.screen().contains(words)
      expect tab.has_text(css(".best-move"), "the finishing time stays the same") == (hour == 14)
      tab.close()
    }
  })
}

test "an open screen keeps an offer's finish up to the minute" with test_tabs {
  set_time_limit(120s)
  play(() => {
    crew = chicago_crew()
    wait_until(12, 0)
    offer_step_as(crew.ann, crew, 0, 1)
    tab = crew.tab(crew.bo)
    expect tab.texts(css(".loads span"))[2..] == ["1 h later", "Done at 3:02 PM"]
    wait_until(13, 0, 5)
    expect tab.texts(css(".loads span"))[2..] == ["30 min later", "Done at 2:32 PM"]
    tab.click("Accept Fill for Table 2")
    expect tab.texts(css(".stats dd"))[0] == "2:32 PM"
  })
}

// ## Raising the plan of a finished day

// All 901 kits are counted at 14:02, and at 14:50:40 the plan is raised.
fn reopened_crew(kits: Int = 1_000) -> Crew {
  crew = chicago_crew()
  wait_until(14, 2)
  count_kits(crew, 901, clock(14, 2))
  wait_until(14, 50, 40)
  set_plan(crew, kits)
  crew
}

test "kits that are added to a finished day are begun in the minute of the edit" with test_tabs {
  play(() => {
    crew = reopened_crew()
    tab = crew.tab(crew.ann)
    expect tab.texts(css(".stats dd"))[..2] == ["3:23 PM", "23 min late"]
    expect needs_on(tab) == ["10", "4"]
    tab.visit("/")
    expect tab.is_visible("Predicted 3:23 PM · 23 min late")
    tab.close()
    kill()
    start([])
    expect finish_of(crew) == "15:23"
    wait_until(15, 0)
    expect crew.board().reckoned?.packed == 931
    set_headcount_as(crew.ann, crew, 0, 4)
    expect finish_of(crew) == "15:18"
  })
}

test "the line stood still only for as long as the count that finished the day stands" {
  play(() => {
    crew = reopened_crew()
    wait_until(14, 55)
    (deed, finish) = each((0, "15:57"), (1, "14:47"), (2, "14:35"), (3, "15:23"))
    match deed {
      0 => set_plan(crew, 1_100)
      1 => count_kits(crew, 950, clock(14, 30))
      2 => clear_count(crew)
      else => count_kits(crew, 901, clock(14, 2))
    }

    expect finish_of(crew) == finish
  })
}

test "a raise doesn't stop the line unless every kit was counted" {
  play(() => {
    crew = chicago_crew()
    wait_until(14, 50)
    if each(false, true) { count_kits(crew, 900, clock(14, 1)) }
    set_plan(crew, 1_000)
    expect finish_of(crew) == "14:35"
  })
}

test "on a day with no zone, added kits still follow on from the count" {
  saved = Day { ..one_table_day(chicago_details(), 60, 3), next_id: 3 }
  play_with_old_day(saved, () => {
    crew = crew_for(old_day_id)
    wait_until(14, 50)
    count_kits(crew, 901, clock(14, 2))
    set_plan(crew, 1_000)
    expect finish_of(crew) == "14:35"
  })
}

test "kits that are added during the break wait for its end" {
  play(() => {
    crew = chicago_crew(details: Details { ..lunch_details(), kits: 500 })
    wait_until(11, 50)
    count_kits(crew, 500, clock(11, 50))
    wait_until(12, 20)
    set_plan(crew, 590)
    expect finish_of(crew) == "13:15"

    // With no break, the 90 are done by 12:50, and the next 30 wait until they're added.
    wait_until(13, 0)
    set_plan(crew, 620)
    expect finish_of(crew) == "13:25"
    edit_details(crew, Details { ..chicago_details(), kits: 620 })
    expect finish_of(crew) == "13:10"
  })
}

// The fractions are at their longest if the line never runs out, since each raise then adds to
// them.
test "a finished day's plan can be raised in every minute until it's over" {
  details = Details {
    ..chicago_details(),
    zone: "Pacific/Kiritimati",
    kits: 1,
    starts: clock(0, 0),
  }

  var saved = Day {
    ..one_table_day(details, 3_600, 1),
    tally: Tally { packed: 1, at: clock(0, 0) },
  }

  for minute in 1..3_000 {
    saved = saved.as_of(details.moment_of(details.starts) + 1m * minute)
    saved.note_raise()
    saved.details.kits += 1
  }

  expect forecast.of(saved)?.finish == 1 + 2_999 * 60
}

// The first 9 that are added are done at 14:53.
test "kits that are added later still aren't taken as packed either" {
  play(() => {
    crew = reopened_crew(910)
    wait_until(15, 30)
    set_plan(crew, 1_000)
    expect crew.board().reckoned?.packed == 910 and finish_of(crew) == "16:00"
    (kits, finish) = each((904, "14:51"), (901, "14:02"))
    set_plan(crew, kits)
    expect finish_of(crew) == finish
    wait_until(15, 40)
    set_plan(crew, kits + 30)
    expect finish_of(crew) == "15:50"
  })
}

test "a second raise stops the line too, if a plan that was cut is reckoned packed by then" {
  play(() => {
    crew = reopened_crew()
    wait_until(15, 0)
    set_plan(crew, 950)
    expect finish_of(crew) == "15:07"
    wait_until(15, 20)
    set_plan(crew, 1_000)
    expect crew.board().reckoned?.packed == 950 and finish_of(crew) == "15:37"
  })
}
