import test_tabs { css }
import time
import server/scenarios { wait }
import ./crew {
  count_kits, crew_for, enter_headcounts, finish_of, late_crew, needs_on, set_headcount_as,
  wait_until,
}
import ./day { Details, Tally }
import ./forecast
import ./main { old_day_id, play, play_with_old_day }
import ./samples { OneToFour, SmallLine, chicago_details, clock, day_of, one_table_day, sample_day }

with scenarios

test "everyone sees what each table needs, and whether we have enough" with test_tabs {
  play(() => {
    (headcounts, verdict) = each(
      ([6, 3, 3], "We have 12, which is just enough."),
      ([0, 0, 0], "We have 0, which is 12 short."),
      ([9, 3, 3], "We have 15, which is 3 spare."),
    )
    crew = late_crew(headcounts)
    wait_until(8, 0)
    for person in [crew.bo, crew.admin] {
      tab = crew.tab(person)
      expect needs_on(tab) == ["2", "4", "6"]
      expect tab.texts(css(".needs h3")) == ["12 volunteers to finish by 3:00 PM"]
      expect tab.has_text(css(".needs"), verdict)
    }
  })
}

test "an open screen keeps the needs up to the minute" with test_tabs {
  set_time_limit(120s)
  play(() => {
    crew = late_crew()
    wait_until(8, 0)
    expect finish_of(crew) == "19:03"
    tab = crew.tab(crew.ann)
    wait_until(11, 0, 5)
    expect needs_on(tab) == ["3", "4", "7"] and tab.has_text(css(".needs"), "2 short")
    enter_headcounts(crew, [3, 4, 7])
    expect finish_of(crew) == "14:51"
    enter_headcounts(crew, [3, 4, 6])
    expect finish_of(crew) == "15:02"
  })
}

test "the needs grow until we can't finish in time, and go once every kit is counted"
    with test_tabs {
  play(() => {
    crew = late_crew()
    wait_until(14, 58)
    tab = crew.tab(crew.ann)
    expect needs_on(tab) == ["143", "234", "367"]
    wait_until(14, 59, 5)
    expect tab.is_visible("We can't finish in time") and needs_on(tab) == ["–", "–", "–"]
    count_kits(crew, 1_500, clock(14, 59))
    wait(5s)
    expect tab.count(css("#staffing")) == 0
  })
}

test "the needs go once every kit is reckoned packed, even if the line then stops" {
  play(() => {
    crew = late_crew()
    wait_until(19, 2, 30)
    expect crew.board().needs is some(:cannot_finish)
    wait_until(19, 3)
    set_headcount_as(crew.cy, crew, 2, each(0, 3))
    expect crew.board().needs is none
  })
}

// Its 600 kits after the first have 10,686 seconds, so a table needs one person for each 17.8.
test "a day with no zone has the same needs until it's over" {
  play_with_old_day(sample_day(), () => {
    crew = crew_for(old_day_id)
    for hours in [0, 130] {
      wait(1h * hours)
      expect crew.board().needs == some(:at_least([2, 4, 2]))
    }

    wait(24h)
    expect crew.board().needs is none
  })
}

// From midnight to 6:00 is five hours in March and seven in November. Each person packs 60 an hour.
test "the needs allow for a change of the clocks" {
  (changes_on, needed) = each(("2027-03-14", 7), ("2027-11-07", 5), ("2027-03-01", 6))
  date = time.Date.parse(changes_on) else never
  details = Details {
    ..chicago_details(),
    date,
    kits: 2_000,
    starts: clock(0, 0),
    ends: clock(6, 0),
  }

  expect of(progress.of(one_table_day(details, 60, 1))) == :at_least([needed])
}

// The first kit is done at 9:01, which leaves a minute for the others.
test "a table can need 500, and no more" {
  (kits, expected): (Int, Needs) = each((501, :at_least([500])), (502, :cannot_finish))
  details = Details { ..chicago_details(), kits, ends: clock(9, 2) }
  expect of(progress.of(one_table_day(details, 60, 1))) == expected
}

type SomeKits = Int where 1 <= it <= 9_000
type Minute = Int where 0 <= it <= 200

test "the needed headcounts finish in time, and one fewer at any table doesn't" (
  tables: SmallLine,
  kits: SomeKits,
  minute: Minute,
  count: OneToFour?,
) {
  var saved = day_of(tables)
  if saved.tables.all(table => table.steps.is_empty()) { return }  // The app keeps one step.
  saved.details.kits = kits
  saved.tally = count.map(it => Tally { packed: min(it, kits), at: clock(9, 0) })
  saved = saved.as_of(saved.details.moment_of(clock(8, 50)) + 1m * minute)
  :at_least(headcounts) = of(progress.of(saved)) else {
    for edit table in saved.tables { table.volunteers = 500 }
    expect not ends_by_noon(saved)
    return
  }

  for at, needed in headcounts { saved.tables[at].volunteers = needed }
  expect ends_by_noon(saved)
  for at, needed in headcounts {
    expect (needed == 0) == saved.tables[at].steps.is_empty()
    var fewer = copy saved
    fewer.tables[at].volunteers = Headcount.of(needed - 1) else continue
    expect not ends_by_noon(fewer)
  }
}

fn ends_by_noon(saved: Day) -> Bool {
  forecast.of(saved) is some(found) and found.finish <= 12 * 60
}
