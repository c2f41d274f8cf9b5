import test_tabs { css }
import server/scenarios
import ../share/times { ClockMinute }
import ./crew { chicago_crew, counted_crew, set_disabled, wait_until }
import ./day { Day, Details }
import ./main { play }
import ./samples { SmallLine, SmallTable, chicago_details, day_of }

// Paces here are in sixtieths of a second, which is exact for up to five volunteers.
fn plain_best(saved: Day) -> Int {
  works = saved.tables.map(table => table.work())
  var best = Int.max_value()
  for at, table in saved.tables {
    best = min(best, slowest_with(saved, works, at))
    for to, passed in [table.steps.first(), none, table.steps.last()] {
      (some(moved), true) = (passed, 0 <= at + to - 1 < works.size) else continue
      var changed = copy works
      changed[at] -= moved.seconds
      changed[at + to - 1] += moved.seconds
      best = min(best, slowest_with(saved, changed, -1))
    }
  }

  best
}

fn slowest_with(saved: Day, works: [Int], extra_at: Int) -> Int {
  var slowest = 0
  for at, table in saved.tables {
    slowest =
      max(slowest, works[at] * 60 / (table.volunteers + (if at == extra_at { 1 } else { 0 })))
  }

  slowest
}

test "the first suggestion is as fast as the best move that a plain search finds" (
  tables: SmallLine,
) {
  saved = day_of(tables)
  now = forecast.of(saved) else never
  suggested = for_day(progress.of(saved), now).suggestions.first()?.forecast.pace else now.pace
  expect suggested.seconds * 60 / suggested.volunteers == plain_best(saved)
}

test "a handover is put ahead of an extra volunteer who would do just as well" {
  saved = day_of([
    SmallTable { volunteers: 1, seconds: [9, 9] },
    SmallTable { volunteers: 1, seconds: [] },
  ])
  given = for_day(progress.of(saved), forecast.of(saved) else never)
  expect given.suggestions.map(idea => (idea.move is :pass(_), idea.forecast.pace.per_kit()))
    == [(true, 9.0), (false, 9.0)]
}

test "a table that's full isn't sent another volunteer" {
  var saved = day_of([SmallTable { volunteers: 1, seconds: [9] }])
  (volunteers, count) = each((499, 1), (500, 0))
  saved.tables[0].volunteers = volunteers
  expect for_day(progress.of(saved), forecast.of(saved) else never).suggestions.size == count
}

// A fourth volunteer at Table 2 makes the pace 15 seconds, and passing Note on makes it 17.25.
test "an extra volunteer can beat the best handover" with scenarios, test_tabs {
  play(() => {
    crew = counted_crew()
    tab = crew.tab(crew.ann)
    expect tab.texts(css(".suggestion h3"))
      == ["Add a volunteer to Table 2", "Pass “Note” from Table 2 to Table 3"]
    expect tab.texts(css(".gain")) == [
      "50 min sooner · 15 s a kit, done at 11:32 AM",
      "27 min sooner · 17.3 s a kit, done at 11:55 AM",
    ]
    expect tab.has_text(css(".best-move"), "Add a volunteer to Table 2 to finish 50 min sooner.")
    expect tab.texts(css(".best .badge")) == ["Helps most"]
    expect tab.is_visible("The captain of Table 2 can offer “Note”.")
    tab.click("Compare every move")
    expect tab.texts(css("details tbody tr:nth-child(2) > *"))
      == ["Pass “Note” from Table 2 to Table 3", "17.3 s", "11:55 AM", "27 min sooner"]
    expect tab.texts(css("details tbody td:last-child")) == [
      "50 min sooner",
      "27 min sooner",
      "Same finishing time",
      "Same finishing time",
      "25 min later",
      "34 min later",
      "1 h 20 min later",
    ]
  })
}

// The loads are 10, 60 and 4. Passing Note on makes them 10, 15 and 11.5.
test "a captain can offer the best handover from its card" with scenarios, test_tabs {
  play(() => {
    crew = counted_crew([3, 1, 6])
    tab = crew.tab(crew.bo)
    expect tab.texts(css(".best h3")) == ["Pass “Note” from Table 2 to Table 3"]
    tab.click("Make this offer")
    expect tab.is_visible("“Note” is on offer, and waiting for cy.")
  })
}

test "a handover that can't be offered says why, in place of its button" with scenarios, test_tabs {
  play(() => {
    crew = counted_crew([3, 1, 6])
    (disabled, no_captain_at, reason): (List<Text>, List<Int>, Text) = each(
      (["cy"], [], "The captain of Table 3 can't sign in."),
      (["bo", "cy"], [], "The captain of Table 2 can't sign in."),
      (["bo"], [2], "Table 3 needs a captain first."),
      ([], [1, 2], "Table 2 needs a captain first."),
    )
    for name in disabled { set_disabled(crew, name, true) }
    for at in no_captain_at { crew.set_captain(at, none) }
    expect crew.tab(crew.ann).texts(css(".best > small")) == [reason]
  })
}

// The loads are 30, 30 and 24.
test "when tables are tied, the advice promises no saving" with scenarios, test_tabs {
  play(() => {
    crew = counted_crew([1, 2, 1])
    tab = crew.tab(crew.ann)
    expect tab.texts(css(".best h3")) == ["Add a volunteer to Table 1"]
    expect tab.is_visible("Start here") and tab.is_visible("No single handover helps")
    expect tab.texts(css(".gain"))[0].starts_with("The slowest tables are tied")
  })
}

const same_finish = "for a faster pace, though the finishing time stays the same."

test "a faster pace that saves no whole minute isn't called too late" with scenarios, test_tabs {
  play(() => {
    (kits, steps, headcounts, move): (Int, Text, List<Int>, Text) = each(
      (200, "A, 60\nB, 21\n\nC, 61\nD, 40\n\nE, 10", [4, 5, 3], "Add a volunteer to Table 1"),
      (100, "A, 60\n\nB, 20", [30, 20], "between tables"),
    )
    crew = chicago_crew(headcounts, Details { ..chicago_details(), kits }, steps)
    wait_until(8, 0)
    screen = crew.tab(crew.ann).screen()
    expect not screen.contains("too late") and screen.contains("{move} {same_finish}")
  })
}

type SomeKits = Int where 1 <= it <= 40
type Minute = Int where 0 <= it <= 20

// Both the seating and an extra volunteer speed up this line. The minutes count from 8:55, so the
// day may be still to begin, under way or reckoned to be done.
test "each line of advice says just what its move does to the finish" (
  kits: SomeKits,
  minute: Minute,
) with scenarios, test_tabs {
  set_time_limit(120s)
  play(() => {
    crew = chicago_crew([3, 4], Details { ..chicago_details(), kits })
    wait_until(8, 55 + minute)
    (shown, lines) = (crew.board(), crew.tab(crew.ann).texts(css(".best-move")))
    (some(now), some(given)) = (shown.forecast, shown.advice) else never
    var finishes: List<ClockMinute> = [given.suggestions[0].forecast.finish]
    if shown.seating is some(:better(found)) { finishes.insert(0, found.forecast.finish) }
    expect lines.size == finishes.size
    for at, finish in finishes {
      sooner = "to finish {now.finish - finish} min sooner"
      expect lines[at].contains(if finish == now.finish { same_finish } else { sooner })
    }
  })
}
