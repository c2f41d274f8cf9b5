import test_tabs { css }
import server/scenarios
import ./crew { accept_step_as, counted_crew, hand_on, newest_question }
import ./main { play }
import ./advice
import ./samples { OneToTwelve, SmallLine, SmallTable, day_of, step }

fn alone(seconds: List<Int>) -> SmallTable {
  SmallTable { volunteers: 1, seconds: seconds.map(it => OneToTwelve(it)) }
}

test "a chain of handovers can help where no single one does" {
  saved = day_of([alone([5, 5, 5]), alone([5, 5]), alone([5])])
  found = to_balance(progress.of(saved))
  expect found.first_handovers.map(it => "{it.giver} to {it.receiver}")
    == ["Table 2 to Table 3", "Table 1 to Table 2"]
  expect found.forecast.pace.per_kit() == 10.0
}

test "whoever keeps making the first handover reaches the promised pace" (tables: SmallLine) {
  var saved = day_of(tables)
  promised = to_balance(progress.of(saved))
  for left in reverse 1..=promised.length {
    found = to_balance(progress.of(saved))
    expect found.length == left
    first = found.first_handovers[0]
    (from, to) = (saved.find_table(first.giver_id), saved.find_table(first.receiver_id))
    line.hand_over(edit saved.tables, from, to)
  }

  now = forecast.of(saved) else never
  expect to_balance(progress.of(saved)).length == 0 and now.finish == promised.forecast.finish
  for idea in advice.for_day(progress.of(saved), now).ideas {
    expect idea.move is :add_volunteer(_) or not now.pace.is_slower_than(idea.forecast.pace)
  }
}

test "the longest route is listed only in part" {
  var saved = day_of(List.filled(30, alone([])))
  saved.tables[0].steps = List.filled_by(100, at => step(100 + at, 3_600))
  saved.tables[29].volunteers = 500
  found = to_balance(progress.of(saved))
  expect found.length == 2_900 and found.first_handovers.size == 5
}

// The loads are 30, 20 and 4. With two steps passed on from each of the first two tables, they're
// 0, 10 and 14. Table 1 can't keep Fold, which alone would take it 20.
test "captains follow the route until the line is balanced" with scenarios, test_tabs {
  play(() => {
    crew = counted_crew([1, 3, 6])
    tab = crew.tab(crew.ann)
    expect tab.texts(css(".route li")) == [
      "Pass “Note” from Table 2 to Table 3", "Pass “Soap” from Table 2 to Table 3",
      "Pass “Line” from Table 1 to Table 2", "Pass “Fold” from Table 1 to Table 2",
    ]
    expect tab.has_text(css(".route"), "2 h 40 min sooner · 14 s a kit, done at 11:22 AM")
    captains = [crew.ann, crew.bo, crew.cy]
    for from in [1, 1, 0, 0] {
      crew.tab(captains[from]).click(css(".route button"))
      accept_step_as(captains[from + 1], crew, newest_question(crew))
    }

    expect crew.tab(crew.ann).texts(css(".route h3")) == ["The line is balanced"]
  })
}

// Table 2 has no steps and nobody at it, so the way to the fastest line passes through a stop.
test "a captain is warned if the route's first offer would stop the line"
    with scenarios, test_tabs {
  play(() => {
    crew = counted_crew([1, 0, 6])
    for _ in 0..2 { hand_on(crew, 1) }
    tab = crew.tab(crew.ann)
    expect tab.texts(css(".route li"))[0] == "Pass “Line” from Table 1 to Table 2"
    expect tab.texts(css(".route button .danger")) == ["Would stop the line"]
  })
}
