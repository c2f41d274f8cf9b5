import calls { Edit }
import tasks
import test_tabs { BrowserTab, css }
import server/scenarios { becomes_true, kill, start, wait }
import ./crew {
  applying, count_kits, counted_crew, enter_headcounts, finish_of, late_crew, needs_on, new_crew,
  offer_step_as, set_headcount_as, wait_until,
}
import ./main { play }
import ./planning { NewDay }
import ./samples { chicago_details, clock }
import ./steps { StepSettings }
import ./tables { TableSettings }
import ./board
import ./counts

with scenarios, test_tabs

fn seating_on(tab: BrowserTab) -> List<Text> { tab.texts(css("#staffing tbody td:nth-child(4)")) }

test "the screen says who goes where, and the advice leads with it" {
  play(() => {
    crew = late_crew()
    wait_until(8, 0)
    tab = crew.tab(each(crew.cy, crew.admin))
    expect seating_on(tab) == ["2", "4", "6"]
    expect tab.texts(css(".seating li > span"))
      == ["1 from Table 1 to Table 2", "3 from Table 1 to Table 3"]
    expect tab.texts(css(".promise")) == ["4 h 10 min sooner · 14 s a kit, done at 2:53 PM"]
    expect tab.texts(css(".best-move")) == [
      "Move 4 volunteers between tables to finish 4 h 10 min sooner, at 2:53 PM. See who goes where",
      "Add a volunteer to Table 3 to finish 2 h 30 min sooner. See what would help",
    ]
    expect tab.texts(css(".cards .badge")) == ["Helps most", "Next best"]
    expect tab.texts(css(".best .gain"))[0].ends_with("done at 4:33 PM")
  })
}

test "the advice leads with a seating that gets a stopped line running" {
  play(() => {
    crew = late_crew([6, 6, 0])
    wait_until(9, 20)
    tab = crew.tab(crew.bo)
    expect tab.screen().contains("There's no forecast") and needs_on(tab) == ["3", "4", "6"]
    expect seating_on(tab) == ["2", "4", "6"]
    expect tab.texts(css(".best-move")) == [
      "Move 6 volunteers between tables to get the line going, and finish at 3:13 PM. See who goes where",
    ]
    wait(65s)
    expect tab.texts(css(".promise")) == ["Gets the line going · 14 s a kit, done at 3:14 PM"]
  })
}

test "the screen says if there are too few people, or nobody needs to move" {
  play(() => {
    (headcounts, verdict) = each(
      ([0, 0, 0], "There are too few people to run the line"),
      ([1, 1, 0], "There are too few people to run the line"),
      ([2, 4, 6], "Nobody needs to move"),
    )
    crew = late_crew(headcounts)
    tab = crew.tab(crew.ann)
    expect tab.texts(css(".seating h3")) == [verdict] and not tab.is_visible("See who goes where")
  })
}

test "people are taken from the table that misses them least, and one with no steps needs none" {
  play(() => {
    (seconds, headcounts, seated): (Int, List<Int>, List<Text>) = each(
      (30, [4, 4, 1], ["3", "4", "2"]),
      (28, [4, 4, 1], ["4", "3", "2"]),
      (30, [4, 4, 1, 1], ["4", "4", "2", "0"]),
    )
    plan = NewDay { details: chicago_details(), steps: "Fold, 30\n\nFill, {seconds}\n\nSeal, 20" }
    crew = new_crew(plan)
    if headcounts.size > 3 {
      crew.admin.send(Server.tables.add(crew.day_id, :after, crew.table(2).id))
    }

    enter_headcounts(crew, headcounts)
    tab = crew.tab(crew.ann)
    expect seating_on(tab) == seated
    expect needs_on(tab).join(" ") == if headcounts.size > 3 { "2 2 1 0" } else { "2 2 1" }
  })
}

// The tables have 30, 60 and 24 seconds of work.
test "the seating leads unless a single move would be faster" {
  play(() => {
    (headcounts, leads) = each(
      ([3, 1, 6], true),   // It makes the pace 12, and a handover makes it 15.
      ([2, 3, 4], true),   // It makes it 15, and so does an extra volunteer.
      ([2, 2, 2], false),  // It makes it 24, and an extra volunteer makes it 20.
    )
    crew = counted_crew(headcounts)
    expect crew.board().seating is some(:better(_)) and crew.board().leads_with_seating == leads
    expect crew.tab(crew.ann).texts(css(".best-move b"))[0].starts_with("Move") == leads
  })
}

test "the seating goes once every kit is counted or reckoned packed, or the day is over" {
  play(() => {
    crew = late_crew()
    match each("counted", "reckoned", "over") {
      "counted" => {
        wait_until(11, 0)
        count_kits(crew, 1_500, clock(11, 0))
      }
      "reckoned" => wait_until(19, 3)
      else => {
        enter_headcounts(crew, [6, 6, 0])
        wait(48h)
      }
    }

    expect crew.board().seating is none and crew.board().needs is none
    expect not crew.tab(crew.ann).screen().contains("between tables")
  })
}

// ## Applying it

test "a coordinator applies the seating with one press, and each captain is told" {
  play(() => {
    crew = late_crew()
    offer_step_as(crew.ann, crew, 0, 1)
    wait_until(11, 0)
    (tab, tabs) = (crew.tab(crew.admin), [crew.tab(crew.ann), crew.tab(crew.bo), crew.tab(crew.cy)])
    expect tab.texts(css(".promise"))[0].ends_with("done at 3:42 PM")
    expect not tabs[0].is_visible("Apply this seating")
    expect crew.ann.send(applying(crew)) fails e and e.message == "Only a coordinator can do that."
    tab.click("Apply this seating")
    expect crew.headcounts() == [2, 4, 6] and finish_of(crew) == "15:42"
    expect crew.board().reckoned?.packed == 294 and crew.board().step_offers.is_empty()
    expect tab.is_visible("Nobody needs to move") and tab.value("Volunteers at Table 3") == "6"
    expect tab.is_visible(
      "Admin applied the best seating: 1 from Table 1 to Table 2, 3 from Table 1 to Table 3."
    )
    for at, news in [
      "Table 1 now has 2 volunteers, after sending 1 to Table 2 and 3 to Table 3.",
      "Table 2 now has 4 volunteers, after getting 1 from Table 1.",
      "Table 3 now has 6 volunteers, after getting 3 from Table 1.",
    ] {
      expect becomes_true(5s, () => tabs[at].texts(css(".toast")).any(it => it.contains(news)))

      // Ann also hears that her offer has lapsed.
      expect tabs[at].count(css(".toast")) == if at == 0 { 2 } else { 1 }
    }

    kill()
    start([])
    expect finish_of(crew) == "15:42"
  })
}

test "a captain whose headcount stays is told nothing, and keeps their offer" {
  play(() => {
    crew = late_crew([4, 4, 4])
    offer_step_as(crew.bo, crew, 1, 2)
    crew.admin.send(applying(crew))
    shown = crew.bo.send(Server.board.show(crew.day_id))
    expect crew.headcounts() == [2, 4, 6] and shown.step_offers.size == 1
    expect not shown.events.any(it => it.is_news)
  })
}

const tables_changed = "The tables have changed, so nobody was moved. Take another look."

test "a press that's overtaken by a new headcount moves nobody" {
  play(() => {
    crew = late_crew()
    wait_until(11, 0)
    tab = crew.tab(crew.admin)
    tab.set_network(:late_request(2s))
    tab.click("Apply this seating")
    set_headcount_as(crew.cy, crew, 2, 4)
    expect becomes_true(10s, () => tab.is_visible(tables_changed))
    expect crew.headcounts() == [6, 3, 4]
    expect becomes_true(10s, () => seating_on(tab) == ["3", "4", "6"])
    expect tab.texts(css(".promise"))[0].ends_with("done at 3:02 PM")
  })
}

test "the seating is refused if the tables or their work have changed, but not for a new captain" {
  play(() => {
    crew = late_crew()
    (stale, table) = (applying(crew), crew.table(2))
    change = each("work", "name", "table", "captain")
    match change {
      "work" => {
        was = StepSettings { name: "Note", seconds: 40 }
        edited = Edit.of(was, StepSettings { ..was, seconds: 41 })
        _ = crew.admin.send(Server.steps.update(crew.day_id, table.steps[0].id, edited))
      }
      "name" => {
        was = TableSettings { name: table.name, captain_id: table.captain?.id }
        edited = Edit.of(was, TableSettings { ..was, name: "Notes" })
        _ = crew.admin.send(Server.tables.update(crew.day_id, table.id, edited))
      }
      "table" => crew.admin.send(Server.tables.add(crew.day_id, :after, table.id))
      else => crew.set_captain(2, none)
    }

    if change == "captain" {
      crew.admin.send(stale)
      expect crew.headcounts() == [2, 4, 6]
    } else {
      expect crew.admin.send(stale) fails e and e.message == tables_changed
      expect crew.headcounts()[..3] == [6, 3, 3]
    }
  })
}

test "a seating that moves nobody isn't applied" {
  play(() => {
    (headcounts, reason) = each(
      ([2, 4, 6], "Nobody needs to move."),
      ([1, 1, 0], "There are too few people to run the line."),
    )
    crew = late_crew(headcounts)
    basis = crew.board().tables.map(it => {
      Basis { table_id: it.id, name: it.name, work: it.work, volunteers: it.volunteers }
    })

    expect crew.admin.send(Server.seating.apply(crew.day_id, Seen.of(basis))) fails e
      and e.message == reason
  })
}

test "of a seating and a headcount that arrive together, just one is saved" {
  play(() => {
    crew = late_crew()
    seating = applying(crew)
    counting = Server.counts.set_headcount(crew.day_id, crew.table(2).id, Edit.of(3, 4))
    simulate(only: [], () => {
      replies = tasks.map_index(2, i => {
        if i == 0 { crew.admin.post_call(seating) } else { crew.cy.post_call(counting) }
      })

      expect replies.count(reply => reply.status() == 200) == 1
      expect crew.headcounts() == if replies[0].status() == 200 { [2, 4, 6] } else { [6, 3, 4] }
    })
  })
}
