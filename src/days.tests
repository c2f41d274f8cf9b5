import test_tabs { css, open_tab }
import time
import server/scenarios { anonymous, wait }
import ./account { join_by_form }
import ./board { Crew }
import ./counts { counted_crew, set_headcount_as }
import ./day { clock }
import ./main { play }
import ./offers { offer_as }
import ./progress { chicago_crew, chicago_details, count_kits }

test "a newcomer is told why they have no day, and a visitor gets no list"
    with scenarios, test_tabs {
  play(() => {
    tab = open_tab("/")
    join_by_form(tab, "ann")
    expect tab.screen().contains("You have no table yet.")
    expect anonymous().send(Server.days.list()) fails e and e.kind is :signed_out
  })
}

test "the list has each day's forecast, and the offers that wait for this person"
    with scenarios, test_tabs {
  play(() => {
    crew = counted_crew()
    offer_as(crew.bo, crew, 1, 2)
    expect crew.cy.open_tab("/").texts(css(".outlook .badge"))
      == ["1 offer to answer", "Predicted 12:22 PM · 22 min late"]
    set_headcount_as(crew.ann, crew, 0, 0)
    expect crew.bo.open_tab("/").texts(css(".outlook .badge")) == ["Waiting for headcounts"]
  })
}

// ## The time to spare
// Chicago's clocks skip 2:00 to 3:00 on March 14, and repeat 1:00 to 2:00 on November 7.

// Each kit takes a minute.
fn night_crew(on: Str, kits: Int, starts: time.TimeOfDay, ends: time.TimeOfDay) -> Crew {
  date = time.Date.parse(on) else never
  chicago_crew([1], Details { ..chicago_details(), date, kits, starts, ends }, "Fold, 60")
}

// Looks at the day's screen and at the list of days.
fn expect_margin(crew: Crew, margin: Str) {
  color = if margin.ends_with("late") { "danger" } else { "success" }
  tab = crew.tab(crew.ann)
  expect tab.texts(css(".stats .{color}")) == [margin]
  tab.visit("/")
  expect tab.texts(css(".outlook .{color}")) is [badge] and badge.ends_with(" · {margin}")
  tab.close()
}

test "an hour that the clocks skip isn't time to spare" with scenarios, test_tabs {
  play(() => {
    crew = night_crew("2027-03-14", 60, clock(0, 30), clock(4, 0))
    expect_margin(crew, "1 h 30 min to spare")
    wait(13 * 24h)
    count_kits(crew, 60, clock(1, 30))
    set_headcount_as(crew.ann, crew, 0, each(1, 0))
    expect crew.tab(crew.ann).texts(css(".stats > :first-child > *"))
      == ["Finished", "1:30 AM", "1 h 30 min to spare"]
  })
}

test "the second 1:15 is late for the first 1:30" with scenarios, test_tabs {
  play(() => {
    crew = night_crew("2027-11-07", 135, clock(0, 0), clock(1, 30))
    expect crew.board().forecast?.finish == 75
    expect_margin(crew, "45 min late")
  })
}
