import test_tabs { css, open_tab }
import time
import server/scenarios { anonymous, wait }
import ./account { join_by_form }
import ./crew { Crew, chicago_crew, count_kits, counted_crew, offer_step_as, set_headcount_as }
import ./main { play }
import ./samples { chicago_details, clock }

test "a newcomer is told why they have no day, and a visitor gets no list"
    with scenarios, test_tabs {
  play(() => {
    tab = open_tab("/")
    join_by_form(tab, "ann")
    expect tab.screen().contains("You have no table yet.")
    expect anonymous().send(Server.days.list()) fails e and e.kind is :signed_out
  })
}

test "the list has each day's forecast, and the offers that wait for this person"
    with scenarios, test_tabs {
  play(() => {
    crew = counted_crew()
    offer_step_as(crew.bo, crew, 1, 2)
    expect crew.cy.open_tab("/").texts(css(".outlook .badge"))
      == ["1 offer to answer", "Predicted 12:22 PM · 22 min late"]
    set_headcount_as(crew.ann, crew, 0, 0)
    expect crew.bo.open_tab("/").texts(css(".outlook .badge")) == ["Waiting for headcounts"]
  })
}

// ## The time to spare
// Chicago's clocks skip 2:00 to 3:00 on March 14, and repeat 1:00 to 2:00 on November 7.

// Each kit takes a minute.
fn night_crew(on: Str, kits: Int, starts: time.TimeOfDay, ends: time.TimeOfDay) -> Crew {
  date = time.Date.parse(on) else never
  chicago_crew([1], Details { ..chicago_details(), date, kits, starts, ends }, "Fold, 60")
}

// Looks at the day's screen and at the list of days.
fn expect_margin(crew: Crew, margin: Str) {
  color = if margin.ends_with("late") { "danger" } else { "success" }
  tab = crew.tab(crew.ann)
  expect tab.texts(css(".stats .{color}")) == [margin]
  tab.visit("/")
  expect tab.texts(css(".outlook .{color}")) is [badge] and badge.ends_with(" · {margin}")
  tab.close()
}

test "an hour that the clocks skip isn't time to spare" with scenarios, test_tabs {
  play(() => {
    crew = night_crew("2027-03-14", 60, clock(0, 30), clock(4, 0))
    expect_margin(crew, "1 h 30 min to spare")
    wait(13 * 24h)
    count_kits(crew, 60, clock(1, 30))
    set_headcount_as(crew.ann, crew, 0, each(1, 0))
    expect crew.tab(crew.ann).texts(css(".stats > :first-child > *"))
      == ["Finished", "1:30 AM", "1 h 30 min to spare"]
  })
}

test "the second 1:15 is late for the first 1:30" with scenarios, test_tabs {
  play(() => {
    crew = night_crew("2027-11-07", 135, clock(0, 0), clock(1, 30))
    expect crew.board().forecast?.finish == 75
    expect_margin(crew, "45 min late")
  })
}

type SomeKits = Int where 1 <= it <= 300
type HalfHours = Int where 1 <= it <= 9

// From midnight, the finish comes after as many minutes as there are kits, whatever the clocks do.
test "the time to spare is what really passes between the finish and the time to finish by" (
  kits: SomeKits,
  is_spring: Bool,
  half_hours: HalfHours,
) with scenarios, test_tabs {
  set_time_limit(120s)
  play(() => {
    (on, shift, shifts_at) = if is_spring { ("2027-03-14", -60, 6) } else { ("2027-11-07", 60, 4) }
    ends = clock(0, 0).plus(30m * half_hours)
    spare = 30 * half_hours + (if half_hours >= shifts_at { shift } else { 0 }) - kits
    expect_margin(night_crew(on, kits, clock(0, 0), ends), in_words(spare))
  })
}

fn in_words(spare: Int) -> Text {
  if spare == 0 { return "Just in time" }
  parts = [(spare.abs() / 60, "h"), (spare.abs() % 60, "min")].filter(it => it.0 > 0)
  "{parts.map(it => "{it.0} {it.1}").join(" ")} {if spare > 0 { "to spare" } else { "late" }}"
}
