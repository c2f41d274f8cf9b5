import test_tabs { css }
import server/scenarios { becomes_true, wait }
import ./crew {
  accepting_volunteers, late_crew, offer_step_as, offer_volunteers_as, open_counts, set_disabled,
  set_headcount_as, wait_until,
}
import ./main { play }

with scenarios, test_tabs

test "a captain sees the finish that some volunteers would give, and accepts them" {
  play(() => {
    crew = late_crew()
    _ = offer_volunteers_as(crew.ann, crew, 0, 1, 1)
    offer_step_as(crew.ann, crew, 0, 1)
    _ = offer_volunteers_as(crew.ann, crew, 0, 2, 3)
    wait_until(11, 0)
    cy = crew.cy.open_tab("/")
    expect cy.is_visible("1 offer to answer")
    cy.click("Care kits")
    expect cy.texts(css(".offers h2")) == [
      "ann offers 3 volunteers from Table 1 to Table 3",
      "ann offers “Line” (8 s) to Table 2",
      "ann offers 1 volunteer from Table 1 to Table 2",
    ]
    expect cy.texts(css(".yours .loads span"))
      == ["Table 1: 4.7 s → 9.3 s", "Table 3: 24 s → 12 s", "2 h 55 min sooner", "Done at 4:08 PM"]
    cy.click("Accept 3 from Table 1 to Table 3")
    expect cy.texts(css(".stats dd"))[0] == "4:08 PM" and cy.value("Volunteers at Table 3") == "6"
    expect cy.is_visible("Table 3 has gained 3 volunteers.") and open_counts(crew) == [1]
  })
}

test "an offer of volunteers can be declined or taken back, and others only watch" {
  play(() => {
    crew = late_crew()
    _ = offer_volunteers_as(crew.ann, crew, 0, 2, 3)
    expect crew.tab(each(crew.bo, crew.admin)).count(css(".offers button")) == 0
    (person, button) = each((crew.cy, "Decline"), (crew.ann, "Take back"))
    crew.tab(person).click("{button} 3 from Table 1 to Table 3")
    expect open_counts(crew).is_empty() and crew.headcounts() == [6, 3, 3]
  })
}

test "both captains are warned of an offer that would stop the line, or has no room" {
  play(() => {
    crew = late_crew()
    _ = offer_volunteers_as(crew.ann, crew, 0, 2, 6)
    tabs = [crew.tab(crew.ann), crew.tab(crew.cy)]
    for tab in tabs {
      expect tab.texts(css(".offers .danger")) == ["Would stop the line"]
    }

    set_headcount_as(crew.cy, crew, 2, 495)
    for tab in tabs {
      expect becomes_true(5s, () => tab.is_visible("Table 3 would have over 500 volunteers"))
    }
  })
}

test "an offer that's safe by itself warns once another has taken the rest of the table" {
  play(() => {
    crew = late_crew()
    ids = [
      offer_volunteers_as(crew.ann, crew, 0, 1, 3),
      offer_volunteers_as(crew.ann, crew, 0, 2, 3),
    ]
    cy = crew.tab(crew.cy)
    expect not cy.is_visible("Would stop the line")
    cy.set_network(:late_request(2s))
    cy.click("Accept 3 from Table 1 to Table 3")
    crew.bo.send(accepting_volunteers(crew, ids[0]))
    wait(10s)
    expect crew.headcounts() == [3, 6, 3] and cy.is_visible("Would stop the line")
  })
}

test "an offer of volunteers that's open when the day ends is neither shown nor accepted" {
  play(() => {
    crew = late_crew()
    late = accepting_volunteers(crew, offer_volunteers_as(crew.ann, crew, 0, 2, 3))
    wait(48h)
    expect crew.tab(crew.cy).count(css(".offers, .line button")) == 0
    expect crew.cy.send(late) fails e and e.message.starts_with("This day is over")
  })
}

// ## Making one

test "a captain offers the seating's moves from her table, and then nobody needs to move" {
  play(() => {
    crew = late_crew()
    for person in [crew.bo, crew.admin] {
      expect crew.tab(person).count(css(".seating li button")) == 0
    }

    ann = crew.tab(crew.ann)
    expect ann.texts(css(".seating .effect")) == ["Same finishing time", "3 h 37 min sooner"]
    for row in [1, 2] { ann.click(css(".seating li:nth-child({row}) button")) }
    expect ann.texts(css(".seating li small")) == ["1 on offer", "3 on offer"]
    for at, open in crew.board().volunteer_offers {
      [crew.bo, crew.cy][at].send(accepting_volunteers(crew, open.question.offer_id))
    }

    expect becomes_true(5s, () => ann.is_visible("Nobody needs to move"))
  })
}

test "a move that can't be offered says why, in place of its button" {
  play(() => {
    crew = late_crew()
    reason = each(
      "Table 3 needs a captain first.",
      "The captain of Table 3 can't sign in.",
      "Your other offers leave too few.",
    )
    if reason.contains("first") { crew.set_captain(2, none) }
    if reason.contains("sign in") { set_disabled(crew, "cy", true) }
    if reason.contains("too few") { _ = offer_volunteers_as(crew.ann, crew, 0, 1, 4) }
    expect crew.tab(crew.ann).texts(css(".seating li:last-child > *"))
      == ["3 from Table 1 to Table 3", reason]
  })
}

test "a captain chooses a number and a table, and sees what would follow before she offers" {
  set_time_limit(120s)
  play(() => {
    crew = late_crew()
    expect not crew.tab(crew.admin).screen().contains("Send volunteers")
    wait_until(11, 0)
    ann = crew.tab(crew.ann)
    ann.click("Send volunteers from Table 1")
    ann.type("To which table", "Table 3")
    ann.type("How many", "7")
    expect ann.is_visible("Table 1 has 6 volunteers left to offer.")
    expect ann.is_disabled("Make the offer")
    ann.type("How many", "6")
    expect ann.texts(css("dialog .effect")) == ["Would stop the line"]
    ann.type("How many", "3")
    expect ann.texts(css("dialog .loads span"))[2..] == ["2 h 55 min sooner", "Done at 4:08 PM"]
    if each(true, false) { ann.click("Make the offer") } else { ann.press_in("How many", "enter") }
    expect ann.is_visible("You offer 3 volunteers from Table 1 to Table 3")
    expect not ann.is_visible("How many") and open_counts(crew) == [3]
  })
}

test "the form can't offer volunteers to a captain who can't sign in" {
  play(() => {
    crew = late_crew()
    set_disabled(crew, "bo", true)
    ann = crew.tab(crew.ann)
    ann.click("Send volunteers from Table 1")
    expect ann.has_text(css("dialog [role=status]"), "The captain of Table 2 can't sign in.")
    expect ann.is_disabled("Make the offer")
  })
}

test "a form that's open while her headcount changes doesn't offer at the first press" {
  play(() => {
    crew = late_crew()
    ann = crew.tab(crew.ann)
    ann.click("Send volunteers from Table 1")
    set_headcount_as(crew.admin, crew, 0, 1)
    wait(5s)
    ann.click("Make the offer")
    expect open_counts(crew).is_empty() and ann.is_visible("Would stop the line")
    wait(5s)
    ann.click("Make the offer")
    expect open_counts(crew) == [1]
  })
}
