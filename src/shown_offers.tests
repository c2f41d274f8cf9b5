import test_tabs { css }
import server/scenarios { becomes_true, wait }
import ./crew {
  accept_step_as, chicago_crew, counted_crew, finish_of, hand_on, layout, newest_question,
  no_longer_current, offer_step_as, offer_volunteers_as, set_headcount_as, wait_until,
}
import ./main { play }
import ./board
import ./people

with scenarios, test_tabs

// Passing Note on makes the loads 15, 5 and 17.25 seconds, so the 600 kits after the first take
// 10,350 seconds. Passing Soap back makes them 22.5, 15 and 6, and the kits take 13,500.
test "a captain sees what an offer would do, makes it, and their neighbor accepts" {
  play(() => {
    crew = counted_crew()
    (bo, cy) = (crew.tab(crew.bo), crew.tab(crew.cy))
    expect bo.texts(css(".pass .effect")) == ["25 min later", "27 min sooner"]
    expect crew.bo.send(Server.board.show(crew.day_id)).possible_step_offers.map(it => it.goes_back)
      == [true, false]
    bo.click("Offer Note to Table 3")
    expect bo.is_visible("Offered to Table 3") and not bo.is_visible("Offer Note to Table 3")
    expect not bo.is_visible("Accept Note for Table 3")

    expect becomes_true(15s, () => cy.is_visible("bo offers “Note” (45 s) to Table 3"))
    expect cy.texts(css(".loads span"))
      == ["Table 2: 20 s → 5 s", "Table 3: 6 s → 17.3 s", "27 min sooner", "Done at 11:55 AM"]
    cy.click("Accept Note for Table 3")
    expect cy.texts(css(".mine .name")) == ["Note", "Seal"]
    expect becomes_true(15s, () => bo.is_visible("11:55 AM"))
    expect bo.count(css(".offers li")) == 0
  })
}

test "an offer can be declined or taken back, and others only watch" {
  play(() => {
    crew = counted_crew()
    offer_step_as(crew.bo, crew, 1, 2)
    expect crew.tab(each(crew.ann, crew.admin)).count(css(".offers button")) == 0
    (person, button) = each((crew.cy, "Decline"), (crew.bo, "Take back"))
    crew.tab(person).click("{button} Note for Table 3")
    expect crew.board().step_offers.is_empty() and layout(crew) == "Fold Line | Soap Note | Seal"
  })
}

test "a captain is warned of an offer to a table that has nobody at it" {
  play(() => {
    crew = counted_crew()
    offer_step_as(crew.cy, crew, 2, 1)
    crew.tab(crew.bo).click("Accept Seal for Table 2")
    set_headcount_as(crew.cy, crew, 2, 0)
    expect crew.tab(crew.bo).texts(css(".pass .danger")) == ["Would stop the line"]
  })
}

test "an acceptance that's overtaken by the offer's end is refused, in plain words" {
  play(() => {
    crew = counted_crew()
    offer_step_as(crew.bo, crew, 1, 2)
    (bo, cy) = (crew.tab(crew.bo), crew.tab(crew.cy))
    cy.set_network(:late_request(2s))
    cy.click("Accept Note for Table 3")
    bo.click("Take back Note for Table 3")
    expect becomes_true(10s, () => cy.is_visible(no_longer_current))
    expect layout(crew) == "Fold Line | Soap Note | Seal"
  })
}

test "one press moves one step, whatever the network does" {
  play(() => {
    crew = counted_crew()
    offer_step_as(crew.bo, crew, 1, 2)
    cy = crew.tab(crew.cy)
    cy.set_network(each(:lost_request(1), :lost_reply(1), :repeat(5s)))
    cy.click("Accept Note for Table 3")
    wait(45s)
    expect layout(crew) == "Fold Line | Soap | Note Seal" and not cy.is_visible(no_longer_current)
  })
}

test "an offer that's still open when the day ends is neither shown nor accepted" {
  play(() => {
    crew = counted_crew()
    offer_step_as(crew.bo, crew, 1, 2)
    question = newest_question(crew)
    wait(168h)
    tab = crew.tab(crew.cy)
    expect tab.count(css(".offers, .pass, #advice")) == 0
    expect accept_step_as(crew.cy, crew, question) fails e
      and e.message.starts_with("This day is over")
  })
}

test "a press that arrives after the captain's table has changed offers nothing" {
  play(() => {
    crew = counted_crew()
    bo = crew.tab(crew.bo)
    bo.set_network(:late_request(5s))
    bo.click("Offer Note to Table 3")
    if each(true, false) {
      set_headcount_as(crew.admin, crew, 1, 30)
    } else {
      crew.set_captain(2, people.invited("di").1)
    }

    wait(6s)
    expect crew.board().step_offers.is_empty()
    expect bo.screen().contains("The line has changed, so nothing was offered.")
  })
}

test "a captain's own new headcount doesn't stop their next offer" {
  play(() => {
    crew = counted_crew()
    bo = crew.tab(crew.bo)
    bo.click("One more at Table 2")
    bo.click("Save headcount of Table 2")
    bo.click("Offer Note to Table 3")
    expect bo.is_visible("Offered to Table 3")
  })
}

test "every button that makes an offer warns just if that would stop the line" {
  set_time_limit(120s)
  play(() => {
    crew = counted_crew([each(1, 9), 0, each(1, 9)])
    for _ in 0..2 { hand_on(crew, 1) }
    set_headcount_as(crew.bo, crew, 1, each(0, 5))
    for captain in [crew.ann, crew.cy] {
      tab = crew.tab(captain)
      labels = tab.texts(css("main button")).filter(it => it.lower_ascii().contains("offer"))
      expect not labels.is_empty()
      for label in labels {
        tab.click(css("button", text: label))
        shown = crew.board()
        outcome =
          shown.step_offers.first()?.outcome else (shown.volunteer_offers[0].outcome else never)
        expect label.contains("Would stop the line") == (outcome.forecast is none)
        tab.click(css(".offers button"))
      }
    }
  })
}

test "offers of both kinds wait together, and those to answer come first" {
  play(() => {
    crew = chicago_crew()
    wait_until(8, 0)
    _ = offer_volunteers_as(crew.ann, crew, 0, 1, 1)
    offer_step_as(crew.ann, crew, 0, 1)
    offer_step_as(crew.bo, crew, 1, 0)
    bo = crew.bo.open_tab("/")
    expect bo.is_visible("2 offers to answer")
    bo.click("Care kits")
    expect bo.texts(css(".offers h2")) == [
      "ann offers “Fill” (40 s) to Table 2",
      "ann offers 1 volunteer from Table 1 to Table 2",
      "You offer “Seal” (20 s) to Table 1",
    ]
    bo.click("Accept Fill for Table 2")
    expect bo.count(css(".offers li")) == 0 and finish_of(crew) == "16:32"
    expect bo.texts(css(".events span"))[..3] == [
      "The offer of 1 volunteer lapsed, since its tables changed.",
      "The offer of “Seal” lapsed, since its tables changed.",
      "bo accepted “Fill” from Table 1 for Table 2.",
    ]
  })
}
