import test_tabs { css }
import server/scenarios { becomes_true, wait }
import ./crew { accept_step_as, counted_crew, newest_question, offer_step_as, set_headcount_as }
import ./main { play }
import ./offers

with scenarios, test_tabs

test "the history says who did what, newest first" {
  play(() => {
    crew = counted_crew()
    offer_step_as(crew.bo, crew, 1, 0)
    offer_step_as(crew.bo, crew, 1, 2)
    accept_step_as(crew.cy, crew, newest_question(crew))
    set_headcount_as(crew.cy, crew, 2, 5)
    set_headcount_as(crew.cy, crew, 2, 5)
    tab = crew.tab(crew.ann)
    expect tab.texts(css(".events span")) == [
      "cy counted 5 volunteers at Table 3.",
      "The offer of “Soap” lapsed, since its tables changed.",
      "cy accepted “Note” from Table 2 for Table 3.",
      "bo offered “Note” to Table 3.",
      "bo offered “Soap” to Table 1.",
      "Admin counted 4 volunteers at Table 3.",
    ]
    tab.click("Show earlier")
    expect tab.texts(css(".events span"))[10..]
      == ["Admin made ann the captain of Table 1.", "Admin planned the day."]
  })
}

test "a captain is told once what became of their offer, and nobody else is" {
  play(() => {
    crew = counted_crew()
    offer_step_as(crew.bo, crew, 1, 2)
    (ann, bo) = (crew.tab(crew.ann), crew.tab(crew.bo))
    crew.cy.send(Server.offers.decline(crew.day_id, newest_question(crew).offer_id))
    expect becomes_true(15s, () => bo.count(css(".toast")) == 1)
    expect bo.has_text(css(".toast"), "cy declined “Note”.") and ann.count(css(".toast")) == 0
    wait(1m)
    bo.reload()
    expect bo.count(css(".toast")) == 0
  })
}
