import test_tabs { css, open_tab }
import server/scenarios { anonymous }
import ./account { join_by_form }
import ./counts { counted_crew, set_headcount_as }
import ./main { play }
import ./offers { offer_as }

test "a newcomer is told why they have no day, and a visitor gets no list"
    with scenarios, test_tabs {
  play(() => {
    tab = open_tab("/")
    join_by_form(tab, "ann")
    expect tab.screen().contains("You have no table yet.")
    expect anonymous().send(Server.days.list()) fails e and e.kind is :signed_out
  })
}

test "the list has each day's forecast, and the offers that wait for this person"
    with scenarios, test_tabs {
  play(() => {
    crew = counted_crew()
    offer_as(crew.bo, crew, 1, 2)
    expect crew.cy.open_tab("/").texts(css(".outlook .badge"))
      == ["1 offer to answer", "Predicted 12:22 PM · 22 min late"]
    set_headcount_as(crew.ann, crew, 0, 0)
    expect crew.bo.open_tab("/").texts(css(".outlook .badge")) == ["Waiting for headcounts"]
  })
}
