import test_tabs { open_tab }
import server/scenarios { anonymous }
import ./account { join_by_form }
import ./main { play }

test "a newcomer is told why they have no day, and a visitor gets no list"
    with scenarios, test_tabs {
  play(() => {
    tab = open_tab("/")
    join_by_form(tab, "ann")
    expect tab.screen().contains("You have no table yet.")
    expect anonymous().send(Server.days.list()) fails e and e.kind is :signed_out
  })
}
