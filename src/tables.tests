import test_tabs { css }
import server/scenarios
import ./account { joined }
import ./board { new_crew }
import ./main { play }
import ./people { invited }
import ./days

with scenarios

test "a coordinator names a table, and chooses its captain" with test_tabs {
  play(() => {
    (crew, di) = (new_crew(), joined("di"))
    crew.set_captain(0, none)
    tab = crew.tab(crew.admin)
    tab.click("Choose a captain for Table 1")
    tab.type("Table name", "Boxes")
    tab.type("Captain", "di")
    tab.click(css("[role=option]", text: "di (di@example.com)"))
    tab.click("Save")
    expect tab.texts(css(".captain")) == ["di", "bo", "cy"]
    expect di.send(Server.days.list())[0].my_tables == ["Boxes"]
  })
}

test "a captain who is replaced no longer sees the day" {
  play(() => {
    crew = new_crew()
    crew.set_captain(0, invited("di").1)
    expect crew.ann.send(Server.board.show(crew.day_id)) fails e and e.kind is :not_found
  })
}

test "a captain needs an account that works" {
  play(() => {
    (crew, (_, di_id)) = (new_crew(), invited("di"))
    crew.admin.send(Server.people.set_disabled(di_id, true))
    expect crew.set_captain(0, each(di_id, "nobody")) fails e
      and e.message == "That person's account is disabled, or no longer exists."
  })
}

test "a captain can't edit a table, even their own" {
  play(() => {
    crew = new_crew()
    table = crew.table(0)
    was = TableSettings { name: table.name, captain_id: table.captain?.id }
    change = Edit.of(was, TableSettings { ..was, name: "Mine" })
    expect crew.ann.send(Server.tables.update(crew.day_id, table.id, change)) fails e
      and e.message == "Only a coordinator can do that."
  })
}
