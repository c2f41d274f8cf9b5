import test_tabs { css }
import server/scenarios
import ./account { joined }
import ./crew {
  Crew, accept_step_as, layout, new_crew, newest_question, no_longer_current, offer_step_as,
}
import ./main { play }
import ./people { invited }
import ./days
import ./board

with scenarios

fn removing(crew: Crew, at: Int) -> calls.ExportCall<()> {
  table = crew.table(at)
  seen = Removal { table_id: table.id, captain_id: table.captain?.id, volunteers: table.volunteers }
  Server.tables.remove(crew.day_id, Seen.of(seen))
}

test "a coordinator names a table, and chooses its captain" with test_tabs {
  play(() => {
    (crew, di) = (new_crew(), joined("di"))
    crew.set_captain(0, none)
    tab = crew.tab(crew.admin)
    tab.click("Choose a captain for Table 1")
    tab.type("Table name", "Boxes")
    tab.type("Captain", "di")
    tab.click(css("[role=option]", text: "di (di@example.com)"))
    tab.click("Save")
    expect tab.texts(css(".captain")) == ["di", "bo", "cy"]
    expect di.send(Server.days.list())[0].my_tables == ["Boxes"]
  })
}

test "a captain who is replaced no longer sees the day" {
  play(() => {
    crew = new_crew()
    crew.set_captain(0, invited("di").1)
    expect crew.ann.send(Server.board.show(crew.day_id)) fails e and e.kind is :not_found
  })
}

test "a captain needs an account that works" {
  play(() => {
    (crew, (_, di_id)) = (new_crew(), invited("di"))
    crew.admin.send(Server.people.set_disabled(di_id, true))
    expect crew.set_captain(0, each(di_id, "nobody")) fails e
      and e.message == "That person's account is disabled, or no longer exists."
  })
}

test "a captain can't edit, add or remove a table, even their own" {
  play(() => {
    crew = new_crew()
    table = crew.table(0)
    was = TableSettings { name: table.name, captain_id: table.captain?.id }
    change = Edit.of(was, TableSettings { ..was, name: "Mine" })
    expect crew.ann.send(Server.tables.update(crew.day_id, table.id, change)) fails e
      and e.message == "Only a coordinator can do that."
    expect crew.ann.send(Server.tables.add(crew.day_id, :after, table.id)) fails e
      and e.kind is :forbidden
    expect crew.ann.send(removing(crew, 0)) fails e and e.kind is :forbidden
  })
}

test "a coordinator adds empty tables, and removes one" with test_tabs {
  play(() => {
    crew = new_crew()
    tab = crew.tab(crew.admin)
    tab.click("Change Table 1")
    tab.click("Add a table before")
    tab.click("Change Table 2")
    tab.click("Add a table after")
    tab.click("Change Table 4")
    tab.click("Remove table")
    tab.click("Remove")
    tab.click("Change Table 3")
    tab.click("Add a table after")
    expect tab.texts(css(".table h3")) == ["Table 1", "Table 2", "Table 5", "Table 3", "Table 6"]
    expect layout(crew) == "Fold Line | Soap Note |  | Seal | "
  })
}

test "a table isn't removed if it has been given a step meanwhile" {
  play(() => {
    crew = new_crew()
    offer_step_as(crew.cy, crew, 2, 1)
    accept_step_as(crew.bo, crew, newest_question(crew))
    late_call = removing(crew, 2)
    offer_step_as(crew.bo, crew, 1, 2)
    accept_step_as(crew.cy, crew, newest_question(crew))
    expect crew.admin.send(late_call) fails e
      and e.message == "Table 3 still has steps. Its captain has to pass them on first."
  })
}

test "an offer lapses if a table is put between its two" {
  play(() => {
    crew = new_crew()
    offer_step_as(crew.bo, crew, 1, 2)
    question = newest_question(crew)
    crew.admin.send(Server.tables.add(crew.day_id, :after, crew.table(1).id))
    expect accept_step_as(crew.cy, crew, question) fails e and e.message == no_longer_current
  })
}

test "a line has at most 30 tables, and no two with the same name" {
  play(() => {
    crew = new_crew()
    table = crew.table(0)
    adding = Server.tables.add(crew.day_id, :after, table.id)
    for _ in 3..30 { crew.admin.send(adding) }
    expect crew.admin.send(adding) fails e and e.message == "A line can have up to 30 tables."

    was = TableSettings { name: table.name, captain_id: table.captain?.id }
    change = Edit.of(was, TableSettings { ..was, name: "table 2" })
    expect crew.admin.send(Server.tables.update(crew.day_id, table.id, change)) fails e
      and e.message == "Another table has that name."
  })
}

test "an invitation isn't withdrawn from someone who captains a coming day" {
  play(() => {
    crew = new_crew()
    crew.admin.send(Server.people.invite("Di", "di@example.com", :volunteer))
    id = people.id_of(crew.admin, "di")
    crew.set_captain(0, id)
    expect crew.admin.send(Server.people.withdraw(id)) fails e
      and e.message == "They captain a table on “Spring kits”. Choose another captain first."
    scenarios.wait(168h)
    crew.admin.send(Server.people.withdraw(id))
    expect crew.table(0).captain?.name == "Someone who has left"
  })
}
