import test_tabs { css }
import server/scenarios
import ./crew {
  Crew, accept_step_as, counted_crew, hand_on, layout, newest_question, no_longer_current,
  offer_step_as,
}
import ./main { play }
import ./account
import ./planning
import ./board
import ./samples { sample_plan }

with scenarios

fn retiming(crew: Crew, step: Step, seconds: Seconds) -> calls.ExportCall<StepSettings> {
  was = StepSettings { name: step.name, seconds: step.seconds }
  Server.steps.update(crew.day_id, step.id, Edit.of(was, StepSettings { ..was, seconds }))
}

test "a coordinator adds, retimes and removes steps, and the forecast follows" with test_tabs {
  play(() => {
    crew = counted_crew()
    tab = crew.tab(crew.admin)
    tab.click("Add a step to Table 2")
    tab.type("Step", "Socks")
    tab.type("Seconds for one kit", "6")
    tab.type("Where it goes", "Before “Note”")
    tab.click("Add step")
    expect layout(crew) == "Fold Line | Soap Socks Note | Seal" and tab.is_visible("22 s a kit")

    tab.click("Edit Note")
    tab.type("Seconds for one kit", "30")
    tab.click("Save")
    expect tab.is_visible("17 s a kit")

    tab.click("Edit Soap")
    tab.click("Remove step")
    tab.click("Remove")
    expect tab.texts(css(".steps .name")) == ["Fold", "Line", "Socks", "Note", "Seal"]
  })
}

test "a captain can't change the list of steps" with test_tabs {
  play(() => {
    crew = counted_crew()
    (table, fold) = (crew.table(0), crew.table(0).steps[0])
    tab = crew.tab(crew.ann)
    expect not tab.is_visible("Edit Fold") and not tab.is_visible("Add a step to Table 1")
    expect crew.ann.send(Server.steps.add(crew.day_id, Seen.of(table.end), "Rest", 5, none)) fails e
      and e.kind is :forbidden
    expect crew.ann.send(retiming(crew, fold, 1)) fails e and e.kind is :forbidden
    expect crew.ann.send(Server.steps.remove(crew.day_id, Seen.of(fold))) fails e
      and e.kind is :forbidden
  })
}

test "an offer lapses if its step is retimed, removed or no longer last" {
  play(() => {
    crew = counted_crew()
    offer_step_as(crew.bo, crew, 1, 2)
    (question, table) = (newest_question(crew), crew.table(1))
    match each(0..3) {
      0 => _ = crew.admin.send(retiming(crew, table.steps[1], 90))
      1 => crew.admin.send(Server.steps.remove(crew.day_id, Seen.of(table.steps[1])))
      else => crew.admin.send(Server.steps.add(crew.day_id, Seen.of(table.end), "Sticker", 5, none))
    }

    expect accept_step_as(crew.cy, crew, question) fails e and e.message == no_longer_current
  })
}

test "a step isn't added before one that has just left the table" {
  play(() => {
    crew = counted_crew()
    table = crew.table(1)
    offer_step_as(crew.bo, crew, 1, 2)
    accept_step_as(crew.cy, crew, newest_question(crew))
    adding = Server.steps.add(crew.day_id, Seen.of(table.end), "Socks", 5, table.steps[1].id)
    expect crew.admin.send(adding) fails e and e.message.ends_with("is no longer at this table.")
  })
}

test "a step isn't retimed or removed from a screen that's out of date" {
  play(() => {
    crew = counted_crew()
    fold = crew.table(0).steps[0]
    _ = crew.admin.send(retiming(crew, fold, 25))
    expect crew.admin.send(retiming(crew, fold, 30)) fails e and e.code == "changed_elsewhere"
    expect crew.admin.send(Server.steps.remove(crew.day_id, Seen.of(fold))) fails e
      and e.code == "changed_elsewhere"
  })
}

test "a line keeps from one step to a hundred" {
  play(() => {
    admin = account.signed_in("admin")
    one = admin.send(Server.planning.create(planning.NewDay { ..sample_plan(), steps: "Fold, 5" }))
    only = admin.send(Server.board.show(one)).tables[0].steps[0]
    expect admin.send(Server.steps.remove(one, Seen.of(only))) fails e
      and e.message == "A line needs at least one step."

    full = admin.send(Server.planning.create(planning.NewDay {
      ..sample_plan(),
      steps: "Fold, 5\n".repeat(100),
    }))

    end = admin.send(Server.board.show(full)).tables[0].end
    expect admin.send(Server.steps.add(full, Seen.of(end), "More", 5, none)) fails e
      and e.message == "A line can have up to 100 steps."
  })
}

test "a step that's to go last isn't put ahead of one that has just been handed on" with test_tabs {
  play(() => {
    crew = counted_crew()
    tab = crew.tab(crew.admin)
    tab.click("Add a step to Table 2")
    tab.type("Step", "Sign")
    tab.type("Seconds for one kit", "6")
    is_pressed_first = each(true, false)
    if is_pressed_first {
      tab.set_network(:late_request(5s))
      tab.click("Add step")
    }

    offer_step_as(crew.bo, crew, 1, 2)
    accept_step_as(crew.cy, crew, newest_question(crew))
    scenarios.wait(20s)
    if not is_pressed_first { tab.click("Add step") }
    expect layout(crew) == "Fold Line | Soap | Note Seal" and tab.value("Step") == "Sign"
    tab.click("Add step")
    expect layout(crew) == "Fold Line | Soap Sign | Note Seal"
  })
}

test "a step isn't added to an empty table that another has passed over meanwhile" {
  play(() => {
    crew = counted_crew()
    for _ in 0..2 { hand_on(crew, 1) }
    adding = Server.steps.add(crew.day_id, Seen.of(crew.table(1).end), "Socks", 5, none)
    for from in [0, 1] { hand_on(crew, from) }
    expect crew.admin.send(adding) fails e and e.message.starts_with("The steps here have changed")
  })
}

test "a step's editor stays open while the captains hand that step on" with test_tabs {
  play(() => {
    crew = counted_crew()
    tab = crew.tab(crew.admin)
    tab.click("Edit Note")
    tab.type("Seconds for one kit", "30")
    hand_on(crew, 1)
    scenarios.wait(20s)
    expect tab.is_visible("Edit “Note”")
    tab.click("Save")
    expect crew.table(2).steps.map(step => "{step.name} {step.seconds}") == ["Note 30", "Seal 24"]
  })
}
