import calls { Edit }
import test_tabs { css }
import server/scenarios { anonymous, becomes_true, wait }
import ./account { joined, signed_in }
import ./crew { counted_crew, hand_on, new_crew, set_disabled, set_headcount_as }
import ./main { play }
import ./samples { sample_plan }
import ./tables
import ./planning

with scenarios

test "a captain finds their day, and sees each table's steps in order" with test_tabs {
  play(() => {
    tab = new_crew().bo.open_tab("/")
    expect tab.is_visible("You captain Table 2")
    tab.click("Spring kits")
    expect tab.texts(css(".facts span"))
      == ["Saturday, March 6, 2027", "9:00 AM to 12:00 PM", "UTC", "601 kits", "Eastside gym"]
    expect tab.texts(css(".captain")) == ["ann", "bo (you)", "cy"]
    expect tab.texts(css(".steps .name")) == ["Fold", "Line", "Soap", "Note", "Seal"]
    expect tab.texts(css(".steps b")) == ["20 s", "10 s", "15 s", "45 s", "24 s"]
    expect tab.texts(css(".total")) == ["30 s in all", "1 min in all", "24 s in all"]
  })
}

test "each table's sign numbers its steps, and says where the kit goes next" with test_tabs {
  play(() => {
    crew = new_crew()
    tab = crew.tab(crew.ann)
    tab.click("Table signs")
    expect tab.texts(css(".sign:nth-child(2) li *")) == ["3", "Soap", "15 s", "4", "Note", "45 s"]
    expect tab.texts(css(".then"))
      == ["Pass the kit to Table 2.", "Pass the kit to Table 3.", "The kit is done."]
  })
}

test "a sign doesn't send kits to a table that has given its steps away" with test_tabs {
  play(() => {
    crew = new_crew()
    for _ in 0..2 { hand_on(crew, 1) }
    expect crew.ann.open_tab("/days/{crew.day_id}/signs").texts(css(".then"))[0]
      == "Pass the kit to Table 3."
  })
}

test "a kit that follows the signs stops at just the tables that have steps" with test_tabs {
  play(() => {
    admin = signed_in("admin")
    day_id = admin.send(Server.planning.create(sample_plan()))
    for table in admin.send(Server.board.show(day_id)).tables {
      for _ in 0..each(0, 2) { admin.send(Server.tables.add(day_id, :after, table.id)) }
    }

    tab = admin.open_tab("/days/{day_id}/signs")
    (names, sayings) = (tab.texts(css(".sign h2")), tab.texts(css(".then")))
    var stops: List<Text> = ["Table 1"], at = 0
    while sayings[at] != "The kit is done." {
      at = names.find_where(name => sayings[at] == "Pass the kit to {name}.") else never
      stops.push(names[at])
    }

    expect stops == ["Table 1", "Table 2", "Table 3"]
  })
}

test "a reply has the names that open pages and scripts know" {
  play(() => {
    crew = counted_crew()
    reply = crew.ann.post_call(Server.board.show(crew.day_id))
    for name in ["offers", "possible_offers", "possible_volunteers", "moves"] {
      expect reply.contains("\"{name}\":[")
    }

    expect not reply.contains("is_disabled")
  })
}

test "a stranger can't tell a day from one that doesn't exist" {
  play(() => {
    (crew, stranger) = (new_crew(), joined("mal"))
    expect stranger.send(Server.board.show(each(crew.day_id, "nothing"))) fails e
      and e.kind is :not_found
      and e.message == "This day has been deleted, or you don't captain one of its tables."
    expect anonymous().send(Server.board.show(crew.day_id)) fails e and e.kind is :signed_out
  })
}

test "everyone on the day sees which captain can't sign in, until they're enabled" with test_tabs {
  play(() => {
    crew = counted_crew()
    tabs = [crew.tab(crew.bo), crew.tab(crew.ann), crew.tab(crew.admin)]
    for is_disabled in [true, false] {
      set_disabled(crew, "cy", is_disabled)
      wait(5s)
      expect tabs[0].is_visible("Offer Soap to Table 1")
      expect tabs[0].is_visible("Offer Note to Table 3") != is_disabled
      for tab in tabs {
        expect tab.texts(css(".captain")).map(it => it.contains("Can't sign in"))
          == [false, false, is_disabled]
        expect tab.is_visible("The captain of Table 3 can't sign in.") == is_disabled
      }
    }

    expect joined("mal").send(Server.board.disabled_captains(crew.day_id)) fails e
      and e.kind is :not_found
  })
}

test "a day that's over can be read, but not changed" with test_tabs {
  play(() => {
    crew = new_crew()
    wait(168h)
    tab = crew.tab(crew.admin)
    expect tab.is_visible("This day is over, so its plan can't be changed.")
    expect tab.count(css(".line button")) == 0 and not tab.screen().contains("Waiting for")
    expect crew.set_captain(0, none) fails e
      and e.message == "This day is over, so its plan can't be changed."
  })
}

test "what's typed in any form stays while others rearrange the line" with test_tabs {
  set_time_limit(120s)
  play(() => {
    crew = counted_crew()
    wait(121h)
    tab = crew.tab(crew.admin)
    (presses, field): (List<Text>, Text) = each(
      (["Edit Note"], "Seconds for one kit"),
      (["Add a step to Table 2"], "Seconds for one kit"),
      (["Change Table 2", "Name and captain"], "Table name"),
      (["Manage day", "Edit details"], "Kits to pack"),
      (["Count kits"], "Kits packed so far"),
      ([], "Volunteers at Table 2"),
    )
    for press in presses { tab.click(press) }
    tab.type(field, "77")
    for _ in 0..2 { hand_on(crew, 1) }
    crew.admin.send(Server.tables.add(crew.day_id, :before, crew.table(0).id))
    set_headcount_as(crew.ann, crew, 1, 0)
    expect becomes_true(15s, () => tab.screen().contains("Waiting for Table 1."))
    expect tab.is_visible(field) and tab.value(field) == "77"
  })
}
