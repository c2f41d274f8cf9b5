import test_tabs { BrowserTab, css }
import time
import server/scenarios { anonymous, kill, start, wait }
import ./account { joined, sign_in_by_form, signed_in }
import ./crew { chicago_crew, crew_for, edit_details, new_crew }
import ./main { old_day_id, play, play_with_old_day }
import ./days
import ./board
import ./samples { clock, lunch_details, sample_day, sample_details, sample_plan, with_break }

with scenarios

fn fill_in_details(tab: BrowserTab) {
  tab.type("Name of the day", "Spring kits")
  tab.type("Date", "2027-03-06")
  tab.type("Kits to pack", "1200")
  tab.type("Start at", "09:00")
  tab.type("Finish by", "12:00")
}

test "a coordinator previews the tables, and plans a day" with test_tabs {
  play(() => {
    tab = signed_in("admin").open_tab("/")
    tab.click("Plan a day")
    fill_in_details(tab)
    tab.type("Steps, in order", "Fold, 20\nNote, 45\n\nSeal, 24")
    expect tab.texts(css(".preview small")) == ["Fold · Note", "Seal"]
    expect tab.texts(css(".preview b")) == ["1 min 5 s", "24 s"]
    tab.click("Create the day")
    tab.visit("/")
    expect tab.is_visible("1,200 kits · 3 steps · 2 tables")
  })
}

test "the steps can be split evenly over more tables or fewer" with test_tabs {
  play(() => {
    tab = signed_in("admin").open_tab("/days/new")
    tab.click("Start from a sample care kit")
    expect tab.texts(css(".preview b")) == ["28 s", "46 s", "30 s", "48 s", "32 s"]
    tab.type("Steps, in order", "A, 30\nB, 10\nC, 20")
    tab.click("One table more")
    expect tab.value("Steps, in order") == "A, 30\n\nB, 10\nC, 20"
    tab.click("One table more")
    expect tab.is_disabled("One table more")
    tab.click("One table fewer")
    expect tab.texts(css(".preview b")) == ["30 s", "30 s"]
  })
}

test "evening out the work goes on past the busiest table, even on the largest line"
    with test_tabs {
  play(() => {
    tab = signed_in("admin").open_tab("/days/new")
    tab.type("Steps, in order", "A, 10\nB, 10\n\nC, 10\nD, 10\nE, 40\n\nF, 60")
    for _ in 0..2 {
      tab.click("Even out the work")
      expect tab.texts(css(".preview b")) == ["40 s", "40 s", "1 min"]
    }

    tab.type(
      "Steps, in order",
      "A, 3600\n\n".repeat(13) + "B, 1\n".repeat(71) + "\nC, 1\n".repeat(16),
    )
    tab.click("Even out the work")
    expect tab.texts(css(".preview b")).sorted()
      == List.filled(13, Text("1 h")) + List.filled(15, Text("5 s")) + List.filled(2, Text("6 s"))
  })
}

test "a mistake in the steps is explained, and what was typed stays" with test_tabs {
  play(() => {
    tab = signed_in("admin").open_tab("/days/new")
    fill_in_details(tab)
    expect tab.screen().contains("a name, then a comma or a tab, then whole seconds")
    steps = each("Fold, 20\nNote", "Fold, 20\nTable 1")
    tab.type("Steps, in order", steps)
    tab.click("Create the day")
    expect tab.screen().contains("Line 2: end it with whole seconds")
    expect tab.address() == "/days/new" and tab.value("Steps, in order") == steps
  })
}

test "the page refuses yesterday, which the server can't rule out" with test_tabs {
  play(() => {
    tab = signed_in("admin").open_tab("/days/new")
    fill_in_details(tab)
    tab.click("Start from a sample care kit")
    tab.type("Date", "2027-02-28")
    tab.click("Create the day")
    expect tab.address() == "/days/new"
    tab.type("Date", "2027-03-01")
    tab.click("Create the day")
    expect tab.is_visible("Monday, March 1, 2027")
  })
}

test "a day can't be in the past, or finish before it starts" {
  play(() => {
    var past = sample_plan(), backward = sample_plan()
    past.details.date = time.Date { year: 2027, month: 2, day: 27 }
    backward.details.ends = clock(9, 0)
    admin = signed_in("admin")
    expect admin.send(Server.planning.create(past)) fails e
      and e.message == "That date has already passed."
    expect admin.send(Server.planning.create(backward)) fails e
      and e.message == "The time to finish by has to be after the start."
  })
}

test "only a coordinator can plan a day, and a volunteer doesn't see it" with test_tabs {
  play(() => {
    (ann, planning) = (joined("ann"), Server.planning.create(sample_plan()))
    _ = signed_in("admin").send(planning)
    expect ann.send(planning) fails e and e.message == "Only a coordinator can do that."
    expect anonymous().send(planning) fails e and e.kind is :signed_out
    expect ann.send(Server.days.list()).is_empty()
    expect not ann.open_tab("/").is_visible("Plan a day")
    expect ann.open_tab("/days/new").is_visible("Only a coordinator can do that.")
  })
}

test "a step that's listed more than once is that many steps" {
  play(() => {
    admin = signed_in("admin")
    plan = NewDay { ..sample_plan(), steps: "Tape, 5\nTape, 5\nFill, 9\n\nTape, 5" }
    tables = admin.send(Server.board.show(admin.send(Server.planning.create(plan)))).tables
    expect tables.map(table => table.steps.map(step => "{step.name} {step.seconds}").join(", "))
      == ["Tape 5, Tape 5, Fill 9", "Tape 5"]
  })
}

test "a day is planned once, even if it's sent again after a restart" {
  play(() => {
    admin = signed_in("admin")
    same_call = admin.with_header("idempotency-key", "k1")
    id = same_call.send(Server.planning.create(sample_plan()))
    kill()
    start([])
    expect same_call.send(Server.planning.create(sample_plan())) == id
    expect admin.send(Server.days.list()).size == 1
  })
}

test "coming days are listed soonest first, and past ones latest first" with test_tabs {
  play(() => {
    admin = signed_in("admin")
    for date in [9, 1, 6, 2] {
      var plan = sample_plan()
      plan.details.date = time.Date { year: 2027, month: 3, day: date }
      _ = admin.send(Server.planning.create(plan))
    }

    wait(72h)
    tab = admin.open_tab("/")
    expect tab.texts(css(".days:not(.past) .date b")) == ["6", "9"]
    expect tab.texts(css(".past .date b")) == ["2", "1"]
  })
}

test "a coordinator edits a day's details, and then deletes it" with test_tabs {
  play(() => {
    crew = new_crew()
    (tab, captain) = (crew.tab(crew.admin), crew.tab(crew.ann))
    tab.click("Manage day")
    tab.click("Edit details")
    tab.type("Kits to pack", "250")
    tab.type("Finish by", "08:00")
    tab.click("Save")
    expect tab.is_visible("The time to finish by has to be after the start.")
    tab.type("Finish by", "13:00")
    tab.click("Save")
    expect tab.is_visible("250 kits")

    tab.click("Manage day")
    tab.click("Delete day")
    tab.click("Delete")
    expect tab.address() == "/" and crew.admin.send(Server.days.list()).is_empty()
    expect scenarios.becomes_true(15s, () => captain.screen().contains("This day has been deleted"))
  })
}

test "a day isn't edited or deleted from a screen that's out of date" {
  play(() => {
    (crew, was) = (new_crew(), sample_details())
    editing = Server.planning.update(crew.day_id, Edit.of(was, Details { ..was, kits: 50 }))
    _ = crew.admin.send(Server.planning.update(crew.day_id, Edit.of(was, Details {
      ..was,
      kits: 70,
    })))

    expect crew.admin.send(editing) fails e and e.code == "changed_elsewhere"
    expect crew.admin.send(Server.planning.delete(crew.day_id, Seen.of(was))) fails e
      and e.code == "changed_elsewhere"
  })
}

test "a captain can't edit or delete their day" with test_tabs {
  play(() => {
    (crew, details) = (new_crew(), sample_details())
    expect not crew.tab(crew.ann).is_visible("Manage day")
    change = Edit.of(details, Details { ..details, kits: 1 })
    expect crew.ann.send(Server.planning.update(crew.day_id, change)) fails e
      and e.kind is :forbidden
    expect crew.ann.send(Server.planning.delete(crew.day_id, Seen.of(details))) fails e
      and e.kind is :forbidden
  })
}

test "a past day's line can be the start of a new one" with test_tabs {
  play(() => {
    crew = new_crew()
    wait(168h)
    tab = crew.tab(crew.admin)
    tab.click("Manage day")
    tab.click("Plan another like it")
    expect tab.value("Steps, in order") == sample_plan().steps and tab.value("Date") == ""
    tab.type("Date", "2027-04-03")
    tab.click("Create the day")
    expect tab.is_visible("Saturday, April 3, 2027") and tab.is_visible("601 kits")
  })
}

// ## Time zones

test "a new day begins with the device's zone, and a coordinator can change it" with test_tabs {
  play(() => {
    tab = test_tabs.open_blank_tab()
    tab.set_time_zone("America/Chicago")
    tab.visit(each("/days/new", "/days/new?like={new_crew().day_id}"))
    sign_in_by_form(tab, "admin", "a-password")
    expect tab.value("Time zone") == "America/Chicago"
    fill_in_details(tab)
    tab.type("Steps, in order", "Fold, 20")
    tab.click("Create the day")
    expect tab.texts(css(".facts span"))[2] == "America/Chicago"
    expect not tab.is_visible("Choose a time zone")
    tab.click("Manage day")
    tab.click("Edit details")
    tab.type("Time zone", "new york")
    tab.click("America/New York")
    tab.click("Save")
    expect tab.texts(css(".facts span"))[2] == "America/New York"
  })
}

test "a day can't be given no zone, or one that doesn't exist" {
  play(() => {
    (crew, was) = (new_crew(), sample_details())
    details = Details { ..was, zone: each(none, some(""), some("America/Gotham")) }
    expect crew.admin.send(Server.planning.create(NewDay { ..sample_plan(), details })) fails e
      and e.message == "Choose a time zone from the list."
    expect crew.admin.send(Server.planning.update(crew.day_id, Edit.of(was, details))) fails e
      and e.message == "Choose a time zone from the list."
  })
}

test "a day from an earlier release asks a coordinator for its zone" with test_tabs {
  play_with_old_day(sample_day(), () => {
    crew = crew_for(old_day_id)
    expect not crew.tab(crew.ann).screen().contains("time zone")
    tab = crew.tab(crew.admin)
    tab.click("Choose a time zone")
    tab.type("Kits to pack", "250")
    tab.click("Save")
    expect tab.is_visible("250 kits")
    tab.click("Choose a time zone")
    tab.type("Time zone", "chicago")
    tab.click("America/Chicago")
    tab.click("Save")
    expect crew.board().details.zone == "America/Chicago"
    expect not tab.is_visible("Choose a time zone")
  })
}

// ## The break

const has_break = "Stop for a break, such as lunch"

test "a day is planned with a break, which needs both of its times" with test_tabs {
  set_time_limit(120s)
  play(() => {
    tab = signed_in("admin").open_tab("/days/new")
    fill_in_details(tab)
    tab.type("Steps, in order", "Fold, 20")
    tab.click(has_break)
    (first, second) = each((0, 1), (1, 0))
    times = [("Break begins", "10:30"), ("Break ends", "10:45")]
    tab.type(times[first].0, times[first].1)
    tab.click("Create the day")
    expect tab.address() == "/days/new" and tab.is_visible("This is required.")
    tab.type(times[second].0, times[second].1)
    tab.click("Create the day")
    expect tab.is_visible("Break from 10:30 AM to 10:45 AM")
  })
}

test "a coordinator adds, moves and removes a break" with test_tabs {
  play(() => {
    crew = chicago_crew()
    tab = crew.tab(crew.admin)
    open_details(tab)
    tab.click(has_break)
    tab.type("Break begins", "12:00")
    tab.type("Break ends", "15:00")
    tab.click("Save")
    expect tab.is_visible("The break has to end before the time to finish by.")
    tab.type("Break ends", "12:45")
    tab.click("Save")
    expect tab.texts(css(".stats dd"))[0] == "2:47 PM"

    open_details(tab)
    tab.type("Break ends", "")
    tab.click("Save")
    expect tab.is_visible("This is required.") and crew.board().details == lunch_details()
    tab.type("Break ends", "13:15")
    tab.click("Save")
    expect tab.texts(css(".stats dd"))[0] == "3:17 PM"

    open_details(tab)
    if each(false, true) { tab.type("Break ends", "") }
    tab.click(has_break)
    tab.click("Save")
    expect tab.texts(css(".stats dd"))[0] == "2:02 PM" and not tab.screen().contains("Break from")
    tab.click("How the finish is worked out")
    expect tab.screen().contains("That comes to 2:02 PM, with no breaks.")
  })
}

fn open_details(tab: BrowserTab) {
  tab.click("Manage day")
  tab.click("Edit details")
}

test "a day that's planned like another begins with its break" with test_tabs {
  play(() => {
    crew = chicago_crew(details: lunch_details())
    tab = crew.tab(crew.admin)
    tab.click("Manage day")
    tab.click("Plan another like it")
    expect tab.value("Break begins") == "12:00" and tab.value("Break ends") == "12:45"
    is_kept = each(true, false)
    if not is_kept { tab.click(has_break) }
    tab.type("Date", "2027-04-03")
    tab.click("Create the day")
    expect tab.is_visible("Saturday, April 3, 2027")
    expect tab.is_visible("Break from 12:00 PM to 12:45 PM") == is_kept
  })
}

test "details that leave no room for the break are refused, and change nothing" {
  play(() => {
    was = lunch_details()
    crew = chicago_crew(details: was)
    before = crew.board()
    for (details, reason) in [
      (with_break(was, clock(9, 0), clock(9, 30)), "begin after the start"),
      (with_break(was, clock(12, 0), clock(12, 0)), "end after it begins"),
      (with_break(was, clock(12, 45), clock(12, 0)), "end after it begins"),
      (with_break(was, clock(14, 30), clock(15, 0)), "end before the time to finish by"),
      (Details { ..was, starts: clock(12, 0) }, "begin after the start"),
      (Details { ..was, ends: clock(12, 45) }, "end before the time to finish by"),
    ] {
      message = "The break has to {reason}."
      expect edit_details(crew, details) fails e and e.message == message
      expect crew.admin.send(Server.planning.create(NewDay { ..sample_plan(), details })) fails e
        and e.message == message
    }

    expect crew.board() == before and crew.admin.send(Server.days.list()).size == 1
    longest = with_break(was, clock(9, 1), clock(14, 59))
    edit_details(crew, longest)
    expect crew.board().details == longest
  })
}

test "a captain can't move or remove the break" {
  play(() => {
    was = lunch_details()
    crew = chicago_crew(details: was)
    details =
      each(with_break(was, clock(12, 0), clock(13, 0)), Details { ..was, break_times: none })
    expect crew.ann.send(Server.planning.update(crew.day_id, Edit.of(was, details))) fails e
      and e.kind is :forbidden
    expect crew.board().details == was
  })
}
