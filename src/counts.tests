import tasks
import test_tabs { css }
import server/scenarios
import ./account { joined, sign_in_by_form }
import ./crew {
  Crew, chicago_crew, count_kits, counted_crew, counting, crew_for, edit_details, editing,
  finish_of, hand_on, set_headcount_as, wait_until,
}
import ./day { Details }
import ./main { old_day_id, play, play_with_old_day }
import ./samples { chicago_details, clock, sample_day, sample_details }

with scenarios

test "the forecast appears for everyone once the last captain has counted" with test_tabs {
  play(() => {
    crew = counted_crew([2, 0, 0])
    (watcher, tab) = (crew.tab(crew.ann), crew.tab(crew.bo))
    expect watcher.screen().contains("Waiting for Table 2 and Table 3.")
    set_headcount_as(crew.cy, crew, 2, 4)
    tab.type("Volunteers at Table 2", "3")
    tab.click("One more at Table 2")
    tab.click("One more at Table 2")
    tab.click("One fewer at Table 2")
    tab.click("Save headcount of Table 2")
    expect scenarios.becomes_true(15s, () => watcher.is_visible("11:32 AM"))
    expect watcher.is_visible("28 min to spare") and watcher.is_visible("Table 1 and Table 2")
  })
}

test "the figures and the bars match a forecast that's worked out by hand" with test_tabs {
  play(() => {
    crew = counted_crew()
    tab = crew.tab(crew.ann)
    expect tab.texts(css(".stats dd")) == [
      "12:22 PM", "22 min late", "20 s a kit", "180 an hour", "Table 2",
      "1 min of work for 3 volunteers", "9", "Busy 63% of the time",
    ]
    expect tab.texts(css(".stats .danger")) == ["22 min late"]
    expect (tab.attribute(css("[title=Note]"), "style") else "").contains("45")
    expect tab.texts(css(".load b")) == ["15 s", "20 s", "6 s"]
    expect tab.texts(css(".slowest b")) == ["20 s"]
    expect tab.texts(css(".headcount")) == ["3 volunteers", "4 volunteers"]
    tab.click("How the finish is worked out")
    expect tab.screen().contains(
      "From 9:00 AM, the first kit takes 1 min 54 s to pass every table, and the other 600 follow, one every 20 s. That comes to 12:22 PM"
    )
    for at, percent in [75, 100, 30] {
      style = tab.attribute(css(".table:nth-child({at + 1}) .bar"), "style") else ""
      expect style.contains("{percent}%")
    }
  })
}

test "a captain can only count their own table" with test_tabs {
  play(() => {
    crew = counted_crew()
    expect not crew.tab(crew.ann).is_visible("Volunteers at Table 2")
    expect set_headcount_as(crew.ann, crew, 1, 9) fails e
      and e.message == "Only the captain of Table 2, or a coordinator, can count it."
    expect set_headcount_as(joined("mal"), crew, 1, 9) fails e and e.kind is :not_found
  })
}

test "a headcount that can't be right is explained" with test_tabs {
  play(() => {
    crew = counted_crew()
    tab = crew.tab(crew.ann)
    tab.type("Volunteers at Table 1", each("-1", "501"))
    tab.click("Save headcount of Table 1")
    expect tab.is_visible("Enter a headcount from 0 to 500.") and crew.table(0).volunteers == 2
  })
}

test "a headcount that arrives late doesn't undo a newer one" with test_tabs {
  play(() => {
    crew = counted_crew()
    tab = crew.tab(crew.ann)
    tab.type("Volunteers at Table 1", "5")
    tab.set_network(:late_request(5s))
    tab.click("Save headcount of Table 1")
    set_headcount_as(crew.admin, crew, 0, 7)
    scenarios.wait(30s)
    expect crew.table(0).volunteers == 7 and tab.is_visible("Keep mine")
  })
}

// ## Counting kits

// It's 10:30 on the packing day when this returns.
fn crew_on_the_day() -> Crew {
  crew = counted_crew()
  scenarios.wait(121h + 30m)
  crew
}

// The 420 kits that are left take 2 hours and 20 minutes.
test "on the day, the forecast goes on from the latest count" with test_tabs {
  play(() => {
    crew = crew_on_the_day()
    tab = crew.tab(crew.cy)
    tab.click("Count kits")
    expect tab.value("Counted at") == "10:30"
    tab.type("Kits packed so far", "181")
    tab.click("Save")
    expect tab.is_visible("181 of 601 packed by 10:30 AM")
    expect tab.texts(css(".stats dd"))[..2] == ["12:50 PM", "50 min late"]
    tab.click("Count kits")
    tab.click("Clear the count")
    expect tab.is_visible("12:22 PM")
  })
}

test "once every kit is packed, the day shows as finished" with test_tabs {
  play(() => {
    crew = crew_on_the_day()
    scenarios.wait(30m)
    crew.cy.send(counting(crew, 601, clock(11, 0)))
    tab = crew.tab(crew.ann)
    expect tab.is_visible("Finished") and tab.is_visible("11:00 AM")
    expect not tab.is_visible("What would help")
  })
}

test "a finished day stays finished when a table's volunteers go home" with test_tabs {
  play(() => {
    crew = crew_on_the_day()
    crew.cy.send(counting(crew, 601, clock(10, 0)))
    set_headcount_as(crew.ann, crew, 0, 0)
    tab = crew.tab(crew.ann)
    expect tab.is_visible("Finished") and tab.is_visible("10:00 AM")
    expect not tab.screen().contains("There's no forecast")
    tab.click("Count kits")
    tab.click("Clear the count")
    expect tab.screen().contains("There's no forecast") and not tab.is_visible("Finished")
  })
}

test "while every kit is counted, the day shows as finished whatever its line is" with test_tabs {
  play(() => {
    crew = crew_on_the_day()
    crew.cy.send(counting(crew, 601, clock(10, 0)))
    set_headcount_as(crew.bo, crew, 1, each(0, 9))
    for from in each([1], [1, 1], [1, 1, 0]) { hand_on(crew, from) }

    // The day is over by the second look.
    for _ in 0..2 {
      tab = crew.tab(crew.ann)
      expect tab.texts(css(".stats > :first-child > *")) == ["Finished", "10:00 AM", "2 h to spare"]
      expect not tab.screen().contains("There's no forecast")
      tab.visit("/")
      expect tab.texts(css(".outlook .badge")) == ["All packed"]
      tab.close()
      scenarios.wait(48h)
    }
  })
}

test "kits can't be counted before the day" with test_tabs {
  play(() => {
    crew = counted_crew()
    expect not crew.tab(crew.cy).is_visible("Count kits")
    expect crew.cy.send(counting(crew, 5, clock(10, 0))) fails e
      and e.message == "Kits can only be counted on the day."
  })
}

// At 10:00 UTC on the day before, the date has only just begun in the first time zone.
test "with no zone, kits can't be counted at a time that hasn't come anywhere" {
  play_with_old_day(sample_day(), () => {
    crew = crew_for(old_day_id)
    scenarios.wait(97h)
    expect crew.cy.send(counting(crew, 601, clock(11, 0))) fails e
      and e.message == "That time hasn't come yet."
    scenarios.wait(11h)
    crew.cy.send(counting(crew, 601, clock(11, 0)))
  })
}

test "a count goes by the day's clock, wherever the device is" with test_tabs {
  play(() => {
    crew = crew_on_the_day()
    tab = test_tabs.open_blank_tab()
    tab.set_time_zone(each("Pacific/Pago_Pago", "Asia/Tokyo"))
    tab.visit("/days/{crew.day_id}")
    sign_in_by_form(tab, "cy", "a-password")
    tab.click("Count kits")
    expect tab.value("Counted at") == "10:30"
    tab.type("Kits packed so far", "181")
    tab.type("Counted at", "10:31")
    tab.click("Save")
    expect tab.is_visible("That time hasn't come yet.")
    tab.type("Counted at", "10:30")
    tab.click("Save")
    expect tab.is_visible("181 of 601 packed by 10:30 AM")
  })
}

test "with no zone, a captain is asked about a time that hasn't come for them" with test_tabs {
  play_with_old_day(sample_day(), () => {
    crew = crew_for(old_day_id)
    scenarios.wait(121h + 30m)
    tab = test_tabs.open_blank_tab()

    // It's then 11:30 PM on the day before, or 10:30 AM on the day.
    (zone, at) = each(("Pacific/Pago_Pago", "10:30"), ("UTC", "22:30"))
    tab.set_time_zone(zone)
    tab.visit("/days/{crew.day_id}")
    sign_in_by_form(tab, "cy", "a-password")
    tab.click("Count kits")
    tab.type("Kits packed so far", "181")
    tab.type("Counted at", at)
    tab.click("Save")
    expect crew.board().tally is none
    tab.click("Correct it")
    expect crew.board().tally is none and tab.value("Kits packed so far") == "181"
    tab.click("Save")
    tab.click("Save anyway")
    expect crew.board().tally?.packed == 181
  })
}

test "a count that's refused is explained at its field" with test_tabs {
  play(() => {
    crew = crew_on_the_day()
    tab = crew.tab(crew.cy)
    tab.click("Count kits")
    tab.type("Kits packed so far", "602")
    tab.click("Save")
    expect tab.is_visible("The plan is only for 601.")
    expect tab.attribute("Kits packed so far", "aria-invalid") == "true"
  })
}

test "a count that can't be right, or is out of date, is refused" {
  play(() => {
    crew = crew_on_the_day()
    expect crew.cy.send(counting(crew, 602, clock(10, 0))) fails e
      and e.message == "The plan is only for 601."
    expect crew.cy.send(counting(crew, 5, clock(8, 0))) fails e
      and e.message == "That's before the day starts."
    expect joined("mal").send(counting(crew, 5, clock(10, 0))) fails e and e.kind is :not_found
    stale = counting(crew, 100, clock(9, 0))
    crew.cy.send(counting(crew, 200, clock(10, 0)))
    expect crew.ann.send(stale) fails e and e.message == "Someone else has just counted the kits."
    expect crew.ann.send(Server.counts.clear_tally(crew.day_id, Seen.of(none))) fails e
      and e.code == "changed_elsewhere"
  })
}

test "a count for an earlier time replaces a later one" {
  play(() => {
    crew = chicago_crew()
    wait_until(11, 0)
    count_kits(crew, 350, clock(11, 0))
    expect finish_of(crew) == "14:04"
    count_kits(crew, 100, clock(9, 30))
    expect finish_of(crew) == "13:57"
  })
}

test "kits can't be counted for a time after midnight" {
  play(() => {
    evening = Details { ..chicago_details(), starts: clock(19, 0), ends: clock(23, 45) }
    crew = chicago_crew(details: evening)
    wait_until(24, 10)
    expect count_kits(crew, 901, clock(0, 10)) fails e
      and e.message == "That's before the day starts."
  })
}

test "a day isn't moved to another date until its count has been cleared" {
  play(() => {
    (crew, was) = (crew_on_the_day(), sample_details())
    crew.cy.send(counting(crew, 200, clock(10, 0)))
    moved = Details { ..was, date: was.date.plus_days(7) else never, kits: each(601, 50) }
    expect edit_details(crew, moved) fails e
      and e.message == "Kits have been counted on this date. Clear the count first."
    expect crew.board().tally?.packed == 200
    crew.admin.send(Server.counts.clear_tally(crew.day_id, Seen.of(crew.board().tally)))
    expect crew.admin.send(editing(crew, moved)) == moved and crew.board().tally is none
  })
}

test "a day's zone isn't changed until its count has been cleared" {
  play(() => {
    crew = crew_on_the_day()
    crew.cy.send(counting(crew, 200, clock(10, 0)))
    moving = editing(crew, Details { ..sample_details(), zone: "Asia/Tokyo" })
    expect crew.admin.send(moving) fails e
      and e.message
        == "The time zone can't be changed while there's a count. Clear the count first."
    crew.admin.send(Server.counts.clear_tally(crew.day_id, Seen.of(crew.board().tally)))
    expect crew.admin.send(moving).zone == "Asia/Tokyo"
  })
}

test "the details can't be edited so that the count is before the start or above the plan" {
  play(() => {
    (crew, was) = (crew_on_the_day(), sample_details())
    tally = Tally { packed: 100, at: clock(9, 30) }
    crew.cy.send(counting(crew, tally.packed, tally.at))
    for starts in [clock(11, 0), clock(9, 31)] {
      expect edit_details(crew, Details { ..was, starts }) fails e
        and e.message == "Kits were counted before that time. Correct or clear the count first."
    }

    for kits in [50, 99] {
      expect edit_details(crew, Details { ..was, kits }) fails e
        and e.message == "The count is already at 100. Correct or clear the count first."
    }

    expect crew.board().details == was
    tightest = Details { ..was, kits: 100, starts: clock(9, 30) }
    expect crew.admin.send(editing(crew, tightest)) == tightest and crew.board().tally == tally
  })
}

test "a coordinator is told why the plan can't be cut, and clears the count first" with test_tabs {
  play(() => {
    crew = crew_on_the_day()
    crew.cy.send(counting(crew, 100, clock(10, 0)))
    tab = crew.tab(crew.admin)
    tab.click("Manage day")
    tab.click("Edit details")
    tab.type("Kits to pack", "50")
    tab.click("Save")
    expect tab.is_visible("The count is already at 100. Correct or clear the count first.")
    crew.admin.send(Server.counts.clear_tally(crew.day_id, Seen.of(crew.board().tally)))
    tab.click("Save")
    expect tab.is_visible("50 kits")
  })
}

test "a count and a smaller plan that arrive together aren't both saved" {
  play(() => {
    crew = crew_on_the_day()
    cutting = editing(crew, Details { ..sample_details(), kits: 50 })
    count = counting(crew, 100, clock(10, 0))
    simulate(only: [], () => {
      replies = tasks.map_index(2, i => {
        if i == 0 { crew.cy.post_call(count) } else { crew.admin.post_call(cutting) }
      })

      shown = crew.board()
      expect replies.count(reply => reply.status() == 200) == 1
      expect (shown.tally?.packed else 0, shown.details.kits)
        == if replies[0].status() == 200 { (100, 601) } else { (0, 50) }
    })
  })
}
