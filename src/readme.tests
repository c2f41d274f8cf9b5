// Follows the example in README.md, press by press. Change the two together.
import test_tabs { css }
import server/scenarios
import ./account { signed_in }
import ./crew { needs_on }
import ./main { play }

test "the example in README.md runs as shown" with scenarios, test_tabs {
  set_time_limit(120s)
  play(() => {
    tab = signed_in("admin").open_tab("/")
    tab.click("Plan a day")
    tab.type("Name of the day", "Care kits")
    tab.type("Time zone", "chicago")
    tab.click("America/Chicago")
    tab.type("Date", "2027-03-01")
    tab.type("Kits to pack", "1500")
    tab.type("Start at", "09:00")
    tab.type("Finish by", "15:00")
    tab.click("Start from a sample care kit")
    tab.click("Create the day")
    for number in 1..=5 {
      tab.type("Volunteers at Table {number}", "3")
      tab.click("Save headcount of Table {number}")
    }

    figures = tab.texts(css(".stats dd"))
    expect figures[..2] == ["3:43 PM", "43 min late"] and figures[4] == "Table 4"
    expect needs_on(tab) == ["2", "4", "3", "4", "3"] and tab.has_text(css(".needs"), "1 short")
    expect tab.texts(css(".best-move"))[0]
      .starts_with("Move 2 volunteers between tables to finish 25 min sooner, at 3:18 PM.")
    expect tab.texts(css(".seating li > span"))
      == ["1 from Table 1 to Table 2", "1 from Table 3 to Table 4"]

    tab.click("Apply this seating")
    expect tab.texts(css(".stats dd"))[..2] == ["3:18 PM", "18 min late"]
    expect tab.texts(css(".best h3")) == ["Pass “Add wool socks” from Table 3 to Table 2"]
    for number in [2, 3] {
      tab.click("Choose a captain for Table {number}")
      tab.type("Captain", "Admin")
      tab.click("Admin (admin@example.com)")
      tab.click("Save")
    }

    tab.click("Make this offer")
    tab.click("Accept Add wool socks for Table 2")
    expect tab.texts(css(".stats dd"))[..2] == ["2:53 PM", "7 min to spare"]
  })
}
