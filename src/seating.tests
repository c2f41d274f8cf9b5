import test_tabs { BrowserTab, css }
import server/scenarios { wait }
import ./counts { counted_crew }
import ./day { clock }
import ./main { play }
import ./needs { enter_headcounts, late_crew, needs_on }
import ./progress { count_kits, wait_until }

with scenarios, test_tabs

fn seating_on(tab: BrowserTab) -> List<Text> { tab.texts(css("#staffing tbody td:nth-child(4)")) }

test "the screen says who goes where, and the advice leads with it" {
  play(() => {
    crew = late_crew()
    wait_until(8, 0)
    tab = crew.tab(each(crew.cy, crew.admin))
    expect seating_on(tab) == ["2", "4", "6"]
    expect tab.texts(css(".seating li > span"))
      == ["1 from Table 1 to Table 2", "3 from Table 1 to Table 3"]
    expect tab.texts(css(".promise")) == ["4 h 10 min sooner · 14 s a kit, done at 2:53 PM"]
    expect tab.texts(css(".best-move")) == [
      "Move 4 volunteers to other tables to finish 4 h 10 min sooner, at 2:53 PM. See who goes where",
      "Add a volunteer to Table 3 to finish 2 h 30 min sooner. See what would help",
    ]
    expect tab.texts(css(".cards .badge")) == ["Helps most", "Next best"]
    expect tab.texts(css(".best .gain"))[0].ends_with("done at 4:33 PM")
  })
}

test "the advice leads with a seating that gets a stopped line running" {
  play(() => {
    crew = late_crew([6, 6, 0])
    wait_until(9, 20)
    tab = crew.tab(crew.bo)
    expect tab.screen().contains("There's no forecast") and needs_on(tab) == ["3", "4", "6"]
    expect seating_on(tab) == ["2", "4", "6"]
    expect tab.texts(css(".best-move")) == [
      "Move 6 volunteers to other tables to get the line going, and finish at 3:13 PM. See who goes where",
    ]
    wait(65s)
    expect tab.texts(css(".promise")) == ["Gets the line going · 14 s a kit, done at 3:14 PM"]
  })
}

test "the screen says if there are too few people, or nobody needs to move" {
  play(() => {
    (headcounts, verdict) = each(
      ([0, 0, 0], "There are too few people to run the line"),
      ([1, 1, 0], "There are too few people to run the line"),
      ([2, 4, 6], "Nobody needs to move"),
    )
    crew = late_crew(headcounts)
    tab = crew.tab(crew.ann)
    expect tab.texts(css(".seating h3")) == [verdict] and not tab.is_visible("See who goes where")
  })
}

// The tables have 30, 60 and 24 seconds of work.
test "the seating leads unless a single move would be faster" {
  play(() => {
    (headcounts, leads) = each(
      ([3, 1, 6], true),   // It makes the pace 12, and a handover makes it 15.
      ([2, 3, 4], true),   // It makes it 15, and so does an extra volunteer.
      ([2, 2, 2], false),  // It makes it 24, and an extra volunteer makes it 20.
    )
    crew = counted_crew(headcounts)
    expect crew.board().seating is some(:better(_)) and crew.board().leads_with_seating == leads
    expect crew.tab(crew.ann).texts(css(".best-move b"))[0].starts_with("Move") == leads
  })
}

test "the seating goes once every kit is counted or reckoned packed, or the day is over" {
  play(() => {
    crew = late_crew()
    match each("counted", "reckoned", "over") {
      "counted" => {
        wait_until(11, 0)
        count_kits(crew, 1_500, clock(11, 0))
      }
      "reckoned" => wait_until(19, 3)
      else => {
        enter_headcounts(crew, [6, 6, 0])
        wait(48h)
      }
    }

    expect crew.board().seating is none and crew.board().needs is none
    expect not crew.tab(crew.ann).screen().contains("to other tables")
  })
}
