import test_tabs { css }
import time
import server/scenarios { checkpoint, kill, start, wait }
import ./account { signed_in }
import ./board { Crew, crew_for }
import ./counts { set_headcount_as }
import ./day { Details, clock }
import ./main { play }
import ./planning { NewDay }

with scenarios

fn chicago_details() -> Details {
  Details {
    title: "Care kits",
    place: "",
    date: time.Date { year: 2027, month: 3, day: 1 },
    kits: 901,
    starts: clock(9, 0),
    ends: clock(15, 0),
    zone: "America/Chicago",
  }
}

// The pace is 20 seconds, the first kit is done at 9:01:20, and the finish is 14:02.
fn chicago_crew(headcounts: [Int] = [3, 2]) -> Crew {
  plan = NewDay { details: chicago_details(), steps: "Fold, 20\nFill, 40\n\nSeal, 20" }
  crew = crew_for(signed_in("admin").send(Server.planning.create(plan)))
  for at, volunteers in headcounts { set_headcount_as(crew.admin, crew, at, volunteers) }
  crew
}

// Counted from midnight in Chicago, where a scene starts at 3:00.
fn second_now() -> Int {
  checkpoint().at / 1_000 - (chicago_details().date.start_of_day() + 6h).seconds()
}

fn wait_until(hour: Int, minute: Int, second: Int = 0) {
  wait(1s * (hour * 3_600 + minute * 60 + second - second_now()))
}

// Such as "14:02".
fn finish_of(crew: Crew) -> Text? {
  crew.board().forecast.map(it => "{it.finish / 60}:{(it.finish % 60).zero_pad(2)}")
}

test "a volunteer who joins at 13:00 only speeds up the kits that are left" with test_tabs {
  play(() => {
    crew = chicago_crew()
    expect finish_of(crew) == "14:02"
    wait_until(13, 0)
    tab = crew.tab(crew.ann)
    promised = tab.texts(css(".best .gain"))
    wait_until(13, 0, 40)
    tab.type("Volunteers at Table 1", "4")
    tab.click("Save headcount of Table 1")
    expect tab.texts(css(".stats dd"))[0] == "1:46 PM"
    expect promised == ["16 min sooner · 15 s a kit, done at 1:46 PM"]
    tab.visit("/")
    expect tab.is_visible("Predicted 1:46 PM · 1 h 14 min to spare")
    tab.close()
    wait_until(13, 30)
    expect finish_of(crew) == "13:46"
    kill()
    start([])
    expect finish_of(crew) == "13:46"
  })
}
