import calls { Edit, Seen }
import test_tabs { css }
import time
import server/scenarios { checkpoint, kill, start, wait }
import ./account { signed_in }
import ./board { Board, Crew, ShownTable, crew_for }
import ./counts { set_headcount_as }
import ./day { Details, Tally, clock }
import ./main { play }
import ./offers { accept_as, newest_question, offer_as }
import ./planning { NewDay }
import ./steps { StepSettings }

with scenarios

fn chicago_details() -> Details {
  Details {
    title: "Care kits",
    place: "",
    date: time.Date { year: 2027, month: 3, day: 1 },
    kits: 901,
    starts: clock(9, 0),
    ends: clock(15, 0),
    zone: "America/Chicago",
  }
}

// The pace is 20 seconds, the first kit is done at 9:01:20, and the finish is 14:02.
fn chicago_crew(headcounts: [Int] = [3, 2]) -> Crew {
  plan = NewDay { details: chicago_details(), steps: "Fold, 20\nFill, 40\n\nSeal, 20" }
  crew = crew_for(signed_in("admin").send(Server.planning.create(plan)))
  for at, volunteers in headcounts { set_headcount_as(crew.admin, crew, at, volunteers) }
  crew
}

// Counted from midnight in Chicago, where a scene starts at 3:00.
fn second_now() -> Int {
  checkpoint().at / 1_000 - (chicago_details().date.start_of_day() + 6h).seconds()
}

fn wait_until(hour: Int, minute: Int, second: Int = 0) {
  wait(1s * (hour * 3_600 + minute * 60 + second - second_now()))
}

// Such as "14:02".
fn finish_of(crew: Crew) -> Text? {
  crew.board().forecast.map(it => "{it.finish / 60}:{(it.finish % 60).zero_pad(2)}")
}

test "a volunteer who joins at 13:00 only speeds up the kits that are left" with test_tabs {
  play(() => {
    crew = chicago_crew()
    expect finish_of(crew) == "14:02"
    wait_until(13, 0)
    tab = crew.tab(crew.ann)
    promised = tab.texts(css(".best .gain"))
    wait_until(13, 0, 40)
    tab.type("Volunteers at Table 1", "4")
    tab.click("Save headcount of Table 1")
    expect tab.texts(css(".stats dd"))[0] == "1:46 PM"
    expect promised == ["16 min sooner · 15 s a kit, done at 1:46 PM"]
    tab.visit("/")
    expect tab.is_visible("Predicted 1:46 PM · 1 h 14 min to spare")
    tab.close()
    wait_until(13, 30)
    expect finish_of(crew) == "13:46"
    kill()
    start([])
    expect finish_of(crew) == "13:46"
  })
}

test "the screen says how many kits are reckoned to be packed" with test_tabs {
  play(() => {
    crew = chicago_crew()
    for (hour, minute, words) in [
      (9, 0, "From 9:00 AM, the first kit takes 1 min 20 s"),
      (9, 1, "0 kits by 9:01 AM. The first is on its way, and the other 900 follow"),
      (13, 0, "717 kits by 1:00 PM. The other 184 follow, one every 20 s. That comes to 2:02 PM"),
      (14, 30, "901 kits by 2:30 PM. That comes to 2:02 PM"),
    ] {
      wait_until(hour, minute)
      tab = crew.tab(crew.ann)
      tab.click("How the finish is worked out")
      expect tab.screen().contains(words)
      expect tab.has_text(css(".best-move"), "too late to finish sooner") == (hour == 14)
      tab.close()
    }
  })
}

test "an open screen keeps an offer's finish up to the minute" with test_tabs {
  set_time_limit(120s)
  play(() => {
    crew = chicago_crew()
    wait_until(12, 0)
    offer_as(crew.ann, crew, 0, 1)
    tab = crew.tab(crew.bo)
    expect tab.texts(css(".loads span"))[2..] == ["1 h later", "Done at 3:02 PM"]
    wait_until(13, 0, 5)
    expect tab.texts(css(".loads span"))[2..] == ["30 min later", "Done at 2:32 PM"]
    tab.click("Accept Fill for Table 2")
    expect tab.texts(css(".stats dd"))[0] == "2:32 PM"
  })
}

// ## Any day, against one that's acted out second by second

type Few = Int where 0 <= it <= 4
type Minutes = Int where 0 <= it <= 70
type Second = Int where 0 <= it <= 50

type Deed =
  | headcount(is_first: Bool, volunteers: Few)
  | hand_over(is_first: Bool)
  | add_step(is_first: Bool)
  | correct_step(Few)
  | remove_step
  | move_start(Minutes)
  | count(hundreds: Few, ago: Minutes)
  | clear_count

type Deeds = List<(Minutes, Second, Deed)> where it.size <= 10

test "whatever is done and when, the finish is that of the day acted out" (deeds: Deeds) {
  set_time_limit(120s)
  play(() => {
    crew = chicago_crew()
    var lines: List<(Int, List<ShownTable>)> = [(0, crew.board().tables)], minute = 8 * 60 + 59
    for (gap, second, deed) in deeds {
      minute += gap
      if minute * 60 + second > second_now() { wait_until(0, minute, second) }
      carry_out(crew, deed, minute)
      shown = crew.board()
      lines.push((minute * 60, shown.tables))
      expect shown.forecast?.finish == acted_out(shown, lines)
    }
  })
}

// Does nothing if the app would refuse it.
fn carry_out(crew: Crew, deed: Deed, minute: Int) {
  (shown, id) = (crew.board(), crew.day_id)
  (all_steps, starts) = (shown.tables.flat_map(it => it.steps), shown.details.starts)
  (first, captains) = (all_steps[0], [crew.ann, crew.bo])
  match deed {
    :headcount(is_first, volunteers) =>
      set_headcount_as(crew.admin, crew, if is_first { 0 } else { 1 }, volunteers)
    :hand_over(is_first) => {
      (from, to) = if is_first { (0, 1) } else { (1, 0) }
      if shown.tables[from].steps.is_empty() { return }
      offer_as(captains[from], crew, from, to)
      promised = copy crew.board().offers[0].outcome.forecast
      accept_as(captains[to], crew, newest_question(crew))
      expect crew.board().forecast == promised
    }
    :add_step(is_first) => {
      end = shown.tables[if is_first { 0 } else { 1 }].end
      crew.admin.send(Server.steps.add(id, Seen.of(end), "Tape", 10, none))
    }
    :correct_step(tens) => {
      was = StepSettings { name: first.name, seconds: first.seconds }
      change = Edit.of(was, StepSettings { ..was, seconds: 10 + 10 * tens })
      _ = crew.admin.send(Server.steps.update(id, first.id, change))
    }
    :remove_step => if all_steps.size > 1 {
      crew.admin.send(Server.steps.remove(id, Seen.of(first)))
    }
    :move_start(by) => if shown.tally is none {
      edit_details(crew, Details { ..shown.details, starts: clock(8, 40).plus(1m * by) })
    }
    :count(hundreds, ago) => {
      tally = Tally { packed: 100 * hundreds + 1, at: clock(0, 0).plus(1m * (minute - ago)) }
      if tally.at >= starts {
        crew.bo.send(Server.counts.record_tally(id, Seen.of(shown.tally), tally))
      }
    }
    :clear_count => crew.bo.send(Server.counts.clear_tally(id, Seen.of(shown.tally)))
  }
}

fn edit_details(crew: Crew, details: Details) {
  _ = crew.admin.send(Server.planning.update(crew.day_id, Edit.of(crew.board().details, details)))
}

// Any table's work here is a multiple of 10 up to 220, so it divides this and the parts are exact.
const parts_per_kit = 10 * 232_792_560

// Returns the minute of the finish. `lines` has the tables from each second at which they changed.
fn acted_out(shown: Board, lines: [(Int, List<ShownTable>)]) -> Int? {
  rates = lines.map(it => parts_per_second(it.1))
  if rates.last() == 0 { return none }
  var second = (shown.tally?.at else shown.details.starts).ms_since_midnight() / 1_000
  var full_at = shown.tally.map(_ => second), parts = (shown.tally?.packed else 1) * parts_per_kit
  while parts < shown.details.kits * parts_per_kit {
    at = lines.find_last_where(it => it.0 <= second) else never
    if full_at is none and rates[at] > 0 { full_at = second + lines[at].1.sum(it => it.work) }
    if full_at is some(from) and from <= second { parts += rates[at] }
    second += 1
  }

  second.ceil_div(60)
}

fn parts_per_second(tables: [ShownTable]) -> Int {
  tables.filter(it => it.work > 0).map(it => parts_per_kit / it.work * it.volunteers).min()
    else never
}
