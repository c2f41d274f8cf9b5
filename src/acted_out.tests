// Makes changes of every kind at drawn times, and compares each finish with that of the day acted
// out second by second.
import calls { Edit, Seen }
import server/scenarios
import ./board { Board, ShownTable }
import ./crew {
  Crew, accept_step_as, accepting_volunteers, applying, chicago_crew, clear_count, count_kits,
  edit_details, enter_headcounts, newest_question, offer_step_as, offer_volunteers_as, second_now,
  set_headcount_as, set_plan, wait_until,
}
import ./day { Details }
import ./main { play }
import ./samples { ZeroToFour, clock, with_break }
import ./steps { StepSettings }

with scenarios

type Minutes = Int where 0 <= it <= 70
type Second = Int where 0 <= it <= 50

type Deed =
  | headcount(is_first: Bool, volunteers: ZeroToFour)
  | hand_over(is_first: Bool)
  | send(is_first: Bool, count: ZeroToFour)
  | apply_seating
  | enter_needs
  | add_step(is_first: Bool)
  | correct_step(ZeroToFour)
  | remove_step
  | move_start(Minutes)
  | set_break(from_now: Minutes, length: Minutes)
  | remove_break
  | count(hundreds: ZeroToFour, ago: Minutes)
  | count_all(ago: Minutes)
  | clear_count
  | set_plan(beyond_count: Minutes)

type Deeds = List<(Minutes, Second, Deed)> where it.size <= 10

test "whatever is done and when, the finish is that of the day acted out" (deeds: Deeds) {
  set_time_limit(120s)
  play(() => compare_with_acting_out(deeds))
}

type Raises = List<(Minutes, Minutes, Deed)> where 1 <= it.size <= 4

test "however a finished day's plan is changed, no kit is packed before it's added" (
  raises: Raises,
) {
  set_time_limit(120s)
  var deeds: List<(Minutes, Second, Deed)> = [(30, 0, :count_all(5))]
  for (gap, more, deed) in raises { deeds += [(gap, 40, :set_plan(more)), (1, 0, deed)] }
  play(() => compare_with_acting_out(deeds))
}

fn compare_with_acting_out(deeds: [(Minutes, Second, Deed)]) {
  crew = chicago_crew()
  var shown = crew.board(), minute = 8 * 60 + 59
  var lines: List<(Int, List<ShownTable>)> = [(0, shown.tables)], plans = List<(Int, Int)>()
  for (gap, second, deed) in deeds {
    minute += gap
    if minute * 60 + second > second_now() { wait_until(0, minute, second) }
    carry_out(crew, deed, minute)
    was = replace(edit shown, crew.board())
    lines.push((minute * 60, shown.tables))
    if was.kits_left == 0 or not plans.is_empty() { plans.push((minute * 60, was.details.kits)) }
    if shown.tally != was.tally { plans.clear() }
    expect shown.forecast.map(it => Int(it.finish)) == acted_out(shown, lines, plans)
  }
}

// Does nothing if the app would refuse it.
fn carry_out(crew: Crew, deed: Deed, minute: Int) {
  (shown, id) = (crew.board(), crew.day_id)
  (all_steps, starts) = (shown.tables.flat_map(it => it.steps), shown.details.starts)
  (first, captains) = (all_steps[0], [crew.ann, crew.bo])
  people = shown.tables.sum(it => Int(it.volunteers))
  match deed {
    :headcount(is_first, volunteers) =>
      set_headcount_as(crew.admin, crew, if is_first { 0 } else { 1 }, volunteers)
    :hand_over(is_first) => {
      (from, to) = if is_first { (0, 1) } else { (1, 0) }
      if shown.tables[from].steps.is_empty() { return }
      offer_step_as(captains[from], crew, from, to)
      promised = copy crew.board().step_offers[0].outcome?.forecast
      accept_step_as(captains[to], crew, newest_question(crew))
      expect crew.board().forecast == promised
    }
    :send(is_first, count) => {
      (from, to) = if is_first { (0, 1) } else { (1, 0) }
      if not 1 <= count <= shown.tables[from].volunteers { return }
      if shown.tables[to].volunteers + count > 500 { return }
      offer_id = offer_volunteers_as(captains[from], crew, from, to, count)
      promised = copy crew.board().volunteer_offers[0].outcome?.forecast
      captains[to].send(accepting_volunteers(crew, offer_id))
      expect crew.board().forecast == promised and crew.headcounts().sum() == people
    }
    :apply_seating => if shown.seating is some(:better(found)) {
      crew.admin.send(applying(crew))
      expect crew.board().forecast == found.forecast and crew.headcounts().sum() == people
    }
    :enter_needs => if shown.needs is some(:at_least(headcounts)) {
      enter_headcounts(crew, headcounts.map(it => Int(it)))
      expect crew.board().forecast is some(found) and found.finish <= 15 * 60
    }
    :add_step(is_first) => {
      end = shown.tables[if is_first { 0 } else { 1 }].end
      crew.admin.send(Server.steps.add(id, Seen.of(end), "Tape", 10, none))
    }
    :correct_step(tens) => {
      was = StepSettings { name: first.name, seconds: first.seconds }
      change = Edit.of(was, StepSettings { ..was, seconds: 10 + 10 * tens })
      _ = crew.admin.send(Server.steps.update(id, first.id, change))
    }
    :remove_step => if all_steps.size > 1 {
      crew.admin.send(Server.steps.remove(id, Seen.of(first)))
    }
    :move_start(by) => if shown.tally is none {
      moved = clock(8, 40).plus(1m * by)
      if shown.details.break_times is some(times) and times.begins <= moved { return }
      edit_details(crew, Details { ..shown.details, starts: moved })
    }
    :set_break(from_now, length) => {
      begins = clock(0, 0).plus(1m * (minute - 35 + from_now))
      ends = begins.plus(1m * length)
      if starts < begins < ends < shown.details.ends {
        edit_details(crew, with_break(shown.details, begins, ends))
      }
    }
    :remove_break => edit_details(crew, Details { ..shown.details, break_times: none })
    :count(hundreds, ago) => {
      at = clock(0, 0).plus(1m * (minute - ago))
      if at >= starts { count_kits(crew, 100 * hundreds + 1, at) }
    }
    :count_all(ago) => {
      at = clock(0, 0).plus(1m * (minute - ago))
      if at >= starts { count_kits(crew, shown.details.kits, at) }
    }
    :clear_count => clear_count(crew)
    :set_plan(more) => set_plan(crew, max(shown.tally?.packed else 0, 401) + more)
  }
}

// ## The slow model
// It shares no code with the forecast, or with forecast_spec.stet.

// Any table's work here is a multiple of 10 up to 220, so it divides this and the parts are exact.
const parts_per_kit = 10 * 232_792_560

// Returns the minute of the finish. `lines` has the tables from each second at which they changed.
// If the count once finished the day, `plans` has the kits that were planned until each second
// since.
fn acted_out(shown: Board, lines: [(Int, List<ShownTable>)], plans: [(Int, Int)]) -> Int? {
  rates = lines.map(it => parts_per_second(it.1))
  if rates.last() == 0 { return none }
  var second = (shown.tally?.at else shown.details.starts).ms_since_midnight() / 1_000
  var full_at = shown.tally.map(_ => second), parts = (shown.tally?.packed else 1) * parts_per_kit
  while parts < shown.details.kits * parts_per_kit {
    at = lines.find_last_where(it => it.0 <= second) else never
    is_break = shown.details.break_times is some(times)
      and times.begins.ms_since_midnight() <= second * 1_000 < times.ends.ms_since_midnight()
    rate = if is_break { 0 } else { rates[at] }
    if full_at is none and rate > 0 { full_at = second + lines[at].1.sum(it => it.work) }
    if full_at is some(from) and from <= second { parts += rate }
    for (until, kits) in plans {
      if second < until { parts = min(parts, kits * parts_per_kit) }
    }

    second += 1
  }

  second.ceil_div(60)
}

fn parts_per_second(tables: [ShownTable]) -> Int {
  tables.filter(it => it.work > 0).map(it => parts_per_kit / it.work * it.volunteers).min()
    else never
}
