// These tests break each rule on purpose. The mutations never do, so nothing else would notice if a
// rule were weakened or removed.
import time
import ../share/times { EpochMinute }
import ./day { BreakTimes, Raise, Tally }
import ./line { Step }
import ./offer { Offer }
import ./samples { clock, sample_day, step }

// Returns the name of a rule that this change breaks. Di is a coordinator.
fn broken_rule(
  user_id: Str,
  was: Day?,
  is_now: Day?,
  now: Moment = Moment.epoch(),
  accepted: Accepted? = none,
) -> Text? {
  var before = State {}, after = State {}
  if accepted is some(which) { after.note_accepted("1", which) }
  if was is some(saved) { before.days.put("1", Private("1", saved)) }
  if is_now is some(saved) { after.days.put("1", Private("1", saved)) }
  role: Role = if user_id == "di" { :coordinator } else { :volunteer }
  var tx = saved_state.fake_tx(user_id, now, role.rank())
  saved_state.run_rules(before, after, edit tx)
  tx.broken_rule.map(rule => "{rule.text()}")
}

fn broken_by(user_id: Str, was: Day = sample_day(), make_edit: fn(edit Day)) -> Text? {
  var is_now = copy was
  make_edit(edit is_now)
  broken_rule(user_id, was, is_now)
}

fn add_step_offer(edit saved: Day, giver_id: Int, receiver_id: Int) {
  terms = offer.step_terms(saved.tables, giver_id, receiver_id) else panic("no such offer")
  id = saved.new_id()
  saved.step_offers.push(Offer { id, terms, made_at: Moment.epoch() })
}

// Bo has offered step 14 to Cy. The offer's id is 20.
fn day_with_step_offer() -> Day {
  var saved = sample_day()
  add_step_offer(edit saved, 2, 3)
  saved
}

fn moved_to_cy() -> Day {
  var saved = Day { ..day_with_step_offer(), step_offers: [] }
  moved = saved.tables[1].steps.remove(1)
  saved.tables[2].steps.insert(0, moved)
  saved
}

test "only a coordinator can set someone else's name" {
  (user_id, role, is_allowed) = each(("ann", 0, true), ("bo", 0, false), ("di", 1, true))
  var after = State {}, tx = saved_state.fake_tx(user_id, Moment.epoch(), role)
  after.names.put("ann", "Ann")
  saved_state.run_rules(State {}, after, edit tx)
  expect (tx.broken_rule is none) == is_allowed
}

test "every step belongs to exactly one table" {
  rule = "every step belongs to exactly one table"
  var twice = sample_day()
  twice.tables[2].steps.push(step(each(14, 15), 45))
  expect broken_rule("di", none, twice) == rule
}

test "no two tables share an id" {
  var twins = sample_day()
  twins.tables[2].id = 1
  expect broken_rule("di", none, twins) == "no two tables share an id"
}

test "the steps never change order, though a coordinator can add and remove them" {
  rule = "the steps never change order, and none is doubled"
  expect broken_by("di", it => it.tables[0].steps.swap(0, 1)) == rule
  expect broken_by("di", it => it.tables.swap(0, 1)) == rule
  expect broken_by("di", it => {
    added = step(it.new_id(), 5)
    it.tables[0].steps.insert(1, added)
  }) is none

  expect broken_by("di", it => { _ = it.tables[0].steps.remove(0) }) is none
}

test "a step moves only when the receiving captain accepts a current offer" {
  rule = "a step moves only when the receiving captain accepts a current offer"
  expect broken_rule("cy", day_with_step_offer(), moved_to_cy(), accepted: :step(20)) is none
  expect broken_rule(
    each("ann", "bo", "di"),
    day_with_step_offer(),
    moved_to_cy(),
    accepted: :step(20),
  ) == rule
  expect broken_rule("cy", sample_day(), moved_to_cy(), accepted: :step(20)) == rule

  var stale = day_with_step_offer()
  stale.tables[1].volunteers = 9
  expect broken_rule("cy", stale, moved_to_cy(), accepted: :step(20)) == rule
}

test "a step doesn't move when its offer is declined, or when another is accepted" {
  expect broken_rule(
    "cy",
    day_with_step_offer(),
    moved_to_cy(),
    accepted: each(none, some(:step(18)), some(:volunteers(20))),
  ) == "a step moves only when the receiving captain accepts a current offer"
}

test "an acceptance in an earlier change doesn't let a step move" {
  var before = State {}, tx = saved_state.fake_tx("cy", Moment.epoch(), 0)
  before.days.put("1", Private("1", day_with_step_offer()))
  before.note_step_accepted("1", 20)
  var after = copy before
  after.days.put("1", Private("1", moved_to_cy()))
  saved_state.run_rules(before, after, edit tx)
  expect tx.broken_rule is not none
}

test "a coordinator can correct a step, but can't move one by passing it off as another" {
  rule = "no change replaces one step with another"
  expect broken_by("di", it => {
    it.tables[1].steps[1] = Step { id: 14, name: "Card", seconds: 5 }
  }) is none

  // This gives step 14 a new id at the next table.
  expect broken_by("di", it => {
    moved = Step { ..it.tables[1].steps.remove(1), id: it.new_id() }
    it.tables[2].steps.insert(0, moved)
  }) == rule

  // This leaves every id where it was, and trades the names and seconds of steps 14 and 15.
  expect broken_by("di", it => {
    it.tables[1].steps[1] = Step { ..step(15, 24), id: 14 }
    it.tables[2].steps[0] = Step { ..step(14, 45), id: 15 }
  }) == rule
}

const fairly_made = "only a table's captain makes its offers, afresh and to someone who can sign in"

test "only a table's captain can offer its steps" {
  expect broken_by("bo", it => add_step_offer(edit it, 2, 3)) is none
  expect broken_by(each("cy", "di"), it => add_step_offer(edit it, 2, 3)) == fairly_made
}

test "no offer is made to a captain who is disabled, though an open one stays" {
  var tx = saved_state.fake_tx("bo", Moment.epoch()), was = sample_day()
  id = members.add_account(edit tx, "cy", members.no_password(), database).to_member().id
  members.disable(edit tx, id, members.allowed_by_app(), database)
  was.tables[2].captain_id = id
  var is_now = copy was
  (is_step, was_open) = (each(true, false), each(false, true))
  if is_step {
    add_step_offer(edit is_now, 2, 3)
  } else {
    add_volunteer_offer(edit is_now, 2, 3, 1)
  }

  var before = State {}, after = State {}
  before.days.put("1", Private("1", if was_open { is_now } else { was }))
  is_now.next_id += 1
  after.days.put("1", Private("1", is_now))
  saved_state.run_rules(before, after, edit tx)
  expect tx.broken_rule.map(rule => "{rule.text()}")
    == if was_open { none } else { some(Text(fairly_made)) }
}

test "a new day can't come with an offer in a captain's name" {
  expect broken_rule("di", none, day_with_step_offer()) == fairly_made
}

test "only its two captains can end a current offer" {
  expect broken_by(each("bo", "cy"), day_with_step_offer(), it => it.step_offers.clear()) is none
  expect broken_by(each("ann", "di"), day_with_step_offer(), it => it.step_offers.clear())
    == "only its two captains can end a current offer"
  expect broken_by("di", day_with_step_offer(), it => {
    it.tables[1].volunteers = 9
    it.step_offers.clear()
  }) is none
}

test "an offer that has ended never comes back, though it can be made afresh" {
  ended = Day { ..day_with_step_offer(), step_offers: [] }
  expect broken_rule("bo", ended, day_with_step_offer()) == fairly_made
  expect broken_by("di", ended, it => { it.next_id -= 1 }) == fairly_made
  expect broken_by("bo", ended, it => add_step_offer(edit it, 2, 3)) is none
}

test "an offer can't stay open once it has lapsed" {
  expect broken_by("bo", day_with_step_offer(), it => { it.tables[1].volunteers = 9 })
    == "every open offer is current"
}

test "only its captain or a coordinator counts a table" {
  expect broken_by(each("ann", "di"), it => { it.tables[0].volunteers = 9 }) is none
  expect broken_by("bo", it => { it.tables[0].volunteers = 9 })
    == "only its captain or a coordinator counts a table"
}

// On this day, which starts at 9:00 and is for 601 kits, 100 had been packed by 9:30.
fn day_with_count(packed: Int = 100, at: time.TimeOfDay = clock(9, 30)) -> Day {
  Day { ..sample_day(), tally: Tally { packed, at } }
}

test "a count isn't above the plan or before the start, whichever of them changes" {
  rule = "a count isn't above the plan or before the start"
  now = sample_day().details.date.at(clock(10, 0))
  expect broken_rule("ann", sample_day(), day_with_count(601, clock(9, 0)), now: now) is none
  expect broken_rule("ann", sample_day(), day_with_count(packed: 602), now: now) == rule
  expect broken_rule("ann", sample_day(), day_with_count(at: clock(8, 59)), now: now) == rule
  expect broken_by("di", day_with_count(), it => { it.details.kits = 100 }) is none
  expect broken_by("di", day_with_count(), it => { it.details.kits = 99 }) == rule
  expect broken_by("di", day_with_count(), it => { it.details.starts = clock(9, 30) }) is none
  expect broken_by("di", day_with_count(), it => { it.details.starts = clock(9, 31) }) == rule
}

test "a day whose count an earlier release left above the plan can still be worked on" {
  too_many = day_with_count(packed: 700)
  expect broken_by("ann", too_many, it => { it.tables[0].volunteers = 9 }) is none
  expect broken_by("ann", too_many, it => { it.tally = none }) is none
  expect broken_by("di", too_many, it => { it.details.kits = 700 }) is none
  expect broken_by("di", too_many, it => { it.details.kits = 699 }) is not none
}

test "kits are only counted at a time that has come" {
  rule = "kits are only counted at a time that has come"
  comes = time.parse("2027-03-06T09:30:00Z") else never
  expect broken_rule("ann", sample_day(), day_with_count(), now: comes) is none
  expect broken_rule("ann", sample_day(), day_with_count(), now: comes - 1s) == rule
  expect broken_rule("di", none, day_with_count(), now: comes) == rule
  expect broken_by("di", day_with_count(), it => { it.details.date.day = 13 }) == rule
  expect broken_by("di", day_with_count(), it => { it.details.zone = "Asia/Tokyo" }) == rule
}

test "no edit of the day or its line touches the count" {
  var cleared = Day { ..day_with_count(), tally: none }
  expect broken_rule("di", day_with_count(), cleared) is none
  if each(true, false) { cleared.details.date.day = 13 } else { cleared.tables[0].volunteers = 9 }
  expect broken_rule("di", day_with_count(), cleared)
    == "no edit of the day or its line touches the count"
}

test "each raise of a finished day's plan is noted, for as long as the count stands" {
  rule = "each raise of a finished day's plan is noted"
  now = sample_day().details.date.at(clock(10, 0))
  (was, minute) = (day_with_count(601).as_of(now - 1m).as_of(now), EpochMinute(now.seconds() / 60))
  var raised = copy was
  raised.details.kits = 700
  expect broken_rule("di", was, raised, now: now) == rule
  for wrong in [
    Raise { minute: minute - 1, kits_before: 601 },
    Raise { minute, kits_before: 602 },
  ] {
    expect broken_rule("di", was, Day { ..raised, raises: [wrong] }, now: now) == rule
  }

  raised.raises = [Raise { minute, kits_before: 601 }]
  expect broken_rule("di", was, raised, now: now) is none
  expect broken_rule("di", raised, Day { ..raised, raises: [] }, now: now) == rule
  recounted = Day { ..raised, tally: day_with_count(650).tally }
  expect broken_rule("di", raised, recounted, now: now) == rule
  expect broken_rule("di", raised, Day { ..recounted, raises: [] }, now: now) is none
}

test "raises follow a count, in order, and a stretch ends at each" {
  rule = "raises follow a count, in order, and a stretch ends at each"
  now = sample_day().details.date.at(clock(10, 0))
  (was, minute) = (day_with_count().as_of(now - 1m).as_of(now), EpochMinute(now.seconds() / 60))
  (minutes, tally, broken): (List<EpochMinute>, Tally?, Text?) = each(
    ([minute - 1, minute, minute], was.tally, none),
    ([minute, minute - 1], was.tally, some(rule)),
    ([minute + 1], was.tally, some(rule)),
    ([minute], none, some(rule)),
  )
  raises = minutes.map(it => Raise { minute: it, kits_before: 100 })
  raised = Day { ..was, tally, raises }
  expect broken_rule("di", raised, Day { ..raised, next_id: 21 }, now: now) == broken
}

test "a change counts from the minute in which it's made, unless the day starts afresh" {
  rule = "a change counts from the minute in which it's made"
  now = sample_day().details.date.at(clock(10, 0)) + 40s
  var changed = sample_day().as_of(now - 40s)
  changed.tables[1].volunteers = 9
  expect broken_rule("bo", sample_day(), changed, now: now) is none
  expect broken_rule("bo", sample_day(), changed, now: each(now - 1m, now + 1m)) == rule
  expect broken_rule("bo", sample_day(), Day { ..changed, stretches: [] }, now: now) == rule
  changed.details.zone = "Asia/Tokyo"
  expect broken_rule("di", sample_day(), changed, now: now) == rule
  expect broken_rule("di", sample_day(), Day { ..changed, stretches: [] }, now: now) is none
}

test "only a coordinator sets, moves or removes a break" {
  (user_id, rule) = each(("di", none), ("ann", some("only a coordinator changes the plan")))
  var paused = sample_day()
  paused.details.break_times = BreakTimes { begins: clock(10, 0), ends: clock(10, 15) }
  longer = BreakTimes { begins: clock(10, 0), ends: clock(10, 30) }
  expect broken_rule(user_id, sample_day(), paused) == rule
  expect broken_by(user_id, paused, it => { it.details.break_times = longer }) == rule
  expect broken_rule(user_id, paused, sample_day()) == rule
}

test "only a coordinator changes the plan" {
  (user_id, rule) = each(("di", none), ("ann", some("only a coordinator changes the plan")))
  expect broken_rule(user_id, none, sample_day()) == rule
  expect broken_rule(user_id, sample_day(), none) == rule
  expect broken_by(user_id, it => { it.details.kits = 5 }) == rule
  expect broken_by(user_id, it => { it.tables[0].steps[0].seconds = 1 }) == rule
  expect broken_by(user_id, it => { it.tables[0].name = "Ann's" }) == rule
  expect broken_by(user_id, it => { it.tables[1].captain_id = "ann" }) == rule
}

test "a day that's over can be deleted, but not changed" {
  var changed = sample_day()
  changed.tables[0].volunteers = 9
  later = changed.details.date.start_of_day() + 48h
  expect broken_rule("di", sample_day(), changed, now: later)
    == "a day that's over can't be changed"
  expect broken_rule("di", sample_day(), none, now: later) is none
}

test "a day's history is never rewritten, and goes only with the day" {
  var before = State {}
  before.days.put("1", Private("1", sample_day()))
  before.history.put(("1", "a"), Private("1", Event {
    at: Moment.epoch(),
    text: "Hi",
    news_for: none,
  }))

  var after = copy before, tx = saved_state.fake_tx("di", Moment.epoch(), Role.coordinator.rank())
  is_deleting = each(false, true)
  if is_deleting { history.delete_day(edit after, "1") } else { after.history.remove(("1", "a")) }
  saved_state.run_rules(before, after, edit tx)
  expect after.history.size() == 0 and (tx.broken_rule is none) == is_deleting
}

// ## Offers of volunteers

fn add_volunteer_offer(edit saved: Day, giver_id: Int, receiver_id: Int, count: Int) {
  terms =
    offer.volunteer_terms(saved.tables, giver_id, receiver_id, count) else panic("no such offer")
  id = saved.new_id()
  saved.volunteer_offers.push(Offer { id, terms, made_at: Moment.epoch() })
}

// Cy has offered 2 of his 4 volunteers to Ann. The offer's id is 20.
fn day_with_volunteer_offer() -> Day {
  var saved = sample_day()
  add_volunteer_offer(edit saved, 3, 1, 2)
  saved
}

fn with_headcounts(headcounts: [Int]) -> Day {
  var saved = Day { ..day_with_volunteer_offer(), volunteer_offers: [] }
  for at, volunteers in headcounts { saved.tables[at].volunteers = volunteers }
  saved
}

test "volunteers move only as a current offer says, when the receiving captain accepts it" {
  rule = "volunteers move only as a current offer says, when the receiving captain accepts it"
  (was, moved) = (day_with_volunteer_offer(), with_headcounts([4, 3, 2]))
  expect broken_rule("ann", was, moved, accepted: :volunteers(20)) is none
  expect broken_rule(each("bo", "cy", "di"), was, moved, accepted: :volunteers(20)) == rule
  expect broken_rule("ann", was, moved, accepted: :volunteers(19)) == rule
  for wrong in [[4, 3, 4], [2, 3, 2], [5, 3, 1], [4, 1, 4], [4, 9, 2], [2, 3, 4]] {
    expect broken_rule("ann", was, with_headcounts(wrong), accepted: :volunteers(20)) == rule
  }

  var stale = day_with_volunteer_offer()
  stale.tables[2].volunteers = 5
  expect broken_rule("ann", stale, with_headcounts([4, 3, 3]), accepted: :volunteers(20)) == rule
}

test "volunteers don't move when their offer is declined, or when a step is accepted" {
  accepted: Accepted? = each(none, some(:step(20)))
  expect broken_rule(
    "ann",
    day_with_volunteer_offer(),
    with_headcounts([4, 3, 2]),
    accepted: accepted,
  ) == "only its captain or a coordinator counts a table"
}

test "only a table's captain can offer its volunteers, and an ended offer never comes back" {
  expect broken_rule("cy", sample_day(), day_with_volunteer_offer()) is none
  expect broken_rule(each("ann", "di"), sample_day(), day_with_volunteer_offer()) == fairly_made
  expect broken_rule("di", none, day_with_volunteer_offer()) == fairly_made
  expect broken_rule("cy", with_headcounts([2, 3, 4]), day_with_volunteer_offer()) == fairly_made
  expect broken_by("cy", day_with_volunteer_offer(), it => {
    it.volunteer_offers[0].terms.count = 3
  }) == fairly_made
}

test "an offer of volunteers outlasts a new headcount only if another from its table is accepted" {
  expect broken_by("cy", day_with_volunteer_offer(), it => { it.tables[2].volunteers = 3 })
    == "every open offer is current"
  expect broken_by("cy", day_with_volunteer_offer(), it => {
    it.tables[2].volunteers = 3
    it.volunteer_offers[0].terms.giver_volunteers = 3
  }) == fairly_made

  // Cy's table either sends Bo a volunteer, or is sent one by him.
  (from, to, user_id, broken) = each((2, 1, "bo", none), (1, 2, "cy", some(fairly_made)))
  var was = day_with_volunteer_offer()
  add_volunteer_offer(edit was, from + 1, to + 1, 1)
  var moved = Day { ..day_with_volunteer_offer(), next_id: was.next_id }
  moved.tables[from].volunteers -= 1
  moved.tables[to].volunteers += 1
  moved.volunteer_offers[0].terms.giver_volunteers = moved.tables[2].volunteers
  expect broken_rule(user_id, was, moved, accepted: :volunteers(21)) == broken
}

test "only its two captains can end a current offer of volunteers" {
  expect broken_rule(each("ann", "cy"), day_with_volunteer_offer(), with_headcounts([2, 3, 4]))
    is none
  expect broken_rule(each("bo", "di"), day_with_volunteer_offer(), with_headcounts([2, 3, 4]))
    == "only its two captains can end a current offer"
  expect broken_rule("di", day_with_volunteer_offer(), with_headcounts([2, 3, 5])) is none
}

test "a table offers only those it has, and once to each table" {
  rule = "a table offers only those it has, and once to each table"
  expect broken_by("cy", day_with_volunteer_offer(), it => add_volunteer_offer(edit it, 3, 2, 2))
    is none
  expect broken_by("cy", day_with_volunteer_offer(), it => add_volunteer_offer(edit it, 3, 2, 3))
    == rule
  expect broken_by("cy", day_with_volunteer_offer(), it => add_volunteer_offer(edit it, 3, 1, 1))
    == rule
}
