// Who may see and do what. Queries and mutations get their rows from these functions, and don't
// test the user themselves.
import calls
import server/backend { User }
import server/private_rows { Private }
import ./day { Day, is_over }
import ./history { Event }
import ./line { Table }
import ./offer { Offer, Terms }
import ./roles { Role }
import ./rules/offer_rules { is_party_to }
import ./state { State }

pub fn is_coordinator(user: User) -> Bool { user.role >= Role.coordinator.rank() }

pub fn check_coordinator(user: User) {
  if not is_coordinator(user) { fail calls.forbidden("Only a coordinator can do that.") }
}

// The rule that the code below has to follow. It calls none of that code.
pub spec fn may_see(db: State, user: User, day_id: Str) -> Bool {
  saved = db.day_with(day_id) else return false
  user.role >= Role.coordinator.rank() or any table in saved.tables { table.captain_id == user.id }
}

// Returns none unless the user is a coordinator, or captains one of the day's tables.
pub fn open_day(user: User, stored: Private<Day>) -> Day? {
  claim if result is some(shown) { is_coordinator(user) or shown.has_captain(user.id) }

  saved = try stored.read(private_rows.read_as(stored.owner))
  if is_coordinator(user) or saved.has_captain(user.id) { saved } else { none }
}

// The days that the user may see, by id.
pub fn days(db: State, user: User) -> Map<Text, Day> {
  claim every id: Text { result.has(id) == may_see(db, user, id) }
  claim every id, found in result { db.day_with(id) is some(saved) and identical(found, saved) }

  var found = Map<Text, Day>()
  for row in db.days.all() {
    invariant every id: Text {
      found.has(id) == (may_see(db, user, id) and not _rest.rows_left().has(id))
    }

    if open_day(user, row.value()) is some(saved) { found[row.key()] = saved }
  }

  found
}

pub fn day(db: State, user: User, id: Str) -> Day {
  claim succeeds == may_see(db, user, id)
  claim if succeeds { db.day_with(id) is some(saved) and identical(result, saved) }

  if db.days.get(id) is some(stored) and open_day(user, stored) is some(saved) { return saved }
  fail calls.not_found("This day has been deleted, or you don't captain one of its tables.")
}

// A day's latest events by their ids, newest first.
pub fn events(db: State, user: User, day_id: Str, most: Size) -> Map<Text, Event> {
  claim succeeds == may_see(db, user, day_id)
  claim if succeeds {
    db.days.row(day_id) is some(stored) and open_day(user, stored) is not none
  }

  _ = day(db, user, day_id)
  reader = private_rows.read_as(day_id)
  var found = Map<Text, Event>()
  for row in db.history.all().under(day_id).reversed().limit(most) {
    stored = row.value()
    if stored.read(reader) is some(event) { found[row.key().1] = event }
  }

  found
}

// Whatever is then done to the day's line counts from this minute.
pub fn day_to_change(db: State, user: User, id: Str, now: Moment) -> Day {
  saved = day(db, user, id)
  if is_over(saved.details.date, now) {
    fail calls.forbidden("This day is over, so its plan can't be changed.")
  }

  saved.as_of(now)
}

pub fn day_to_plan(db: State, user: User, id: Str, now: Moment) -> Day {
  check_coordinator(user)
  day_to_change(db, user, id, now)
}

pub fn may_count(user: User, table: Table) -> Bool {
  is_coordinator(user) or table.is_captained_by(user.id)
}

pub fn check_may_count(user: User, table: Table) {
  if not may_count(user, table) {
    fail calls.forbidden("Only the captain of {table.name}, or a coordinator, can count it.")
  }
}

// ## Offers
// These are between two captains, and a coordinator has no say in them.

const not_current =
  "That offer is no longer current. It was answered or taken back, or its tables have changed."

pub fn may_offer(user: User, table: Table) -> Bool { table.is_captained_by(user.id) }

pub fn may_answer<T: Terms>(user: User, open: Offer<T>) -> Bool {
  open.terms.parties().receiver_captain_id == user.id
}

pub fn may_take_back<T: Terms>(user: User, open: Offer<T>) -> Bool {
  open.terms.parties().giver_captain_id == user.id
}

pub fn check_may_offer(user: User, table: Table, what: Str) {
  if not may_offer(user, table) {
    fail calls.forbidden("Only the captain of {table.name} can offer its {what}.")
  }
}

// `offers` are the day's offers of one kind.
pub fn offer_to_answer<T: Terms>(user: User, saved: Day, offers: [Offer<T>], id: Int) -> Offer<T> {
  claim if succeeds { result.id == id and is_party_to(offers, id, user.id) }

  open = current_offer(saved, offers, id)
  if not may_answer(user, open) {
    fail calls.forbidden("Only the receiving table's captain can answer an offer.")
  }

  open
}

pub fn offer_to_take_back<T: Terms>(
  user: User,
  saved: Day,
  offers: [Offer<T>],
  id: Int,
) -> Offer<T> {
  claim if succeeds { result.id == id and is_party_to(offers, id, user.id) }

  open = current_offer(saved, offers, id)
  if not may_take_back(user, open) {
    fail calls.forbidden("Only the captain who made an offer can take it back.")
  }

  open
}

fn current_offer<T: Terms>(saved: Day, offers: [Offer<T>], id: Int) -> Offer<T> {
  offers.first_where(open => open.id == id and open.is_current(saved.tables))
    else fail calls.invalid(not_current)
}
