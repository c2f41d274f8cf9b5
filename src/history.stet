// Saving a change to a day, along with the lines that it adds to the day's history.
import server/backend { Tx }
import server/private_rows { Private }
import ./account
import ./day { Day }
import ./line { Table }
import ./offer { Offer, Terms }
import ./state { State }

// `news_for` is a captain whose screen should point this out.
pub data Event { at: Moment, text: Text, news_for: Text? }

// `deed` says what the user did, and follows their name. Offers lapse here, and for good, so that
// one can't come back to life if a change is undone.
pub fn save(
  edit db: State,
  edit tx: Tx,
  day_id: Str,
  saved: Day,
  deed: Str,
  news_for: Text? = none,
) {
  claim db.day_with(day_id) is some(stored) and identical(stored, saved.without_lapsed_offers())

  db.days.put(day_id, Private(day_id, saved.without_lapsed_offers()))
  record(edit db, edit tx, day_id, "{account.name_of(db, tx.user_id)} {deed}.", news_for)
  record_lapsed(edit db, edit tx, day_id, saved.step_offers, saved.tables)
  record_lapsed(edit db, edit tx, day_id, saved.volunteer_offers, saved.tables)
}

fn record_lapsed<T: Terms>(
  edit db: State,
  edit tx: Tx,
  day_id: Str,
  offers: [Offer<T>],
  tables: [Table],
) {
  for open in offers {
    if open.is_current(tables) { continue }
    text = "The offer of {open.terms.subject()} lapsed, since its tables changed."
    record(edit db, edit tx, day_id, text, Text(open.terms.parties().giver_captain_id))
  }
}

pub fn record(edit db: State, edit tx: Tx, day_id: Str, text: Str, news_for: Text?) {
  event = Event { at: tx.now, text, news_for }
  db.history.insert((day_id, tx.new_id()), Private(day_id, event))
}

pub fn delete_day(edit db: State, day_id: Str) {
  db.days.remove(day_id)
  db.forget_accepted(day_id)
  for key in db.history.all().under(day_id).keys() { db.history.remove(key) }
}
