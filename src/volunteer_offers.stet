// Offering volunteers to another table, and answering such an offer.
import calls { Seen }
import server/backend { Tx, User }
import ./access
import ./day { Day }
import ./history
import ./state { State }
import ./volunteer_offer { VolunteerOffer, VolunteerTerms }

export mutation make(
  user: User,
  edit db: State,
  edit tx: Tx,
  day_id: Text,
  seen: Seen<VolunteerTerms>,
) {
  var saved = access.day_to_change(db, user, day_id, tx.now)
  (from, to) = (saved.find_table(seen.value.giver_id), saved.find_table(seen.value.receiver_id))
  access.check_may_offer(user, saved.tables[from], "volunteers")
  terms = terms_to_offer(saved, from, to, seen.value.count)
  receiver = copy saved.tables[to].name
  if tx.members.get(terms.receiver_captain_id)?.disabled == true {
    fail calls.invalid("The captain of {receiver} can't sign in, so nothing was offered.")
  }

  seen.check_unchanged(
    terms,
    message: "The line has changed, so nothing was offered. Take another look.",
  )
  id = saved.new_id()
  saved.volunteer_offers.push(VolunteerOffer { id, terms, made_at: tx.now })
  deed = "offered {terms.people()} from {saved.tables[from].name} to {receiver}"
  history.save(edit db, edit tx, day_id, saved, deed)
}

// The terms of a new offer between the tables at these positions. It fails if there can't be one.
pub fn terms_to_offer(saved: Day, from: Size, to: Size, count: Int) -> VolunteerTerms {
  (giver, receiver) = (saved.tables[from], saved.tables[to])
  if giver.id == receiver.id or count < 1 {
    fail calls.invalid("Offer one or more volunteers, to another table.")
  }

  earlier = saved.volunteer_offers.filter(open => open.terms.giver_id == giver.id)
  if earlier.any(open => open.terms.receiver_id == receiver.id) {
    fail calls.invalid("You've already offered volunteers to {receiver.name}.")
  }

  left = giver.volunteers - earlier.sum(open => open.terms.count)
  if count > left {
    fail calls.invalid(
      "{giver.name} has {left.with_noun("volunteer", "volunteers")} left to offer."
    )
  }

  volunteer_offer.terms_between(saved.tables, giver.id, receiver.id, count)
    else fail calls.invalid("{receiver.name} has no captain yet to accept them.")
}

export mutation decline(user: User, edit db: State, edit tx: Tx, day_id: Text, offer_id: Int) {
  var saved = access.day_to_change(db, user, day_id, tx.now)
  open = access.volunteers_to_answer(user, saved, offer_id)
  saved.close_volunteer_offer(open.id)
  deed = "declined {open.terms.people()}"
  history.save(edit db, edit tx, day_id, saved, deed, news_for: open.terms.giver_captain_id)
}

export mutation take_back(user: User, edit db: State, edit tx: Tx, day_id: Text, offer_id: Int) {
  var saved = access.day_to_change(db, user, day_id, tx.now)
  open = access.volunteers_to_take_back(user, saved, offer_id)
  saved.close_volunteer_offer(open.id)
  deed = "took back the offer of {open.terms.people()}"
  history.save(edit db, edit tx, day_id, saved, deed, news_for: open.terms.receiver_captain_id)
}
