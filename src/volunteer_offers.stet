// Offering volunteers to another table, and answering such an offer.
import calls { Seen }
import server/backend { Tx, User }
import ./access
import ./day { Day }
import ./history
import ./line
import ./offer { Offer, VolunteerTerms }
import ./offers
import ./rules/headcount_rules
import ./rules/offer_rules
import ./rules/plan_rules
import ./seating_spec { after_transfer, keeps_promise, only_headcounts_differ, people_at }
import ./state { State }
import ./transfers { Transfer }

// An offer as its receiver saw it. It outlasts a change to their own table, and the acceptance of
// another from the same giver, but either changes what it would do. So they have to look again.
pub data VolunteerQuestion {
  offer_id: Int,
  transfer: Transfer,
  giver_volunteers: Int,
  work: Int,
  volunteers: Int,
}

pub fn question_for(saved: Day, open: Offer<VolunteerTerms>) -> VolunteerQuestion {
  (from, to) = open.positions(saved.tables)
  VolunteerQuestion {
    offer_id: open.id,
    transfer: transfers.between(saved.tables, from, to, open.terms.count),
    giver_volunteers: open.terms.giver_volunteers,
    work: saved.tables[to].work(),
    volunteers: saved.tables[to].volunteers,
  }
}

export mutation make(
  user: User,
  edit db: State,
  edit tx: Tx,
  day_id: Text,
  seen: Seen<VolunteerTerms>,
) {
  // The one offer that's added is on the terms that its captain saw.
  claim if succeeds {
    (old db).day_with(day_id) is some(before)
      and db.day_with(day_id) is some(after)
      and after.tables == before.tables
      and after.volunteer_offers.has(Offer {
        id: before.next_id,
        terms: seen.value,
        made_at: tx.now,
      })
      and every open in after.volunteer_offers {
        before.volunteer_offers.has(open) or open.id == before.next_id
      }
  }

  var saved = access.day_to_change(db, user, day_id, tx.now)
  (from, to) = (saved.find_table(seen.value.giver_id), saved.find_table(seen.value.receiver_id))
  access.check_may_offer(user, saved.tables[from], "volunteers")
  terms = terms_to_offer(saved, from, to, seen.value.count)
  receiver = copy saved.tables[to].name
  offers.check_terms(tx, seen, terms, receiver)
  id = saved.new_id()
  saved.volunteer_offers.push(Offer { id, terms, made_at: tx.now })
  deed = "offered {terms.subject()} from {saved.tables[from].name} to {receiver}"
  history.save(edit db, edit tx, day_id, saved, deed)
}

// The terms of a new offer between the tables at these positions. It fails if there can't be one.
pub fn terms_to_offer(saved: Day, from: Size, to: Size, count: Int) -> VolunteerTerms {
  (giver, receiver) = (saved.tables[from], saved.tables[to])
  if giver.id == receiver.id or count < 1 {
    fail calls.invalid("Offer one or more volunteers, to another table.")
  }

  earlier = saved.volunteer_offers.filter(open => open.terms.giver_id == giver.id)
  if earlier.any(open => open.terms.receiver_id == receiver.id) {
    fail calls.invalid("You've already offered volunteers to {receiver.name}.")
  }

  left = giver.volunteers - earlier.sum(open => open.terms.count)
  if count > left {
    fail calls.invalid(
      "{giver.name} has {left.with_noun("volunteer", "volunteers")} left to offer."
    )
  }

  offer.volunteer_terms(saved.tables, giver.id, receiver.id, count)
    else fail calls.invalid("{receiver.name} has no captain yet to accept them.")
}

export mutation accept(
  user: User,
  edit db: State,
  edit tx: Tx,
  day_id: Text,
  seen: Seen<VolunteerQuestion>,
) {
  claim if succeeds {
    (old db).day_with(day_id) is some(before)
      and db.day_with(day_id) is some(after)
      and people_at(after.tables) == people_at(before.tables)
      and keeps_promise(seen.value.transfer, before.as_of(tx.now), after)
  }

  saved = access.day_to_change(db, user, day_id, tx.now)
  open = access.offer_to_answer(user, saved, saved.volunteer_offers, seen.value.offer_id)
  seen.check_unchanged(
    question_for(saved, open),
    message: "One of the tables has changed since you saw this offer. Take another look.",
  )
  transfer = seen.value.transfer
  changed = after_accepting(saved, open)
    else fail calls.invalid("{transfer.receiver} would have over 500 volunteers.")
  db.note_volunteers_accepted(day_id, open.id)
  deed = "accepted {open.terms.subject()} from {transfer.giver} for {transfer.receiver}"
  history.save(edit db, edit tx, day_id, changed, deed, news_for: open.terms.giver_captain_id)
}

// Returns none if the receiving table has no room.
fn after_accepting(saved: Day, open: Offer<VolunteerTerms>) -> Day? {
  proved require saved.volunteer_offers.has(open) and open.is_current(saved.tables)

  // The rules that are hardest to prove of `accept`, stated where there's less else to consider.
  claim if result is some(changed) {
    identical(changed, Day {
      ..saved,
      tables: changed.tables,
      volunteer_offers: changed.volunteer_offers,
    })
  }

  spec captain_id = open.terms.receiver_captain_id
  claim if result is some(changed) { plan_rules.keeps_plan(saved, changed) }
  claim if result is some(changed) { people_at(changed.tables) == people_at(saved.tables) }
  claim if result is some(changed) {
    headcount_rules.transfers_as_offered(
      saved,
      changed.without_lapsed_offers(),
      captain_id,
      open.id,
    )
  }

  claim if result is some(changed) {
    offer_rules.ends_only_own_offers(saved, changed.without_lapsed_offers(), captain_id)
  }

  claim if result is some(changed) {
    every it in changed.volunteer_offers {
      offer_rules.was_open(saved, it, some(:volunteers(open.id)))
    }
  }

  claim if result is some(changed) {
    keeps_promise(question_for(saved, open).transfer, saved, changed.without_lapsed_offers())
  }

  (from, to) = open.positions(saved.tables)
  others = saved.volunteer_offers.filter(it => it.id != open.id)
  moved = Day {
    ..saved,
    tables: try line.with_transfer(saved.tables, from, to, open.terms.count),
    volunteer_offers: others.map(it => Offer { ..it, terms: it.terms.after(open.terms) }),
  }

  // An offer is left as it was, unless it was made on the headcount that has just gone down.
  prove every it in saved.volunteer_offers {
    it.id == open.id or moved.volunteer_offers.has(it) or not it.is_current(moved.tables)
  }

  spec stations = after_transfer(saved.tables, from, to, open.terms.count)
  proof only_headcounts_differ(saved, moved.without_lapsed_offers(), stations)
  moved
}

export mutation decline(user: User, edit db: State, edit tx: Tx, day_id: Text, offer_id: Int) {
  var saved = access.day_to_change(db, user, day_id, tx.now)
  open = access.offer_to_answer(user, saved, saved.volunteer_offers, offer_id)
  offer.close(edit saved.volunteer_offers, open.id)
  deed = "declined {open.terms.subject()}"
  history.save(edit db, edit tx, day_id, saved, deed, news_for: open.terms.giver_captain_id)
}

export mutation take_back(user: User, edit db: State, edit tx: Tx, day_id: Text, offer_id: Int) {
  var saved = access.day_to_change(db, user, day_id, tx.now)
  open = access.offer_to_take_back(user, saved, saved.volunteer_offers, offer_id)
  offer.close(edit saved.volunteer_offers, open.id)
  deed = "took back the offer of {open.terms.subject()}"
  history.save(edit db, edit tx, day_id, saved, deed, news_for: open.terms.receiver_captain_id)
}
