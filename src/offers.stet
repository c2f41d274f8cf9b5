// Offering a step to the next table, and answering such an offer. This file's name is part of the
// address of each call, so it isn't step_offers.stet.
import calls { Seen }
import server/backend { Tx, User }
import ./access
import ./advice_spec { keeps_promise, only_tables_differ }
import ./day { Day, is_over }
import ./handover { Handover }
import ./history
import ./line
import ./offer { Offer, StepTerms, Terms }
import ./rules/headcount_rules
import ./rules/offer_rules
import ./rules/plan_rules
import ./rules/step_rules
import ./state { State }

// An offer as its receiver saw it. Their answer rests on their own table's work and headcount too,
// so it's refused if those have changed since.
pub data StepQuestion { offer_id: Int, handover: Handover, work: Int, volunteers: Int }

pub fn question_for(saved: Day, open: Offer<StepTerms>) -> StepQuestion {
  (from, to) = open.positions(saved.tables)
  StepQuestion {
    offer_id: open.id,
    handover: handover.between(saved.tables, from, to) else panic("an open offer is current"),
    work: saved.tables[to].work(),
    volunteers: saved.tables[to].volunteers,
  }
}

export mutation make(user: User, edit db: State, edit tx: Tx, day_id: Text, seen: Seen<StepTerms>) {
  // The one offer that's added is on the terms that its captain saw.
  claim if succeeds {
    (old db).day_with(day_id) is some(before)
      and db.day_with(day_id) is some(after)
      and after.step_offers.has(Offer { id: before.next_id, terms: seen.value, made_at: tx.now })
      and every open in after.step_offers {
        before.step_offers.has(open) or open.id == before.next_id
      }
  }

  var saved = access.day_to_change(db, user, day_id, tx.now)
  (from, to) = (saved.find_table(seen.value.giver_id), saved.find_table(seen.value.receiver_id))
  access.check_may_offer(user, saved.tables[from], "steps")
  possible = handover.between(saved.tables, from, to) else fail calls.invalid(
    "A table can only offer its first or last step, to the table next to it."
  )
  terms = offer.step_terms(saved.tables, possible.giver_id, possible.receiver_id)
    else fail calls.invalid("{possible.receiver} has no captain yet to accept it.")
  check_terms(tx, seen, terms, possible.receiver)
  if saved.step_offers.any(open => open.terms == terms) {
    fail calls.invalid("You've already offered that step to {possible.receiver}.")
  }

  id = saved.new_id()
  saved.step_offers.push(Offer { id, terms, made_at: tx.now })
  deed = "offered {terms.subject()} to {possible.receiver}"
  history.save(edit db, edit tx, day_id, saved, deed)
}

// What's asked of a new offer of either kind: its captain saw these terms, and it can be answered.
pub fn check_terms<T: Terms>(tx: Tx, seen: Seen<T>, terms: T, receiver: Str) {
  if tx.members.get(terms.parties().receiver_captain_id)?.disabled == true {
    fail calls.invalid("The captain of {receiver} can't sign in, so nothing was offered.")
  }

  seen.check_unchanged(
    terms,
    message: "The line has changed, so nothing was offered. Take another look.",
  )
}

export mutation accept(
  user: User,
  edit db: State,
  edit tx: Tx,
  day_id: Text,
  seen: Seen<StepQuestion>,
) {
  // The step that moves is the one that the captain was asked about, and its offer is then closed.
  claim if succeeds {
    offer_in(old db, day_id, seen.value.offer_id) is some(asked)
      and asked.terms.receiver_captain_id == user.id
      and asked.terms.step == seen.value.handover.step
      and db.day_with(day_id) is some(after)
      and (any table in after.tables {
        table.id == asked.terms.receiver_id and table.steps.has(asked.terms.step)
      })
      and not after.step_offers.has(asked)
  }

  // The day's forecast is then the one that its screen promises for this handover in this minute.
  claim if succeeds {
    (old db).day_with(day_id) is some(before)
      and db.day_with(day_id) is some(after)
      and keeps_promise(seen.value.handover, before.as_of(tx.now), after)
  }

  // The receiving captain isn't refused, as long as their screen is up to date.
  claim if (old db).day_with(day_id) is some(was)
      and not is_over(was.details.date, (old tx).now)
      and offer_in(old db, day_id, seen.value.offer_id) is some(asked)
      and asked.terms.receiver_captain_id == user.id
      and seen.value == question_for(was, asked) {
    succeeds
  }

  saved = access.day_to_change(db, user, day_id, tx.now)
  open = access.offer_to_answer(user, saved, saved.step_offers, seen.value.offer_id)
  seen.check_unchanged(
    question_for(saved, open),
    message: "Your table has changed since you saw this offer. Take another look.",
  )
  (from, to) = open.positions(saved.tables)
  db.note_step_accepted(day_id, open.id)
  deed =
    "accepted {open.terms.subject()} from {saved.tables[from].name} for {saved.tables[to].name}"
  changed = after_accepting(saved, open)
  history.save(edit db, edit tx, day_id, changed, deed, news_for: open.terms.giver_captain_id)
}

fn after_accepting(saved: Day, open: Offer<StepTerms>) -> Day {
  proved require saved.step_offers.has(open) and open.is_current(saved.tables)

  // The rules that are hardest to prove of `accept`, stated where there's less else to consider.
  spec kept = result.without_lapsed_offers()
  spec captain_id = open.terms.receiver_captain_id
  claim identical(result, Day { ..saved, tables: result.tables, step_offers: result.step_offers })
  claim every it in kept.step_offers { saved.step_offers.has(it) }
  claim not kept.step_offers.has(open)
  claim any table in result.tables {
    table.id == open.terms.receiver_id and table.steps.has(open.terms.step)
  }

  claim plan_rules.keeps_plan(saved, kept)
  claim headcount_rules.counts_only_own_table(saved, kept, captain_id)
  claim step_rules.moves_only_by_offer(saved, kept, captain_id, some(:step(open.id)))
  claim offer_rules.ends_only_own_offers(saved, kept, captain_id)
  claim keeps_promise(question_for(saved, open).handover, saved, kept)

  (from, to) = open.positions(saved.tables)
  var changed = copy saved
  line.hand_over(edit changed.tables, from, to)
  offer.close(edit changed.step_offers, open.id)
  spec passing = question_for(saved, open).handover
  proof only_tables_differ(passing, saved, changed.without_lapsed_offers(), from, to)
  changed
}

export mutation decline(user: User, edit db: State, edit tx: Tx, day_id: Text, offer_id: Int) {
  claim if succeeds {
    offer_in(old db, day_id, offer_id)?.terms.receiver_captain_id == user.id
      and only_closes(old db, db, day_id, offer_id)
  }

  var saved = access.day_to_change(db, user, day_id, tx.now)
  open = access.offer_to_answer(user, saved, saved.step_offers, offer_id)
  offer.close(edit saved.step_offers, open.id)
  deed = "declined {open.terms.subject()}"
  history.save(edit db, edit tx, day_id, saved, deed, news_for: open.terms.giver_captain_id)
}

export mutation take_back(user: User, edit db: State, edit tx: Tx, day_id: Text, offer_id: Int) {
  claim if succeeds {
    offer_in(old db, day_id, offer_id)?.terms.giver_captain_id == user.id
      and only_closes(old db, db, day_id, offer_id)
  }

  var saved = access.day_to_change(db, user, day_id, tx.now)
  open = access.offer_to_take_back(user, saved, saved.step_offers, offer_id)
  offer.close(edit saved.step_offers, open.id)
  deed = "took back the offer of {open.terms.subject()}"
  history.save(edit db, edit tx, day_id, saved, deed, news_for: open.terms.receiver_captain_id)
}

// The current offer that has this id.
spec fn offer_in(db: State, day_id: Str, offer_id: Int) -> Offer<StepTerms>? {
  saved = try db.day_with(day_id)
  saved.step_offers.first_where(open => open.id == offer_id and open.is_current(saved.tables))
}

// Whether the offer is gone, and every table is just as it was.
spec fn only_closes(before: State, after: State, day_id: Str, offer_id: Int) -> Bool {
  (some(was), some(is_now)) = (before.day_with(day_id), after.day_with(day_id)) else return false
  is_now.tables == was.tables and every open in is_now.step_offers { open.id != offer_id }
}
