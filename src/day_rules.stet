// The tests behind the rules in state.stet. Most compare a day before a change with the same day
// after it.
import ./day { Day, has_begun }
import ./line { Step, Table, all_steps }
import ./state { Accepted }
import ./step_order { are_in_same_order, are_once_each, ids_in, replace_none, steps_in }

// A step's id appears once in the whole line, and `new_id` won't give it out again.
pub fn has_each_step_once(saved: Day) -> Bool {
  claim result == are_once_each(ids_in(saved.tables), saved.next_id)

  ids = step_ids(saved)
  ids.all(id => id < saved.next_id and ids.count(other => other == id) == 1)
}

// A proof starts from any day at all, so this lets off one that already had a step twice. The
// invariants see to it that no such day is ever saved.
pub fn stays_in_order(before: Day, after: Day) -> Bool {
  not has_each_step_once(before) or (has_each_step_once(after) and keeps_order(before, after))
}

// Steps may come and go, but those that stay are in the order that they had.
fn keeps_order(before: Day, after: Day) -> Bool {
  claim result == are_in_same_order(ids_in(before.tables), ids_in(after.tables))

  (old_ids, new_ids) = (step_ids(before), step_ids(after))
  old_ids.filter(id => new_ids.has(id)) == new_ids.filter(id => old_ids.has(id))
}

fn step_ids(saved: Day) -> List<Int> { all_steps(saved.tables).map(step => step.id) }

// Each step is new, or is where it was, or has just been accepted by the user.
pub fn moves_only_by_offer(before: Day, after: Day, user_id: Str, accepted: Accepted?) -> Bool {
  after.tables.all(table => {
    table.steps.all(step => {
      step.id >= before.next_id
        or was_at(before, table.id, step.id)
        or (accepted is some(:step(id)) and was_offered(before, id, table.id, step, user_id))
    })
  })
}

fn was_at(before: Day, table_id: Int, step_id: Int) -> Bool {
  before.tables.any(table => table.id == table_id and table.steps.any(step => step.id == step_id))
}

fn was_offered(before: Day, offer_id: Int, table_id: Int, step: Step, user_id: Str) -> Bool {
  before.step_offers.any(offer => {
    offer.id == offer_id
      and offer.terms.step == step
      and offer.terms.receiver_id == table_id
      and offer.terms.receiver_captain_id == user_id
      and offer.is_current(before.tables)
  })
}

// The rules above follow a step by its id. So one could be moved by giving it a new id, or by
// trading its name and seconds with another's, and either would lose one step and gain a different
// one.
pub fn replaces_no_step(before: Day, after: Day) -> Bool {
  claim result == replace_none(steps_in(before.tables), steps_in(after.tables))

  (old_steps, new_steps) = (all_steps(before.tables), all_steps(after.tables))
  old_steps.all(lost => {
    new_steps.has(lost) or new_steps.all(gained => old_steps.has(gained) or gained.id == lost.id)
  })
}

pub fn counts_only_own_table(before: Day, after: Day, user_id: Str) -> Bool {
  after.tables.all(table => {
    before.tables.any(was => {
      was.id == table.id and (was.volunteers == table.volunteers or was.is_captained_by(user_id))
    })
  })
}

// An earlier release could save a count that's outside its limits. Such a day can still be worked
// on, as long as its count and its details are left alone.
pub fn keeps_count_in_limits(before: Day, after: Day) -> Bool {
  tally = after.tally else return true
  if before.tally == tally and before.details == after.details { return true }
  tally.packed <= after.details.kits and tally.at >= after.details.starts
}

// A count is made once its time has come, and doesn't follow the day to another date or zone.
pub fn counts_only_the_past(before: Day, after: Day, now: Moment) -> Bool {
  tally = after.tally else return true
  before.details.date == after.details.date
    and before.details.zone == after.details.zone
    and (before.tally == tally or after.details.has_come(tally.at, now))
}

// A count is only made, corrected or cleared on purpose, and never along with something else.
pub fn changes_count_alone(before: Day, after: Day) -> Bool {
  before.tally == after.tally or (before.details == after.details and before.tables == after.tables)
}

// Whatever the line becomes, what's on record of it until this minute is the same. Only a new date
// or zone starts afresh.
pub fn keeps_the_past(before: Day, after: Day, now: Moment) -> Bool {
  if before.details.date != after.details.date or before.details.zone != after.details.zone {
    return after.stretches.is_empty()
  }

  after.as_of(now).stretches == before.as_of(now).stretches
}

// Once a count has finished the day, each raise of its plan is noted, for just as long as that
// count stands. No other day has any.
pub fn notes_each_raise(before: Day, after: Day, now: Moment) -> Bool {
  if before.tally != after.tally { return after.raises.is_empty() }
  tally = after.tally else return true
  was_finished = tally.packed >= before.details.kits or not before.raises.is_empty()
  if not was_finished or after.details.kits <= before.details.kits {
    return after.raises == before.raises
  }

  if after.details.zone is none or not has_begun(after.details.date, now) { return true }
  raise = after.raises.last() else return false
  after.raises == before.raises + [raise]
    and raise.minute >= now.seconds().floor_div(60)
    and raise.kits_before == max(before.details.kits, tally.packed)
}

// The forecast follows the stretches from one raise to the next, starting at the count.
pub fn has_raises_on_record(saved: Day) -> Bool {
  if saved.raises.is_empty() { return true }
  (minutes, ends) = (saved.raises.map(it => it.minute), Set.of(saved.stretches.map(it => it.until)))
  saved.tally is not none and minutes == minutes.sorted() and minutes.all(it => ends.has(it))
}

// Whether all that's the coordinators' to decide is as it was.
pub fn keeps_plan(before: Day, after: Day) -> Bool {
  before.details == after.details
    and all_steps(before.tables) == all_steps(after.tables)
    and before.tables.map(post_of) == after.tables.map(post_of)
}

fn post_of(table: Table) -> (Int, Text, Text?) { (table.id, table.name, table.captain_id) }

// Offers and the rules name a table by its id.
pub fn has_each_table_once(saved: Day) -> Bool {
  Set.of(saved.tables.map(table => table.id)).size == saved.tables.size
}
