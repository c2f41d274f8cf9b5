// The rules on the steps: their order, and how one changes tables.
import server/saved_state { Checks, Tx }
import ../day { Day }
import ../line { Step, all_steps }
import ../state { Accepted, State, all_edits, all_edits_accepting, all_saved }
import ../step_order { are_in_same_order, are_once_each, ids_in, replace_none, steps_in }

pub fn check_change(before: State, after: State, edit tx: Tx) {
  in_order = all_edits(before, after, stays_in_order)
  kept_in_order = tx.keeps_rule("the steps never change order, and none is doubled", in_order)
  proved require kept_in_order

  by_offer = all_edits_accepting(before, after, (was, is_now, accepted) => {
    moves_only_by_offer(was, is_now, tx.user_id, accepted)
  })

  kept_by_offer =
    tx.keeps_rule("a step moves only when the receiving captain accepts a current offer", by_offer)
  proved require kept_by_offer

  none_replaced = all_edits(before, after, replaces_no_step)
  kept_none_replaced = tx.keeps_rule("no change replaces one step with another", none_replaced)
  proved require kept_none_replaced
}

pub fn check_rows(before: State, after: State, edit checks: Checks) {
  steps_once = all_saved(before, after, has_each_step_once)
  checks.guard_rule("every step belongs to exactly one table", steps_once)
}

// A step's id appears once in the whole line, and `new_id` won't give it out again.
fn has_each_step_once(saved: Day) -> Bool {
  claim result == are_once_each(ids_in(saved.tables), saved.next_id)

  ids = step_ids(saved)
  ids.all(id => id < saved.next_id and ids.count(other => other == id) == 1)
}

// A proof starts from any day at all, so this lets off one that already had a step twice. The
// invariants see to it that no such day is ever saved.
pub fn stays_in_order(before: Day, after: Day) -> Bool {
  not has_each_step_once(before) or (has_each_step_once(after) and keeps_order(before, after))
}

// Steps may come and go, but those that stay are in the order that they had.
fn keeps_order(before: Day, after: Day) -> Bool {
  claim result == are_in_same_order(ids_in(before.tables), ids_in(after.tables))

  (old_ids, new_ids) = (step_ids(before), step_ids(after))
  old_ids.filter(id => new_ids.has(id)) == new_ids.filter(id => old_ids.has(id))
}

fn step_ids(saved: Day) -> List<Int> { all_steps(saved.tables).map(step => step.id) }

// Each step is new, or is where it was, or has just been accepted by the user.
pub fn moves_only_by_offer(before: Day, after: Day, user_id: Str, accepted: Accepted?) -> Bool {
  after.tables.all(table => {
    table.steps.all(step => {
      step.id >= before.next_id
        or was_at(before, table.id, step.id)
        or (accepted is some(:step(id)) and was_offered(before, id, table.id, step, user_id))
    })
  })
}

fn was_at(before: Day, table_id: Int, step_id: Int) -> Bool {
  before.tables.any(table => table.id == table_id and table.steps.any(step => step.id == step_id))
}

fn was_offered(before: Day, offer_id: Int, table_id: Int, step: Step, user_id: Str) -> Bool {
  before.step_offers.any(offer => {
    offer.id == offer_id
      and offer.terms.step == step
      and offer.terms.receiver_id == table_id
      and offer.terms.receiver_captain_id == user_id
      and offer.is_current(before.tables)
  })
}

// The rules above follow a step by its id. So one could be moved by giving it a new id, or by
// trading its name and seconds with another's, and either would lose one step and gain a different
// one.
pub fn replaces_no_step(before: Day, after: Day) -> Bool {
  claim result == replace_none(steps_in(before.tables), steps_in(after.tables))

  (old_steps, new_steps) = (all_steps(before.tables), all_steps(after.tables))
  old_steps.all(lost => {
    new_steps.has(lost) or new_steps.all(gained => old_steps.has(gained) or gained.id == lost.id)
  })
}
