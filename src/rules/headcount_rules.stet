// The rules on who may change a table's headcount. They don't call the code that moves anyone.
import server/saved_state { Tx }
import ../day { Day }
import ../line { Table }
import ../offer { VolunteerTerms }
import ../roles { Role }
import ../state { State, all_edits_accepting }

pub fn check_change(before: State, after: State, edit tx: Tx) {
  as_offered = all_edits_accepting(before, after, (was, is_now, accepted) => {
    some(:volunteers(offer_id)) = accepted else return true
    transfers_as_offered(was, is_now, tx.user_id, offer_id)
  })

  kept_as_offered = tx.keeps_rule(
    "volunteers move only as a current offer says, when the receiving captain accepts it",
    as_offered,
  )
  proved require kept_as_offered

  // If volunteers were accepted, the rule above has accounted for every headcount.
  own_table = all_edits_accepting(before, after, (was, is_now, accepted) => {
    accepted is some(:volunteers(_)) or counts_only_own_table(was, is_now, tx.user_id)
  })

  is_coordinator = tx.role >= Role.coordinator.rank()
  kept_own_table =
    tx.keeps_rule("only its captain or a coordinator counts a table", own_table or is_coordinator)
  proved require kept_own_table
}

// The offer was current, and the user's to accept. It's now closed, and just its volunteers moved.
pub fn transfers_as_offered(before: Day, after: Day, user_id: Str, offer_id: Int) -> Bool {
  after.volunteer_offers.all(open => open.id != offer_id) and before.volunteer_offers.any(open => {
    open.id == offer_id
      and open.is_current(before.tables)
      and open.terms.receiver_captain_id == user_id
      and transfers_just(open.terms, before.tables, after.tables)
  })
}

fn transfers_just(terms: VolunteerTerms, before: [Table], after: [Table]) -> Bool {
  from = line.position_of(before, terms.giver_id) else return false
  to = line.position_of(before, terms.receiver_id) else return false
  if before.size != after.size { return false }
  for at, was in before {
    gain = if at == from { -terms.count } else if at == to { terms.count } else { 0 }
    if after[at].id != was.id or after[at].volunteers != was.volunteers + gain { return false }
  }

  true
}

pub fn counts_only_own_table(before: Day, after: Day, user_id: Str) -> Bool {
  after.tables.all(table => {
    before.tables.any(was => {
      was.id == table.id and (was.volunteers == table.volunteers or was.is_captained_by(user_id))
    })
  })
}
