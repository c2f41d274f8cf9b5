// The rules on the plan: a day's details, its list of steps, its tables and their captains.
import server/saved_state { Checks, Tx }
import ../day { Day }
import ../line { Table, all_steps }
import ../roles { Role }
import ../state { State, all_edits, all_saved, has_same_days }

pub fn check_change(before: State, after: State, edit tx: Tx) {
  is_coordinator = tx.role >= Role.coordinator.rank()
  same_plan = has_same_days(before, after) and all_edits(before, after, (was, is_now) => {
    was.has_captain(tx.user_id) and keeps_plan(was, is_now)
  })

  kept_same_plan = tx.keeps_rule("only a coordinator changes the plan", same_plan or is_coordinator)
  proved require kept_same_plan
}

pub fn check_rows(before: State, after: State, edit checks: Checks) {
  tables_once = all_saved(before, after, has_each_table_once)
  checks.guard_rule("no two tables share an id", tables_once)
}

// Whether all that's the coordinators' to decide is as it was.
pub fn keeps_plan(before: Day, after: Day) -> Bool {
  before.details == after.details
    and all_steps(before.tables) == all_steps(after.tables)
    and before.tables.map(post_of) == after.tables.map(post_of)
}

fn post_of(table: Table) -> (Int, Text, Text?) { (table.id, table.name, table.captain_id) }

// Offers and the rules name a table by its id.
fn has_each_table_once(saved: Day) -> Bool {
  Set.of(saved.tables.map(table => table.id)).size == saved.tables.size
}
