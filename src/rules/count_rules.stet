// The rules on the count of packed kits.
import server/saved_state { Tx }
import ../day { Day }
import ../state { State, all_edits, all_new }

pub fn check_change(before: State, after: State, edit tx: Tx) {
  in_limits = all_edits(before, after, keeps_count_in_limits)
  kept_in_limits = tx.keeps_rule("a count isn't above the plan or before the start", in_limits)
  proved require kept_in_limits

  has_come = all_new(before, after, it => it.tally is none)
    and all_edits(before, after, (was, is_now) => counts_only_the_past(was, is_now, tx.now))
  kept_has_come = tx.keeps_rule("kits are only counted at a time that has come", has_come)
  proved require kept_has_come

  count_alone = all_edits(before, after, changes_count_alone)
  kept_count_alone = tx.keeps_rule("no edit of the day or its line touches the count", count_alone)
  proved require kept_count_alone
}

// An earlier release could save a count that's outside its limits. Such a day can still be worked
// on, as long as its count and its details are left alone.
fn keeps_count_in_limits(before: Day, after: Day) -> Bool {
  tally = after.tally else return true
  if before.tally == tally and before.details == after.details { return true }
  tally.packed <= after.details.kits and tally.at >= after.details.starts
}

// A count is made once its time has come, and doesn't follow the day to another date or zone.
fn counts_only_the_past(before: Day, after: Day, now: Moment) -> Bool {
  tally = after.tally else return true
  before.details.date == after.details.date
    and before.details.zone == after.details.zone
    and (before.tally == tally or after.details.has_come(tally.at, now))
}

// A count is only made, corrected or cleared on purpose, and never along with something else.
fn changes_count_alone(before: Day, after: Day) -> Bool {
  before.tally == after.tally or (before.details == after.details and before.tables == after.tables)
}
