// The rules that keep a change from rewriting the past.
import server/saved_state { Checks, Tx }
import ../day { Day, has_begun, is_over }
import ../state { State, all_edits, all_saved }

pub fn check_change(before: State, after: State, edit tx: Tx) {
  in_time = all_edits(before, after, (was, _) => not is_over(was.details.date, tx.now))
  kept_in_time = tx.keeps_rule("a day that's over can't be changed", in_time)
  proved require kept_in_time

  same_past = all_edits(before, after, (was, is_now) => keeps_the_past(was, is_now, tx.now))
  kept_same_past = tx.keeps_rule("a change counts from the minute in which it's made", same_past)
  proved require kept_same_past

  all_noted = all_edits(before, after, (was, is_now) => notes_each_raise(was, is_now, tx.now))
  kept_all_noted = tx.keeps_rule("each raise of a finished day's plan is noted", all_noted)
  proved require kept_all_noted

  only_added = after.history.all_changes(before.history, (key, old_event, _) => {
    old_event is none or not after.days.has(key.0)
  })

  kept_only_added = tx.keeps_rule("a day's history is never rewritten", only_added)
  proved require kept_only_added
}

pub fn check_rows(before: State, after: State, edit checks: Checks) {
  on_record = all_saved(before, after, has_raises_on_record)
  checks.guard_rule("raises follow a count, in order, and a stretch ends at each", on_record)
}

// Whatever the line becomes, what's on record of it until this minute is the same. Only a new date
// or zone starts afresh.
fn keeps_the_past(before: Day, after: Day, now: Moment) -> Bool {
  if before.details.date != after.details.date or before.details.zone != after.details.zone {
    return after.stretches.is_empty()
  }

  after.as_of(now).stretches == before.as_of(now).stretches
}

// Once a count has finished the day, each raise of its plan is noted, for just as long as that
// count stands. No other day has any.
fn notes_each_raise(before: Day, after: Day, now: Moment) -> Bool {
  if before.tally != after.tally { return after.raises.is_empty() }
  tally = after.tally else return true
  was_finished = tally.packed >= before.details.kits or not before.raises.is_empty()
  if not was_finished or after.details.kits <= before.details.kits {
    return after.raises == before.raises
  }

  if after.details.zone is none or not has_begun(after.details.date, now) { return true }
  raise = after.raises.last() else return false
  after.raises == before.raises + [raise]
    and Int(raise.minute) >= now.seconds().floor_div(60)
    and raise.kits_before == max(before.details.kits, tally.packed)
}

// The forecast follows the stretches from one raise to the next, starting at the count.
fn has_raises_on_record(saved: Day) -> Bool {
  if saved.raises.is_empty() { return true }
  (minutes, ends) = (saved.raises.map(it => it.minute), Set.of(saved.stretches.map(it => it.until)))
  saved.tally is not none and minutes == minutes.sorted() and minutes.all(it => ends.has(it))
}
