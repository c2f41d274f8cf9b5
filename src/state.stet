// What the server saves, and the rules that it follows. Rows are held in memory, and each change is
// synced to a log on disk before the reply is sent.
import server/members
import server/private_rows { Private }
import server/saved_state
import server/store
import ./day { Day, is_over }
import ./day_rules
import ./history { Event }
import ./roles { Role }
import ./offer_rules

// A form shows the message that follows each `where`.
pub type UserName = Text
  where not it.is_blank() and it.char_count() <= 100, "Enter a name of up to 100 characters."

pub type State {
  // By user id. Show these to others, and not email addresses.
  pub names: store.Table<Text, UserName> = store.Table(),
  // By id, which is also each row's owner.
  pub days: store.Table<Text, Private<Day>> = store.Table(),
  // By the day's id, which owns each row, and then in the order that they happened.
  pub history: store.Table<(Text, Text), Private<Event>> = store.Table(),
  // By the day's id. It's how the rules tell accepting an offer from declining it. They only look
  // at what one change did here, so it isn't saved.
  last_accepted: store.Table<Text, Accepted, store.Unsaved> = store.Table(),
}

pub State is store.Tables

pub type Accepted = step(offer_id: Int) | volunteers(offer_id: Int)

// These let a change move what was offered. main.stet claims that only the two `accept`s call them.
pub fn State.note_step_accepted(edit self, day_id: Str, offer_id: Int) {
  @note_accepted(day_id, :step(offer_id))
}

pub fn State.note_volunteers_accepted(edit self, day_id: Str, offer_id: Int) {
  @note_accepted(day_id, :volunteers(offer_id))
}

fn State.note_accepted(edit self, day_id: Str, accepted: Accepted) {
  if @last_accepted.get(day_id) == accepted { panic("an offer is only accepted once") }
  @last_accepted.put(day_id, accepted)
}

pub fn State.forget_accepted(edit self, day_id: Str) { @last_accepted.remove(day_id) }

// How a claim reads a saved day. Code has to ask access.stet.
pub spec fn State.day_with(self, id: Str) -> Day? {
  stored = try @days.row(id)
  opened(stored)
}

pub const database = saved_state.Database<State>.new()

// Users sign in with an email address that they've shown is theirs. Their session is in a cookie.
pub const store_options: saved_state.Options = saved_state.Options {
  members: members.Options {
    token_transport: :cookie,
    names: :confirmed_emails,
    // So that an admin who leaves can be removed by another. Any admin can then demote or disable
    // the rest, so say that in your README.
    top_role: Role.admin.rank(),
  },
}

pub State is saved_state.Stored {
  keeps_members = true
  keeps_jobs = true
  staff_role = Role.coordinator.rank()  // The lowest rank for an export that takes `Staff`.

  // This runs after every change, whichever mutation, job or sign-up made it. If a rule is broken,
  // nothing is saved. Each `proved require` also shows that no mutation can break its rule.
  fn rules(before: State, after: State, edit tx: saved_state.Tx) {
    State { names, days, history, last_accepted: _ } = after
    (user_id, now) = (copy tx.user_id, tx.now)
    is_coordinator = tx.role >= Role.coordinator.rank()

    only_own_name = names.all_changes(before.names, (member_id, _, _) => member_id == user_id)
    kept_own_name = tx.keeps_rule(
      "only a coordinator can set someone else's name",
      only_own_name or is_coordinator,
    )
    proved require kept_own_name

    in_order = all_edits(before, after, day_rules.stays_in_order)
    kept_in_order = tx.keeps_rule("the steps never change order, and none is doubled", in_order)
    proved require kept_in_order

    by_offer = all_edits_accepting(before, after, (was, is_now, accepted) => {
      day_rules.moves_only_by_offer(was, is_now, user_id, accepted)
    })

    kept_by_offer = tx.keeps_rule(
      "a step moves only when the receiving captain accepts a current offer",
      by_offer,
    )
    proved require kept_by_offer

    none_replaced = all_edits(before, after, day_rules.replaces_no_step)
    kept_none_replaced = tx.keeps_rule("no change replaces one step with another", none_replaced)
    proved require kept_none_replaced

    fairly_made = all_edits_accepting(before, after, (was, is_now, accepted) => {
      offer_rules.makes_only_own_offers(was, is_now, user_id, accepted, tx.members)
    })

    begins_without =
      all_new(before, after, it => { it.step_offers.is_empty() and it.volunteer_offers.is_empty() })

    kept_fairly_made = tx.keeps_rule(
      "only a table's captain makes its offers, afresh and to someone who can sign in",
      fairly_made and begins_without,
    )
    proved require kept_fairly_made

    own_offers = all_edits(before, after, (was, is_now) => {
      offer_rules.ends_only_own_offers(was, is_now, user_id)
    })

    kept_own_offers = tx.keeps_rule("only its two captains can end a current offer", own_offers)
    proved require kept_own_offers

    as_offered = all_edits_accepting(before, after, (was, is_now, accepted) => {
      some(:volunteers(offer_id)) = accepted else return true
      offer_rules.transfers_as_offered(was, is_now, user_id, offer_id)
    })

    kept_as_offered = tx.keeps_rule(
      "volunteers move only as a current offer says, when the receiving captain accepts it",
      as_offered,
    )
    proved require kept_as_offered

    // If volunteers were accepted, the rule above has accounted for every headcount.
    own_table = all_edits_accepting(before, after, (was, is_now, accepted) => {
      accepted is some(:volunteers(_)) or day_rules.counts_only_own_table(was, is_now, user_id)
    })

    kept_own_table =
      tx.keeps_rule("only its captain or a coordinator counts a table", own_table or is_coordinator)
    proved require kept_own_table

    in_limits = all_edits(before, after, day_rules.keeps_count_in_limits)
    kept_in_limits = tx.keeps_rule("a count isn't above the plan or before the start", in_limits)
    proved require kept_in_limits

    has_come = all_new(before, after, it => it.tally is none)
      and all_edits(
        before,
        after,
        (was, is_now) => day_rules.counts_only_the_past(was, is_now, now),
      )
    kept_has_come = tx.keeps_rule("kits are only counted at a time that has come", has_come)
    proved require kept_has_come

    count_alone = all_edits(before, after, day_rules.changes_count_alone)
    kept_count_alone =
      tx.keeps_rule("no edit of the day or its line touches the count", count_alone)
    proved require kept_count_alone

    same_plan = has_same_days(before, after) and all_edits(before, after, (was, is_now) => {
      was.has_captain(user_id) and day_rules.keeps_plan(was, is_now)
    })

    kept_same_plan =
      tx.keeps_rule("only a coordinator changes the plan", same_plan or is_coordinator)
    proved require kept_same_plan

    in_time = all_edits(before, after, (was, _) => not is_over(was.details.date, now))
    kept_in_time = tx.keeps_rule("a day that's over can't be changed", in_time)
    proved require kept_in_time

    same_past =
      all_edits(before, after, (was, is_now) => day_rules.keeps_the_past(was, is_now, now))
    kept_same_past = tx.keeps_rule("a change counts from the minute in which it's made", same_past)
    proved require kept_same_past

    all_noted =
      all_edits(before, after, (was, is_now) => day_rules.notes_each_raise(was, is_now, now))
    kept_all_noted = tx.keeps_rule("each raise of a finished day's plan is noted", all_noted)
    proved require kept_all_noted

    only_added = history.all_changes(
      before.history,
      (key, old_event, _) => old_event is none or not days.has(key.0),
    )
    kept_only_added = tx.keeps_rule("a day's history is never rewritten", only_added)
    proved require kept_only_added
  }

  // These are also tested on the rows that a new release starts with.
  fn invariants(before: State, after: State, edit checks: saved_state.Checks) {
    steps_once = all_saved(before, after, day_rules.has_each_step_once)
    checks.guard_rule("every step belongs to exactly one table", steps_once)

    tables_once = all_saved(before, after, day_rules.has_each_table_once)
    checks.guard_rule("no two tables share an id", tables_once)

    on_record = all_saved(before, after, day_rules.has_raises_on_record)
    checks.guard_rule("raises follow a count, in order, and a stretch ends at each", on_record)

    all_current = all_saved(before, after, offer_rules.has_only_current_offers)
    kept_all_current = checks.keeps_rule("every open offer is current", all_current)
    proved require kept_all_current

    nobody_twice = all_saved(before, after, offer_rules.offers_nobody_twice)
    checks.guard_rule("a table offers only those it has, and once to each table", nobody_twice)
  }
}

// Tests each day that a change has edited, as it was and as it is now.
fn all_edits(before: State, after: State, is_fair: fn(Day, Day) -> Bool) -> Bool {
  after.days.all_changes(before.days, (_, old_row, new_row) => {
    (some(was), some(is_now)) = (old_row, new_row) else return true
    is_fair(opened(was), opened(is_now))
  })
}

// The same, with the offer that this change accepts on that day, if any.
fn all_edits_accepting(
  before: State,
  after: State,
  is_fair: fn(Day, Day, Accepted?) -> Bool,
) -> Bool {
  after.days.all_changes(before.days, (day_id, old_row, new_row) => {
    (some(was), some(is_now)) = (old_row, new_row) else return true
    latest = after.last_accepted.get(day_id)
    accepted = if latest == before.last_accepted.get(day_id) { none } else { latest }
    is_fair(opened(was), opened(is_now), accepted)
  })
}

// Tests each day that a change has added.
fn all_new(before: State, after: State, is_fair: fn(Day) -> Bool) -> Bool {
  after.days.all_changes(before.days, (_, old_row, new_row) => {
    old_row is not none or is_fair(opened(new_row else return true))
  })
}

// Whether a change has neither added a day nor deleted one.
fn has_same_days(before: State, after: State) -> Bool {
  after.days.all_changes(before.days, (_, old_row, new_row) => {
    old_row is not none and new_row is not none
  })
}

// Tests each day that a change has added or edited.
fn all_saved(before: State, after: State, is_sound: fn(Day) -> Bool) -> Bool {
  after.days.all_changes(before.days, (_, _, new_row) => {
    is_sound(opened(new_row else return true))
  })
}

fn opened(stored: Private<Day>) -> read Day {
  from stored

  stored.read(private_rows.read_as(stored.owner)) else panic("a row's owner can read it")
}
