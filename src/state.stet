// What the server saves. Rows are held in memory, and each change is synced to a log on disk before
// the reply is sent. The rules that a change has to pass are in rules/, by subject.
import server/members
import server/private_rows { Private }
import server/saved_state
import server/store
import ./day { Day }
import ./history { Event }
import ./roles { Role }
import ./rules/count_rules
import ./rules/headcount_rules
import ./rules/offer_rules
import ./rules/plan_rules
import ./rules/step_rules
import ./rules/time_rules

// A form shows the message that follows each `where`.
pub type UserName = Text
  where not it.is_blank() and it.char_count() <= 100, "Enter a name of up to 100 characters."

pub type State {
  // By user id. Show these to others, and not email addresses.
  pub names: store.Table<Text, UserName> = store.Table(),
  // By id, which is also each row's owner.
  pub days: store.Table<Text, Private<Day>> = store.Table(),
  // By the day's id, which owns each row, and then in the order that they happened.
  pub history: store.Table<(Text, Text), Private<Event>> = store.Table(),
  // By the day's id. It's how the rules tell accepting an offer from declining it. They only look
  // at what one change did here, so it isn't saved.
  last_accepted: store.Table<Text, Accepted, store.Unsaved> = store.Table(),
}

pub State is store.Tables

pub type Accepted = step(offer_id: Int) | volunteers(offer_id: Int)

// These let a change move what was offered. main.stet claims that only the two `accept`s call them.
pub fn State.note_step_accepted(edit self, day_id: Str, offer_id: Int) {
  @note_accepted(day_id, :step(offer_id))
}

pub fn State.note_volunteers_accepted(edit self, day_id: Str, offer_id: Int) {
  @note_accepted(day_id, :volunteers(offer_id))
}

fn State.note_accepted(edit self, day_id: Str, accepted: Accepted) {
  if @last_accepted.get(day_id) == accepted { panic("an offer is only accepted once") }
  @last_accepted.put(day_id, accepted)
}

pub fn State.forget_accepted(edit self, day_id: Str) { @last_accepted.remove(day_id) }

// How a claim reads a saved day. Code has to ask access.stet.
pub spec fn State.day_with(self, id: Str) -> Day? {
  stored = try @days.row(id)
  opened(stored)
}

pub const database = saved_state.Database<State>.new()

// Users sign in with an email address that they've shown is theirs. Their session is in a cookie.
pub const store_options: saved_state.Options = saved_state.Options {
  members: members.Options {
    token_transport: :cookie,
    names: :confirmed_emails,
    // So that an admin who leaves can be removed by another. Any admin can then demote or disable
    // the rest, so say that in your README.
    top_role: Role.admin.rank(),
  },
}

pub State is saved_state.Stored {
  keeps_members = true
  keeps_jobs = true
  staff_role = Role.coordinator.rank()  // The lowest rank for an export that takes `Staff`.

  // This runs after every change, whichever mutation, job or sign-up made it. If a rule is broken,
  // nothing is saved. Each `proved require` also shows that no mutation can break its rule.
  fn rules(before: State, after: State, edit tx: saved_state.Tx) {
    // A new table won't compile until it's listed here.
    State { names, days: _, history: _, last_accepted: _ } = after

    own_name = names.all_changes(before.names, (member_id, _, _) => member_id == tx.user_id)
    kept_own_name = tx.keeps_rule(
      "only a coordinator can set someone else's name",
      own_name or tx.role >= Role.coordinator.rank(),
    )
    proved require kept_own_name

    step_rules.check_change(before, after, edit tx)
    offer_rules.check_change(before, after, edit tx)
    headcount_rules.check_change(before, after, edit tx)
    count_rules.check_change(before, after, edit tx)
    plan_rules.check_change(before, after, edit tx)
    time_rules.check_change(before, after, edit tx)
  }

  // These are also tested on the rows that a new release starts with.
  fn invariants(before: State, after: State, edit checks: saved_state.Checks) {
    step_rules.check_rows(before, after, edit checks)
    plan_rules.check_rows(before, after, edit checks)
    time_rules.check_rows(before, after, edit checks)

    // A `proved require` is only proved of each change if this function has one of its own.
    all_current = all_saved(before, after, offer_rules.has_only_current_offers)
    kept_all_current = checks.keeps_rule("every open offer is current", all_current)
    proved require kept_all_current

    offer_rules.check_rows(before, after, edit checks)
  }
}

// ## How the rules look at days
// These open any day, so main.stet claims that they're only reached from the two functions above.

// Tests each day that a change has edited, as it was and as it is now.
pub fn all_edits(before: State, after: State, is_fair: fn(Day, Day) -> Bool) -> Bool {
  after.days.all_changes(before.days, (_, old_row, new_row) => {
    (some(was), some(is_now)) = (old_row, new_row) else return true
    is_fair(opened(was), opened(is_now))
  })
}

// The same, with the offer that this change accepts on that day, if any.
pub fn all_edits_accepting(
  before: State,
  after: State,
  is_fair: fn(Day, Day, Accepted?) -> Bool,
) -> Bool {
  after.days.all_changes(before.days, (day_id, old_row, new_row) => {
    (some(was), some(is_now)) = (old_row, new_row) else return true
    latest = after.last_accepted.get(day_id)
    accepted = if latest == before.last_accepted.get(day_id) { none } else { latest }
    is_fair(opened(was), opened(is_now), accepted)
  })
}

// Tests each day that a change has added.
pub fn all_new(before: State, after: State, is_fair: fn(Day) -> Bool) -> Bool {
  after.days.all_changes(before.days, (_, old_row, new_row) => {
    old_row is not none or is_fair(opened(new_row else return true))
  })
}

// Whether a change has neither added a day nor deleted one.
pub fn has_same_days(before: State, after: State) -> Bool {
  after.days.all_changes(before.days, (_, old_row, new_row) => {
    old_row is not none and new_row is not none
  })
}

// Tests each day that a change has added or edited.
pub fn all_saved(before: State, after: State, is_sound: fn(Day) -> Bool) -> Bool {
  after.days.all_changes(before.days, (_, _, new_row) => {
    is_sound(opened(new_row else return true))
  })
}

fn opened(stored: Private<Day>) -> read Day {
  from stored

  stored.read(private_rows.read_as(stored.owner)) else panic("a row's owner can read it")
}
