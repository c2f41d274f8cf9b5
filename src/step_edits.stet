// The three ways to edit a day's list of steps. Each keeps the other steps as they were, in order.
import ../share/values { Name, Seconds }
import ./day { Day }
import ./line { Step }
import ./rules/step_rules { replaces_no_step, stays_in_order }
import ./step_order { one_more_step, one_step_corrected, one_table_edited }

pub fn add(edit saved: Day, at: Size, place: Size, name: Name, seconds: Seconds) {
  claim stays_in_order(old saved, saved) and replaces_no_step(old saved, saved)
  claim is_added(old saved, saved, at, place, name, seconds)

  spec was = saved
  added = Step { id: saved.new_id(), name, seconds }
  saved.tables[at].steps.insert(place, added)
  proof one_more_step(was.tables, saved.tables, at, place, was.next_id)
}

// Whether the table has a new step at that place, among the steps that it had.
pub spec fn is_added(
  before: Day,
  after: Day,
  at: Int,
  place: Int,
  name: Str,
  seconds: Int,
) -> Bool {
  steps = after.tables.get(at)?.steps else return false
  added = steps.get(place) else return false
  added.id == before.next_id
    and added.name == name
    and added.seconds == seconds
    and steps.without(place) == before.tables.get(at)?.steps
}

pub fn remove(edit saved: Day, at: Size, place: Size) {
  claim stays_in_order(old saved, saved) and replaces_no_step(old saved, saved)

  spec was = saved
  _ = saved.tables[at].steps.remove(place)
  proof one_more_step(saved.tables, was.tables, at, place, was.next_id)
}

pub fn correct(edit saved: Day, at: Size, place: Size, name: Name, seconds: Seconds) {
  claim stays_in_order(old saved, saved) and replaces_no_step(old saved, saved)

  spec was = saved
  edit step = saved.tables[at].steps[place]
  step.name = name
  step.seconds = seconds
  proof one_table_edited(was.tables, saved.tables, at)
  proof one_step_corrected(was.tables, saved.tables, at, place)
}
