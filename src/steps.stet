// What a coordinator does to a day's list of steps. None of it moves a step.
import calls { Edit, Seen }
import server/backend { Tx, User }
import ../share/values { Name, Seconds, max_steps }
import ./access
import ./history
import ./line { Step }
import ./state { State }
import ./step_edits

pub data StepSettings { name: Name, seconds: Seconds }

// Adds a step just before `next_step_id`, or else at the table's end.
export mutation add(
  user: User,
  edit db: State,
  edit tx: Tx,
  day_id: Text,
  table_id: Int,
  name: Name,
  seconds: Seconds,
  next_step_id: Int?,
) {
  var saved = access.day_to_plan(db, user, day_id, tx.now)
  if line.all_steps(saved.tables).size >= max_steps {
    fail calls.invalid("A line can have up to {max_steps} steps.")
  }

  at = saved.find_table(table_id)
  place = if next_step_id is some(id) {
    saved.tables[at].steps.find_where(step => step.id == id)
      else fail calls.invalid("The step that this was to go before is no longer at this table.")
  } else {
    saved.tables[at].steps.size
  }

  step_edits.add(edit saved, at, place, name, seconds)
  deed = "added “{name}” ({seconds} s) to {saved.tables[at].name}"
  history.save(edit db, edit tx, day_id, saved, deed)
}

export mutation update(
  user: User,
  edit db: State,
  edit tx: Tx,
  day_id: Text,
  step_id: Int,
  change: Edit<StepSettings>,
) -> StepSettings {
  var saved = access.day_to_plan(db, user, day_id, tx.now)
  (at, place) = saved.find_step(step_id)
  was = copy saved.tables[at].steps[place]
  settings = change.over(StepSettings { name: was.name, seconds: was.seconds })
  if settings.name == was.name and settings.seconds == was.seconds { return settings }
  deed = "changed “{was.name}” ({was.seconds} s) to “{settings.name}” ({settings.seconds} s)"
  step_edits.correct(edit saved, at, place, settings.name, settings.seconds)
  history.save(edit db, edit tx, day_id, saved, deed)
  settings
}

export mutation remove(user: User, edit db: State, edit tx: Tx, day_id: Text, seen: Seen<Step>) {
  var saved = access.day_to_plan(db, user, day_id, tx.now)
  (at, place) = saved.find_step(seen.value.id)
  seen.check_unchanged(saved.tables[at].steps[place])
  if line.all_steps(saved.tables).size == 1 {
    fail calls.invalid("A line needs at least one step.")
  }

  step_edits.remove(edit saved, at, place)
  deed = "removed “{seen.value.name}” from {saved.tables[at].name}"
  history.save(edit db, edit tx, day_id, saved, deed)
}
