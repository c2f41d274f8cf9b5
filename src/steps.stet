// What a coordinator does to a day's list of steps. None of it moves a step.
import calls { Edit, Seen }
import server/backend { Tx, User }
import ../share/values { Name, Seconds, max_steps }
import ./access
import ./history
import ./line { Step, Table, TableEnd }
import ./state { State }
import ./step_edits
import ./step_order { steps_in }

pub data StepSettings { name: Name, seconds: Seconds }

// Adds a step just before `next_step_id`, or else at the table's end.
export mutation add(
  user: User,
  edit db: State,
  edit tx: Tx,
  day_id: Text,
  seen: Seen<TableEnd>,
  name: Name,
  seconds: Seconds,
  next_step_id: Int?,
) {
  claim if succeeds {
    (old db).day_with(day_id) is some(before)
      and db.day_with(day_id) is some(after)
      and any at in 0..before.tables.size {
        any place in 0..=before.tables[at].steps.size {
          is_as_chosen(before.tables, at, place, seen.value, next_step_id)
            and step_edits.is_added(before, after, at, place, name, seconds)
        }
      }
  }

  var saved = access.day_to_plan(db, user, day_id, tx.now)
  if line.all_steps(saved.tables).size >= max_steps {
    fail calls.invalid("A line can have up to {max_steps} steps.")
  }

  at = saved.find_table(seen.value.table_id)
  place = if next_step_id is some(id) {
    saved.tables[at].steps.find_where(step => step.id == id)
      else fail calls.invalid("The step that this was to go before is no longer at this table.")
  } else {
    seen.check_unchanged(
      line.end_of(saved.tables, at),
      message: "The steps here have changed. Take another look at where this one goes.",
    )
    saved.tables[at].steps.size
  }

  prove is_as_chosen(saved.tables, at, place, seen.value, next_step_id)
  step_edits.add(edit saved, at, place, name, seconds)
  deed = "added “{name}” ({seconds} s) to {saved.tables[at].name}"
  history.save(edit db, edit tx, day_id, saved, deed)
}

// Whether this place at this table is next to the step that the coordinator meant it to be.
spec fn is_as_chosen(tables: [Table], at: Int, place: Int, seen: TableEnd, next_id: Int?) -> Bool {
  steps = tables[at].steps
  tables[at].id == seen.table_id and match next_id {
    some(id) => steps.get(place)?.id == id
    none => place == steps.size and steps_in(tables[..at + 1]).last()?.id == seen.after_step_id
  }
}

export mutation update(
  user: User,
  edit db: State,
  edit tx: Tx,
  day_id: Text,
  step_id: Int,
  change: Edit<StepSettings>,
) -> StepSettings {
  var saved = access.day_to_plan(db, user, day_id, tx.now)
  (at, place) = saved.find_step(step_id)
  was = copy saved.tables[at].steps[place]
  settings = change.over(StepSettings { name: was.name, seconds: was.seconds })
  if settings.name == was.name and settings.seconds == was.seconds { return settings }
  deed = "changed “{was.name}” ({was.seconds} s) to “{settings.name}” ({settings.seconds} s)"
  step_edits.correct(edit saved, at, place, settings.name, settings.seconds)
  history.save(edit db, edit tx, day_id, saved, deed)
  settings
}

export mutation remove(user: User, edit db: State, edit tx: Tx, day_id: Text, seen: Seen<Step>) {
  var saved = access.day_to_plan(db, user, day_id, tx.now)
  (at, place) = saved.find_step(seen.value.id)
  seen.check_unchanged(saved.tables[at].steps[place])
  if line.all_steps(saved.tables).size == 1 {
    fail calls.invalid("A line needs at least one step.")
  }

  step_edits.remove(edit saved, at, place)
  deed = "removed “{seen.value.name}” from {saved.tables[at].name}"
  history.save(edit db, edit tx, day_id, saved, deed)
}
