// Planning a day, changing its details and deleting it.
import calls { Edit, Seen }
import tzdata
import server/backend { Tx, User }
import ../share/outline { Mistake, PlannedStep }
import ./access
import ./day { Day, Details, Tally, is_over }
import ./history
import ./line { Step, Table }
import ./state { State }
import ./step_order { are_once_each, ids_in }

// `steps` is in the form that share/outline.stet reads.
pub data NewDay { details: Details, steps: Text }

// Returns the day's id.
export mutation create(user: User, edit db: State, edit tx: Tx, new_day: NewDay) -> Text {
  claim if succeeds {
    db.day_with(result) is some(saved)
      and saved.details == new_day.details
      and has_room_for_break(saved.details)
      and has_just(saved.tables, outline.read(new_day.steps))
      and are_once_each(ids_in(saved.tables), saved.next_id)
  }

  access.check_coordinator(user)
  check_details(new_day.details, tx.now)
  check_zone(new_day.details.zone)
  tables = outline.read(new_day.steps) catch Mistake(mistake) {
    fail calls.invalid(mistake.message, field: "steps")
  }

  id = tx.new_id()
  if db.days.has(id) { panic("a new id isn't in use") }
  history.save(edit db, edit tx, id, laid_out(new_day.details, tables), "planned the day")
  id
}

// Gives an earlier day's details and steps, if a new one is to be like it.
export query starting_point(user: User, db: State, like: Text?) -> NewDay? {
  access.check_coordinator(user)
  earlier = access.day(db, user, try like)
  tables = earlier.tables
    .filter(table => not table.steps.is_empty())
    .map(table => table.steps.map(step => PlannedStep { name: step.name, seconds: step.seconds }))
  NewDay { details: earlier.details, steps: outline.write(tables) }
}

export query zones(user: User) -> List<Text> {
  access.check_coordinator(user)
  tzdata.names()
}

export mutation update(
  user: User,
  edit db: State,
  edit tx: Tx,
  day_id: Text,
  change: Edit<Details>,
) -> Details {
  claim if succeeds {
    (old db).day_with(day_id) is some(before)
      and db.day_with(day_id) is some(after)
      and after.details == result
      and (after.details == before.details or has_room_for_break(after.details))
  }

  var saved = access.day_to_plan(db, user, day_id, tx.now)
  details = change.over(saved.details)
  if details == saved.details { return details }
  check_details(details, tx.now)
  if details.zone != saved.details.zone { check_zone(details.zone) }
  if saved.tally is some(tally) { check_fits_count(details, tally, saved.details) }
  if (details.date, details.zone) != (saved.details.date, saved.details.zone) {
    saved.stretches.clear()
  }

  if details.kits > saved.details.kits { saved.note_raise() }
  saved.details = details
  history.save(edit db, edit tx, day_id, saved, "changed the day's details")
  details
}

export mutation delete(user: User, edit db: State, day_id: Text, seen: Seen<Details>) {
  access.check_coordinator(user)
  seen.check_unchanged(access.day(db, user, day_id).details)
  history.delete_day(edit db, day_id)
}

fn check_details(details: Details, now: Moment) {
  if is_over(details.date, now) { fail calls.invalid("That date has already passed.") }
  if details.ends <= details.starts {
    fail calls.invalid("The time to finish by has to be after the start.")
  }

  check_break(details)
}

fn check_break(details: Details) {
  claim succeeds == has_room_for_break(details)

  times = details.break_times else return
  if times.begins <= details.starts {
    fail calls.invalid("The break has to begin after the start.")
  }

  if times.ends <= times.begins { fail calls.invalid("The break has to end after it begins.") }
  if details.ends <= times.ends {
    fail calls.invalid("The break has to end before the time to finish by.")
  }
}

spec fn has_room_for_break(details: Details) -> Bool {
  times = details.break_times else return true
  details.starts < times.begins < times.ends < details.ends
}

fn check_zone(zone: Text?) {
  if zone is some(name) and tzdata.load(name) is not none { return }
  fail calls.invalid("Choose a time zone from the list.")
}

// A count is someone's record of what happened, so an edit is refused and doesn't drop it.
fn check_fits_count(details: Details, tally: Tally, was: Details) {
  if details.date != was.date {
    fail calls.invalid("Kits have been counted on this date. Clear the count first.")
  }

  if details.zone != was.zone {
    fail calls.invalid(
      "The time zone can't be changed while there's a count. Clear the count first."
    )
  }

  advice = "Correct or clear the count first."
  if details.kits < tally.packed {
    fail calls.invalid("The count is already at {tally.packed.with_commas()}. {advice}")
  }

  if details.starts > tally.at {
    fail calls.invalid("Kits were counted before that time. {advice}")
  }
}

fn laid_out(details: Details, tables: [List<PlannedStep>]) -> Day {
  claim identical(result, Day { details, tables: result.tables, next_id: result.next_id })
  claim has_just(result.tables, tables)
  claim are_once_each(ids_in(result.tables), result.next_id)

  var planned = Day { details }
  for at, steps in tables {
    invariant are_once_each(ids_in(planned.tables), planned.next_id)

    spec was = planned
    var table = Table { id: planned.new_id(), name: "Table {at + 1}" }
    for place, step in steps {
      invariant are_as_listed(table.steps, steps[..place])
      invariant are_once_each(ids_in(was.tables) + table.steps.map(it => it.id), planned.next_id)

      table.steps.push(Step { id: planned.new_id(), name: step.name, seconds: step.seconds })
    }

    planned.tables.push(table)
  }

  planned
}

// Whether each table has the steps that were listed for it and no others, in that order.
spec fn has_just(tables: [Table], listed: [List<PlannedStep>]) -> Bool {
  tables.size == listed.size
    and every at in 0..listed.size { are_as_listed(tables[at].steps, listed[at]) }
}

spec fn are_as_listed(steps: [Step], listed: [PlannedStep]) -> Bool {
  steps.size == listed.size and every i in 0..listed.size {
    steps[i].name == listed[i].name and steps[i].seconds == listed[i].seconds
  }
}
