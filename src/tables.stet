// What a coordinator does to a day's tables.
import calls { Edit }
import server/backend { Tx, User }
import ../share/values { Name }
import ./access
import ./state { State }

pub data TableSettings { name: Name, captain_id: Text? }

export mutation update(
  user: User,
  edit db: State,
  edit tx: Tx,
  day_id: Text,
  table_id: Int,
  change: Edit<TableSettings>,
) -> TableSettings {
  var saved = access.day_to_plan(db, user, day_id, tx.now)
  at = saved.find_table(table_id)
  edit table = saved.tables[at]
  settings = change.over(TableSettings { name: table.name, captain_id: table.captain_id })
  if settings.captain_id is some(id) and not table.is_captained_by(id) { check_can_captain(tx, id) }
  table.name = settings.name
  table.captain_id = settings.captain_id
  db.save_day(day_id, saved)
  settings
}

fn check_can_captain(tx: Tx, id: Str) {
  if tx.members.get(id)?.disabled != false {
    fail calls.invalid("That person's account is disabled, or no longer exists.")
  }
}
