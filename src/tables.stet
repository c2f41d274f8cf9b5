// What a coordinator does to a day's tables.
import calls { Edit, Seen }
import unicode
import server/backend { Tx, User }
import ../share/values { Name, max_tables }
import ./access
import ./account
import ./history
import ./line { Table }
import ./state { State }
import ./step_order

pub data TableSettings { name: Name, captain_id: Text? }

export mutation update(
  user: User,
  edit db: State,
  edit tx: Tx,
  day_id: Text,
  table_id: Int,
  change: Edit<TableSettings>,
) -> TableSettings {
  var saved = access.day_to_plan(db, user, day_id, tx.now)
  at = saved.find_table(table_id)
  spec before = saved.tables
  others = saved.tables.filter(it => it.id != table_id)
  edit table = saved.tables[at]
  was = TableSettings { name: table.name, captain_id: table.captain_id }
  settings = change.over(was)
  if settings == was { return settings }
  if settings.captain_id is some(id) and not table.is_captained_by(id) { check_can_captain(tx, id) }
  if has_name(others, settings.name) { fail calls.invalid("Another table has that name.") }
  table.name = settings.name
  table.captain_id = settings.captain_id
  proof step_order.one_table_edited(before, saved.tables, at)
  history.save(edit db, edit tx, day_id, saved, describe_change(db, was, settings))
  settings
}

fn describe_change(db: State, was: TableSettings, now: TableSettings) -> Text {
  var deeds = List<Text>()
  if now.name != was.name { deeds.push("renamed {was.name} to {now.name}") }
  if now.captain_id != was.captain_id {
    deeds.push(match now.captain_id {
      some(id) => "made {account.name_of(db, id)} the captain of {now.name}"
      none => "left {now.name} without a captain"
    })
  }

  deeds.join(" and ")
}

fn check_can_captain(tx: Tx, id: Str) {
  if tx.members.get(id)?.disabled != false {
    fail calls.invalid("That person's account is disabled, or no longer exists.")
  }
}

pub type Side = before | after

// A new table has no steps, so it only gets work when a neighbor offers it some.
export mutation add(
  user: User,
  edit db: State,
  edit tx: Tx,
  day_id: Text,
  side: Side,
  neighbor_id: Int,
) {
  var saved = access.day_to_plan(db, user, day_id, tx.now)
  if saved.tables.size >= max_tables {
    fail calls.invalid("A line can have up to {max_tables} tables.")
  }

  at = saved.find_table(neighbor_id) + (if side is :after { 1 } else { 0 })
  added = Table { id: saved.new_id(), name: unused_name(saved.tables) }
  spec before = saved.tables
  saved.tables.insert(at, added)
  proof step_order.one_more_table(before, saved.tables, at)
  history.save(edit db, edit tx, day_id, saved, "added {added.name}")
}

fn unused_name(tables: [Table]) -> Name {
  var number = tables.size + 1
  while has_name(tables, "Table {number}") { number += 1 }
  "Table {number}"
}

fn has_name(tables: [Table], name: Str) -> Bool {
  tables.any(table => unicode.name_key(table.name) == unicode.name_key(name))
}

// What a coordinator knows of a table when they remove it.
pub data Removal { table_id: Int, captain_id: Text?, volunteers: Int }

export mutation remove(user: User, edit db: State, edit tx: Tx, day_id: Text, seen: Seen<Removal>) {
  var saved = access.day_to_plan(db, user, day_id, tx.now)
  at = saved.find_table(seen.value.table_id)
  table = copy saved.tables[at]
  if not table.steps.is_empty() {
    fail calls.invalid("{table.name} still has steps. Its captain has to pass them on first.")
  }

  seen.check_unchanged(Removal {
    table_id: table.id,
    captain_id: table.captain_id,
    volunteers: table.volunteers,
  })

  proof step_order.one_more_table(saved.tables.without(at), saved.tables, at)
  _ = saved.tables.remove(at)
  history.save(edit db, edit tx, day_id, saved, "removed {table.name}")
}
