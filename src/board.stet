// All that a day's screen shows.
import server/backend { Now, User }
import ./access
import ./account
import ./day { Details, is_over }
import ./line { Step, Table }
import ./state { State }

pub data Captain { id: Text, name: Text }

pub data ShownTable {
  key id: Int,
  name: Text,
  captain: Captain?,
  is_mine: Bool,
  steps: List<Step>,
  work: Int,
}

pub data Board {
  id: Text,
  details: Details,
  is_over: Bool,
  may_plan: Bool,
  tables: List<ShownTable>,
}

export query show(user: User, db: State, now: Now, id: Text) -> Board {
  saved = access.day(db, user, id)
  has_ended = is_over(saved.details.date, now)
  Board {
    id,
    details: saved.details,
    is_over: has_ended,
    may_plan: access.is_coordinator(user) and not has_ended,
    tables: saved.tables.map(table => shown_table(db, user, table)),
  }
}

fn shown_table(db: State, user: User, table: Table) -> ShownTable {
  ShownTable {
    id: table.id,
    name: table.name,
    captain: table.captain_id.map(id => Captain { id, name: account.name_of(db, id) }),
    is_mine: table.is_captained_by(user.id),
    steps: table.steps,
    work: table.work(),
  }
}
