// What captains count.
import calls { Edit }
import server/backend { Tx, User }
import ../share/values { Headcount }
import ./access
import ./state { State }

export mutation set_headcount(
  user: User,
  edit db: State,
  edit tx: Tx,
  day_id: Text,
  table_id: Int,
  change: Edit<Headcount>,
) -> Headcount {
  var saved = access.day_to_change(db, user, day_id, tx.now)
  at = saved.find_table(table_id)
  access.check_may_count(user, saved.tables[at])
  volunteers = change.over(saved.tables[at].volunteers)
  saved.tables[at].volunteers = volunteers
  db.save_day(day_id, saved)
  volunteers
}
