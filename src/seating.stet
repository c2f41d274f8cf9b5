// The fastest line that a day's volunteers could make by changing tables.
import calls { Seen }
import json { Json }
import server/backend { Tx, User }
import ../share/values { Headcount }
import ./access
import ./advice { Advice }
import ./forecast { Forecast }
import ./forecast_spec { stations_of, with_headcounts }
import ./history
import ./line { Table }
import ./progress { Progress }
import ./seating_spec {
  are_too_few, carries_on, is_basis, is_fastest, is_seating, present_at, works_at,
}
import ./seats
import ./state { State }
import ./transfers { Transfer }

pub type Seating = too_few | nobody_moves | better(Reseating)

// The headcounts are in the order of the tables, and the forecast is for taking them up now.
pub data Reseating {
  basis: List<Basis>,
  headcounts: List<Headcount>,
  transfers: List<Transfer>,
  forecast: Forecast,
}

// Open pages and scripts know this field by its first name.
pub Reseating is Json { transfers as "moves" }

// All that a seating goes by at one table.
pub data Basis { table_id: Int, name: Text, work: Int, volunteers: Int }

pub fn best(so_far: Progress) -> Seating {
  claim is_seating(result, so_far.saved)

  tables = so_far.saved.tables
  headcounts = fastest_headcounts(tables) else return :too_few
  if headcounts == headcounts_of(tables) { return :nobody_moves }
  tried = line.reseated(tables, headcounts)
  prove identical(stations_of(tried), with_headcounts(tables, headcounts))
  :better(Reseating {
    basis: basis_of(tables),
    transfers: transfers.to_reach(headcounts, tables),
    forecast: forecast.going_on(so_far, tried) else panic("the fastest seating can run"),
    headcounts,
  })
}

// Whether the advice leads with it. A line that's stopped has no other advice.
pub fn Seating.comes_first(self, others: Advice?) -> Bool {
  :better(found) = self else return false
  given = others else return true
  given.ideas.all(idea => not found.forecast.pace.is_slower_than(idea.forecast.pace))
}

// The same tables always have the same best seating, so the page only has to say which it saw.
export mutation apply(
  user: User,
  edit db: State,
  edit tx: Tx,
  day_id: Text,
  seen: Seen<List<Basis>>,
) {
  claim if succeeds {
    access.is_coordinator(user)
      and (old db).day_with(day_id) is some(before)
      and db.day_with(day_id) is some(after)
      and is_basis(seen.value, before.tables)
      and is_fastest(present_at(after.tables), works_at(before.tables), present_at(before.tables))
      and carries_on(
        before.as_of(tx.now),
        after,
        with_headcounts(before.tables, present_at(after.tables)),
      )
  }

  var saved = access.day_to_plan(db, user, day_id, tx.now)
  seen.check_unchanged(
    basis_of(saved.tables),
    message: "The tables have changed, so nobody was moved. Take another look.",
  )
  headcounts = fastest_headcounts(saved.tables)
    else fail calls.invalid("There are too few people to run the line.")
  needed = transfers.to_reach(headcounts, saved.tables)
  if needed.is_empty() { fail calls.invalid("Nobody needs to move.") }
  saved.tables = line.reseated(saved.tables, headcounts)
  listed = needed.map(it => "{it.count} from {it.giver} to {it.receiver}").join(", ")
  history.save(edit db, edit tx, day_id, saved, "applied the best seating: {listed}")
  for table in saved.tables {
    if news_of(table, needed) is some(news) {
      history.record(edit db, edit tx, day_id, news, table.captain_id)
    }
  }
}

// What a table's captain is told, or none if nobody has come or gone.
fn news_of(table: Table, made: [Transfer]) -> Text? {
  went = made.filter(it => it.giver_id == table.id).map(it => "{it.count} to {it.receiver}")
  came = made.filter(it => it.receiver_id == table.id).map(it => "{it.count} from {it.giver}")
  if went.is_empty() and came.is_empty() { return none }
  count = table.volunteers.with_noun("volunteer", "volunteers")
  deed = if went.is_empty() { "getting" } else { "sending" }
  "{table.name} now has {count}, after {deed} {(went + came).join(" and ")}."
}

fn basis_of(tables: [Table]) -> List<Basis> {
  tables.map(it => Basis {
    table_id: it.id,
    name: it.name,
    work: it.work(),
    volunteers: it.volunteers,
  })
}

fn fastest_headcounts(tables: [Table]) -> List<Headcount>? {
  claim if result is some(found) {
    is_fastest(found, works_at(tables), present_at(tables))
  } else {
    are_too_few(works_at(tables), present_at(tables))
  }

  seats.fastest(tables.map(table => table.work()), headcounts_of(tables))
}

fn headcounts_of(tables: [Table]) -> List<Headcount> { tables.map(table => table.volunteers) }
