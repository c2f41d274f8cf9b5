// The fastest line that a day's volunteers could make by changing tables.
import ../share/values { Headcount }
import ./advice { Advice }
import ./forecast { Forecast }
import ./line { Table }
import ./progress { Progress }
import ./seats

pub type Seating = too_few | nobody_moves | better(Reseating)

// The headcounts are in the order of the tables, and the forecast is for taking them up now.
pub data Reseating { headcounts: List<Headcount>, moves: List<Transfer>, forecast: Forecast }

// Some volunteers who go from one table to another.
pub data Transfer { count: Int, giver_id: Int, giver: Text, receiver_id: Int, receiver: Text }

pub fn transfer(tables: [Table], from: Size, to: Size, count: Int) -> Transfer {
  (giver, receiver) = (tables[from], tables[to])
  Transfer {
    count,
    giver_id: giver.id,
    giver: giver.name,
    receiver_id: receiver.id,
    receiver: receiver.name,
  }
}

pub fn best(so_far: Progress) -> Seating {
  tables = so_far.saved.tables
  headcounts = fastest_headcounts(tables) else return :too_few
  if headcounts == headcounts_of(tables) { return :nobody_moves }
  :better(Reseating {
    moves: moves_to(headcounts, tables),
    forecast: forecast.going_on(so_far, line.reseated(tables, headcounts))
      else panic("the fastest seating can run"),
    headcounts,
  })
}

// Whether the advice leads with it. A line that's stopped has no other advice.
pub fn Seating.comes_first(self, others: Advice?) -> Bool {
  :better(found) = self else return false
  given = others else return true
  given.ideas.all(idea => not found.forecast.pace.is_slower_than(idea.forecast.pace))
}

fn fastest_headcounts(tables: [Table]) -> List<Headcount>? {
  seats.fastest(tables.map(table => Size(table.work())), headcounts_of(tables))
}

fn headcounts_of(tables: [Table]) -> List<Headcount> { tables.map(table => table.volunteers) }

fn moves_to(headcounts: [Headcount], tables: [Table]) -> List<Transfer> {
  seats.walks(headcounts_of(tables), headcounts)
    .map(it => transfer(tables, it.from, it.to, it.count))
}
