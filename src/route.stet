// The way to the fastest line that these headcounts allow. It can take several handovers, none of
// which helps by itself.
import ../share/split
import ./forecast { Forecast }
import ./handover { Handover }
import ./line { Table }
import ./progress { Progress }

// The line is balanced if `length` is 0. `first_handovers` can be made in that order.
pub data Route { length: Int, first_handovers: List<Handover>, forecast: Forecast }

const most_listed = 5

// The line has to be able to run.
pub fn to_balance(so_far: Progress) -> Route {
  saved = so_far.saved
  goal = split.fastest(
    line.all_steps(saved.tables).map(step => Int(step.seconds)),
    saved.tables.map(table => Int(table.volunteers)),
    ends_of(saved.tables),
  )

  var tried = copy saved.tables, handovers = List<Handover>()
  while next_move(tried, goal) is some((from, to)) {
    handovers.push(handover.between(tried, from, to) else panic("the giver has a step"))
    line.hand_over(edit tried, from, to)
  }

  Route {
    length: handovers.size,
    first_handovers: handovers[..min(handovers.size, most_listed)],
    forecast: forecast.going_on(so_far, tried) else panic("the fastest split can run"),
  }
}

fn ends_of(tables: [Table]) -> List<Int> {
  List.filled_by(tables.size, at => tables[..at + 1].sum(table => table.steps.size))
}

// In a chain of handovers the far one comes first, so that a table makes room before it takes more.
fn next_move(tables: [Table], goal: [Int]) -> (Int, Int)? {
  ends = ends_of(tables)
  for at in reverse 0..tables.size - 1 {
    if ends[at] > goal[at] and not tables[at].steps.is_empty() { return (at, at + 1) }
  }

  for at in 1..tables.size {
    if ends[at - 1] < goal[at - 1] and not tables[at].steps.is_empty() { return (at, at - 1) }
  }

  none
}
