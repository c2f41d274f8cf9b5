// Volunteers who change tables, whether a captain offers them or a seating calls for it.
import ../share/values { Headcount }
import ./line { Table }

pub data Transfer { count: Int, giver_id: Int, giver: Text, receiver_id: Int, receiver: Text }

pub fn between(tables: [Table], from: Size, to: Size, count: Int) -> Transfer {
  (giver, receiver) = (tables[from], tables[to])
  Transfer {
    count,
    giver_id: giver.id,
    giver: giver.name,
    receiver_id: receiver.id,
    receiver: receiver.name,
  }
}

// Who goes where. Givers and takers are matched in the order of the line, which keeps groups whole.
pub fn to_reach(headcounts: [Headcount], tables: [Table]) -> List<Transfer> {
  var found = List<Transfer>()
  var spare = List.filled_by(tables.size, at => tables[at].volunteers - headcounts[at])
  for from in 0..spare.size {
    for to in 0..spare.size {
      count = min(spare[from], -spare[to])
      if count <= 0 { continue }
      found.push(between(tables, from, to, count))
      spare[from] -= count
      spare[to] += count
    }
  }

  found
}
