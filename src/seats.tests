import ./line { Table }
import ./transfers

expect fastest([28, 46, 72], [6, 3, 3]) == some([2, 4, 6])
expect fastest([28, 46, 72], [6, 6, 0]) == some([2, 4, 6])
expect fastest([28, 46, 72], [1, 1, 0]) is none
expect fastest([28, 46, 72], [0, 0, 0]) is none

test "each person comes from the first table that's then left with the least work for each" {
  expect fastest([30, 30, 20], [4, 4, 1]) == some([3, 4, 2])
  expect fastest([30, 28, 20], [4, 4, 1]) == some([4, 3, 2])
  expect fastest([30, 30, 20, 0], [4, 4, 1, 1]) == some([4, 4, 2, 0])

  // The second table has less work for each as it is, but would be left with more.
  expect fastest([45, 8, 20], [10, 2, 1]) == some([7, 2, 4])
}

test "nobody moves unless that makes the line faster" {
  expect fastest([30, 30, 0], [3, 3, 1]) == some([3, 3, 1])
  expect fastest([30, 30, 0], [3, 3, 2]) == some([4, 4, 0])
}

test "no table is given more than 500" {
  expect fastest([3_600, 1, 0], [400, 400, 30]) == some([500, 330, 0])
  expect fastest([3_600, 1], [500, 500]) == some([500, 500])
}

// Each table's id is its position.
fn transfers_for(present: [Headcount], seated: [Headcount]) -> List<(Int, Int, Int)> {
  tables = List.filled_by(present.size, id => Table { id, name: "Table", volunteers: present[id] })
  transfers.to_reach(seated, tables).map(it => (it.giver_id, it.receiver_id, it.count))
}

test "givers and takers are matched in order" {
  expect transfers_for([5, 0, 4, 1], [2, 2, 2, 4]) == [(0, 1, 2), (0, 3, 1), (2, 3, 2)]
}

// ## Against trying every seating

type Work = Int where 0 <= it <= 12
type People = Int where 0 <= it <= 5
type Line = List<(Work, People)> where 1 <= it.size <= 4

fn every_seating(tables: Int, people: Int) -> List<List<Int>> {
  if tables == 1 { return [[people]] }
  var found = List<List<Int>>()
  for here in 0..=people {
    for rest in every_seating(tables - 1, people - here) { found.push([here] + rest) }
  }

  found
}

// Any headcount up to 20 divides this, so a load in these parts of a second is exact.
const parts_per_second = 232_792_560
const stopped = Int.max_value()

fn plain_load(work: Int, people: Int) -> Int {
  if work == 0 { 0 } else if people == 0 { stopped } else { work * parts_per_second / people }
}

// The pace, and then how many people have moved.
fn cost(line: Line, counts: [Int]) -> (Int, Int) {
  loads = List.filled_by(line.size, at => plain_load(line[at].0, counts[at]))
  gains = List.filled_by(line.size, at => max(counts[at] - line[at].1, 0))
  (loads.max() else never, gains.sum())
}

test "the seating is the fastest, moves the fewest, and takes them in turn" (line: Line) {
  present = line.map(it => Headcount(it.1))
  best = every_seating(line.size, line.sum(it => Int(it.1))).min_by(it => cost(line, it)) else never
  seated = fastest(line.map(it => Int(it.0)), present) else {
    expect cost(line, best).0 == stopped
    return
  }

  expect cost(line, seated.map(it => Int(it))) == cost(line, best)

  var left = present.map(it => Int(it))
  for _ in 0..cost(line, best).1 {
    loads = List.filled_by(line.size, at => {
      if left[at] == 0 { stopped } else { plain_load(line[at].0, left[at] - 1) }
    })

    left[loads.find_min_by(it => it) else never] -= 1
  }

  expect left == List.filled_by(line.size, at => Int(min(present[at], seated[at])))

  var reached = copy present
  for (from, to, count) in transfers_for(present, seated) {
    expect count > 0 and present[from] > seated[from] and present[to] < seated[to]
    reached[from] -= count
    reached[to] += count
  }

  expect reached == seated
}
