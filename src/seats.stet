// The fastest way to share some volunteers among tables. Each list has an item for each table, in
// the order of the line, and `works` has its seconds for one kit.
import ../share/pace { Pace, no_work }
import ../share/values { Headcount, max_headcount }

// Returns none if there are too few people to run the line. Of equally fast seatings, it's one that
// moves the fewest.
pub fn fastest(works: [Size], present: [Headcount]) -> List<Headcount>? {
  require works.size == present.size

  goal = try best_pace(works, present.sum(it => Int(it)))
  var seated = present.list()
  for to in 0..works.size {
    while not keeps_up(works[to], seated[to], goal) {
      from = next_to_give(works, seated, goal) else panic("there are enough people for this pace")
      seated[from] -= 1
      seated[to] += 1
    }
  }

  seated
}

// Begins with one person at each table that has work, and adds more where they're needed to go any
// faster, until they run out or a table is full.
fn best_pace(works: [Size], people: Int) -> Pace? {
  var counts = works.map(work => min(Int(work), 1))
  if counts.sum() > people { return none }
  loop {
    reached = pace_with(works, counts)
    if reached.seconds == 0 { return reached }
    counts = works.map(work => fewest_to_beat(work, reached))
    if counts.sum() > people or counts.any(it => it > max_headcount) { return reached }
  }
}

fn pace_with(works: [Size], counts: [Int]) -> Pace {
  var slowest = no_work
  for at, work in works {
    if not keeps_up(work, counts[at], slowest) {
      slowest = Pace { seconds: work, volunteers: counts[at] }
    }
  }

  slowest
}

fn fewest_to_beat(work: Size, rival: Pace) -> Int {
  if work == 0 { 0 } else { work * rival.volunteers / rival.seconds + 1 }
}

fn keeps_up(work: Size, volunteers: Int, goal: Pace) -> Bool {
  work * goal.volunteers <= goal.seconds * volunteers
}

// Of the tables that can spare someone, the first that's then left with the least work for each.
fn next_to_give(works: [Size], seated: [Headcount], goal: Pace) -> Size? {
  var giver: Size? = none, lightest = goal
  for at, work in works {
    if seated[at] == 0 or not keeps_up(work, seated[at] - 1, goal) { continue }
    left = if work == 0 { no_work } else { Pace { seconds: work, volunteers: seated[at] - 1 } }
    if giver is none or lightest.is_slower_than(left) {
      giver = at
      lightest = left
    }
  }

  giver
}

// This many people go between the tables at these positions.
pub data Walk { from: Size, to: Size, count: Int }

// Who goes where. Givers and takers are matched in the order of the line, which keeps groups whole.
pub fn walks(present: [Headcount], seated: [Headcount]) -> List<Walk> {
  var found = List<Walk>(), spare = List.filled_by(present.size, at => present[at] - seated[at])
  for from in 0..spare.size {
    for to in 0..spare.size {
      count = min(spare[from], -spare[to])
      if count <= 0 { continue }
      found.push(Walk { from, to, count })
      spare[from] -= count
      spare[to] += count
    }
  }

  found
}
