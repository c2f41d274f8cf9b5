// The fastest way to share some volunteers among tables. Each list has an item for each table, in
// the order of the line, and `works` has its seconds for one kit.
import ../share/pace { Pace, no_work }
import ../share/values { Headcount, max_headcount }
import ./seating_spec { all_beat, all_keep_up, are_same_people, are_too_few, is_fastest }

// Returns none if there are too few people to run the line. Of equally fast seatings, it's one that
// moves the fewest.
pub fn fastest(works: [Int], present: [Headcount]) -> List<Headcount>? {
  proved require works.size == present.size and every work in works { work >= 0 }
  claim if result is some(found) {
    is_fastest(found, works, present)
  } else {
    are_too_few(works, present)
  }

  goal = try best_pace(works, present)
  var seated = present.list()
  for to in 0..works.size {
    invariant are_same_people(seated, present)
    invariant every at in 0..to { keeps_up(works[at], seated[at], goal) }

    while not keeps_up(works[to], seated[to], goal) {
      invariant are_same_people(seated, present)
      invariant every at in 0..to { keeps_up(works[at], seated[at], goal) }

      from = next_to_give(works, seated, goal) else panic("there are enough people for this pace")
      seated[from] -= 1
      seated[to] += 1
    }
  }

  prove all_keep_up(seated, works, goal)
  seated
}

// Begins with one person at each table that has work, and adds more where they're needed to go any
// faster, until they run out or a table is full.
fn best_pace(works: [Int], present: [Headcount]) -> Pace? {
  proved require works.size == present.size and every work in works { work >= 0 }
  claim if result is none { are_too_few(works, present) }
  claim if result is some(found) {
    every other: [Headcount] {
      not (are_same_people(other, present) and all_beat(other, works, found))
    }
  }

  people = present.sum(it => Int(it))
  var counts = works.map(work => min(work, 1))
  if counts.sum() > people {
    prove every other: [Headcount] {
      not are_same_people(other, present) or any at in 0..works.size { other[at] < counts[at] }
    } by {
      falls_short(other, counts)
    }

    return none
  }

  loop {
    reached = pace_with(works, counts)
    if reached.seconds == 0 { return reached }
    counts = works.map(work => fewest_to_beat(work, reached))
    if counts.sum() > people or counts.any(it => it > max_headcount) {
      prove every other: [Headcount] {
        not are_same_people(other, present) or any at in 0..works.size { other[at] < counts[at] }
      } by {
        falls_short(other, counts)
      }

      return reached
    }
  }
}

fn pace_with(works: [Int], counts: [Int]) -> Pace {
  var slowest = no_work
  for at, work in works {
    if not keeps_up(work, counts[at], slowest) {
      slowest = Pace { seconds: work, volunteers: counts[at] }
    }
  }

  slowest
}

fn fewest_to_beat(work: Int, rival: Pace) -> Int {
  claim if work > 0 { (result - 1) * rival.seconds <= work * rival.volunteers }

  if work == 0 { 0 } else { work * rival.volunteers / rival.seconds + 1 }
}

fn keeps_up(work: Int, volunteers: Int, goal: Pace) -> Bool {
  work * goal.volunteers <= goal.seconds * volunteers
}

// Of the tables that can spare someone, the first that's then left with the least work for each.
fn next_to_give(works: [Int], seated: [Headcount], goal: Pace) -> Size? {
  claim if result is some(at) {
    at < works.size and keeps_up(works[at], seated[at] - 1, goal)
  }

  var giver: Size? = none, lightest = goal
  for at, work in works {
    if seated[at] == 0 or not keeps_up(work, seated[at] - 1, goal) { continue }
    left = if work == 0 { no_work } else { Pace { seconds: work, volunteers: seated[at] - 1 } }
    if giver is none or lightest.is_slower_than(left) {
      giver = at
      lightest = left
    }
  }

  giver
}

// If these counts take more people than there are, or overfill a table, some table has to go short.
proof fn falls_short(seated: [Headcount], counts: [Int]) {
  claim if seated.size == counts.size and every at in 0..counts.size { seated[at] >= counts[at] } {
    counts.sum() <= seated.sum(it => Int(it)) and every it in counts { it <= max_headcount }
  }
}
