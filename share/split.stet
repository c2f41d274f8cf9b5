// Finds the fastest or the most even way to split a line's steps among its tables, without changing
// their order.
//
// A split is given by its `ends`. For each table, that's how many steps have been done once a kit
// leaves it, so [2, 2, 5] gives the first table two steps, the second none and the third three.
import ./pace { Pace, no_work }

// Of the fastest splits, returns one that's the fewest handovers away from `start`. Some table has
// to have a volunteer.
pub fn fastest(seconds: [Int], headcounts: [Int], start: [Int]) -> List<Int> {
  work = Work(seconds)
  nearest_within(best_pace(work, headcounts), work, headcounts, start)
}

// The split that leaves the busiest table with the least work, then the next busiest, and so on. Of
// several, it's the nearest to giving each table as many steps.
pub fn even(seconds: [Int], table_count: Int) -> List<Int> {
  work = Work(seconds)

  // `best[n]` is the most even way for the tables so far to do the first n steps. No other need be
  // kept, since giving two splits the same further table never changes which is the more even.
  var best = List.filled_by(work.totals.size, end => if end == 0 { some(Spread {}) } else { none })
  for at in 0..table_count {
    by_count = seconds.size * (at + 1) / table_count
    best = List.filled_by(best.size, end => most_even_to(end, best, work, by_count))
  }

  best[seconds.size]?.ends else panic("there's a table")
}

// The beginning of a split. `loads` is its tables' work, from the busiest down.
data Spread { ends: List<Int> = [], loads: List<Int> = [], handovers: Int = 0 }

fn most_even_to(end: Int, earlier: [Spread?], work: Work, by_count: Int) -> Spread? {
  var best: Spread? = none
  for first in 0..=end {
    before = earlier[first] else continue
    own = work.totals[end] - work.totals[first]
    var loads = copy before.loads
    loads.insert(before.loads.partition_point(it => it > own), own)
    handovers = before.handovers + (end - by_count).abs()
    if best is some(it) and (it.loads, it.handovers) <= (loads, handovers) { continue }
    best = Spread { ends: before.ends + [end], loads, handovers }
  }

  best
}

// `totals[n]` is the seconds that the first n steps take.
type Work { totals: List<Int> }

fn Work.new(seconds: [Int]) -> Work {
  var totals: List<Int> = [0]
  for at, length in seconds { totals.push(totals[at] + length) }
  Work { totals }
}

// The load on a table that has these steps, or none if it can't do them.
fn Work.load(self, first: Int, end: Int, volunteers: Int) -> Pace? {
  if first == end { return no_work }
  if volunteers == 0 { return none }
  Pace { seconds: @totals[end] - @totals[first], volunteers }
}

fn best_pace(work: Work, headcounts: [Int]) -> Pace {
  // `paces[n]` is the best pace at which the tables so far can do the first n steps.
  var paces = List.filled_by(work.totals.size, end => if end == 0 { some(no_work) } else { none })
  for volunteers in headcounts {
    paces = List.filled_by(paces.size, end => best_pace_to(end, paces, work, volunteers))
  }

  paces[paces.size - 1] else panic("some table has a volunteer")
}

fn best_pace_to(end: Int, earlier: [Pace?], work: Work, volunteers: Int) -> Pace? {
  var best: Pace? = none
  for first in 0..=end {
    (some(before), some(own)) = (earlier[first], work.load(first, end, volunteers)) else continue
    slower = if own.is_slower_than(before) { own } else { before }
    if best?.is_slower_than(slower) != false { best = slower }
  }

  best
}

// The beginning of a split, and how many handovers it takes to get there.
data Partial { ends: List<Int> = [], handovers: Int = 0 }

fn nearest_within(limit: Pace, work: Work, headcounts: [Int], start: [Int]) -> List<Int> {
  // `partials[n]` is the nearest way for the tables so far to do the first n steps.
  var partials =
    List.filled_by(work.totals.size, end => if end == 0 { some(Partial {}) } else { none })
  for at, volunteers in headcounts {
    partials = List.filled_by(partials.size, end => {
      var partial = try nearest_before(end, partials, first => {
        work.load(first, end, volunteers)?.is_slower_than(limit) == false
      })

      partial.ends.push(end)
      partial.handovers += (end - start[at]).abs()
      some(partial)
    })
  }

  partials[partials.size - 1]?.ends else panic("some split has the best pace")
}

fn nearest_before(end: Int, earlier: [Partial?], may_begin_at: fn(Int) -> Bool) -> Partial? {
  var best: Int? = none, fewest = Int.max_value()
  for first in 0..=end {
    if earlier[first] is some(partial) and partial.handovers < fewest and may_begin_at(first) {
      best = first
      fewest = partial.handovers
    }
  }

  earlier[try best]
}
