type Short = Int where 1 <= it <= 12
type ZeroToFour = Int where 0 <= it <= 4
type Steps = List<Short> where it.size <= 6
type Headcounts = List<ZeroToFour> where it.size <= 3

pub fn every_split(step_count: Int, table_count: Int) -> List<List<Int>> {
  if table_count == 1 { return [[step_count]] }
  var splits = List<List<Int>>()
  for end in 0..=step_count {
    for ends in every_split(end, table_count - 1) { splits.push(ends + [step_count]) }
  }

  splits
}

// A split's pace in twelfths of a second, and then its distance from `start`.
fn score(ends: [Int], seconds: [Int], headcounts: [Int], start: [Int]) -> (Int, Int) {
  var slowest = 0, first = 0, distance = 0
  for at, end in ends {
    work = seconds[first..end].sum() * 12
    if work > 0 {
      slowest = max(slowest, if headcounts[at] == 0 { 1_000_000 } else { work / headcounts[at] })
    }

    distance += (end - start[at]).abs()
    first = end
  }

  (slowest, distance)
}

test "no split is faster, or as fast and nearer" (steps: Steps, few: Headcounts, pick: u16) {
  (seconds, headcounts) = (steps.map(it => Int(it)), few.map(it => Int(it)) + [1])
  splits = every_split(seconds.size, headcounts.size)
  start = splits[Int(pick) % splits.size]
  found = fastest(seconds, headcounts, start)
  expect splits.has(found)
  expect score(found, seconds, headcounts, start)
    == splits.map(ends => score(ends, seconds, headcounts, start)).min()
}

test "an even split leaves no table empty if there are enough steps" (
  steps: Steps,
  few: ZeroToFour,
) {
  seconds = steps.map(it => Int(it)) + [5]
  ends = [0] + even(seconds, min(few + 1, seconds.size))
  for at in 1..ends.size { expect ends[at - 1] < ends[at] }
}

test "an even split goes by seconds, and not by the count of steps" {
  expect even([30, 10, 10, 10, 15, 15], 3) == [1, 4, 6]
}
