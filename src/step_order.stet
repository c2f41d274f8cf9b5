// What it means for steps to be there once each and in order, with the lemmas that show that each
// kind of edit keeps that true. None of this file is built.
import ./line { Step, Table }

pub spec fn ids_in(tables: [Table]) -> [Int] { steps_in(tables).map(step => step.id) }

pub spec fn steps_in(tables: [Table]) -> [Step] { tables.flat_map(table => table.steps) }

pub spec fn are_once_each(ids: [Int], next_id: Int) -> Bool {
  every id in ids { id < next_id and ids.count(it => it == id) == 1 }
}

pub spec fn are_in_same_order(a: [Int], b: [Int]) -> Bool {
  a.filter(id => b.has(id)) == b.filter(id => a.has(id))
}

// If one step is lost and another is gained, they're the same step before and after a correction.
pub spec fn replace_none(a: [Step], b: [Step]) -> Bool {
  every lost in a {
    every gained in b { b.has(lost) or a.has(gained) or lost.id == gained.id }
  }
}

// Whether going from one list to the other, either way, keeps the rules.
spec fn differ_safely(fewer: [Int], more: [Int], extra: Int, next_id: Int) -> Bool {
  (not (are_once_each(fewer, next_id) and extra == next_id)
      or (are_once_each(more, next_id + 1) and are_in_same_order(fewer, more)))
    and (not are_once_each(more, next_id)
      or (are_once_each(fewer, next_id) and are_in_same_order(more, fewer)))
}

pub proof fn one_more_step(fewer: [Table], more: [Table], at: Int, place: Int, next_id: Int) {
  require fewer.size == more.size and 0 <= at < more.size and 0 <= place < more[at].steps.size
  require every i in 0..more.size { i == at or fewer[i].steps == more[i].steps }
  require fewer[at].steps == more[at].steps.without(place)
  claim differ_safely(ids_in(fewer), ids_in(more), more[at].steps[place].id, next_id)
  claim every step in steps_in(fewer) { steps_in(more).has(step) }

  proof steps_around(fewer, more, at)

  spec steps = more[at].steps
  spec front = steps_in(more[..at]) + steps[..place]
  spec back = steps[place + 1..] + steps_in(more[at + 1..])

  // The two lines are the same on either side of the extra step.
  prove steps_in(fewer) == front + back and steps_in(more) == front + [steps[place]] + back
  proof one_more_id(front, steps[place].id, back, ids_in(fewer), ids_in(more), next_id)
}

pub proof fn one_table_edited(a: [Table], b: [Table], at: Int) {
  require a.size == b.size and 0 <= at < b.size
  require every i in 0..b.size { i == at or a[i].steps == b[i].steps }
  require a[at].steps.map(it => it.id) == b[at].steps.map(it => it.id)
  claim ids_in(a) == ids_in(b)
  claim if a[at].steps == b[at].steps { steps_in(a) == steps_in(b) }

  proof steps_around(a, b, at)
}

pub proof fn one_step_corrected(a: [Table], b: [Table], at: Int, place: Int) {
  require a.size == b.size and 0 <= at < b.size and 0 <= place < b[at].steps.size
  require every i in 0..b.size { i == at or a[i].steps == b[i].steps }
  require a[at].steps.size == b[at].steps.size and a[at].steps[place].id == b[at].steps[place].id
  require every i in 0..b[at].steps.size { i == place or a[at].steps[i] == b[at].steps[i] }
  claim replace_none(steps_in(a), steps_in(b))

  proof steps_around(a, b, at)
}

pub proof fn one_more_table(fewer: [Table], more: [Table], at: Int) {
  require 0 <= at < more.size and more[at].steps.size == 0 and fewer == more.without(at)
  claim steps_in(fewer) == steps_in(more)
}

// Two lines that differ at one table have the same steps before it and after it.
proof fn steps_around(a: [Table], b: [Table], at: Int) {
  require a.size == b.size and 0 <= at < b.size
  require every i in 0..b.size { i == at or a[i].steps == b[i].steps }
  claim steps_in(a) == steps_in(b[..at]) + a[at].steps + steps_in(b[at + 1..])
  claim steps_in(b) == steps_in(b[..at]) + b[at].steps + steps_in(b[at + 1..])

  proof flat_map_same(a[..at], it => it.steps, b[..at], it => it.steps)
  proof flat_map_same(a[at + 1..], it => it.steps, b[at + 1..], it => it.steps)
}

proof fn one_more_id(
  front: [Step],
  extra: Int,
  back: [Step],
  fewer: [Int],
  more: [Int],
  next_id: Int,
) {
  require fewer == front.map(it => it.id) + back.map(it => it.id)
  require more == front.map(it => it.id) + [extra] + back.map(it => it.id)
  claim differ_safely(fewer, more, extra, next_id)

  prove every id: Int {
    more.count(it => it == id) == fewer.count(it => it == id) + (if id == extra { 1 } else { 0 })
  }

  prove fewer.filter(id => more.has(id)) == fewer
  prove if not fewer.has(extra) { more.filter(id => fewer.has(id)) == fewer }
}
