// A packing line is a row of tables, and each table holds its own steps. So the line's steps are
// the tables' lists, read from the first table to the last.
import ../share/values { Headcount, Name, Seconds }

pub data Step { key id: Int, name: Name, seconds: Seconds }

pub data Table {
  id: Int,
  name: Name,
  captain_id: Text? = none,
  volunteers: Headcount = 0,
  steps: List<Step> = [],
}

pub fn Table.is_captained_by(self, user_id: Str) -> Bool { @captain_id == user_id }

// The seconds that this table spends on one kit.
pub fn Table.work(self) -> Int { @steps.sum(step => Int(step.seconds)) }

pub fn all_steps(tables: [Table]) -> List<Step> { tables.flat_map(table => table.steps) }

pub fn set_volunteers(edit tables: List<Table>, at: Size, volunteers: Headcount) {
  claim tables == (old tables).with_item_at(at, Table { ..(old tables)[at], volunteers })
  claim all_steps(tables) == all_steps(old tables)

  tables[at].volunteers = volunteers
}

// The tables once this many volunteers have gone from one to another. It's none if the giver hasn't
// that many, or the receiver has no room.
pub fn with_transfer(tables: [Table], from: Size, to: Size, count: Int) -> List<Table>? {
  require from != to and from < tables.size and to < tables.size
  spec left = tables[from].volunteers - count
  spec joined = tables[to].volunteers + count
  claim (result is not none) == (0 <= left <= 500 and 0 <= joined <= 500)
  claim if result is some(found) {
    found.size == tables.size
      and all_steps(found) == all_steps(tables)
      and (found[from].volunteers == left and found[to].volunteers == joined)
      and every at in 0..tables.size {
        found[at] == Table { ..tables[at], volunteers: found[at].volunteers }
          and (at == from or at == to or found[at] == tables[at])
      }
  }

  claim if result is some(found) {
    found.sum(it => Int(it.volunteers)) == tables.sum(it => Int(it.volunteers))
  }

  var changed = tables.list()
  set_volunteers(edit changed, from, try Headcount.of(changed[from].volunteers - count))
  set_volunteers(edit changed, to, try Headcount.of(changed[to].volunteers + count))
  changed
}

// The same tables with these headcounts.
pub fn reseated(tables: [Table], headcounts: [Headcount]) -> List<Table> {
  proved require headcounts.size == tables.size
  claim result.size == tables.size and all_steps(result) == all_steps(tables)
  claim every at in 0..tables.size {
    result[at] == Table { ..tables[at], volunteers: headcounts[at] }
  }

  var changed = tables.list()
  for at, volunteers in headcounts {
    invariant changed.size == tables.size and all_steps(changed) == all_steps(tables)
    invariant every i in 0..tables.size {
      changed[i]
        == if i < at { Table { ..tables[i], volunteers: headcounts[i] } } else { tables[i] }
    }

    set_volunteers(edit changed, at, volunteers)
  }

  changed
}

// Where a table stands in the row, counting from 0.
pub fn position_of(tables: [Table], table_id: Int) -> Size? {
  tables.find_where(table => table.id == table_id)
}

// Where a table ends in the line. That's after its last step, or if it has none, after the last of
// the tables before it.
pub data TableEnd { table_id: Int, after_step_id: Int? }

pub fn end_of(tables: [Table], at: Size) -> TableEnd {
  TableEnd { table_id: tables[at].id, after_step_id: all_steps(tables[..at + 1]).last()?.id }
}

// The step that the table at `from` could pass to the one at `to`. That's its first for the table
// before it, and its last for the table after it.
pub fn step_to_pass(tables: [Table], from: Int, to: Int) -> Step? {
  if not (0 <= from < tables.size and 0 <= to < tables.size) { return none }
  if to == from - 1 { return tables[from].steps.first() }
  if to == from + 1 { return tables[from].steps.last() }
  none
}

// Moves the step that `step_to_pass` names. It's the only code that moves one.
pub fn hand_over(edit tables: List<Table>, from: Int, to: Int) {
  require step_to_pass(tables, from, to) is not none

  // No step is lost, doubled or put out of order.
  claim all_steps(tables) == all_steps(old tables)

  // Only that step moves, and nothing else about any table changes.
  spec passed = step_to_pass(old tables, from, to)
  claim tables.size == (old tables).size
  claim passed is some(moved)
    and if to < from {
      (old tables)[from].steps == [moved] + tables[from].steps
        and tables[to].steps == (old tables)[to].steps + [moved]
    } else {
      (old tables)[from].steps == tables[from].steps + [moved]
        and tables[to].steps == [moved] + (old tables)[to].steps
    }

  claim every at in 0..tables.size {
    tables[at] == Table { ..(old tables)[at], steps: tables[at].steps }
      and (at == from or at == to or tables[at] == (old tables)[at])
  }

  if to < from {
    step = tables[from].steps.remove(0)
    tables[to].steps.push(step)
  } else {
    step = tables[from].steps.remove(tables[from].steps.size - 1)
    tables[to].steps.insert(0, step)
  }
}
