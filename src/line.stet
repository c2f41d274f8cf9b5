// A packing line is a row of tables, and each table holds its own steps. So the line's steps are
// the tables' lists, read from the first table to the last.
import ../share/values { Headcount, Name, Seconds }

pub data Step { key id: Int, name: Name, seconds: Seconds }

pub data Table {
  id: Int,
  name: Name,
  captain_id: Text? = none,
  volunteers: Headcount = 0,
  steps: List<Step> = [],
}

pub fn Table.is_captained_by(self, user_id: Str) -> Bool { @captain_id == user_id }

pub fn all_steps(tables: [Table]) -> List<Step> { tables.flat_map(table => table.steps) }
