// How fast a line goes, and when it finishes.
import time
import ../share/pace { Pace, no_work }
import ./day { Day }
import ./line { Table }

pub data Forecast {
  pace: Pace,
  slowest_ids: List<Int>,  // There are several if tables are tied.
  finish: Int,             // In minutes from the midnight that begins the day.
}

// Returns none if the table has steps and nobody to do them.
pub fn load_of(table: Table) -> Pace? {
  if table.steps.is_empty() { return no_work }
  if table.volunteers == 0 { return none }
  Pace { seconds: table.work(), volunteers: table.volunteers }
}

// The load of the slowest table, or none if the line can't run.
pub fn pace_of(tables: [Table]) -> Pace? {
  claim (result is none) == (any table in tables { table.steps.size > 0 and table.volunteers == 0 })

  // No table has more seconds of work per volunteer than the pace, and one has just that.
  claim if result is some(found) {
    every table in tables {
      table.work() * found.volunteers <= found.seconds * table.volunteers
    }
  }

  claim if result is some(found) and found.seconds > 0 {
    any table in tables {
      table.work() == found.seconds and table.volunteers == found.volunteers
    }
  }

  var slowest = no_work
  for table in tables {
    load = try load_of(table)
    if load.is_slower_than(slowest) { slowest = load }
  }

  slowest
}

pub fn of(saved: Day) -> Forecast? {
  line_pace = try pace_of(saved.tables)
  slowest = saved.tables.filter(table => {
    load_of(table) is some(load) and not line_pace.is_slower_than(load)
  })

  Forecast {
    pace: line_pace,
    slowest_ids: slowest.map(table => table.id),
    finish: finish_second(saved, line_pace).ceil_div(60),
  }
}

// The first kit has to pass through every step, and the rest follow it at the line's pace. Once
// some have been counted the line is full, so only the pace matters.
fn finish_second(saved: Day, line_pace: Pace) -> Int {
  if saved.tally is some(tally) {
    return second_of(tally.at) + line_pace.time_for(saved.kits_left())
  }

  first_kit = saved.tables.sum(table => table.work())
  second_of(saved.details.starts) + first_kit + line_pace.time_for(saved.details.kits - 1)
}

fn second_of(clock: time.TimeOfDay) -> Int { clock.ms_since_midnight() / 1_000 }
