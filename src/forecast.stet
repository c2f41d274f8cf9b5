// How fast a line goes, and when it finishes.
import ../share/pace { Pace, no_work }
import ../share/times { ClockMinute, EpochMinute }
import ./day { Day }
import ./forecast_spec {
  can_run, ids_working_at, is_forecast, is_pace, is_spare, stations_of, works_at,
}
import ./line { Table }
import ./progress { Progress }

pub data Forecast {
  pace: Pace,
  slowest_ids: List<Int>,  // There are several if tables are tied.
  finish: ClockMinute,
  // Compare two forecasts by this, since the clocks may change between them.
  finish_since_1970: EpochMinute,
}

// Returns none if the table has steps and nobody to do them.
pub fn load_of(table: Table) -> Pace? {
  if table.steps.is_empty() { return no_work }
  if table.volunteers == 0 { return none }
  Pace { seconds: table.work(), volunteers: table.volunteers }
}

// The load of the slowest table, or none if the line can't run.
pub fn pace_of(tables: [Table]) -> Pace? {
  claim (result is none) == (any table in tables { table.steps.size > 0 and table.volunteers == 0 })

  // No table has more seconds of work per volunteer than the pace, and one has just that.
  claim if result is some(found) {
    every table in tables {
      table.work() * found.volunteers <= found.seconds * table.volunteers
    }
  }

  claim if result is some(found) and found.seconds > 0 {
    any table in tables {
      table.work() == found.seconds and table.volunteers == found.volunteers
    }
  }

  var slowest = no_work
  for table in tables {
    load = try load_of(table)
    if load.is_slower_than(slowest) { slowest = load }
  }

  slowest
}

pub fn of(saved: Day) -> Forecast? {
  claim is_forecast(result, saved, stations_of(saved.tables))
  claim result?.pace == pace_of(saved.tables)

  going_on(progress.of(saved), saved.tables)
}

// The forecast if these tables carry on from where the day's stretches end.
pub fn going_on(so_far: Progress, tables: [Table]) -> Forecast? {
  claim is_forecast(result, so_far.saved, stations_of(tables))
  claim result?.pace == pace_of(tables)

  line_pace = try pace_of(tables)
  work = tables.sum(table => table.work())
  prove work == stations_of(tables).sum(it => it.work)
  minute = so_far.finish(line_pace, work)
  Forecast {
    pace: line_pace,
    slowest_ids: ids_at(line_pace, tables),
    finish: so_far.saved.details.on_the_clock(minute),
    finish_since_1970: minute,
  }
}

// The minutes that really pass between the finish and "Finish by", which are negative if it's late.
// A day whose kits are all counted needs no forecast for this.
pub fn minutes_to_spare(saved: Day, predicted: Forecast?) -> Int? {
  claim is_spare(result, saved, predicted)

  finish = if saved.tally is some(tally) and saved.kits_left() == 0 {
    saved.details.second_of(tally.at).rounded_up()
  } else {
    (try predicted).finish_since_1970
  }

  Int(saved.details.second_of(saved.details.ends).rounded_down() - finish)
}

// The tables that set the line's pace.
fn ids_at(line_pace: Pace, tables: [Table]) -> List<Int> {
  proved require can_run(stations_of(tables)) and is_pace(line_pace, stations_of(tables))
  claim result == ids_working_at(line_pace, stations_of(tables))

  var ids = List<Int>()
  for at, table in tables {
    is_slowest = load_of(table) is some(load) and not line_pace.is_slower_than(load)
    prove is_slowest == works_at(stations_of(tables)[at], line_pace)
    if is_slowest { ids.push(table.id) }
  }

  ids
}
