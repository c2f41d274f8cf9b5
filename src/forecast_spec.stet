// What makes a forecast right, in the terms of NOTES.md. None of this file is built, and it calls
// none of the code that it judges, so that one slip can't change both.
import time
import ../share/pace { Pace }
import ./day { Day }
import ./forecast { Forecast }
import ./line { Table }

// All that a forecast needs to know of a table. `work` is its seconds for one kit.
pub spec data Station { id: Int, work: Int, volunteers: Int }

pub spec fn station_of(table: Table) -> Station {
  Station {
    id: table.id,
    work: table.steps.sum(step => Int(step.seconds)),
    volunteers: table.volunteers,
  }
}

pub spec fn stations_of(tables: [Table]) -> [Station] { tables.map(table => station_of(table)) }

// Whether this is the forecast for the day's kits, if they're packed by these stations.
pub spec fn is_forecast(predicted: Forecast?, saved: Day, stations: [Station]) -> Bool {
  found = predicted else return not can_run(stations)
  can_run(stations)
    and is_pace(found.pace, stations)
    and found.slowest_ids == ids_working_at(found.pace, stations)
    and is_finish(found.finish, saved, stations.sum(it => it.work), found.pace)
}

pub spec fn can_run(stations: [Station]) -> Bool {
  every station in stations { station.work == 0 or station.volunteers > 0 }
}

// A station's load is the pace of a line that has only that station.
pub spec fn is_load(load: Pace?, station: Station) -> Bool {
  if load is some(found) {
    can_run([station]) and is_pace(found, [station])
  } else {
    not can_run([station])
  }
}

// No station has more seconds of work per volunteer than the pace, and one has just that.
pub spec fn is_pace(found: Pace, stations: [Station]) -> Bool {
  (every it in stations { it.work * found.volunteers <= found.seconds * it.volunteers })
    and (found.seconds == 0 or any it in stations {
      it.work == found.seconds and it.volunteers == found.volunteers
    })
}

pub spec fn ids_working_at(found: Pace, stations: [Station]) -> [Int] {
  stations.filter(it => works_at(it, found)).map(it => it.id)
}

// A station with no work and nobody at it takes no time, so it counts as having one volunteer.
pub spec fn works_at(station: Station, found: Pace) -> Bool {
  station.work * found.volunteers == found.seconds * max(station.volunteers, 1)
}

// The first kit takes as long as all the steps together, and the rest follow at the line's pace.
// Once kits have been counted, all that are left follow from that count.
pub spec fn is_finish(minute: Int, saved: Day, all_work: Int, found: Pace) -> Bool {
  kits = Int(saved.details.kits)
  match saved.tally {
    some(tally) => is_rounded_up(minute, second_at(tally.at), max(kits - tally.packed, 0), found)
    none => is_rounded_up(minute, second_at(saved.details.starts) + all_work, kits - 1, found)
  }
}

// Whether this is the first whole minute by which that many kits have followed one at `second`.
pub spec fn is_rounded_up(minute: Int, second: Int, kits: Int, found: Pace) -> Bool {
  ((minute - 1) * 60 - second) * found.volunteers < kits * found.seconds
    and kits * found.seconds <= (minute * 60 - second) * found.volunteers
}

pub spec fn second_at(clock: time.TimeOfDay) -> Int {
  clock.hour * 3_600 + clock.minute * 60 + clock.second
}
