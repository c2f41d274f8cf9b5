// What makes a day's needs right, in the terms of NOTES.md. None of this file is built, and it
// calls none of the code that it judges.
import ../share/values { Headcount }
import ./day { Day }
import ./forecast { Forecast }
import ./forecast_spec { Station, is_forecast, second_at, with_headcounts }
import ./needs { Needs }

pub spec fn are_needs(shown: Needs, saved: Day) -> Bool {
  opaque

  match shown {
    :at_least(headcounts) => headcounts.size == saved.tables.size
      and are_just_enough(with_headcounts(saved.tables, headcounts), saved)
    :cannot_finish => every other: [Headcount] {
      other.size != saved.tables.size or is_late(with_headcounts(saved.tables, other), saved)
    }
  }
}

// A line always has a step, and one with none would have no needs to meet.
pub spec fn are_just_enough(stations: [Station], saved: Day) -> Bool {
  ((every it in stations { it.work == 0 }) or is_in_time(stations, saved))
    and every at in 0..stations.size {
      if stations[at].work == 0 {
        stations[at].volunteers == 0
      } else {
        is_late(with_one_fewer(stations, at), saved)
      }
    }
}

pub spec fn with_one_fewer(stations: [Station], at: Int) -> [Station] {
  stations.with_item_at(at, Station { ..stations[at], volunteers: stations[at].volunteers - 1 })
}

// These stations can run, and their forecast is no later than "Finish by".
pub spec fn is_in_time(stations: [Station], saved: Day) -> Bool {
  every predicted: Forecast? {
    not is_forecast(predicted, saved, stations)
      or (predicted is some(found) and Int(found.finish_since_1970) * 60 <= deadline_of(saved))
  }
}

// They can't run, or their forecast is later.
pub spec fn is_late(stations: [Station], saved: Day) -> Bool {
  every found: Forecast {
    not is_forecast(found, saved, stations)
      or Int(found.finish_since_1970) * 60 > deadline_of(saved)
  }
}

pub spec fn deadline_of(saved: Day) -> Int { second_at(saved.details.ends, saved) }
