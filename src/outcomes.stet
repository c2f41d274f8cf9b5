// What a handover or a transfer between two tables would do to the line, if it were made now.
import ../share/pace { Pace }
import ./advice_spec { after_passing, end_step }
import ./forecast { Forecast }
import ./forecast_spec { is_forecast, stations_of }
import ./line { Table }
import ./progress { Progress }
import ./seating_spec { after_transfer }

// How things would stand afterward. Each is none if a table would have steps and nobody to do them.
pub data Outcome { giver_load: Pace?, receiver_load: Pace?, forecast: Forecast? }

pub fn of_handover(so_far: Progress, from: Int, to: Int) -> Outcome {
  spec saved = so_far.saved
  claim end_step(saved.tables, from, to) is some(step)
    and is_forecast(result.forecast, saved, after_passing(saved.tables, step, from, to))

  var tried = copy so_far.saved.tables
  line.hand_over(edit tried, from, to)
  prove end_step(saved.tables, from, to) is some(step)
    and identical(stations_of(tried), after_passing(saved.tables, step, from, to))
  with_tables(so_far, tried, from, to)
}

// Returns none if the giver hasn't that many volunteers, or the receiver has no room for them.
pub fn of_transfer(so_far: Progress, from: Size, to: Size, count: Int) -> Outcome? {
  spec saved = so_far.saved
  claim if result is some(found) {
    is_forecast(found.forecast, saved, after_transfer(saved.tables, from, to, count))
  } else {
    not 0 <= count <= saved.tables[from].volunteers or saved.tables[to].volunteers + count > 500
  }

  tried = try line.with_transfer(so_far.saved.tables, from, to, count)
  prove identical(stations_of(tried), after_transfer(saved.tables, from, to, count))
  with_tables(so_far, tried, from, to)
}

fn with_tables(so_far: Progress, tried: [Table], from: Int, to: Int) -> Outcome {
  Outcome {
    giver_load: forecast.load_of(tried[from]),
    receiver_load: forecast.load_of(tried[to]),
    forecast: forecast.going_on(so_far, tried),
  }
}
