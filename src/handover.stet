// A step that could pass between two tables, and what that would do to the line.
import ../share/pace { Pace }
import ./advice_spec { after_passing, end_step, is_handover }
import ./forecast { Forecast }
import ./forecast_spec { is_forecast, stations_of }
import ./line { Step, Table }
import ./progress { Progress }

pub data Handover { step: Step, giver_id: Int, giver: Text, receiver_id: Int, receiver: Text }

// How things would stand afterward. Each is none if a table would have steps and nobody to do them.
pub data Outcome { giver_load: Pace?, receiver_load: Pace?, forecast: Forecast? }

pub fn between(tables: [Table], from: Int, to: Int) -> Handover? {
  claim if result is some(passing) {
    is_handover(passing, tables, from, to)
  } else {
    end_step(tables, from, to) is none
  }

  step = try line.step_to_pass(tables, from, to)
  (giver, receiver) = (tables[from], tables[to])
  Handover {
    step,
    giver_id: giver.id,
    giver: giver.name,
    receiver_id: receiver.id,
    receiver: receiver.name,
  }
}

pub fn outcome(so_far: Progress, from: Int, to: Int) -> Outcome {
  spec saved = so_far.saved
  claim end_step(saved.tables, from, to) is some(step)
    and is_forecast(result.forecast, saved, after_passing(saved.tables, step, from, to))

  var tried = copy so_far.saved.tables
  line.hand_over(edit tried, from, to)
  prove end_step(saved.tables, from, to) is some(step)
    and identical(stations_of(tried), after_passing(saved.tables, step, from, to))
  Outcome {
    giver_load: forecast.load_of(tried[from]),
    receiver_load: forecast.load_of(tried[to]),
    forecast: forecast.going_on(so_far, tried),
  }
}
