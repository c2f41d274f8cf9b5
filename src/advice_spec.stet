// What makes advice right, in the terms of NOTES.md. None of this file is built. It works out a
// move's effect by adding and subtracting, and calls none of the code that tries the moves.
import ../share/pace { Pace }
import ./advice { Advice, Idea }
import ./day { Day }
import ./forecast { Forecast }
import ./forecast_spec { Station, can_run, is_forecast, stations_of }
import ./handover { Handover }
import ./line { Step, Table }

// Whether this is the advice for a day whose line now goes at `current`.
pub spec fn is_advice(given: Advice, saved: Day, current: Pace) -> Bool {
  are_real(given.ideas, saved)
    and has_every_handover(given.ideas, saved)
    and has_every_volunteer(given.ideas, saved)
    and suggests_the_fastest(given, current)
    and prefers_a_handover(given, current)
}

// No idea is faster than the first suggestion, and following a suggestion never slows the line.
spec fn suggests_the_fastest(given: Advice, current: Pace) -> Bool {
  promised = given.suggestions.first()?.forecast.pace else current
  (every idea in given.ideas { not is_faster(idea.forecast.pace, promised) })
    and every idea in given.suggestions {
      given.ideas.has(idea) and not is_faster(current, idea.forecast.pace)
    }
}

// An extra volunteer isn't put first for a speed-up that a handover would give too.
spec fn prefers_a_handover(given: Advice, current: Pace) -> Bool {
  best = given.suggestions.first() else return true
  if best.move is :pass(_) or not is_faster(best.forecast.pace, current) { return true }
  every idea in given.ideas {
    idea.move is :add_volunteer(_) or is_faster(best.forecast.pace, idea.forecast.pace)
  }
}

pub spec fn are_all_slower(ideas: [Idea], best: Pace) -> Bool {
  every idea in ideas { is_faster(best, idea.forecast.pace) }
}

pub spec fn is_faster(a: Pace, b: Pace) -> Bool {
  a.seconds * b.volunteers < b.seconds * a.volunteers
}

// Each idea is a move that can be made, with the forecast that it would lead to.
pub spec fn are_real(ideas: [Idea], saved: Day) -> Bool {
  every idea in ideas {
    any at in 0..saved.tables.size {
      is_handover_idea(idea, saved, at, at - 1)
        or is_handover_idea(idea, saved, at, at + 1)
        or is_volunteer_idea(idea, saved, at)
    }
  }
}

// ## Handovers

pub spec fn has_every_handover(ideas: [Idea], saved: Day) -> Bool {
  every at in 0..saved.tables.size {
    has_handover(ideas, saved, at, at - 1) and has_handover(ideas, saved, at, at + 1)
  }
}

pub spec fn has_handover(ideas: [Idea], saved: Day, from: Int, to: Int) -> Bool {
  not can_pass(saved.tables, from, to)
    or any idea in ideas { is_handover_idea(idea, saved, from, to) }
}

// Whether there's a step to pass, and the line would still run.
pub spec fn can_pass(tables: [Table], from: Int, to: Int) -> Bool {
  end_step(tables, from, to) is some(step) and can_run(after_passing(tables, step, from, to))
}

pub spec fn is_handover_idea(idea: Idea, saved: Day, from: Int, to: Int) -> Bool {
  idea.move is :pass(passing)
    and is_handover(passing, saved.tables, from, to)
    and is_forecast(idea.forecast, saved, after_passing(saved.tables, passing.step, from, to))
}

// Whether this handover can be made, and would lead to this forecast.
pub spec fn leads_to(passing: Handover, predicted: Forecast?, saved: Day) -> Bool {
  any from in 0..saved.tables.size {
    any to in 0..saved.tables.size {
      is_handover(passing, saved.tables, from, to)
        and is_forecast(predicted, saved, after_passing(saved.tables, passing.step, from, to))
    }
  }
}

// Whether the forecast for the day `after` this handover is the one that it was said to lead to.
pub spec fn keeps_promise(passing: Handover, saved: Day, after: Day) -> Bool {
  opaque

  every predicted: Forecast? {
    not is_forecast(predicted, after, stations_of(after.tables))
      or leads_to(passing, predicted, saved)
  }
}

pub proof fn only_tables_differ(passing: Handover, saved: Day, after: Day, from: Int, to: Int) {
  require is_handover(passing, saved.tables, from, to)
  require identical(stations_of(after.tables), after_passing(saved.tables, passing.step, from, to))
  require identical(after, Day {
    ..saved,
    tables: after.tables,
    step_offers: after.step_offers,
    volunteer_offers: after.volunteer_offers,
  })

  claim keeps_promise(passing, saved, after)

  spec stations = stations_of(after.tables)
  prove every predicted: Forecast? {
    is_forecast(predicted, after, stations) == is_forecast(predicted, saved, stations)
  }
}

pub spec fn is_handover(passing: Handover, tables: [Table], from: Int, to: Int) -> Bool {
  end_step(tables, from, to) == passing.step
    and (passing.giver_id, passing.receiver_id) == (tables[from].id, tables[to].id)
    and passing.giver == tables[from].name
    and passing.receiver == tables[to].name
}

// A table's first step can go to the table before it, and its last to the table after it.
pub spec fn end_step(tables: [Table], from: Int, to: Int) -> Step? {
  if not (0 <= from < tables.size and 0 <= to < tables.size) { return none }
  steps = tables[from].steps
  if steps.size == 0 { return none }
  if to == from - 1 { steps[0] } else if to == from + 1 { steps[steps.size - 1] } else { none }
}

pub spec fn after_passing(tables: [Table], step: Step, from: Int, to: Int) -> [Station] {
  stations = stations_of(tables)
  stations
    .with_item_at(from, Station { ..stations[from], work: stations[from].work - step.seconds })
    .with_item_at(to, Station { ..stations[to], work: stations[to].work + step.seconds })
}

// ## Extra volunteers

pub spec fn has_every_volunteer(ideas: [Idea], saved: Day) -> Bool {
  every at in 0..saved.tables.size {
    not can_add_volunteer(saved.tables, at)
      or any idea in ideas { is_volunteer_idea(idea, saved, at) }
  }
}

// A table that has 500 volunteers can't take another.
pub spec fn can_add_volunteer(tables: [Table], at: Int) -> Bool {
  tables[at].volunteers < 500 and can_run(with_volunteer(tables, at))
}

pub spec fn is_volunteer_idea(idea: Idea, saved: Day, at: Int) -> Bool {
  idea.move is :add_volunteer(name)
    and name == saved.tables[at].name
    and saved.tables[at].volunteers < 500
    and is_forecast(idea.forecast, saved, with_volunteer(saved.tables, at))
}

pub spec fn with_volunteer(tables: [Table], at: Int) -> [Station] {
  stations = stations_of(tables)
  stations.with_item_at(at, Station { ..stations[at], volunteers: stations[at].volunteers + 1 })
}
