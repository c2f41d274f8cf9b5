// Which handover or extra volunteer would speed up the line the most. There are few enough to try
// each one.
import ../share/values { Headcount }
import ./advice_spec {
  are_all_slower, is_faster, are_real, can_add_volunteer, can_pass, has_every_handover,
  has_every_volunteer, has_handover, is_advice, is_handover_idea, is_volunteer_idea,
}
import ./forecast { Forecast }
import ./handover { Handover }
import ./outcomes
import ./progress { Progress }
import ./route { Route }

pub type Move = pass(Handover) | add_volunteer(table: Text)

// A move, and the forecast once it's made.
pub data Idea { move: Move, forecast: Forecast }

pub data Advice {
  // The best of each kind, if it helps. The better of the two is first.
  suggestions: List<Idea>,
  // Every move that leaves the line running, whether or not it helps.
  ideas: List<Idea>,
  route: Route,
}

pub fn for_day(so_far: Progress, now: Forecast) -> Advice {
  claim is_advice(result, so_far.saved, now.pace)

  (passes, additions) = (handover_ideas(so_far), volunteer_ideas(so_far))

  // The handovers are listed first so that one wins a tie, since it needs nobody new.
  ideas = passes + additions
  var suggestions = List<Idea>()
  if best_of(ideas, now) is some(best) {
    suggestions.push(best)
    other_kind = if best.move is :pass(_) { additions } else { passes }
    if best_of(other_kind, now) is some(second) { suggestions.push(second) }
  }

  Advice { suggestions, ideas, route: route.to_balance(so_far) }
}

fn handover_ideas(so_far: Progress) -> List<Idea> {
  claim are_real(result, so_far.saved) and has_every_handover(result, so_far.saved)
  claim every idea in result { idea.move is :pass(_) }

  var ideas = List<Idea>()
  for from in 0..so_far.saved.tables.size {
    invariant every at in 0..from {
      has_handover(ideas, so_far.saved, at, at - 1)
        and has_handover(ideas, so_far.saved, at, at + 1)
    }

    if handover_idea(so_far, from, from - 1) is some(idea) { ideas.push(idea) }
    if handover_idea(so_far, from, from + 1) is some(idea) { ideas.push(idea) }
  }

  ideas
}

fn handover_idea(so_far: Progress, from: Int, to: Int) -> Idea? {
  claim (result is not none) == can_pass(so_far.saved.tables, from, to)
  claim if result is some(idea) { is_handover_idea(idea, so_far.saved, from, to) }

  passing = try handover.between(so_far.saved.tables, from, to)
  Idea { move: :pass(passing), forecast: try outcomes.of_handover(so_far, from, to).forecast }
}

fn volunteer_ideas(so_far: Progress) -> List<Idea> {
  claim are_real(result, so_far.saved) and has_every_volunteer(result, so_far.saved)
  claim every idea in result { idea.move is :add_volunteer(_) }

  var ideas = List<Idea>()
  for at in 0..so_far.saved.tables.size {
    if volunteer_idea(so_far, at) is some(idea) { ideas.push(idea) }
  }

  ideas
}

fn volunteer_idea(so_far: Progress, at: Int) -> Idea? {
  claim (result is not none) == can_add_volunteer(so_far.saved.tables, at)
  claim if result is some(idea) { is_volunteer_idea(idea, so_far.saved, at) }

  var tried = copy so_far.saved.tables
  tried[at].volunteers = try Headcount.of(tried[at].volunteers + 1)
  Idea { move: :add_volunteer(tried[at].name), forecast: try forecast.going_on(so_far, tried) }
}

// Returns none if no idea is better than leaving the line alone.
fn best_of(ideas: [Idea], now: Forecast) -> Idea? {
  spec best_pace = result?.forecast.pace else now.pace
  claim if result is some(best) { ideas.has(best) }
  claim not best_pace.is_slower_than(now.pace)
  claim every idea in ideas { not best_pace.is_slower_than(idea.forecast.pace) }

  // Of several that speed up the line by as much, it's the first.
  claim if result is some(best) and is_faster(best_pace, now.pace) {
    any at in 0..ideas.size { ideas[at] == best and are_all_slower(ideas[..at], best_pace) }
  }

  var best: Idea? = none
  for idea in ideas {
    if is_better(idea.forecast, best?.forecast else now, now) { best = idea }
  }

  best
}

// When tables are tied for slowest, no one move may change the pace. Leaving fewer of them tied is
// then the way forward.
fn is_better(a: Forecast, b: Forecast, now: Forecast) -> Bool {
  if b.pace.is_slower_than(a.pace) { return true }
  if a.pace.is_slower_than(b.pace) or now.pace.is_slower_than(a.pace) { return false }
  a.slowest_ids.size < b.slowest_ids.size
}
