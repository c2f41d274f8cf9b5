// Which handover or extra volunteer would speed up the line the most. There are few enough to try
// each one.
import ../share/values { Headcount }
import ./day { Day }
import ./forecast { Forecast }
import ./handover { Handover }
import ./line
import ./route { Route }

pub type Move = pass(Handover) | add_volunteer(table: Text)

// A move, and the forecast once it's made.
pub data Idea { move: Move, forecast: Forecast }

pub data Advice {
  // The best of each kind, if it helps. The better of the two is first.
  suggestions: List<Idea>,
  // Every move that leaves the line running, whether or not it helps.
  ideas: List<Idea>,
  route: Route,
}

pub fn for_day(saved: Day, now: Forecast) -> Advice {
  // Every handover and extra volunteer is tried, and none would make the line faster than the first
  // suggestion does.
  spec promised = result.suggestions.first()?.forecast.pace else now.pace
  claim every at in 0..saved.tables.size {
    lists(result.ideas, handover_idea(saved, at, at - 1))
      and lists(result.ideas, handover_idea(saved, at, at + 1))
      and lists(result.ideas, volunteer_idea(saved, at))
  }

  claim every idea in result.ideas { not promised.is_slower_than(idea.forecast.pace) }
  claim every idea in result.suggestions { result.ideas.has(idea) }

  // Following a suggestion never slows the line.
  claim every idea in result.suggestions { not idea.forecast.pace.is_slower_than(now.pace) }

  (passes, additions) = (handover_ideas(saved), volunteer_ideas(saved))

  // The handovers are listed first so that one wins a tie, since it needs nobody new.
  ideas = passes + additions
  var suggestions = List<Idea>()
  if best_of(ideas, now) is some(best) {
    suggestions.push(best)
    other_kind = if best.move is :pass(_) { additions } else { passes }
    if best_of(other_kind, now) is some(second) { suggestions.push(second) }
  }

  Advice { suggestions, ideas, route: route.to_balance(saved) }
}

spec fn lists(ideas: [Idea], idea: Idea?) -> Bool {
  if idea is some(it) { ideas.has(it) } else { true }
}

fn handover_ideas(saved: Day) -> List<Idea> {
  claim every at in 0..saved.tables.size {
    lists(result, handover_idea(saved, at, at - 1))
      and lists(result, handover_idea(saved, at, at + 1))
  }

  var ideas = List<Idea>()
  for from in 0..saved.tables.size {
    if handover_idea(saved, from, from - 1) is some(idea) { ideas.push(idea) }
    if handover_idea(saved, from, from + 1) is some(idea) { ideas.push(idea) }
  }

  ideas
}

fn handover_idea(saved: Day, from: Int, to: Int) -> Idea? {
  passing = try handover.between(saved.tables, from, to)
  Idea { move: :pass(passing), forecast: try handover.outcome(saved, from, to).forecast }
}

fn volunteer_ideas(saved: Day) -> List<Idea> {
  claim every at in 0..saved.tables.size { lists(result, volunteer_idea(saved, at)) }

  var ideas = List<Idea>()
  for at in 0..saved.tables.size {
    if volunteer_idea(saved, at) is some(idea) { ideas.push(idea) }
  }

  ideas
}

fn volunteer_idea(saved: Day, at: Int) -> Idea? {
  var tried = copy saved
  tried.tables[at].volunteers = try Headcount.of(saved.tables[at].volunteers + 1)
  Idea { move: :add_volunteer(saved.tables[at].name), forecast: try forecast.of(tried) }
}

// Returns none if no idea is better than leaving the line alone.
fn best_of(ideas: [Idea], now: Forecast) -> Idea? {
  spec best_pace = result?.forecast.pace else now.pace
  claim lists(ideas, result)
  claim not best_pace.is_slower_than(now.pace)
  claim every idea in ideas { not best_pace.is_slower_than(idea.forecast.pace) }

  var best: Idea? = none
  for idea in ideas {
    if is_better(idea.forecast, best?.forecast else now, now) { best = idea }
  }

  best
}

// When tables are tied for slowest, no one move may change the pace. Leaving fewer of them tied is
// then the way forward.
fn is_better(a: Forecast, b: Forecast, now: Forecast) -> Bool {
  if b.pace.is_slower_than(a.pace) { return true }
  if a.pace.is_slower_than(b.pace) or now.pace.is_slower_than(a.pace) { return false }
  a.slowest_ids.size < b.slowest_ids.size
}
