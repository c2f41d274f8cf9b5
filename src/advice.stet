// Which handover or extra volunteer would speed up the line the most. There are few enough to try
// each one.
import ../share/values { Headcount }
import ./day { Day }
import ./forecast { Forecast }
import ./handover { Handover }
import ./line
import ./route { Route }

pub type Move = pass(Handover) | add_volunteer(table: Text)

// A move, and the forecast once it's made.
pub data Idea { move: Move, forecast: Forecast }

pub data Advice {
  // The best of each kind, if it helps. The better of the two is first.
  suggestions: List<Idea>,
  // Every move that leaves the line running, whether or not it helps.
  ideas: List<Idea>,
  route: Route,
}

pub fn for_day(saved: Day, now: Forecast) -> Advice {
  (passes, additions) = (handover_ideas(saved), volunteer_ideas(saved))
  Advice {
    suggestions: in_order(best_of(passes, now), best_of(additions, now)),
    ideas: passes + additions,
    route: route.to_balance(saved),
  }
}

fn handover_ideas(saved: Day) -> List<Idea> {
  var ideas = List<Idea>()
  for from in 0..saved.tables.size {
    if handover_idea(saved, from, from - 1) is some(idea) { ideas.push(idea) }
    if handover_idea(saved, from, from + 1) is some(idea) { ideas.push(idea) }
  }

  ideas
}

fn handover_idea(saved: Day, from: Int, to: Int) -> Idea? {
  passing = try handover.between(saved.tables, from, to)
  Idea { move: :pass(passing), forecast: try handover.outcome(saved, from, to).forecast }
}

fn volunteer_ideas(saved: Day) -> List<Idea> {
  var ideas = List<Idea>()
  for at in 0..saved.tables.size {
    if volunteer_idea(saved, at) is some(idea) { ideas.push(idea) }
  }

  ideas
}

fn volunteer_idea(saved: Day, at: Int) -> Idea? {
  var tried = copy saved
  tried.tables[at].volunteers = try Headcount.of(saved.tables[at].volunteers + 1)
  Idea { move: :add_volunteer(saved.tables[at].name), forecast: try forecast.of(tried) }
}

// Returns none if no idea is better than leaving the line alone.
fn best_of(ideas: [Idea], now: Forecast) -> Idea? {
  var best: Idea? = none
  for idea in ideas {
    if is_better(idea.forecast, best?.forecast else now) { best = idea }
  }

  best
}

// A handover wins a tie, since it needs nobody new.
fn in_order(pass: Idea?, addition: Idea?) -> List<Idea> {
  match (pass, addition) {
    (some(a), some(b)) => if is_better(b.forecast, a.forecast) { [b, a] } else { [a, b] }
    (some(only), none) | (none, some(only)) => [only]
    (none, none) => []
  }
}

// When tables are tied for slowest, no one move may change the pace. Leaving fewer of them tied is
// then the way forward.
fn is_better(a: Forecast, b: Forecast) -> Bool {
  b.pace.is_slower_than(a.pace)
    or (not a.pace.is_slower_than(b.pace) and a.slowest_ids.size < b.slowest_ids.size)
}
