// All that a day's screen shows.
import server/backend { Now, User }
import ../share/pace { Pace }
import ../share/values { Headcount }
import ./access
import ./account
import ./advice { Advice }
import ./day { Details, Tally, has_begun, is_over }
import ./forecast { Forecast }
import ./line { Step, Table }
import ./shown_offers { PossibleOffer, ShownOffer }
import ./state { State }

pub data Captain { id: Text, name: Text }

pub data ShownTable {
  key id: Int,
  name: Text,
  captain: Captain?,
  is_mine: Bool,
  steps: List<Step>,
  work: Int,
  volunteers: Headcount,
  load: Pace?,
  may_count: Bool,
}

pub data ShownEvent { key id: Text, at: Moment, text: Text, is_news: Bool }

const most_events = 100

pub data Board {
  id: Text,
  details: Details,
  is_over: Bool,
  is_coordinator: Bool,
  may_plan: Bool,
  tables: List<ShownTable>,
  tally: Tally?,
  may_tally: Bool,
  kits_left: Int,
  forecast: Forecast?,
  events: List<ShownEvent>,
  advice: Advice? = none,
  offers: List<ShownOffer> = [],
  possible_offers: List<PossibleOffer> = [],
}

export query show(user: User, db: State, now: Now, id: Text) -> Board {
  saved = access.day(db, user, id)
  has_ended = is_over(saved.details.date, now)
  var shown = Board {
    id,
    details: saved.details,
    is_over: has_ended,
    is_coordinator: access.is_coordinator(user),
    may_plan: access.is_coordinator(user) and not has_ended,
    tables: saved.tables.map(table => shown_table(db, user, table, has_ended)),
    tally: saved.tally,
    may_tally: has_begun(saved.details.date, now) and not has_ended,
    kits_left: saved.kits_left(),
    forecast: forecast.of(saved),
    events: access.events(db, user, id, most_events).map((event_id, event) => ShownEvent {
      id: event_id,
      at: event.at,
      text: event.text,
      is_news: event.news_for == user.id,
    }),
  }

  if has_ended { return shown }
  if shown.forecast is some(predicted) and shown.kits_left > 0 {
    shown.advice = advice.for_day(saved, predicted)
  }

  shown.offers = saved.offers.map(open => shown_offers.describe(db, user, saved, open))
  shown.possible_offers = shown_offers.possible(user, saved)
  shown
}

fn shown_table(db: State, user: User, table: Table, has_ended: Bool) -> ShownTable {
  ShownTable {
    id: table.id,
    name: table.name,
    captain: table.captain_id.map(id => Captain { id, name: account.name_of(db, id) }),
    is_mine: table.is_captained_by(user.id),
    steps: table.steps,
    work: table.work(),
    volunteers: table.volunteers,
    load: forecast.load_of(table),
    may_count: access.may_count(user, table) and not has_ended,
  }
}
