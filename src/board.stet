// All that a day's screen shows.
import json { Json }
import server/backend { Now, Request, User }
import server/members { Members }
import ../share/pace { Pace }
import ../share/values { Headcount }
import ./access
import ./account
import ./advice { Advice }
import ./advice_spec { is_advice, is_faster, leads_to }
import ./day { Day, Details, Tally, is_over }
import ./forecast { Forecast }
import ./forecast_spec { is_forecast, is_load, is_spare, station_of, stations_of }
import ./line { Step, Table, TableEnd }
import ./needs { Needs }
import ./needs_spec { are_needs }
import ./offer { have_own_ids }
import ./offers { StepQuestion }
import ./progress { Reckoned }
import ./seating { Seating }
import ./seating_spec { is_outcome, is_seating }
import ./shown_offers { PossibleStepOffer, ShownOffer, has_own_terms }
import ./shown_volunteers { PossibleVolunteerOffer }
import ./state { database, State }
import ./volunteer_offers { VolunteerQuestion }

// `is_disabled` isn't sent. The page sets it from `disabled_captains`, in site/src/captains.stet.
pub data Captain { id: Text, name: Text, is_disabled: Bool = false }

pub Captain is Json { skip is_disabled }

pub data ShownTable {
  key id: Int,
  name: Text,
  captain: Captain?,
  is_mine: Bool,
  steps: List<Step>,
  end: TableEnd,
  work: Int,
  volunteers: Headcount,
  load: Pace?,
  may_count: Bool,
}

pub data ShownEvent { key id: Text, at: Moment, text: Text, is_news: Bool }

const most_events = 100

pub data Board {
  id: Text,
  details: Details,
  is_over: Bool,
  is_coordinator: Bool,
  may_plan: Bool,
  tables: List<ShownTable>,
  tally: Tally?,
  may_tally: Bool,
  kits_left: Int,
  forecast: Forecast?,
  minutes_to_spare: Int?,
  events: List<ShownEvent>,
  reckoned: Reckoned? = none,
  advice: Advice? = none,
  needs: Needs? = none,
  seating: Seating? = none,
  leads_with_seating: Bool = false,
  step_offers: List<ShownOffer<StepQuestion>> = [],
  possible_step_offers: List<PossibleStepOffer> = [],
  volunteer_offers: List<ShownOffer<VolunteerQuestion>> = [],
  // Just those that the seating calls for.
  possible_volunteer_offers: List<PossibleVolunteerOffer> = [],
}

// Open pages and scripts know these fields by their first names.
pub Board is Json {
  step_offers as "offers"
  possible_step_offers as "possible_offers"
  possible_volunteer_offers as "possible_volunteers"
}

export query show(user: User, db: State, now: Now, id: Text) -> Board {
  claim succeeds == access.may_see(db, user, id)
  claim if succeeds {
    db.day_with(id) is some(saved)
      and shows_line(result, saved)
      and is_forecast(result.forecast, saved, stations_of(saved.tables))
      and is_spare(result.minutes_to_spare, saved, result.forecast)
      and shows_advice(result, saved, now)
      and shows_step_outcomes(result, saved.as_of(now))
      and shows_step_offers(result, saved, now)
  }

  claim if succeeds {
    db.day_with(id) is some(saved) and shows_staffing(result, saved, now)
  }

  claim if succeeds {
    db.day_with(id) is some(saved) and shows_volunteer_offers(result, saved, now)
  }

  saved = access.day(db, user, id)
  has_ended = is_over(saved.details.date, now)
  predicted = forecast.of(saved)
  var shown = Board {
    id,
    details: saved.details,
    is_over: has_ended,
    is_coordinator: access.is_coordinator(user),
    may_plan: access.is_coordinator(user) and not has_ended,
    tables: List.filled_by(saved.tables.size, at => shown_table(db, user, saved, at, has_ended)),
    tally: saved.tally,
    may_tally: saved.details.has_date_come(now) and not has_ended,
    kits_left: saved.kits_left(),
    forecast: predicted,
    minutes_to_spare: forecast.minutes_to_spare(saved, predicted),
    events: access.events(db, user, id, most_events).map((event_id, event) => ShownEvent {
      id: event_id,
      at: event.at,
      text: event.text,
      is_news: event.news_for == user.id,
    }),
  }

  if has_ended { return shown }

  // Each move is tried on the day that `access.day_to_change` would give for making it now.
  so_far = progress.of(saved.as_of(now))
  prove identical(so_far.saved, saved.as_of(now)) and identical(so_far.saved.tables, saved.tables)
  shown.reckoned = so_far.reckoned()
  if predicted is some(current) and shown.kits_left > 0 {
    shown.advice = advice.for_day(so_far, current)
  }

  if shown.kits_left > 0 and (shown.reckoned?.packed else 0) < saved.details.kits {
    shown.needs = needs.of(so_far)
    best = seating.best(so_far)
    shown.leads_with_seating = best.comes_first(shown.advice)
    if best is :better(found) {
      shown.possible_volunteer_offers = shown_volunteers.possible(user, so_far, found.transfers)
    }

    shown.seating = best
  }

  shown.step_offers = saved.step_offers.map(open => shown_offers.of_step(db, user, so_far, open))
  shown.possible_step_offers = shown_offers.possible_steps(user, so_far)
  shown.volunteer_offers =
    saved.volunteer_offers.map(open => shown_offers.of_volunteers(db, user, so_far, open))
  prove shows_advice(shown, saved, now)
  prove shows_step_outcomes(shown, so_far.saved)
  prove shows_step_offers(shown, saved, now)
  shown
}

// The ids of the day's captains who can't sign in. It isn't part of `show`, since a query that
// takes `db` can't read accounts, and one that doesn't take it is slower to follow a change.
export query disabled_captains(user: User, request: Request, id: Text) -> List<Text> {
  accounts = database.members()
  database.read(request, db => disabled_captains_in(db, accounts, user, id))
}

pub fn disabled_captains_in(db: State, accounts: Members, user: User, id: Str) -> List<Text> {
  claim succeeds == access.may_see(db, user, id)

  captain_ids = access.day(db, user, id).tables.filter_map(table => table.captain_id)
  captain_ids.filter(it => accounts.get(it)?.disabled == true)
}

fn shown_table(db: State, user: User, saved: Day, at: Size, has_ended: Bool) -> ShownTable {
  claim shows_table(result, saved.tables[at])

  table = saved.tables[at]
  ShownTable {
    id: table.id,
    name: table.name,
    captain: table.captain_id.map(id => Captain { id, name: account.name_of(db, id) }),
    is_mine: table.is_captained_by(user.id),
    steps: table.steps,
    end: line.end_of(saved.tables, at),
    work: table.work(),
    volunteers: table.volunteers,
    load: forecast.load_of(table),
    may_count: access.may_count(user, table) and not has_ended,
  }
}

spec fn shows_line(shown: Board, saved: Day) -> Bool {
  shown.details == saved.details
    and shown.tally == saved.tally
    and shown.kits_left == max(saved.details.kits - (saved.tally?.packed else 0), 0)
    and shown.tables.size == saved.tables.size
    and every at in 0..saved.tables.size { shows_table(shown.tables[at], saved.tables[at]) }
}

spec fn shows_table(shown: ShownTable, table: Table) -> Bool {
  station = station_of(table)
  (shown.id, shown.name, shown.steps) == (table.id, table.name, table.steps)
    and shown.work == station.work
    and shown.volunteers == station.volunteers
    and is_load(shown.load, station)
}

// There's advice whenever the line can run and has kits left to pack, until the day is over.
spec fn shows_advice(shown: Board, saved: Day, now: Moment) -> Bool {
  is_packing =
    not is_over(saved.details.date, now) and (saved.tally?.packed else 0) < saved.details.kits
  if shown.forecast is some(predicted) and is_packing {
    shown.advice is some(given) and is_advice(given, saved.as_of(now), predicted.pace)
  } else {
    shown.advice is none
  }
}

// There are needs and a seating until every kit is counted or reckoned packed, or the day is over.
spec fn shows_staffing(shown: Board, saved: Day, now: Moment) -> Bool {
  packed = max(saved.tally?.packed else 0, shown.reckoned?.packed else 0)
  if is_over(saved.details.date, now) or packed >= saved.details.kits {
    return shown.needs is none and shown.seating is none and not shown.leads_with_seating
  }

  (some(needed), some(best)) = (shown.needs, shown.seating) else return false
  are_needs(needed, saved.as_of(now))
    and is_seating(best, saved.as_of(now))
    and shown.leads_with_seating
      == (best is :better(found) and is_unbeaten(found.forecast, shown.advice))
}

spec fn is_unbeaten(promised: Forecast, others: Advice?) -> Bool {
  given = others else return true
  every idea in given.ideas { not is_faster(idea.forecast.pace, promised.pace) }
}

// Every open offer of volunteers is shown until the day is over, and what's said of them is true.
spec fn shows_volunteer_offers(shown: Board, saved: Day, now: Moment) -> Bool {
  if is_over(saved.details.date, now) { return shown.volunteer_offers.is_empty() }
  (every it in shown.possible_volunteer_offers { shown_volunteers.is_true(it, saved.as_of(now)) })
    and shown.volunteer_offers.size == saved.volunteer_offers.size
    and every at, open in saved.volunteer_offers {
      it = shown.volunteer_offers[at]
      it.question.offer_id == open.id
        and (not open.is_current(saved.tables)
          or is_outcome(it.outcome, it.question.transfer, saved.as_of(now)))
    }
}

// What a captain is told that an offer of a step would do to the line is true.
spec fn shows_step_outcomes(shown: Board, saved: Day) -> Bool {
  (every it in shown.step_offers {
    it.outcome is some(found) and leads_to(it.question.handover, found.forecast, saved)
  })
    and every it in shown.possible_step_offers { leads_to(it.handover, it.outcome.forecast, saved) }
}

// Every open offer of a step is shown until the day is over, and a button's terms are for the
// handover that it names.
spec fn shows_step_offers(shown: Board, saved: Day, now: Moment) -> Bool {
  (is_over(saved.details.date, now)
      or shown.step_offers.map(it => it.question.offer_id) == saved.step_offers.map(it => it.id))
    and (not have_own_ids(saved.tables)
      or every it in shown.possible_step_offers { has_own_terms(it) })
}
