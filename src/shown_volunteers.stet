// The offers of volunteers on a day's screen.
import server/backend { User }
import ./access
import ./account
import ./forecast
import ./handover { Outcome }
import ./line
import ./progress { Progress }
import ./state { State }
import ./volunteer_offer { VolunteerOffer }
import ./volunteer_offers { VolunteerQuestion }

pub data ShownVolunteers {
  question: VolunteerQuestion,
  outcome: Outcome?,  // It's none while the receiving table has no room.
  giver_captain: Text,
  receiver_captain: Text,
  made_at: Moment,
  may_answer: Bool,
  may_take_back: Bool,
}

pub fn describe(db: State, user: User, so_far: Progress, open: VolunteerOffer) -> ShownVolunteers {
  (from, to) = open.positions(so_far.saved.tables)
  ShownVolunteers {
    question: volunteer_offers.question_for(so_far.saved, open),
    outcome: outcome(so_far, from, to, open.terms.count),
    giver_captain: account.name_of(db, open.terms.giver_captain_id),
    receiver_captain: account.name_of(db, open.terms.receiver_captain_id),
    made_at: open.made_at,
    may_answer: access.may_answer_volunteers(user, open),
    may_take_back: access.may_take_back_volunteers(user, open),
  }
}

fn outcome(so_far: Progress, from: Size, to: Size, count: Int) -> Outcome? {
  tried = try line.with_sent(so_far.saved.tables, from, to, count)
  Outcome {
    giver_load: forecast.load_of(tried[from]),
    receiver_load: forecast.load_of(tried[to]),
    forecast: forecast.going_on(so_far, tried),
  }
}
