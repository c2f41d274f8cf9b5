// The offers of volunteers on a day's screen.
import server/backend { User }
import ./access
import ./account
import ./progress { Progress }
import ./state { State }
import ./volunteer_offer { VolunteerOffer }
import ./volunteer_offers { VolunteerQuestion }

pub data ShownVolunteers {
  question: VolunteerQuestion,
  giver_captain: Text,
  receiver_captain: Text,
  made_at: Moment,
  may_answer: Bool,
  may_take_back: Bool,
}

pub fn describe(db: State, user: User, so_far: Progress, open: VolunteerOffer) -> ShownVolunteers {
  ShownVolunteers {
    question: volunteer_offers.question_for(so_far.saved, open),
    giver_captain: account.name_of(db, open.terms.giver_captain_id),
    receiver_captain: account.name_of(db, open.terms.receiver_captain_id),
    made_at: open.made_at,
    may_answer: access.may_answer_volunteers(user, open),
    may_take_back: access.may_take_back_volunteers(user, open),
  }
}
