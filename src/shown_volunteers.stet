// The offers of volunteers on a day's screen.
import server/backend { User }
import ./access
import ./account
import ./progress { Progress }
import ./seating { Transfer }
import ./state { State }
import ./volunteer_offer { VolunteerOffer }

pub data ShownVolunteers {
  offer_id: Int,
  transfer: Transfer,
  giver_captain: Text,
  receiver_captain: Text,
  made_at: Moment,
  may_answer: Bool,
  may_take_back: Bool,
}

pub fn describe(db: State, user: User, so_far: Progress, open: VolunteerOffer) -> ShownVolunteers {
  (from, to) = open.positions(so_far.saved.tables)
  ShownVolunteers {
    offer_id: open.id,
    transfer: seating.transfer(so_far.saved.tables, from, to, open.terms.count),
    giver_captain: account.name_of(db, open.terms.giver_captain_id),
    receiver_captain: account.name_of(db, open.terms.receiver_captain_id),
    made_at: open.made_at,
    may_answer: access.may_answer_volunteers(user, open),
    may_take_back: access.may_take_back_volunteers(user, open),
  }
}
