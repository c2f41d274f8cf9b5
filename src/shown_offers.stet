// The open offers on a day's screen, and the steps that a captain could offer. The volunteers that
// they could offer are in shown_volunteers.stet.
import server/backend { User }
import ./access
import ./account
import ./advice_spec { leads_to }
import ./handover { Handover }
import ./offer { Offer, StepTerms, Terms, VolunteerTerms, have_own_ids }
import ./offers { StepQuestion }
import ./outcomes { Outcome }
import ./progress { Progress }
import ./seating_spec { is_outcome }
import ./state { State }
import ./volunteer_offers { VolunteerQuestion }

// `question` is what its Accept button sends.
pub data ShownOffer<Question> {
  question: Question,
  outcome: Outcome?,  // It's none while the receiving table has no room for the volunteers.
  giver_captain: Text,
  receiver_captain: Text,
  made_at: Moment,
  may_answer: Bool,
  may_take_back: Bool,
}

pub fn of_step(
  db: State,
  user: User,
  so_far: Progress,
  open: Offer<StepTerms>,
) -> ShownOffer<StepQuestion> {
  claim result.outcome is some(found)
    and leads_to(result.question.handover, found.forecast, so_far.saved)

  (from, to) = open.positions(so_far.saved.tables)
  outcome = outcomes.of_handover(so_far, from, to)
  describe(db, user, open, offers.question_for(so_far.saved, open), outcome)
}

pub fn of_volunteers(
  db: State,
  user: User,
  so_far: Progress,
  open: Offer<VolunteerTerms>,
) -> ShownOffer<VolunteerQuestion> {
  claim result.question.offer_id == open.id
  claim if open.is_current(so_far.saved.tables) {
    is_outcome(result.outcome, result.question.transfer, so_far.saved)
  }

  (from, to) = open.positions(so_far.saved.tables)
  outcome = outcomes.of_transfer(so_far, from, to, open.terms.count)
  describe(db, user, open, volunteer_offers.question_for(so_far.saved, open), outcome)
}

fn describe<T: Terms, Question>(
  db: State,
  user: User,
  open: Offer<T>,
  take question: Question,
  take outcome: Outcome?,
) -> ShownOffer<Question> {
  parties = open.terms.parties()
  ShownOffer {
    question,
    outcome,
    giver_captain: account.name_of(db, parties.giver_captain_id),
    receiver_captain: account.name_of(db, parties.receiver_captain_id),
    made_at: open.made_at,
    may_answer: access.may_answer(user, open),
    may_take_back: access.may_take_back(user, open),
  }
}

// ## Offers of steps that could be made

pub data PossibleStepOffer {
  handover: Handover,
  terms: StepTerms,
  outcome: Outcome,
  goes_back: Bool,
}

// Those that the user could make now.
pub fn possible_steps(user: User, so_far: Progress) -> List<PossibleStepOffer> {
  claim every it in result { leads_to(it.handover, it.outcome.forecast, so_far.saved) }
  claim if have_own_ids(so_far.saved.tables) {
    every it in result { has_own_terms(it) }
  }

  saved = so_far.saved
  var found = List<PossibleStepOffer>()
  for from, table in saved.tables {
    if not access.may_offer(user, table) { continue }
    for to in [from - 1, from + 1] {
      passing = handover.between(saved.tables, from, to) else continue
      terms = offer.step_terms(saved.tables, table.id, passing.receiver_id) else continue
      if saved.step_offers.any(open => open.terms == terms) { continue }
      found.push(PossibleStepOffer {
        handover: passing,
        terms,
        outcome: outcomes.of_handover(so_far, from, to),
        goes_back: to < from,
      })
    }
  }

  found
}

// Whether pressing its button would offer the step that it names, to the table that it names.
pub spec fn has_own_terms(shown: PossibleStepOffer) -> Bool {
  (terms, passing) = (shown.terms, shown.handover)
  terms.step == passing.step
    and (terms.giver_id, terms.receiver_id) == (passing.giver_id, passing.receiver_id)
}
