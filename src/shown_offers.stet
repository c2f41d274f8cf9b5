// The offers on a day's screen: those that are open, and those that a captain could make.
import server/backend { User }
import ./access
import ./account
import ./advice_spec { leads_to }
import ./handover { Handover }
import ./offer { Offer, StepTerms, have_own_ids }
import ./offers { StepQuestion }
import ./outcomes { Outcome }
import ./progress { Progress }
import ./state { State }

pub data ShownOffer {
  question: StepQuestion,
  outcome: Outcome,
  giver_captain: Text,
  receiver_captain: Text,
  made_at: Moment,
  may_answer: Bool,
  may_take_back: Bool,
}

pub data PossibleStepOffer {
  handover: Handover,
  terms: StepTerms,
  outcome: Outcome,
  goes_back: Bool,
}

pub fn describe(db: State, user: User, so_far: Progress, open: Offer<StepTerms>) -> ShownOffer {
  claim leads_to(result.question.handover, result.outcome.forecast, so_far.saved)

  saved = so_far.saved
  (from, to) = open.positions(saved.tables)
  ShownOffer {
    question: offers.question_for(saved, open),
    outcome: outcomes.of_handover(so_far, from, to),
    giver_captain: account.name_of(db, open.terms.giver_captain_id),
    receiver_captain: account.name_of(db, open.terms.receiver_captain_id),
    made_at: open.made_at,
    may_answer: access.may_answer(user, open),
    may_take_back: access.may_take_back(user, open),
  }
}

// The offers that the user could make now.
pub fn possible(user: User, so_far: Progress) -> List<PossibleStepOffer> {
  claim every it in result { leads_to(it.handover, it.outcome.forecast, so_far.saved) }
  claim if have_own_ids(so_far.saved.tables) {
    every it in result { has_own_terms(it) }
  }

  saved = so_far.saved
  var found = List<PossibleStepOffer>()
  for from, table in saved.tables {
    if not access.may_offer(user, table) { continue }
    for to in [from - 1, from + 1] {
      passing = handover.between(saved.tables, from, to) else continue
      terms = offer.step_terms(saved.tables, table.id, passing.receiver_id) else continue
      if saved.step_offers.any(open => open.terms == terms) { continue }
      found.push(PossibleStepOffer {
        handover: passing,
        terms,
        outcome: outcomes.of_handover(so_far, from, to),
        goes_back: to < from,
      })
    }
  }

  found
}

// Whether pressing its button would offer the step that it names, to the table that it names.
pub spec fn has_own_terms(shown: PossibleStepOffer) -> Bool {
  (terms, passing) = (shown.terms, shown.handover)
  terms.step == passing.step
    and (terms.giver_id, terms.receiver_id) == (passing.giver_id, passing.receiver_id)
}
