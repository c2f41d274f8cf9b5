// The offers of volunteers that a captain could make, and what they would do.
import server/backend { Now, User }
import ./access
import ./day { Day }
import ./offer { VolunteerTerms }
import ./outcomes { Outcome }
import ./progress { Progress }
import ./seating_spec { is_outcome }
import ./state { State }
import ./transfers { Transfer }
import ./volunteer_offers

pub data PossibleVolunteerOffer { transfer: Transfer, terms: VolunteerTerms, outcome: Outcome? }

pub type Preview = possible(PossibleVolunteerOffer) | refused(reason: Text)

// What an offer would do, for a captain who is choosing its table and its number.
export query preview(
  user: User,
  db: State,
  now: Now,
  day_id: Text,
  giver_id: Int,
  receiver_id: Int,
  count: Int,
) -> Preview {
  claim succeeds == access.may_see(db, user, day_id)
  claim if succeeds and result is :possible(shown) {
    db.day_with(day_id) is some(saved) and is_true(shown, saved.as_of(now))
  }

  so_far = progress.of(access.day(db, user, day_id).as_of(now))
  :possible(proposed(user, so_far, giver_id, receiver_id, count) catch e {
    return :refused(e.message)
  })
}

// Those of the seating's transfers that the user could offer now.
pub fn possible(user: User, so_far: Progress, needed: [Transfer]) -> List<PossibleVolunteerOffer> {
  claim every it in result { is_true(it, so_far.saved) }

  needed.filter_map(it => {
    some(proposed(user, so_far, it.giver_id, it.receiver_id, it.count) catch _ { return none })
  })
}

// It only fails to say why the user can't make this offer.
fn proposed(
  user: User,
  so_far: Progress,
  giver_id: Int,
  receiver_id: Int,
  count: Int,
) -> PossibleVolunteerOffer {
  claim if succeeds { is_true(result, so_far.saved) }

  saved = so_far.saved
  (from, to) = (saved.find_table(giver_id), saved.find_table(receiver_id))
  access.check_may_offer(user, saved.tables[from], "volunteers")
  PossibleVolunteerOffer {
    terms: volunteer_offers.terms_to_offer(saved, from, to, count),
    transfer: transfers.between(saved.tables, from, to, count),
    outcome: outcomes.of_transfer(so_far, from, to, count),
  }
}

// Its button would offer the volunteers that it names, and they'd do what it says.
pub spec fn is_true(shown: PossibleVolunteerOffer, saved: Day) -> Bool {
  (terms, transfer) = (shown.terms, shown.transfer)
  (terms.count, terms.giver_id, terms.receiver_id)
      == (transfer.count, transfer.giver_id, transfer.receiver_id)
    and is_outcome(shown.outcome, transfer, saved)
}
