// The tests behind the rules in state.stet on offers. They don't call the code that moves anyone.
import server/members { Members }
import ./day { Day }
import ./line { Table }
import ./offer { Offer, Terms, VolunteerTerms }
import ./state { Accepted }

// The offer was current, and the user's to accept. It's now closed, and just its volunteers moved.
pub fn transfers_as_offered(before: Day, after: Day, user_id: Str, offer_id: Int) -> Bool {
  after.volunteer_offers.all(open => open.id != offer_id) and before.volunteer_offers.any(open => {
    open.id == offer_id
      and open.is_current(before.tables)
      and open.terms.receiver_captain_id == user_id
      and transfers_just(open.terms, before.tables, after.tables)
  })
}

fn transfers_just(terms: VolunteerTerms, before: [Table], after: [Table]) -> Bool {
  from = line.position_of(before, terms.giver_id) else return false
  to = line.position_of(before, terms.receiver_id) else return false
  if before.size != after.size { return false }
  for at, was in before {
    gain = if at == from { -terms.count } else if at == to { terms.count } else { 0 }
    if after[at].id != was.id or after[at].volunteers != was.volunteers + gain { return false }
  }

  true
}

// Each offer was open already, or the user has just made it. An answer names its offer by id, so
// one that has ended stays ended if no id is given twice.
pub fn makes_only_own_offers(
  before: Day,
  after: Day,
  user_id: Str,
  accepted: Accepted?,
  accounts: Members,
) -> Bool {
  after.next_id >= before.next_id
    and after.step_offers.all(open => {
      before.step_offers.has(open) or is_fairly_made(open, before, after, user_id, accounts)
    })
    and after.volunteer_offers.all(open => {
      was_open(before, open, accepted) or is_fairly_made(open, before, after, user_id, accounts)
    })
}

fn is_fairly_made<T: Terms>(
  open: Offer<T>,
  before: Day,
  after: Day,
  user_id: Str,
  accounts: Members,
) -> Bool {
  parties = open.terms.parties()
  before.next_id <= open.id < after.next_id
    and parties.giver_captain_id == user_id
    and accounts.get(parties.receiver_captain_id)?.disabled != true
}

// Its terms are the same, apart from any volunteers that have just been accepted from its table.
pub fn was_open(before: Day, open: Offer<VolunteerTerms>, accepted: Accepted?) -> Bool {
  if before.volunteer_offers.has(open) { return true }
  some(:volunteers(offer_id)) = accepted else return false
  before.volunteer_offers.any(other => {
    other.id == offer_id
      and other.terms.giver_id == open.terms.giver_id
      and before.volunteer_offers.any(was => is_down_by(other.terms.count, was, open))
  })
}

fn is_down_by(count: Int, was: Offer<VolunteerTerms>, open: Offer<VolunteerTerms>) -> Bool {
  terms = VolunteerTerms { ..open.terms, giver_volunteers: was.terms.giver_volunteers }
  was == Offer { ..open, terms }
    and open.terms.giver_volunteers == was.terms.giver_volunteers - count
}

pub fn ends_only_own_offers(before: Day, after: Day, user_id: Str) -> Bool {
  ends_only_own(before.step_offers, after.step_offers, after.tables, user_id)
    and ends_only_own(before.volunteer_offers, after.volunteer_offers, after.tables, user_id)
}

// Each offer is still open, or was the user's to answer or take back, or has lapsed.
fn ends_only_own<T: Terms>(
  before: [Offer<T>],
  after: [Offer<T>],
  tables: [Table],
  user_id: Str,
) -> Bool {
  before.all(open => {
    after.has(open) or is_party_to(before, open.id, user_id) or not open.is_current(tables)
  })
}

pub fn is_party_to<T: Terms>(offers: [Offer<T>], offer_id: Int, user_id: Str) -> Bool {
  offers.any(open => {
    parties = open.terms.parties()
    open.id == offer_id
      and (parties.giver_captain_id == user_id or parties.receiver_captain_id == user_id)
  })
}

pub fn has_only_current_offers(saved: Day) -> Bool {
  saved.step_offers.all(open => open.is_current(saved.tables))
    and saved.volunteer_offers.all(open => open.is_current(saved.tables))
}

pub fn offers_nobody_twice(saved: Day) -> Bool {
  saved.tables.all(table => {
    offered = saved.volunteer_offers.filter(open => open.terms.giver_id == table.id)
    Set.of(offered.map(open => open.terms.receiver_id)).size == offered.size
      and offered.sum(open => open.terms.count) <= table.volunteers
  })
}
