// The tests behind the rules in state.stet on offers of volunteers. They don't call the code that
// moves anyone.
import server/members { Members }
import ./day { Day }
import ./line { Table }
import ./volunteer_offer { VolunteerOffer, VolunteerTerms }

// The offer was current, and the user's to accept. It's now closed, and just its volunteers moved.
pub fn sends_as_offered(before: Day, after: Day, user_id: Str, sent_id: Int) -> Bool {
  after.volunteer_offers.all(open => open.id != sent_id) and before.volunteer_offers.any(sent => {
    sent.id == sent_id
      and sent.is_current(before.tables)
      and sent.terms.receiver_captain_id == user_id
      and moves_just(sent.terms, before.tables, after.tables)
  })
}

fn moves_just(sent: VolunteerTerms, before: [Table], after: [Table]) -> Bool {
  from = line.position_of(before, sent.giver_id) else return false
  to = line.position_of(before, sent.receiver_id) else return false
  if before.size != after.size { return false }
  for at, was in before {
    gain = if at == from { -sent.count } else if at == to { sent.count } else { 0 }
    if after[at].id != was.id or after[at].volunteers != was.volunteers + gain { return false }
  }

  true
}

// Each offer was open already, or the user has just made it. A new one has a new id, so one that
// has ended can't come back.
pub fn offers_only_own_volunteers(
  before: Day,
  after: Day,
  user_id: Str,
  sent_id: Int?,
  accounts: Members,
) -> Bool {
  after.volunteer_offers.all(open => {
    was_open(before, open, sent_id)
      or (before.next_id <= open.id < after.next_id
        and open.terms.giver_captain_id == user_id
        and accounts.get(open.terms.receiver_captain_id)?.disabled != true)
  })
}

// Its terms are the same, apart from the volunteers that its table has just sent.
pub fn was_open(before: Day, open: VolunteerOffer, sent_id: Int?) -> Bool {
  before.volunteer_offers.has(open) or before.volunteer_offers.any(sent => {
    sent.id == sent_id
      and sent.terms.giver_id == open.terms.giver_id
      and before.volunteer_offers.any(was => is_down_by(sent.terms.count, was, open))
  })
}

fn is_down_by(count: Int, was: VolunteerOffer, open: VolunteerOffer) -> Bool {
  terms = VolunteerTerms { ..open.terms, giver_volunteers: was.terms.giver_volunteers }
  was == VolunteerOffer { ..open, terms }
    and open.terms.giver_volunteers == was.terms.giver_volunteers - count
}

// Each current offer is still open, or was the user's to answer or take back, or has lapsed.
pub fn ends_only_own_offers(before: Day, after: Day, user_id: Str) -> Bool {
  before.volunteer_offers.all(open => {
    after.volunteer_offers.has(open)
      or is_party_to(before, open.id, user_id)
      or not (open.is_current(before.tables) and open.is_current(after.tables))
  })
}

pub fn is_party_to(saved: Day, offer_id: Int, user_id: Str) -> Bool {
  saved.volunteer_offers.any(open => {
    open.id == offer_id
      and (open.terms.giver_captain_id == user_id or open.terms.receiver_captain_id == user_id)
  })
}

pub fn has_only_current_offers(saved: Day) -> Bool {
  saved.volunteer_offers.all(open => open.is_current(saved.tables))
}

pub fn offers_nobody_twice(saved: Day) -> Bool {
  saved.tables.all(table => {
    offered = saved.volunteer_offers.filter(open => open.terms.giver_id == table.id)
    Set.of(offered.map(open => open.terms.receiver_id)).size == offered.size
      and offered.sum(open => open.terms.count) <= table.volunteers
  })
}
