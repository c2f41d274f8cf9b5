// The rules on making and ending an offer of either kind. What accepting one may move is in
// step_rules.stet and headcount_rules.stet.
import server/members { Members }
import server/saved_state { Checks, Tx }
import ../day { Day }
import ../line { Table }
import ../offer { Offer, Terms, VolunteerTerms }
import ../state { Accepted, State, all_edits, all_edits_accepting, all_new, all_saved }

pub fn check_change(before: State, after: State, edit tx: Tx) {
  begins_without =
    all_new(before, after, it => it.step_offers.is_empty() and it.volunteer_offers.is_empty())
  fairly_made = all_edits_accepting(before, after, (was, is_now, accepted) => {
    makes_only_own_offers(was, is_now, tx.user_id, accepted, tx.members)
  })

  kept_fairly_made = tx.keeps_rule(
    "only a table's captain makes its offers, afresh and to someone who can sign in",
    begins_without and fairly_made,
  )
  proved require kept_fairly_made

  own_offers =
    all_edits(before, after, (was, is_now) => ends_only_own_offers(was, is_now, tx.user_id))
  kept_own_offers = tx.keeps_rule("only its two captains can end a current offer", own_offers)
  proved require kept_own_offers
}

pub fn check_rows(before: State, after: State, edit checks: Checks) {
  nobody_twice = all_saved(before, after, offers_nobody_twice)
  checks.guard_rule("a table offers only those it has, and once to each table", nobody_twice)
}

// Each offer was open already, or the user has just made it. An answer names its offer by id, so
// one that has ended stays ended if no id is given twice.
fn makes_only_own_offers(
  before: Day,
  after: Day,
  user_id: Str,
  accepted: Accepted?,
  accounts: Members,
) -> Bool {
  after.next_id >= before.next_id
    and after.step_offers.all(open => {
      before.step_offers.has(open) or is_fairly_made(open, before, after, user_id, accounts)
    })
    and after.volunteer_offers.all(open => {
      was_open(before, open, accepted) or is_fairly_made(open, before, after, user_id, accounts)
    })
}

fn is_fairly_made<T: Terms>(
  open: Offer<T>,
  before: Day,
  after: Day,
  user_id: Str,
  accounts: Members,
) -> Bool {
  parties = open.terms.parties()
  before.next_id <= open.id < after.next_id
    and parties.giver_captain_id == user_id
    and accounts.get(parties.receiver_captain_id)?.disabled != true
}

// Its terms are the same, apart from any volunteers that have just been accepted from its table.
pub fn was_open(before: Day, open: Offer<VolunteerTerms>, accepted: Accepted?) -> Bool {
  if before.volunteer_offers.has(open) { return true }
  some(:volunteers(offer_id)) = accepted else return false
  before.volunteer_offers.any(other => {
    other.id == offer_id
      and other.terms.giver_id == open.terms.giver_id
      and before.volunteer_offers.any(was => is_down_by(other.terms.count, was, open))
  })
}

fn is_down_by(count: Int, was: Offer<VolunteerTerms>, open: Offer<VolunteerTerms>) -> Bool {
  terms = VolunteerTerms { ..open.terms, giver_volunteers: was.terms.giver_volunteers }
  was == Offer { ..open, terms }
    and open.terms.giver_volunteers == was.terms.giver_volunteers - count
}

pub fn ends_only_own_offers(before: Day, after: Day, user_id: Str) -> Bool {
  ends_only_own(before.step_offers, after.step_offers, after.tables, user_id)
    and ends_only_own(before.volunteer_offers, after.volunteer_offers, after.tables, user_id)
}

// Each offer is still open, or was the user's to answer or take back, or has lapsed.
fn ends_only_own<T: Terms>(
  before: [Offer<T>],
  after: [Offer<T>],
  tables: [Table],
  user_id: Str,
) -> Bool {
  before.all(open => {
    after.has(open) or is_party_to(before, open.id, user_id) or not open.is_current(tables)
  })
}

pub fn is_party_to<T: Terms>(offers: [Offer<T>], offer_id: Int, user_id: Str) -> Bool {
  offers.any(open => {
    parties = open.terms.parties()
    open.id == offer_id
      and (parties.giver_captain_id == user_id or parties.receiver_captain_id == user_id)
  })
}

pub fn has_only_current_offers(saved: Day) -> Bool {
  saved.step_offers.all(open => open.is_current(saved.tables))
    and saved.volunteer_offers.all(open => open.is_current(saved.tables))
}

fn offers_nobody_twice(saved: Day) -> Bool {
  saved.tables.all(table => {
    offered = saved.volunteer_offers.filter(open => open.terms.giver_id == table.id)
    Set.of(offered.map(open => open.terms.receiver_id)).size == offered.size
      and offered.sum(open => open.terms.count) <= table.volunteers
  })
}
