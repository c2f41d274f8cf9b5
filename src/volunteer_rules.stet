// The tests behind the rules in state.stet on offers of volunteers. They don't call the code that
// moves anyone.
import ./day { Day }
import ./line { Table }
import ./volunteer_offer { VolunteerTerms }

// The offer was current, and the user's to accept. It's now closed, and just its volunteers moved.
pub fn sends_as_offered(before: Day, after: Day, user_id: Str, sent_id: Int) -> Bool {
  after.volunteer_offers.all(open => open.id != sent_id) and before.volunteer_offers.any(sent => {
    sent.id == sent_id
      and sent.is_current(before.tables)
      and sent.terms.receiver_captain_id == user_id
      and moves_just(sent.terms, before.tables, after.tables)
  })
}

fn moves_just(sent: VolunteerTerms, before: [Table], after: [Table]) -> Bool {
  from = line.position_of(before, sent.giver_id) else return false
  to = line.position_of(before, sent.receiver_id) else return false
  if before.size != after.size { return false }
  for at, was in before {
    gain = if at == from { -sent.count } else if at == to { sent.count } else { 0 }
    if after[at].id != was.id or after[at].volunteers != was.volunteers + gain { return false }
  }

  true
}
