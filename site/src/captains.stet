// Which captains can take an offer, and why a table's can't. The server would refuse an offer to
// one who is missing or disabled, so the page gives no button for it.
import ../../src/board { Board }
import ../../src/shown_volunteers { Preview }

// Marks the captains who can't sign in, and drops the offers of either kind that could be made to
// them. The rest of the page only has to draw what this returns.
pub fn with_disabled(take shown: Board, disabled_ids: [Text]) -> Board {
  for edit table in shown.tables {
    if edit table.captain is some(captain) { captain.is_disabled = disabled_ids.has(captain.id) }
  }

  shown.possible_step_offers.retain(it => not disabled_ids.has(it.terms.receiver_captain_id))
  shown.possible_volunteer_offers.retain(it => not disabled_ids.has(it.terms.receiver_captain_id))
  shown
}

// The same for a preview, which comes from the server by itself.
pub fn screened(take preview: Preview, shown: Board) -> Preview {
  if preview is :possible(it)
      and obstacle(shown, it.terms.giver_id, it.terms.receiver_id) is some(reason) {
    return :refused(reason)
  }

  preview
}

// Takes the place of an offer's button. `otherwise` is the reason if both captains are there.
pub view NoButton(shown: Board, giver_id: Int, receiver_id: Int, otherwise: Text) {
  <small class="muted">{obstacle(shown, giver_id, receiver_id) else otherwise}</small>
}

fn obstacle(shown: Board, giver_id: Int, receiver_id: Int) -> Text? {
  both = shown.tables.filter(it => it.id == giver_id or it.id == receiver_id)
  if both.first_where(it => it.captain is none) is some(table) {
    return "{table.name} needs a captain first."
  }

  table = try both.first_where(it => it.captain?.is_disabled == true)
  "The captain of {table.name} can't sign in."
}
