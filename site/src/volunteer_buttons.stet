// The ways for a captain to offer volunteers: any number to any table, or one of the seating's
// transfers.
import calls
import icons { Icon }
import widgets/dialog
import ../../share/values { Headcount }
import ../../src/board { Board, ShownTable }
import ../../src/shown_volunteers { PossibleVolunteerOffer }
import ../../src/transfers { Transfer }
import ../../src/volunteer_offers
import ./captains { NoButton }
import ./offer_views { Effect, Prospects }

pub view OfferVolunteers(shown: Board, table: ShownTable) {
  var is_open = false
  live others = shown.tables.filter(it => it.id != table.id)

  if not table.is_mine or shown.is_over or @others.is_empty() { return }

  if table.volunteers > 0 {
    <button
      class="ghost small"
      aria-label="Send volunteers from {table.name}"
      on.click={@is_open = true}
    >
      <Icon name={icons.footprints}/>"Send volunteers"
    </button>
  }
  if @is_open {
    <OfferDialog shown={shown} table={table} others={@others} on.close={@is_open = false}/>
  }
}

view OfferDialog(shown: Board, table: ShownTable, others: List<ShownTable>, on.close) {
  var receiver_id = others[0].id
  var count: Headcount? = 1
  live sent = Server.shown_volunteers.preview(shown.id, table.id, @receiver_id, @count else 0)
  live preview = @sent.map(it => captains.screened(it, shown))

  <dialog.Dialog aria-label="Send volunteers" on.close={on.close()}>
    <form data-never-store="">
      <h2>"Send volunteers from {table.name}"</h2>
      <label>"How many" <input inputmode="numeric" autocomplete="off" value={edit @count}/></label>
      <label>
        "To which table"
        <select value={edit @receiver_id}>
          for other in others { <option value="{other.id}">{other.name}</option> }
        </select>
      </label>
      <div role="status">
        match @preview {
          some(:possible(it)) => <Prospects
            shown={shown}
            giver_id={it.transfer.giver_id}
            receiver_id={it.transfer.receiver_id}
            outcome={it.outcome}
          />
          some(:refused(reason)) => <p class="muted">{reason}</p>
          none => <p class="muted">"Working out the finish…"</p>
        }
      </div>
      <footer>
        if @preview is some(:possible(it)) {
          <VolunteerOfferButton
            day_id={shown.id}
            possible={it}
            class="primary"
            on.made={on.close()}
          >
            "Make the offer"
          </VolunteerOfferButton>
        } else {
          <button class="primary" disabled>"Make the offer"</button>
        }
        <button type="button" on.click={on.close()}>"Cancel"</button>
      </footer>
    </form>
  </dialog.Dialog>
}

// Gives the captain of a transfer's table the button for it, or says why there's none.
pub view TransferButton(shown: Board, transfer: Transfer) {
  live offered = shown.volunteer_offers
    .map(open => open.question.transfer)
    .first_where(it => it.giver_id == transfer.giver_id and it.receiver_id == transfer.receiver_id)

  if shown.possible_volunteer_offers.first_where(it => it.transfer == transfer) is some(possible) {
    <VolunteerOfferButton day_id={shown.id} possible={possible} class="small" on.made={}>
      "Offer {transfer.count} to {transfer.receiver}"
      if possible.outcome is some(outcome) { <Effect now={shown.forecast} outcome={outcome}/> }
    </VolunteerOfferButton>
  } else if @offered is some(waiting) {
    <small class="muted">"{waiting.count} on offer"</small>
  } else if shown.tables.any(it => it.id == transfer.giver_id and it.is_mine) {
    <NoButton
      shown={shown}
      giver_id={transfer.giver_id}
      receiver_id={transfer.receiver_id}
      otherwise="Your other offers leave too few."
    />
  }
}

view VolunteerOfferButton(
  day_id: Text,
  possible: PossibleVolunteerOffer,
  on.made,
  children: view(),
  ...button,
) {
  live decision = calls.deciding_on(possible.terms)

  <button
    on.click={
      await Server.volunteer_offers.make(day_id, @decision.seen)
      await on.made()
    }
    ...
  >
    children()
  </button>
}
