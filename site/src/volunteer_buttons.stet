// The ways for a captain to offer volunteers: any number to any table, or one of the seating's
// transfers.
import calls
import icons { Icon }
import widgets/dialog
import ../../share/values { Headcount }
import ../../src/board { Board, ShownTable }
import ../../src/shown_volunteers { PossibleVolunteerOffer }
import ../../src/transfers { Transfer }
import ../../src/volunteer_offers
import ./offer_views { Effect, Prospects }

pub view OfferVolunteers(shown: Board, table: ShownTable, disabled_ids: [Text]) {
  var is_open = false
  live others = shown.tables.filter(it => it.id != table.id)

  if not table.is_mine or shown.is_over or @others.is_empty() { return }

  if table.volunteers > 0 {
    <button
      class="ghost small"
      aria-label="Send volunteers from {table.name}"
      on.click={@is_open = true}
    >
      <Icon name={icons.footprints}/>"Send volunteers"
    </button>
  }
  if @is_open {
    <OfferDialog
      shown={shown}
      table={table}
      others={@others}
      disabled_ids={disabled_ids}
      on.close={@is_open = false}
    />
  }
}

view OfferDialog(
  shown: Board,
  table: ShownTable,
  others: List<ShownTable>,
  disabled_ids: [Text],
  on.close,
) {
  var receiver_id = others[0].id
  var count: Headcount? = 1
  live preview = Server.shown_volunteers.preview(shown.id, table.id, @receiver_id, @count else 0)

  <dialog.Dialog aria-label="Send volunteers" on.close={on.close()}>
    <form data-never-store="">
      <h2>"Send volunteers from {table.name}"</h2>
      <label>"How many" <input inputmode="numeric" autocomplete="off" value={edit @count}/></label>
      <label>
        "To which table"
        <select value={edit @receiver_id}>
          for other in others { <option value="{other.id}">{other.name}</option> }
        </select>
      </label>
      <div role="status">
        match @preview {
          some(:possible(it)) if disabled_ids.has(it.terms.receiver_captain_id) => <p class="muted">
            "The captain of {it.transfer.receiver} can't sign in."
          </p>
          some(:possible(it)) => <Prospects
            shown={shown}
            giver_id={it.transfer.giver_id}
            receiver_id={it.transfer.receiver_id}
            outcome={it.outcome}
          />
          some(:refused(reason)) => <p class="muted">{reason}</p>
          none => <p class="muted">"Working out the finish…"</p>
        }
      </div>
      <footer>
        if @preview is some(:possible(it)) and not disabled_ids.has(it.terms.receiver_captain_id) {
          <VolunteerOfferButton
            day_id={shown.id}
            possible={it}
            class="primary"
            on.made={on.close()}
          >
            "Make the offer"
          </VolunteerOfferButton>
        } else {
          <button class="primary" disabled>"Make the offer"</button>
        }
        <button type="button" on.click={on.close()}>"Cancel"</button>
      </footer>
    </form>
  </dialog.Dialog>
}

// Gives the captain of a transfer's table the button for it, or says why there's none.
pub view TransferButton(shown: Board, disabled_ids: [Text], transfer: Transfer) {
  live is_mine = shown.tables.any(it => it.id == transfer.giver_id and it.is_mine)
  live receiver = shown.tables.first_where(it => it.id == transfer.receiver_id)?.captain
  live waiting = shown.volunteer_offers.map(open => open.question.transfer)

  if @waiting.first_where(
    it => it.giver_id == transfer.giver_id and it.receiver_id == transfer.receiver_id
  ) is some(offered) {
    <small class="muted">"{offered.count} on offer"</small>
    return
  }

  if not @is_mine { return }

  if @receiver is none {
    <small class="muted">"{transfer.receiver} needs a captain first."</small>
  } else if @receiver is some(who) and disabled_ids.has(who.id) {
    <small class="muted">"The captain of {transfer.receiver} can't sign in."</small>
  } else if shown.possible_volunteer_offers.first_where(it => it.transfer == transfer)
      is some(possible) {
    <VolunteerOfferButton day_id={shown.id} possible={possible} class="small" on.made={}>
      "Offer {transfer.count} to {transfer.receiver}"
      if possible.outcome is some(outcome) { <Effect now={shown.forecast} outcome={outcome}/> }
    </VolunteerOfferButton>
  } else {
    <small class="muted">"Your other offers leave too few."</small>
  }
}

view VolunteerOfferButton(
  day_id: Text,
  possible: PossibleVolunteerOffer,
  on.made,
  children: view(),
  ...button,
) {
  live decision = calls.deciding_on(possible.terms)

  <button
    on.click={
      await Server.volunteer_offers.make(day_id, @decision.seen)
      await on.made()
    }
    ...
  >
    children()
  </button>
}
