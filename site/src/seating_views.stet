// The fastest line that the same volunteers could make by changing tables.
import calls
import icons { Icon }
import ../../src/board { Board }
import ../../src/seating { Reseating, Seating }
import ./volunteer_buttons { TransferButton }
import ./wording

// The seating in one line, if the advice at the top leads with it.
pub view LeadingSeating(shown: Board) {
  (true, some(:better(found))) = (shown.leads_with_seating, shown.seating) else return
  finish = wording.clock(found.forecast.finish)

  <p class="best-move">
    <Icon name={icons.lightbulb}/>
    <span>
      <b>{headline(found)}</b>
      if shown.forecast is some(now) {
        saved = wording.minutes_saved(now, found.forecast)
        if saved > 0 {
          " to finish {wording.saving(saved)}, at {finish}. "
        } else {
          " {wording.only_faster} "
        }
      } else {
        " to get the line going, and finish at {finish}. "
      }
      <a href="#staffing">"See who goes where"</a>
    </span>
  </p>
}

pub view SeatingCard(shown: Board, best: Seating) {
  <article class="card seating" class.leads={shown.leads_with_seating}>
    <p class="kind">
      <Icon name={icons.armchair}/>"Best seating"
      if shown.leads_with_seating { <span class="badge primary">"Helps most"</span> }
    </p>
    match best {
      :better(found) => <BetterSeating shown={shown} found={found}/>
      :nobody_moves => {
        <h3 class="success">"Nobody needs to move"</h3>
        <p class="muted">
          "With these steps, no other seating of the same people would be faster."
        </p>
      }
      :too_few => {
        <h3>"There are too few people to run the line"</h3>
        <p class="muted">"Every table that has steps needs at least one."</p>
      }
    }
  </article>
}

view BetterSeating(shown: Board, found: Reseating) {
  live decision = calls.deciding_on(found.basis)

  <h3>{headline(found)}</h3>
  <p class="promise">
    <b class="success">
      if shown.forecast is some(now) {
        {wording.saving(wording.minutes_saved(now, found.forecast))}
      } else {
        "Gets the line going"
      }
    </b>
    " · {wording.prospect(found.forecast)}"
  </p>
  <ul>
    for transfer in found.transfers key "{transfer.giver_id} {transfer.receiver_id}" {
      <li>
        <span>{wording.transfer(transfer)}</span>
        <TransferButton shown={shown} transfer={transfer}/>
      </li>
    }
  </ul>
  if shown.may_plan {
    <button class="primary small" on.click={await Server.seating.apply(shown.id, @decision.seen)}>
      "Apply this seating"
    </button>
  }
}

fn headline(found: Reseating) -> Text {
  "Move {wording.volunteers(found.transfers.sum(transfer => transfer.count))} between tables"
}
