// A table's steps. Its captain gets a button under the one at each end, to offer it.
import icons { Icon }
import ../../src/board { Board, ShownTable }
import ../../src/line { Step }
import ../../src/shown_offers { PossibleOffer }
import ./offer_views { Effect, OfferButton }
import ./wording

pub view StepList(shown: Board, table: ShownTable) {
  <div class="work">
    if table.steps.is_empty() {
      <p class="muted">"No steps. Kits pass straight on."</p>
    } else {
      <ol class="steps">
        for step in table.steps { <StepRow shown={shown} step={step}/> }
      </ol>
      <p class="total">"{wording.length(table.work)} a kit"</p>
    }
  </div>
}

view StepRow(shown: Board, step: Step) {
  live offered =
    shown.offers.map(open => open.question.handover).filter(it => it.step.id == step.id)
  live possible = shown.possible_offers.filter(it => it.handover.step.id == step.id)

  <li class.offered={not @offered.is_empty()}>
    <div class="step"><span class="name">{step.name}</span> <b>"{step.seconds} s"</b></div>
    for passing in @offered key passing.receiver_id {
      <small>"Offered to {passing.receiver}"</small>
    }
    for it in @possible key it.handover.receiver_id {
      <PassButton shown={shown} possible={it}/>
    }
  </li>
}

view PassButton(shown: Board, possible: PossibleOffer) {
  live passing = possible.handover

  <OfferButton
    day_id={shown.id}
    passing={@passing}
    class="pass"
    aria-label="Offer {@passing.step.name} to {@passing.receiver}"
  >
    <span class="arrow">
      <Icon name={if possible.goes_back { icons.arrow_left } else { icons.arrow_right }}/>
    </span>
    <span class="words">
      "Offer to {@passing.receiver}"
      <Effect now={shown.forecast} outcome={possible.outcome}/>
    </span>
  </OfferButton>
}
