// A table's steps. Its captain gets a button under the one at each end, to offer it.
import icons { Icon }
import ../../src/board { Board, ShownTable }
import ../../src/line { Step }
import ../../src/shown_offers { PossibleStepOffer }
import ./offer_views { Effect, StepOfferButton }
import ./step_tools { NewStep }
import ./wording

pub view StepList(shown: Board, table: ShownTable, on.edit_step: Int) {
  var is_adding = false

  <div class="work">
    if table.steps.is_empty() {
      <p class="muted">"No steps. Kits pass straight on."</p>
    } else {
      <ol class="steps">
        for step in table.steps {
          <StepRow shown={shown} step={step} on.edit_step={on.edit_step(step.id)}/>
        }
      </ol>
    }
    <div class="foot">
      if shown.may_plan {
        <button
          class="ghost small"
          aria-label="Add a step to {table.name}"
          on.click={@is_adding = true}
        >
          <Icon name={icons.plus}/>"Step"
        </button>
      }
      <p class="total">"{wording.length(table.work)} in all"</p>
    </div>
    if @is_adding {
      <NewStep day_id={shown.id} table={table} on.close={@is_adding = false}/>
    }
  </div>
}

view StepRow(shown: Board, step: Step, on.edit_step) {
  live offered =
    shown.step_offers.map(open => open.question.handover).filter(it => it.step.id == step.id)
  live possible = shown.possible_step_offers.filter(it => it.handover.step.id == step.id)

  <li class.offered={not @offered.is_empty()}>
    if shown.may_plan {
      <button
        class="plain step"
        aria-label="Edit {step.name}"
        title="Edit this step"
        on.click={on.edit_step()}
      >
        <StepWords step={step}/>
      </button>
    } else {
      <div class="step"><StepWords step={step}/></div>
    }
    for passing in @offered key passing.receiver_id {
      <small>"Offered to {passing.receiver}"</small>
    }
    for it in @possible key it.handover.receiver_id {
      <PassButton shown={shown} possible={it}/>
    }
  </li>
}

view StepWords(step: Step) {
  <span class="name">{step.name}</span>
  <b>"{step.seconds} s"</b>
}

view PassButton(shown: Board, possible: PossibleStepOffer) {
  live passing = possible.handover

  <StepOfferButton
    day_id={shown.id}
    possible={possible}
    class="pass"
    aria-label="Offer {@passing.step.name} to {@passing.receiver}"
  >
    <span class="arrow">
      <Icon name={if possible.goes_back { icons.arrow_left } else { icons.arrow_right }}/>
    </span>
    <span class="words">
      "Offer to {@passing.receiver}"
      <Effect now={shown.forecast} outcome={possible.outcome}/>
    </span>
  </StepOfferButton>
}
