// The offers that are waiting for an answer, and the buttons that make one.
import calls
import icons { Icon }
import widgets/relative_time { RelativeTime }
import widgets/toasts
import ../../share/pace { Pace }
import ../../src/board { Board }
import ../../src/forecast { Forecast }
import ../../src/offers
import ../../src/outcomes { Outcome }
import ../../src/shown_offers { PossibleStepOffer, ShownOffer }
import ../../src/shown_volunteers { ShownVolunteers }
import ../../src/transfers { Transfer }
import ../../src/volunteer_offers
import ./wording

// Those that are the user's to answer come first.
pub view OpenOffers(shown: Board) {
  if shown.step_offers.is_empty() and shown.volunteer_offers.is_empty() { return }

  <ul class="offers snug" aria-label="Open offers">
    for is_mine in [true, false] {
      for open in shown.step_offers if open.may_answer == is_mine key open.question.offer_id {
        <StepOffer shown={shown} open={open}/>
      }
      for open in shown.volunteer_offers if open.may_answer == is_mine key open.question.offer_id {
        <VolunteersOffer shown={shown} open={open}/>
      }
    }
  </ul>
}

view StepOffer(shown: Board, open: ShownOffer) {
  live passing = open.question.handover
  live giver = if open.may_take_back { "You offer" } else { "{open.giver_captain} offers" }
  live decision = calls.deciding_on(open.question)

  <li class.yours={open.may_answer}>
    <Icon name={icons.arrow_right_left}/>
    <div class="about">
      <h2>"{@giver} “{@passing.step.name}” ({@passing.step.seconds} s) to {@passing.receiver}"</h2>
      <Prospects
        shown={shown}
        giver_id={@passing.giver_id}
        receiver_id={@passing.receiver_id}
        outcome={open.outcome}
      />
      <Age made_at={open.made_at} may_answer={open.may_answer} captain={open.receiver_captain}/>
    </div>
    <Answers
      label="{@passing.step.name} for {@passing.receiver}"
      may_answer={open.may_answer}
      may_take_back={open.may_take_back}
      on.accept={
        news = "“{@passing.step.name}” is now at {@passing.receiver}."
        await Server.offers.accept(shown.id, @decision.seen)
        toasts.show(news, kind: :success)
      }
      on.decline={await Server.offers.decline(shown.id, open.question.offer_id)}
      on.take_back={await Server.offers.take_back(shown.id, open.question.offer_id)}
    />
  </li>
}

view VolunteersOffer(shown: Board, open: ShownVolunteers) {
  live transfer = open.question.transfer
  live people = wording.volunteers(@transfer.count)
  live giver = if open.may_take_back { "You offer" } else { "{open.giver_captain} offers" }
  live decision = calls.deciding_on(open.question)

  <li class.yours={open.may_answer}>
    <Icon name={icons.users}/>
    <div class="about">
      <h2>"{@giver} {@people} from {@transfer.giver} to {@transfer.receiver}"</h2>
      <VolunteerProspects shown={shown} transfer={@transfer} outcome={open.outcome}/>
      <Age made_at={open.made_at} may_answer={open.may_answer} captain={open.receiver_captain}/>
    </div>
    <Answers
      label={wording.transfer(@transfer)}
      may_answer={open.may_answer}
      may_take_back={open.may_take_back}
      on.accept={
        news = "{@transfer.receiver} has gained {@people}."
        await Server.volunteer_offers.accept(shown.id, @decision.seen)
        toasts.show(news, kind: :success)
      }
      on.decline={await Server.volunteer_offers.decline(shown.id, open.question.offer_id)}
      on.take_back={await Server.volunteer_offers.take_back(shown.id, open.question.offer_id)}
    />
  </li>
}

pub view VolunteerProspects(shown: Board, transfer: Transfer, outcome: Outcome?) {
  if outcome is some(found) {
    <Prospects
      shown={shown}
      giver_id={transfer.giver_id}
      receiver_id={transfer.receiver_id}
      outcome={found}
    />
  } else {
    <p class="loads">
      <span class="effect danger">"{transfer.receiver} would have over 500 volunteers"</span>
    </p>
  }
}

// What an offer would do to its two tables, and to the finish.
view Prospects(shown: Board, giver_id: Int, receiver_id: Int, outcome: Outcome) {
  <p class="loads">
    <span>{load_change(shown, giver_id, outcome.giver_load)}</span>
    <span>{load_change(shown, receiver_id, outcome.receiver_load)}</span>
    <Effect now={shown.forecast} outcome={outcome}/>
    if outcome.forecast is some(after) {
      <span>"Done at {wording.clock(after.finish)}"</span>
    }
  </p>
}

view Age(made_at: Moment, may_answer: Bool, captain: Str) {
  <small class="muted">
    "Offered " <RelativeTime at={made_at} is_past={true}/>
    if not may_answer { ", and waiting for {captain}" }
  </small>
}

view Answers(
  label: Str,
  may_answer: Bool,
  may_take_back: Bool,
  on.accept,
  on.decline,
  on.take_back,
) {
  <div class="row">
    if may_answer {
      <button class="primary" aria-label="Accept {label}" on.click={await on.accept()}>
        "Accept"
      </button>
      <button aria-label="Decline {label}" on.click={await on.decline()}>"Decline"</button>
    } else if may_take_back {
      <button aria-label="Take back {label}" on.click={await on.take_back()}>"Take back"</button>
    }
  </div>
}

// Such as "Table 2: 20 s → 5 s".
fn load_change(shown: Board, table_id: Int, after: Pace?) -> Text {
  table = shown.tables.first_where(it => it.id == table_id) else return ""
  "{table.name}: {load_text(table.load)} → {load_text(after)}"
}

fn load_text(load: Pace?) -> Text { load.map(wording.pace) else "nobody there" }

// What an offer would do to the finishing time.
pub view Effect(now: Forecast?, outcome: Outcome) {
  match (now, outcome.forecast) {
    (some(before), some(after)) => {
      saved = wording.minutes_saved(before, after)
      <span class="effect" class.success={saved > 0} class.danger={saved < 0}>
        {wording.saving(saved)}
      </span>
    }
    (some(_), none) => <span class="effect danger">"Would stop the line"</span>
    (none, some(_)) => <span class="effect success">"Gets the line going"</span>
    (none, none) => {}
  }
}

pub view StepOfferButton(day_id: Text, possible: PossibleStepOffer, children: view(), ...button) {
  live decision = calls.deciding_on(possible.terms)

  <button on.click={await Server.offers.make(day_id, @decision.seen)} ...>children()</button>
}
