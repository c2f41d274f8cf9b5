// The offers that are waiting for an answer, and the buttons that make one.
import calls
import icons { Icon }
import widgets/relative_time { RelativeTime }
import widgets/toasts
import ../../share/pace { Pace }
import ../../src/board { Board }
import ../../src/forecast { Forecast }
import ../../src/handover { Outcome }
import ../../src/offers
import ../../src/shown_offers { PossibleOffer, ShownOffer }
import ./wording

pub view OpenOffers(shown: Board) {
  live mine_first = shown.offers.sorted_by(open => not open.may_answer)

  if not shown.offers.is_empty() {
    <ul class="offers snug" aria-label="Open offers">
      for open in @mine_first key open.question.offer_id { <OfferCard shown={shown} open={open}/> }
    </ul>
  }
}

view OfferCard(shown: Board, open: ShownOffer) {
  live passing = open.question.handover
  live giver = if open.may_take_back { "You offer" } else { "{open.giver_captain} offers" }

  <li class.yours={open.may_answer}>
    <Icon name={icons.arrow_right_left}/>
    <div class="about">
      <h2>"{@giver} “{@passing.step.name}” ({@passing.step.seconds} s) to {@passing.receiver}"</h2>
      <p class="loads">
        <span>{load_change(shown, @passing.giver_id, open.outcome.giver_load)}</span>
        <span>{load_change(shown, @passing.receiver_id, open.outcome.receiver_load)}</span>
        <Effect now={shown.forecast} outcome={open.outcome}/>
        if open.outcome.forecast is some(after) {
          <span>"Done at {wording.clock(after.finish)}"</span>
        }
      </p>
      <small class="muted">
        "Offered " <RelativeTime at={open.made_at} is_past={true}/>
        if not open.may_answer { ", and waiting for {open.receiver_captain}" }
      </small>
    </div>
    <Answers day_id={shown.id} open={open}/>
  </li>
}

view Answers(day_id: Text, open: ShownOffer) {
  live passing = open.question.handover
  live label = "{@passing.step.name} for {@passing.receiver}"
  live decision = calls.deciding_on(open.question)

  <div class="row">
    if open.may_answer {
      <button
        class="primary"
        aria-label="Accept {@label}"
        on.click={
          news = "“{@passing.step.name}” is now at {@passing.receiver}."
          await Server.offers.accept(day_id, @decision.seen)
          toasts.show(news, kind: :success)
        }
      >
        "Accept"
      </button>
      <button
        aria-label="Decline {@label}"
        on.click={await Server.offers.decline(day_id, open.question.offer_id)}
      >
        "Decline"
      </button>
    } else if open.may_take_back {
      <button
        aria-label="Take back {@label}"
        on.click={await Server.offers.take_back(day_id, open.question.offer_id)}
      >
        "Take back"
      </button>
    }
  </div>
}

// Such as "Table 2: 20 s → 5 s".
fn load_change(shown: Board, table_id: Int, after: Pace?) -> Text {
  table = shown.tables.first_where(it => it.id == table_id) else return ""
  "{table.name}: {load_text(table.load)} → {load_text(after)}"
}

fn load_text(load: Pace?) -> Text { load.map(wording.pace) else "nobody there" }

// What a handover would do to the finishing time.
pub view Effect(now: Forecast?, outcome: Outcome) {
  match (now, outcome.forecast) {
    (some(before), some(after)) => {
      saved = wording.minutes_saved(before, after)
      <span class="effect" class.success={saved > 0} class.danger={saved < 0}>
        {wording.saving(saved)}
      </span>
    }
    (some(_), none) => <span class="effect danger">"Would stop the line"</span>
    (none, some(_)) => <span class="effect success">"Gets the line going"</span>
    (none, none) => {}
  }
}

pub view OfferButton(day_id: Text, possible: PossibleOffer, children: view(), ...button) {
  live decision = calls.deciding_on(possible.terms)

  <button on.click={await Server.offers.make(day_id, @decision.seen)} ...>children()</button>
}
