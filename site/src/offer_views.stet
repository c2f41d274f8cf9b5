// The offers that are waiting for an answer, and the buttons that make one.
import calls { Seen }
import icons { Icon }
import widgets/relative_time { RelativeTime }
import widgets/toasts
import ../../share/pace { Pace }
import ../../src/board { Board }
import ../../src/forecast { Forecast }
import ../../src/handover { Handover }
import ../../src/offers
import ../../src/outcomes { Outcome }
import ../../src/shown_offers { PossibleStepOffer, ShownOffer }
import ../../src/transfers { Transfer }
import ../../src/volunteer_offers
import ./wording

// Those that are the user's to answer come first.
pub view OpenOffers(shown: Board) {
  if shown.step_offers.is_empty() and shown.volunteer_offers.is_empty() { return }

  <ul class="offers snug" aria-label="Open offers">
    for is_mine in [true, false] {
      for open in shown.step_offers if open.may_answer == is_mine key open.question.offer_id {
        <OpenOffer
          shown={shown}
          open={open}
          about={about_step(open.question.handover)}
          on.accept={await Server.offers.accept(shown.id, value)}
          on.decline={await Server.offers.decline(shown.id, open.question.offer_id)}
          on.take_back={await Server.offers.take_back(shown.id, open.question.offer_id)}
        />
      }
      for open in shown.volunteer_offers if open.may_answer == is_mine key open.question.offer_id {
        <OpenOffer
          shown={shown}
          open={open}
          about={about_volunteers(open.question.transfer)}
          on.accept={await Server.volunteer_offers.accept(shown.id, value)}
          on.decline={await Server.volunteer_offers.decline(shown.id, open.question.offer_id)}
          on.take_back={await Server.volunteer_offers.take_back(shown.id, open.question.offer_id)}
        />
      }
    }
  </ul>
}

// All that differs between how the two kinds of offer are shown.
data About {
  icon: icons.Drawing,
  giver_id: Int,
  receiver_id: Int,
  offered: Text,  // This follows "You offer".
  label: Text,    // This follows "Accept", for a screen reader.
  news: Text,     // This is shown once it's accepted.
}

fn about_step(passing: Handover) -> About {
  About {
    icon: icons.arrow_right_left,
    giver_id: passing.giver_id,
    receiver_id: passing.receiver_id,
    offered: "“{passing.step.name}” ({passing.step.seconds} s) to {passing.receiver}",
    label: "{passing.step.name} for {passing.receiver}",
    news: "“{passing.step.name}” is now at {passing.receiver}.",
  }
}

fn about_volunteers(transfer: Transfer) -> About {
  people = wording.volunteers(transfer.count)
  About {
    icon: icons.users,
    giver_id: transfer.giver_id,
    receiver_id: transfer.receiver_id,
    offered: "{people} from {transfer.giver} to {transfer.receiver}",
    label: wording.transfer(transfer),
    news: "{transfer.receiver} has gained {people}.",
  }
}

view OpenOffer<Question: Equal + Copy + Owned>(
  shown: Board,
  open: ShownOffer<Question>,
  about: About,
  on.accept: Seen<Question>,
  on.decline,
  on.take_back,
) {
  live giver = if open.may_take_back { "You offer" } else { "{open.giver_captain} offers" }
  live decision = calls.deciding_on(open.question)

  fn accept() {
    news = copy about.news
    await on.accept(@decision.seen)
    toasts.show(news, kind: :success)
  }

  <li class.yours={open.may_answer}>
    <Icon name={about.icon}/>
    <div class="about">
      <h2>"{@giver} {about.offered}"</h2>
      <Prospects
        shown={shown}
        giver_id={about.giver_id}
        receiver_id={about.receiver_id}
        outcome={open.outcome}
      />
      <small class="muted">
        "Offered " <RelativeTime at={open.made_at} is_past={true}/>
        if not open.may_answer { ", and waiting for {open.receiver_captain}" }
      </small>
    </div>
    <div class="row">
      if open.may_answer {
        <button class="primary" aria-label="Accept {about.label}" on.click={await accept()}>
          "Accept"
        </button>
        <button aria-label="Decline {about.label}" on.click={await on.decline()}>"Decline"</button>
      } else if open.may_take_back {
        <button aria-label="Take back {about.label}" on.click={await on.take_back()}>
          "Take back"
        </button>
      }
    </div>
  </li>
}

// What an offer would do to its two tables, and to the finish.
pub view Prospects(shown: Board, giver_id: Int, receiver_id: Int, outcome: Outcome?) {
  <p class="loads">
    if outcome is some(found) {
      <span>{load_change(shown, giver_id, found.giver_load)}</span>
      <span>{load_change(shown, receiver_id, found.receiver_load)}</span>
      <Effect now={shown.forecast} outcome={found}/>
      if found.forecast is some(after) {
        <span>"Done at {wording.clock(after.finish)}"</span>
      }
    } else if shown.tables.first_where(it => it.id == receiver_id) is some(receiver) {
      <span class="effect danger">"{receiver.name} would have over 500 volunteers"</span>
    }
  </p>
}

// Such as "Table 2: 20 s → 5 s".
fn load_change(shown: Board, table_id: Int, after: Pace?) -> Text {
  table = shown.tables.first_where(it => it.id == table_id) else return ""
  "{table.name}: {load_text(table.load)} → {load_text(after)}"
}

fn load_text(load: Pace?) -> Text { load.map(wording.pace) else "nobody there" }

// What an offer would do to the finishing time.
pub view Effect(now: Forecast?, outcome: Outcome) {
  match (now, outcome.forecast) {
    (some(before), some(after)) => {
      saved = wording.minutes_saved(before, after)
      <span class="effect" class.success={saved > 0} class.danger={saved < 0}>
        {wording.saving(saved)}
      </span>
    }
    (some(_), none) => <span class="effect danger">"Would stop the line"</span>
    (none, some(_)) => <span class="effect success">"Gets the line going"</span>
    (none, none) => {}
  }
}

pub view StepOfferButton(day_id: Text, possible: PossibleStepOffer, children: view(), ...button) {
  live decision = calls.deciding_on(possible.terms)

  <button on.click={await Server.offers.make(day_id, @decision.seen)} ...>children()</button>
}
