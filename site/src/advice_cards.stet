// What would speed up the line.
import icons { Icon }
import ../../src/advice { Advice, Idea }
import ../../src/board { Board }
import ../../src/forecast { Forecast }
import ../../src/handover { Handover }
import ../../src/route { Route }
import ./captains { NoButton }
import ./offer_views { Effect, StepOfferButton }
import ./wording

// The advice in one line, for the top of the screen.
pub view BestMove(shown: Board) {
  (some(now), some(given)) = (shown.forecast, shown.advice) else return
  best = given.suggestions.first() else return
  saved = wording.minutes_saved(now, best.forecast)

  <p class="best-move">
    <Icon name={icons.lightbulb}/>
    <span>
      if given.route.length == 0 { "The line is balanced. " }
      <b>"{describe(best)}"</b>
      if saved > 0 {
        " to finish {wording.saving(saved)}. "
      } else if now.pace.is_slower_than(best.forecast.pace) {
        " {wording.only_faster} "
      } else {
        " as a start. "
      }
      <a href="#advice">"See what would help"</a>
    </span>
  </p>
}

pub view AdviceCards(shown: Board, now: Forecast, given: Advice) {
  <section id="advice">
    <h2>"What would help"</h2>
    <div class="cards snug">
      for rank, idea in given.suggestions key rank {
        <Suggestion shown={shown} now={now} idea={idea} is_best={rank == 0}/>
      }
      if not given.suggestions.any(idea => idea.move is :pass(_)) {
        <article class="card quiet">
          <p class="kind"><Icon name={icons.arrow_right_left}/>"Best handover"</p>
          <h3>"No single handover helps"</h3>
          <p class="muted">
            "Each would miss the slowest table, or slow its neighbor just as much."
          </p>
        </article>
      }
      <RouteCard shown={shown} now={now} way={given.route}/>
    </div>
  </section>
}

view RouteCard(shown: Board, now: Forecast, way: Route) {
  <article class="card route">
    <p class="kind"><Icon name={icons.scale}/>"Best balance"</p>
    if way.first_handovers.first() is some(first) {
      <h3>"The fastest line is {way.length.with_noun("handover", "handovers")} away"</h3>
      <p><Gain now={now} after={way.forecast}/></p>
      <ol>
        for at, passing in way.first_handovers key at { <li>{wording.handover(passing)}</li> }
      </ol>
      if way.length > way.first_handovers.size {
        <small class="muted">"And then {way.length - way.first_handovers.size} more."</small>
      }
      <NextStep shown={shown} passing={first} label="Make the first offer"/>
    } else {
      <h3 class="success">"The line is balanced"</h3>
      <p class="muted">"With these headcounts, no other split of the steps would be faster."</p>
    }
  </article>
}

view Suggestion(shown: Board, now: Forecast, idea: Idea, is_best: Bool) {
  live is_faster = now.pace.is_slower_than(idea.forecast.pace)
  live is_outdone =
    shown.seating is some(:better(found)) and idea.forecast.pace.is_slower_than(found.forecast.pace)

  <article class="card suggestion" class.best={is_best}>
    <p class="kind">
      match idea.move {
        :pass(_) => { <Icon name={icons.arrow_right_left}/>"Best handover" }
        :add_volunteer(_) => { <Icon name={icons.user_plus}/>"Extra volunteer" }
      }
      if is_best {
        <span class="badge primary">
          if @is_outdone { "Next best" } else if @is_faster { "Helps most" } else { "Start here" }
        </span>
      }
    </p>
    <h3>{describe(idea)}</h3>
    <p class="gain">
      if @is_faster {
        <Gain now={now} after={idea.forecast}/>
      } else {
        "The slowest tables are tied, so the line only speeds up once each of them has had help."
      }
    </p>
    match idea.move {
      :pass(passing) => <NextStep shown={shown} passing={passing}/>
      :add_volunteer(_) => <small class="muted">"Send the next person who arrives there."</small>
    }
  </article>
}

view Gain(now: Forecast, after: Forecast) {
  <b class="success">{wording.saving(wording.minutes_saved(now, after))}</b>
  " · {wording.prospect(after)}"
}

pub fn describe(idea: Idea) -> Text {
  match idea.move {
    :pass(passing) => wording.handover(passing)
    :add_volunteer(table) => "Add a volunteer to {table}"
  }
}

// Says who can set a handover going, or gives them the button.
view NextStep(shown: Board, passing: Handover, label: Str = "Make this offer") {
  if shown.possible_step_offers.first_where(it => it.handover == passing) is some(possible) {
    // The way to the fastest line may pass over a table that has nobody at it.
    would_stop = possible.outcome.forecast is none
    <StepOfferButton
      day_id={shown.id}
      possible={possible}
      class={if would_stop { "small" } else { "primary small" }}
    >
      {label}
      if would_stop {
        <Effect now={shown.forecast} outcome={possible.outcome}/>
      }
    </StepOfferButton>
  } else if shown.step_offers.first_where(it => it.question.handover == passing) is some(open) {
    <small class="muted">
      "“{passing.step.name}” is on offer, and waiting for {open.receiver_captain}."
    </small>
  } else {
    <NoButton
      shown={shown}
      giver_id={passing.giver_id}
      receiver_id={passing.receiver_id}
      otherwise="The captain of {passing.giver} can offer “{passing.step.name}”."
    />
  }
}
