// One day's line, which its coordinators and captains all work on at once.
import icons { Icon }
import locale
import ../../src/board { Board }
import ./advice_cards { AdviceCards, BestMove }
import ./captains
import ./day_tools { DayMenu, ZoneRequest }
import ./forecast_figures { ForecastFigures, Working }
import ./history_list { HistoryList }
import ./layout { Shell }
import ./moves_table { MovesTable }
import ./offer_views { OpenOffers }
import ./seating_views { LeadingSeating }
import ./staffing { Staffing }
import ./step_tools { StepEditor }
import ./table_card { TableCard }
import ./tally_views { TallyBar }
import ./wording

view BoardScreen(id: Text) at "/days/{id}" in Shell {
  live sent = await Server.board.show(id)
  live disabled_ids = await Server.board.disabled_captains(id)
  live shown = captains.with_disabled(@sent, @disabled_ids)

  // A step's editor is drawn here, so that it stays open if the step moves to another table.
  var edited_id: Int? = none
  live edited = @shown.tables.flat_map(table => table.steps).first_where(it => it.id == @edited_id)

  <title>{@shown.details.title}</title>
  <Heading shown={@shown}/>
  if @shown.is_over {
    <p class="alert">"This day is over, so its plan can't be changed."</p>
  }
  <ZoneRequest shown={@shown}/>
  <ForecastFigures shown={@shown}/>
  <TallyBar shown={@shown}/>
  <LeadingSeating shown={@shown}/>
  <BestMove shown={@shown}/>
  <OpenOffers shown={@shown}/>
  <ol class="line snug" aria-label="The tables, in order">
    for table in @shown.tables {
      <TableCard shown={@shown} table={table} on.edit_step={@edited_id = value}/>
    }
  </ol>
  if @edited is some(step) {
    <StepEditor key={step.id} day_id={id} step={step} on.close={@edited_id = none}/>
  }
  if @shown.may_plan {
    <small class="muted">"Press a step to correct or remove it. Only captains can move one."</small>
  }
  <Staffing shown={@shown}/>
  if (@shown.forecast, @shown.advice) is (some(now), some(given)) {
    <AdviceCards shown={@shown} now={now} given={given}/>
    <details>
      <summary>"Compare every move"</summary>
      <MovesTable now={now} ideas={given.ideas}/>
    </details>
    <details>
      <summary>"How the finish is worked out"</summary>
      <Working shown={@shown} predicted={now}/>
    </details>
  }
  <HistoryList events={@shown.events}/>
}

view Heading(shown: Board) {
  live details = shown.details

  <header>
    <hgroup>
      <h1>{@details.title}</h1>
      <p class="facts">
        <span><Icon name={icons.calendar}/>{locale.date(@details.date, :full)}</span>
        <span>
          <Icon name={icons.clock}/>
          "{locale.time(@details.starts)} to {locale.time(@details.ends)}"
        </span>
        if @details.break_times is some(times) {
          <span><Icon name={icons.coffee}/>"Break from {wording.span(times)}"</span>
        }
        if @details.zone is some(zone) {
          <span><Icon name={icons.globe}/>{wording.zone(zone)}</span>
        }
        <span><Icon name={icons.package}/>{@details.kits.with_noun("kit", "kits")}</span>
        if not @details.place.is_blank() {
          <span><Icon name={icons.map_pin}/>{@details.place}</span>
        }
      </p>
    </hgroup>
    if shown.tables.first_where(table => table.is_mine) is some(mine) {
      <a class="button narrow-only" href="#table-{mine.id}">"Go to your table"</a>
    }
    <a class="button ghost wide-only" href="/days/{shown.id}/signs">
      <Icon name={icons.printer}/>"Table signs"
    </a>
    if shown.is_coordinator { <DayMenu shown={shown}/> }
  </header>
}
