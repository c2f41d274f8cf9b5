// The figures at the top of a day's screen.
import locale
import ../../share/times { ClockMinute }
import ../../src/board { Board }
import ../../src/forecast { Forecast }
import ./wording

pub view ForecastFigures(shown: Board) {
  if (finish_of(shown), shown.minutes_to_spare) is (some(finish), some(spare)) {
    <dl class="stats">
      <div>
        <dt>
          if shown.kits_left == 0 { "Finished" } else { "Predicted finish" }
        </dt>
        <dd>{wording.clock(finish)}</dd>
        <dd class={if spare < 0 { "danger" } else { "success" }}>
          {wording.margin(spare)}
        </dd>
      </div>
      if shown.forecast is some(predicted) { <LineFigures shown={shown} predicted={predicted}/> }
    </dl>
  } else if not shown.is_over {
    waiting = shown.tables.filter(table => table.load is none).map(table => table.name)
    <p class="alert warning">
      "There's no forecast until every table with steps has a volunteer. Waiting for {locale.list(waiting)}."
    </p>
  }
}

// Once every kit is counted the finish is a fact, and needs no forecast.
fn finish_of(shown: Board) -> ClockMinute? {
  if shown.kits_left > 0 { return shown.forecast?.finish }
  shown.tally.map(tally => ClockMinute(tally.at.ms_since_midnight().ceil_div(60_000)))
}

view LineFigures(shown: Board, predicted: Forecast) {
  live slowest = shown.tables.filter(table => predicted.slowest_ids.has(table.id))
  live volunteers = shown.tables.sum(table => Int(table.volunteers))
  live per_kit = predicted.pace.per_kit()
  live busy = F64(shown.tables.sum(table => table.work)) / (@per_kit * F64(@volunteers))

  <div>
    <dt>"Line's pace"</dt>
    <dd>"{wording.pace(predicted.pace)} a kit"</dd>
    <dd>"{locale.number(3_600.0 / @per_kit, max_decimals: 0)} an hour"</dd>
  </div>
  <div>
    <dt>"Slowest table"</dt>
    if @slowest is [only] {
      <dd>{only.name}</dd>
      <dd>"{wording.length(only.work)} of work for {wording.volunteers(only.volunteers)}"</dd>
    } else {
      <dd>"{@slowest.size} are tied"</dd>
      <dd>{locale.list(@slowest.map(table => table.name))}</dd>
    }
  </div>
  <div>
    <dt>"Volunteers"</dt>
    <dd>"{@volunteers}"</dd>
    <dd>"Busy {locale.percent(@busy)} of the time"</dd>
  </div>
}

// The sum behind the finishing time, for someone who wants to check it.
pub view Working(shown: Board, predicted: Forecast) {
  live each_kit = "one every {wording.pace(predicted.pace)}"
  live breaks = match shown.details.break_times {
    some(times) => "allowing for the break from {wording.span(times)}"
    none => "with no breaks"
  }

  <p>
    "The line goes at the pace of the table with the most seconds of work per volunteer. "
    if shown.reckoned is some(so_far) {
      from = shown.tally.map(it => "the count at {locale.time(it.at)}") else "the first kit"
      left = shown.details.kits - so_far.packed
      "Going on from {from}, at the pace that the line had at each time, that makes {so_far.packed.with_noun("kit", "kits")} by {wording.clock(so_far.minute)}. "
      if so_far.packed == 0 {
        "The first is on its way, and the other {(left - 1).with_commas()} follow, {@each_kit}. "
      } else if left > 0 {
        "The other {left.with_commas()} follow, {@each_kit}. "
      }
    } else if shown.tally is some(tally) {
      "At {locale.time(tally.at)} there were {shown.kits_left.with_commas()} left to pack, {@each_kit}. "
    } else {
      first_kit = wording.length(shown.tables.sum(table => table.work))
      "From {locale.time(shown.details.starts)}, the first kit takes {first_kit} to pass every table, and the other {(shown.kits_left - 1).with_commas()} follow, {@each_kit}. "
    }
    "That comes to {wording.clock(predicted.finish)}, {@breaks}."
  </p>
}
