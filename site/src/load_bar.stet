// A table's seconds of work per volunteer, as a bar with a piece for each step. Side by side, the
// tables' bars make a chart of the line.
import ../../src/board { Board, ShownTable }
import ./wording

pub view LoadBar(shown: Board, table: ShownTable) {
  live longest = shown.tables.filter_map(it => it.load?.per_kit()).max_by(it => it) else 0.0
  live is_slowest = shown.forecast?.slowest_ids.has(table.id) == true

  <div class="load" class.slowest={@is_slowest}>
    if table.load is some(load) {
      percent = if @longest > 0.0 { 100.0 * load.per_kit() / @longest } else { 0.0 }
      <div class="track" aria-hidden="true">
        <div class="bar" style.flex-basis="{percent.round_to(1)}%">
          for step in table.steps {
            <div style.flex-grow="{step.seconds}" title={step.name}></div>
          }
        </div>
      </div>
      <p><b>{wording.pace(load)}</b> " per volunteer"</p>
      if @is_slowest { <span class="badge">"Slowest"</span> }
    } else {
      <div class="track unknown">"Needs a headcount"</div>
    }
  </div>
}
