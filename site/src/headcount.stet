// A table's headcount, for someone who may change it.
import editing { Draft }
import icons { Icon }
import ../../share/values { Headcount }
import ../../src/board { ShownTable }
import ../../src/counts

pub view HeadcountForm(day_id: Text, table: ShownTable) {
  var draft = Draft.of(table.volunteers)

  fn change_by(amount: Int) {
    if Headcount.of((@draft.value() else 0) + amount) is some(next) { @draft.set(next) }
  }

  <form
    edits={edit @draft}
    key={table.id}
    on.submit={await Server.counts.set_headcount(day_id, table.id, form)}
  >
    <div class="stepper">
      <span aria-hidden="true">"Volunteers"</span>
      <button
        type="button"
        class="icon small"
        aria-label="One fewer at {table.name}"
        on.click={change_by(-1)}
      >
        <Icon name={icons.minus}/>
      </button>
      <input
        aria-label="Volunteers at {table.name}"
        inputmode="numeric"
        value={edit @draft}
        required
      />
      <button
        type="button"
        class="icon small"
        aria-label="One more at {table.name}"
        on.click={change_by(1)}
      >
        <Icon name={icons.plus}/>
      </button>
    </div>
    if @draft.value() != table.volunteers {
      <button class="primary small" aria-label="Save headcount of {table.name}">
        "Save headcount"
      </button>
    }
  </form>
}
