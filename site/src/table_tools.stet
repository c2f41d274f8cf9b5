// What a coordinator uses to change a table.
import calls
import editing { Draft }
import icons { Icon }
import text_search
import widgets/combobox { Option }
import widgets/dialog
import widgets/menus { Menu, MenuItem }
import ../../src/board { ShownTable }
import ../../src/people { Person }
import ../../src/tables { Removal, TableSettings }
import ./layout { DialogButtons, Field }

pub view TableMenu(day_id: Text, table: ShownTable, on.change) {
  live decision = calls.deciding_on(Removal {
    table_id: table.id,
    captain_id: table.captain?.id,
    volunteers: table.volunteers,
  })

  action remove() {
    skip if running

    if await dialog.confirm("Remove {table.name}?", accept: "Remove", is_destructive: true) {
      await Server.tables.remove(day_id, @decision.seen)
    }
  }

  <Menu class="ghost icon small" aria-label="Change {table.name}">
    view label() { <Icon name={icons.ellipsis}/> }
    <MenuItem on.click={on.change()}>"Name and captain"</MenuItem>
    <MenuItem on.click={Server.tables.add(day_id, :before, table.id)}>
      "Add a table before"
    </MenuItem>
    <MenuItem on.click={Server.tables.add(day_id, :after, table.id)}>"Add a table after"</MenuItem>
    <MenuItem disabled={not table.steps.is_empty()} on.click={remove()}>
      if table.steps.is_empty() { "Remove table" } else { "Remove, once it has no steps" }
    </MenuItem>
  </Menu>
}

pub view TableEditor(day_id: Text, table: ShownTable, on.close) {
  var draft = Draft.of(TableSettings { name: table.name, captain_id: table.captain?.id })
  var search = ""
  live everyone = Server.people.list()

  <dialog.Dialog aria-label="Edit {table.name}" on.close={on.close()}>
    <form
      edits={edit @draft}
      key={table.id}
      data-never-store=""
      on.submit={
        await Server.tables.update(day_id, table.id, form)
        on.close()
      }
    >
      <h2>"Edit {table.name}"</h2>
      <Field label="Table name" value={edit @draft.name} required/>
      <div>
        <label>
          "Captain"
          <combobox.SelectField
            value={edit @draft.captain_id}
            options={@everyone.map(all => choices(all, @search))}
            saved={table.captain.map(it => Option { value: it.id, label: it.name })}
            style.width="100%"
            placeholder="Type a name"
            no_options="Nobody has that name."
            on.search={@search = value}
          />
        </label>
      </div>
      <p class="muted">
        "A captain needs an account. They can create one, or you can "
        <a href="/people">"invite them"</a>
        "."
      </p>
      <DialogButtons on.cancel={on.close()}/>
    </form>
  </dialog.Dialog>
}

// Anyone can join under any name, so each choice has the address that they confirmed.
fn choices(everyone: [Person], search: Str) -> List<Option> {
  everyone
    .filter(person => not person.is_disabled)
    .map(person => Option { value: person.id, label: "{person.name} ({person.email})" })
    .filter(option => text_search.contains(option.label, search))
}
