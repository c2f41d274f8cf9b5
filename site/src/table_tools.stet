// What a coordinator uses to change a table.
import editing { Draft }
import text_search
import widgets/combobox { Option }
import widgets/dialog
import ../../src/board { ShownTable }
import ../../src/people { Person }
import ../../src/tables { TableSettings }
import ./layout { DialogButtons, Field }

pub view TableEditor(day_id: Text, table: ShownTable, on.close) {
  var draft = Draft.of(TableSettings { name: table.name, captain_id: table.captain?.id })
  var search = ""
  live everyone = Server.people.list()

  <dialog.Dialog aria-label="Edit {table.name}" on.close={on.close()}>
    <form
      edits={edit @draft}
      key={table.id}
      on.submit={
        await Server.tables.update(day_id, table.id, form)
        on.close()
      }
    >
      <h2>"Edit {table.name}"</h2>
      <Field label="Table name" value={edit @draft.name} required/>
      <div>
        <label>
          "Captain"
          <combobox.SelectField
            value={edit @draft.captain_id}
            options={@everyone.map(all => choices(all, @search))}
            saved={table.captain.map(it => Option { value: it.id, label: it.name })}
            placeholder="Type a name"
            no_options="Nobody has that name."
            on.search={@search = value}
          />
        </label>
      </div>
      <p class="muted">
        "A captain needs an account. They can create one, or you can "
        <a href="/people">"invite them"</a>
        "."
      </p>
      <DialogButtons on.cancel={on.close()}/>
    </form>
  </dialog.Dialog>
}

// Anyone can join under any name, so each choice has the address that they confirmed.
fn choices(everyone: [Person], search: Str) -> List<Option> {
  everyone
    .filter(person => not person.is_disabled)
    .map(person => Option { value: person.id, label: "{person.name} ({person.email})" })
    .filter(option => text_search.contains(option.label, search))
}
