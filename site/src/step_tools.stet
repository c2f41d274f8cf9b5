// What a coordinator uses to add, correct or remove a step.
import calls
import editing { Draft }
import widgets/dialog
import ../../src/board { ShownTable }
import ../../src/line { Step }
import ../../src/steps { StepSettings }
import ./layout { DialogButtons, Field }

pub view NewStep(day_id: Text, table: ShownTable, on.close) {
  live decision = calls.deciding_on(table.end)

  <dialog.Dialog aria-label="New step" on.close={on.close()}>
    <form
      on.submit={
        await Server.steps.add(day_id, @decision.seen, form)
        on.close()
      }
    >
      <h2>"Add a step to {table.name}"</h2>
      <Field label="Step" name="name" required autocomplete="off"/>
      <Field label="Seconds for one kit" name="seconds" inputmode="numeric" required/>
      <label>
        "Where it goes"
        <select name="next_step_id">
          <option value="">"Last at this table"</option>
          for step in table.steps { <option value="{step.id}">"Before “{step.name}”"</option> }
        </select>
      </label>
      <DialogButtons label="Add step" on.cancel={on.close()}/>
    </form>
  </dialog.Dialog>
}

pub view StepEditor(day_id: Text, step: Step, on.close) {
  var draft = Draft.of(StepSettings { name: step.name, seconds: step.seconds })
  live decision = calls.deciding_on(step)

  <dialog.Dialog aria-label="Edit a step" on.close={on.close()}>
    <form
      edits={edit @draft}
      key={step.id}
      on.submit={
        await Server.steps.update(day_id, step.id, form)
        on.close()
      }
    >
      <h2>"Edit “{step.name}”"</h2>
      <Field label="Step" value={edit @draft.name} required/>
      <Field label="Seconds for one kit" inputmode="numeric" value={edit @draft.seconds} required/>
      <DialogButtons on.cancel={on.close()}>
        <button
          type="button"
          class="ghost danger"
          on.click={
            if await dialog.confirm(
              "Remove “{step.name}” from the line?",
              accept: "Remove",
              is_destructive: true,
            ) {
              await Server.steps.remove(day_id, @decision.seen)
            }
          }
        >
          "Remove step"
        </button>
      </DialogButtons>
    </form>
  </dialog.Dialog>
}
