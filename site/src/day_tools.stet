// What a coordinator uses to edit, repeat or delete a day.
import calls
import editing { Draft }
import icons { Icon }
import router
import widgets/dialog
import widgets/menus { Menu, MenuItem, MenuLink }
import ../../src/board { Board }
import ../../src/planning
import ./details_fields { DetailsFields }
import ./layout { DialogButtons }

pub view DayMenu(shown: Board) {
  var is_editing = false
  live decision = calls.deciding_on(shown.details)

  action delete() {
    skip if running

    is_sure = await dialog.confirm(
      "Delete “{shown.details.title}”?",
      detail: "Its steps, tables and history go with it, for everyone.",
      accept: "Delete",
      is_destructive: true,
    )
    if not is_sure { return }
    await Server.planning.delete(shown.id, @decision.seen)
    router.replace("/")
  }

  <Menu>
    view label() { <Icon name={icons.settings_2}/>"Manage day" }
    if shown.may_plan {
      <MenuItem on.click={@is_editing = true}>"Edit details"</MenuItem>
    }
    <MenuLink href="/days/new?like={shown.id}">"Plan another like it"</MenuLink>
    <MenuItem on.click={delete()}>"Delete day"</MenuItem>
  </Menu>
  if @is_editing {
    <DetailsEditor shown={shown} on.close={@is_editing = false}/>
  }
}

// For a day that an earlier release saved.
pub view ZoneRequest(shown: Board) {
  var is_editing = false

  if shown.may_plan and shown.details.zone is none {
    <p class="alert warning">
      <span>
        "This day has no time zone, so a change to the line counts from the start or the count, and not from when it's made. "
        if shown.tally is none {
          <button class="link" on.click={@is_editing = true}>"Choose a time zone"</button>
        } else {
          "Clear the count of kits, and then choose a time zone."
        }
      </span>
    </p>
  }
  if @is_editing {
    <DetailsEditor shown={shown} on.close={@is_editing = false}/>
  }
}

view DetailsEditor(shown: Board, on.close) {
  var draft = Draft.of(shown.details)

  <dialog.Dialog aria-label="Edit details" on.close={on.close()}>
    <form
      edits={edit @draft}
      key={shown.id}
      on.submit={
        await Server.planning.update(shown.id, form)
        on.close()
      }
    >
      <h2>"Edit details"</h2>
      <DetailsFields details={edit @draft} saved={shown.details}/>
      <DialogButtons on.cancel={on.close()}/>
    </form>
  </dialog.Dialog>
}
