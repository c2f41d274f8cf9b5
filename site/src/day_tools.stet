// What a coordinator uses to edit, repeat or delete a day.
import calls
import editing { Draft }
import icons { Icon }
import router
import widgets/dialog
import widgets/menus { Menu, MenuItem, MenuLink }
import ../../src/board { Board }
import ../../src/planning
import ./details_fields { DetailsFields }
import ./layout { DialogButtons }

pub view DayMenu(shown: Board) {
  var is_editing = false
  live decision = calls.deciding_on(shown.details)

  action delete() {
    skip if running

    is_sure = await dialog.confirm(
      "Delete “{shown.details.title}”?",
      detail: "Its steps, tables and history go with it, for everyone.",
      accept: "Delete",
      is_destructive: true,
    )
    if not is_sure { return }
    await Server.planning.delete(shown.id, @decision.seen)
    router.replace("/")
  }

  <Menu>
    view label() { <Icon name={icons.settings_2}/>"Manage day" }
    if shown.may_plan {
      <MenuItem on.click={@is_editing = true}>"Edit details"</MenuItem>
    }
    <MenuLink href="/days/new?like={shown.id}">"Plan another like it"</MenuLink>
    <MenuItem on.click={delete()}>"Delete day"</MenuItem>
  </Menu>
  if @is_editing {
    <DetailsEditor shown={shown} on.close={@is_editing = false}/>
  }
}

view DetailsEditor(shown: Board, on.close) {
  var draft = Draft.of(shown.details)

  <dialog.Dialog aria-label="Edit details" on.close={on.close()}>
    <form
      edits={edit @draft}
      key={shown.id}
      on.submit={
        await Server.planning.update(shown.id, form)
        on.close()
      }
    >
      <h2>"Edit details"</h2>
      <DetailsFields details={edit @draft} saved_date={shown.details.date}/>
      <DialogButtons on.cancel={on.close()}/>
    </form>
  </dialog.Dialog>
}
