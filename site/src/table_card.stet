// One table of the line.
import icons { Icon }
import ../../src/board { Board, ShownTable }
import ./headcount { HeadcountForm }
import ./load_bar { LoadBar }
import ./step_list { StepList }
import ./table_tools { TableEditor, TableMenu }
import ./volunteer_buttons { OfferVolunteers }
import ./wording

pub view TableCard(shown: Board, table: ShownTable, on.edit_step: Int) {
  var is_editing = false

  <li class="table" class.mine={table.is_mine} id="table-{table.id}">
    <div class="heading">
      <h3>{table.name}</h3>
      if shown.may_plan {
        <TableMenu day_id={shown.id} table={table} on.change={@is_editing = true}/>
      }
      <p class="captain">
        if table.captain is some(captain) {
          <Icon name={icons.flag}/>
          {captain.name}
          if table.is_mine { " (you)" }
          if captain.is_disabled { <span class="badge warning">"Can't sign in"</span> }
        } else if shown.may_plan {
          <button
            class="link"
            aria-label="Choose a captain for {table.name}"
            on.click={@is_editing = true}
          >
            "Choose a captain"
          </button>
        } else {
          "No captain yet"
        }
      </p>
    </div>
    <LoadBar shown={shown} table={table}/>
    <div class="people">
      if table.may_count {
        <HeadcountForm day_id={shown.id} table={table}/>
      } else {
        <p class="headcount"><Icon name={icons.users}/>{wording.volunteers(table.volunteers)}</p>
      }
      <OfferVolunteers shown={shown} table={table}/>
    </div>
    <StepList shown={shown} table={table} on.edit_step={on.edit_step(value)}/>
    if @is_editing {
      <TableEditor day_id={shown.id} table={table} on.close={@is_editing = false}/>
    }
  </li>
}
