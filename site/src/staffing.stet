// How many volunteers each table has, how many it needs, and how many the best seating gives it.
import fields
import icons { Icon }
import locale
import extra/data_table
import ../../src/board { Board }
import ../../src/needs { Needs }
import ./seating_views { SeatingCard }
import ./wording

pub view Staffing(shown: Board) {
  (some(needed), some(best)) = (shown.needs, shown.seating) else return

  <section id="staffing">
    <h2>"Where the volunteers are needed"</h2>
    <div class="cards snug">
      <NeedsCard shown={shown} needed={needed}/>
      <SeatingCard shown={shown} best={best}/>
    </div>
    <Headcounts shown={shown}/>
  </section>
}

view NeedsCard(shown: Board, needed: Needs) {
  live deadline = locale.time(shown.details.ends)
  live present = shown.tables.sum(table => Int(table.volunteers))

  <article class="card needs">
    <p class="kind"><Icon name={icons.users}/>"What we need"</p>
    match needed {
      :at_least(headcounts) => {
        total = headcounts.sum(it => Int(it))
        <h3>"{wording.volunteers(total)} to finish by {@deadline}"</h3>
        <p>
          "We have {@present}, which is "
          <b class={if @present < total { "danger" } else { "success" }}>
            {wording.surplus(@present - total)}
          </b>
          "."
        </p>
        <p class="muted">"That's with the steps as they are, and everyone where they're needed."</p>
      }
      :cannot_finish => {
        <h3 class="danger">"We can't finish in time"</h3>
        <p class="muted">"Even 500 volunteers at each table wouldn't be done by {@deadline}."</p>
      }
    }
  </article>
}

data Row { id: Int, name: Text, present: Int, needed: Int? = none, seated: Int? = none }

Row is fields.Fields

view Headcounts(shown: Board) {
  live columns = [
    data_table.column("name", "Table", sortable: false, cell_class: "wrap"),
    data_table.column("present", "Has", sortable: false, width: 56, numeric: true),
    data_table.column("needed", "Needs", sortable: false, width: 72, numeric: true),
    data_table.column("seated", "Best seating", sortable: false, width: 108, numeric: true),
  ]
  live table = data_table.table(rows_for(shown), row => "{row.id}", @columns, is_paged: false)

  <data_table.Table table={@table} label="Headcounts" cards={false} style.max-width="36rem">
    view cell(row, field) {
      match field {
        "name" => "{row.name}"
        "present" => "{row.present}"
        "needed" => <span class.danger={row.present < (row.needed else 0)}>
          {figure(row.needed)}
        </span>
        else => "{figure(row.seated)}"
      }
    }
  </data_table.Table>
}

fn figure(count: Int?) -> Text { count.map(it => "{it}") else "–" }

fn rows_for(shown: Board) -> List<Row> {
  var rows = List<Row>()
  for at, table in shown.tables {
    var row = Row { id: table.id, name: table.name, present: table.volunteers }
    if shown.needs is some(:at_least(headcounts)) { row.needed = Int(headcounts[at]) }
    row.seated = match shown.seating {
      some(:better(found)) => Int(found.headcounts[at])
      some(:nobody_moves) => row.present
      else => none
    }

    rows.push(row)
  }

  rows
}
