// Every single move, for someone who wants to compare them.
import fields
import extra/data_table
import ../../src/advice { Idea }
import ../../src/forecast { Forecast }
import ./advice_cards
import ./wording

data Row { index: Int, move: Text, pace: F64, finish: Int, idea: Idea }

Row is fields.Fields

pub view MovesTable(now: Forecast, ideas: List<Idea>) {
  live columns = [
    data_table.column("move", "Move", cell_class: "wrap"),
    data_table.column("pace", "Pace"),
    data_table.column("finish", "Finish"),
    data_table.column("change", "Change", numeric: true, has_data: false),
  ]
  live table =
    data_table.table(rows_for(ideas), row => "{row.index}", @columns, default_sort: "pace")

  <data_table.Table table={@table} label="Every move">
    view cell(row, field) {
      saved = wording.minutes_saved(now, row.idea.forecast)
      match field {
        "move" => "{row.move}"
        "pace" => "{wording.pace(row.idea.forecast.pace)}"
        "finish" => "{wording.clock(row.idea.forecast.finish)}"
        else => <span class.success={saved > 0} class.danger={saved < 0}>
          {wording.saving(saved)}
        </span>
      }
    }
  </data_table.Table>
  if @table.page_count > 1 { <data_table.Footer table={@table}/> }
}

fn rows_for(ideas: [Idea]) -> List<Row> {
  var rows = List<Row>()
  for index, idea in ideas {
    (pace, finish) = (idea.forecast.pace.per_kit(), Int(idea.forecast.finish))
    rows.push(Row { index, move: advice_cards.describe(idea), pace, finish, idea })
  }

  rows
}
