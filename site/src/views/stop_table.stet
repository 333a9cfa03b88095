// The chart's figures, as a table.
import fields
import extra/data_table
import ../rules/walk { Walk }
import ../rules/wording { signed }

data Row { number: Int, background: Text, level: Int, miss: Int, forgetting: Int, push: Int }
Row is fields.Fields

const columns = [
  data_table.column("number", "Stop"),
  data_table.column("background", "Background"),
  data_table.column("level", "Left at"),
  data_table.column("miss", "Off by"),
  data_table.column("forgetting", "Forgetting"),
  data_table.column("push", "Push"),
]

fn row_for(walk: Walk, index: Size) -> Row {
  (stop, reading) = (walk.stops[index], walk.reading(index))
  Row {
    number: index + 1,
    background: stop.background.label,
    level: stop.level,
    miss: reading.miss,
    forgetting: reading.forgetting,
    push: reading.push,
  }
}

pub view StopTable(walk: Walk) {
  live rows = List.filled_by(walk.stops.size, index => row_for(walk, index))
  live table = data_table.table(@rows, row => "{row.number}", columns)

  <details class="stops">
    <summary>"This walk, stop by stop"</summary>
    <data_table.Table table={@table} label="Stops" cards={false}>
      view cell(row, field) {
        match field {
          "miss" => "{signed(row.miss)}"
          "forgetting" => "{signed(row.forgetting)}"
          "push" => "{signed(row.push)}"
          else => "{@table.cell_text(row, field)}"
        }
      }
    </data_table.Table>
  </details>
}
