// Every selected orbit, in a table that can be sorted.
import extra/data_table { Query, column }
import ./atlas
import ./inspector { inspect }
import ./model/decimal_text { write_thousandths }
import ./model/measure { Measure }
import ./model/rows { Row }
import ./physics/energy { in_steps }
import ./physics/orbit { Thousandths }

// The order and the rows per page outlast the view, which goes whenever the selection is empty or
// another tab is open. It comes back at its first page.
var query = Query {}

pub view OrbitTable() {
  var page = 1
  live columns = [
    column("energy", "Energy", numeric: true),
    column("momentum", "L / M", numeric: true),
    column("class", "Class"),
    column("closest", "Closest / M", numeric: true),
    column("farthest", "Farthest / M", numeric: true),
    column("rotation", "Turns per lap", numeric: true),
    column("petals", "Petals", numeric: true),
    column("borderline", "Borderline"),
  ]
  live rows = atlas.selected.map(orbit => Row(orbit))
  live table = data_table.table(
    @rows,
    row => "{row.energy.units}/{row.momentum}",
    @columns,
    @query.with_page(@page),
    default_sort: "-rotation",
    on.query: (@query, @page) = (value, value.page),
  )

  <div class="stack">
    <data_table.Table table={@table} label="Selected orbits" class="in-pane">
      view cell(row, field) {
        match field {
          "energy" => <Chooser row={row}/>
          "momentum" => "{Measure.momentum.padded(row.momentum)}"
          "closest" => "{padded(row.closest)}"
          "farthest" => "{padded(row.farthest)}"
          "rotation" => "{padded(row.rotation)}"
          "borderline" => if row.borderline { "Borderline" }
          else => "{@table.cell_text(row, field)}"
        }
      }
    </data_table.Table>
    <data_table.Footer table={@table}/>
  </div>
}

fn padded(figure: Thousandths?) -> Text {
  figure.map(count => write_thousandths(count, is_padded: true)) else ""
}

view Chooser(row: Row) {
  <button
    class="link row-link"
    aria-current={if atlas.chosen == row.conditions() { "true" }}
    on.click={inspect(row.conditions())}
  >
    {Measure.energy.padded(in_steps(row.energy))}
  </button>
}
