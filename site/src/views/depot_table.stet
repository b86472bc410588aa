// Each depot, and how the convoy should stand when it gets back to it.
import fields
import extra/data_table
import ../rules/convoy { Depot }
import ../rules/forecast { Forecast }
import ../words { date, liters, place }

data Row { laid_on: Int, km: Int, left: Int, status: Text }
Row is fields.Fields

const columns: List<data_table.Column> = [
  data_table.column("km", "Place"),
  data_table.column("laid_on", "Laid"),
  data_table.column("left", "Left there"),
  data_table.column("status", "Status", sortable: false, cell_class: "wrap"),
]

pub view DepotTable(ahead: Forecast) {
  live rows = ahead.log.convoy.depots.map(depot => Row {
    laid_on: depot.laid_on,
    km: depot.km,
    left: depot.left,
    status: status(ahead, depot),
  })

  live table = data_table.table(@rows, row => "{row.laid_on}", columns)

  <data_table.Table
    table={@table}
    label="Depots"
    id="depots"
    empty="There are no depots yet. Fuel that waits in one isn't hauled to the station and back."
  >
    view cell(row, field) {
      match field {
        "km" => <b>{place(ahead.log.plan, row.km)}</b>
        "laid_on" => "Day {row.laid_on}"
        "left" => "{liters(row.left)}"
        else => "{row.status}"
      }
    }
  </data_table.Table>
  if @rows.size > data_table.Query {}.page_size { <data_table.Footer table={@table}/> }
}

fn status(ahead: Forecast, depot: Depot) -> Text {
  if depot.remaining() == 0 { return "Picked up." }
  if not depot.is_waiting() { return "{liters(depot.remaining())} left behind." }
  rest = if depot.recovered > 0 { "{liters(depot.remaining())} remains. " } else { "" }
  if depot.km == ahead.handover.start.km {
    return "{rest}In tonight's camp, and counted for the way home."
  }

  if not ahead.gets_back_to(depot.km) {
    return "{rest}Not counted yet, and the fuel runs out before it."
  }

  point = ahead.handover.way_home.first_where(point => point.km == depot.km)
    else panic("the way home stops at every waiting depot")
  due = date(ahead.log.plan, ahead.homeward_day(point))
  "{rest}Not counted yet. Due about {due}, with {liters(point.on_arrival)} still aboard."
}
