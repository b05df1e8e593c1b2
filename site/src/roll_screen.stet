// The instructors' table of every child.
import fields
import locale
import time
import extra/data_table { DataTable, column }
import ../../share/wind { in_knots }
import ../../src/sailors { Sailor }
import ./boat_menu { BoatMenu }
import ./layout { Shell }

data RollRow {
  id: Text,
  name: Text,
  boat: Text,
  parents: Text,
  limit: Int,
  cleared_up_to: Int?,
  last_outing: time.Date?,
}

RollRow is fields.Fields

fn RollRow.new(sailor: Sailor) -> RollRow {
  RollRow {
    id: sailor.id,
    name: sailor.name,
    boat: sailor.enrollment.label(),
    parents: sailor.parents.map(parent => parent.name).join(", "),
    limit: sailor.limit,
    cleared_up_to: sailor.cleared_up_to,
    last_outing: sailor.latest_outing?.report.day,
  }
}

view RollScreen() at "/children" in Shell {
  live everyone = await Server.sailors.roll()
  live columns = [
    column("name", "Child"),
    column("boat", "Boat", filter: true),
    column("parents", "Parents"),
    column("limit", "Parent's limit"),
    column("cleared_up_to", "Alone up to"),
    column("last_outing", "Last outing"),
    data_table.actions_column("Enrollment", width: 160),
  ]
  live table = data_table.table(
    @everyone.map(sailor => RollRow(sailor)),
    row => row.id,
    @columns,
    default_sort: "name",
  )

  <title>"Sailors"</title>
  <main class="flow">
    <h1>"Sailors"</h1>
    <DataTable
      table={@table}
      label="Sailors"
      empty="Children are listed here once their parents register them."
    >
      view cell(row, field) {
        match field {
          "name" => <a href="/children/{row.id}">{row.name}</a>
          "limit" => "{in_knots(row.limit)}"
          "cleared_up_to" => "{row.cleared_up_to.map(top => in_knots(top)) else "Not yet"}"
          "last_outing" => "{row.last_outing.map(day => locale.date(day)) else "None"}"
          "actions" => for sailor in @everyone if sailor.id == row.id {
            <BoatMenu sailor={sailor}/>
          }
          else => "{@table.cell_text(row, field)}"
        }
      }
    </DataTable>
  </main>
}
