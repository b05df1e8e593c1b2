// The table of a child's outings.
import fields
import locale
import time
import extra/data_table { column }
import ../../share/report { Outcome }
import ../../share/wind { in_knots }
import ../../src/sailors { LogEntry, Profile }

data LogRow {
  id: Text,
  day: time.Date,
  boat: Text,
  wind: Int,
  outcome: Outcome,
  note: Text,
  author: Text,
}

LogRow is fields.Fields

fn LogRow.new(entry: LogEntry) -> LogRow {
  report = entry.report
  LogRow {
    id: entry.id,
    day: report.day,
    boat: report.boat,
    wind: report.wind,
    outcome: report.outcome,
    note: report.note,
    author: entry.logged_by,
  }
}

pub view Logbook(profile: Profile) {
  live columns = [
    column("day", "Date"),
    column("boat", "Boat"),
    column("wind", "Wind"),
    column("outcome", "Outcome", cell_class: "card-top"),
    column("note", "Report", sortable: false, cell_class: "wrap report"),
  ]
  live table =
    data_table.table(profile.logbook.map(entry => LogRow(entry)), row => row.id, @columns)

  <section class="logbook">
    <h2>"Logbook"</h2>
    <data_table.Table table={@table} label="Logbook" empty="No outings have been logged yet.">
      view cell(row, field) { <LogCell row={row} field={field}/> }
    </data_table.Table>
    if not profile.logbook.is_empty() { <data_table.Footer table={@table}/> }
  </section>
}

view LogCell(row: LogRow, field: Str) {
  match field {
    "day" => "{locale.date(row.day)}"
    "boat" => "{row.boat}"
    "wind" => "{in_knots(row.wind)}"
    "outcome" => <span class="badge" class.success={row.outcome is :unaided}>
      {row.outcome.label}
    </span>
    else => {
      if not row.note.is_blank() { <p class="note">{row.note}</p> }
      <small class="muted">{row.author}</small>
    }
  }
}
