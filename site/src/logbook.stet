// The table of a child's outings.
import locale
import extra/data_table { column }
import ../../share/report { LogEntry }
import ../../share/wind { in_knots }
import ../../src/sailors { Profile }
import ./outing_menu { CorrectionDialog, OutingMenu }

pub view Logbook(profile: Profile, may_change: Bool) {
  live child_id = profile.sailor.id
  live columns = logbook_columns(may_change)
  live table =
    data_table.table(profile.logbook, entry => entry.id, @columns, default_sort: "-report.day")
  var correcting: Text? = none

  <section class="logbook">
    <h2>"Logbook"</h2>
    <data_table.Table table={@table} label="Logbook" empty="No outings have been logged yet.">
      view cell(entry, field) {
        if field == "actions" {
          <OutingMenu child_id={@child_id} entry={entry} on.correct={@correcting = entry.id}/>
        } else {
          <LogCell entry={entry} field={field}/>
        }
      }
    </data_table.Table>
    if not profile.logbook.is_empty() { <data_table.Footer table={@table}/> }
    for entry in profile.logbook if entry.id == @correcting {
      <CorrectionDialog
        child_id={@child_id}
        entry={entry}
        logbook={profile.logbook}
        on.close={@correcting = none}
      />
    }
  </section>
}

fn logbook_columns(may_change: Bool) -> List<data_table.Column> {
  var columns: List<data_table.Column> = [
    column("report.day", "Date"),
    column("report.boat", "Boat"),
    column("report.wind", "Wind"),
    column("report.outcome", "Outcome", cell_class: "card-top"),
    column("report.note", "Report", sortable: false, cell_class: "wrap whole-line"),
  ]
  if may_change { columns.push(data_table.actions_column("Changes")) }
  columns
}

view LogCell(entry: LogEntry, field: Str) {
  report = entry.report

  match field {
    "report.day" => "{locale.date(report.day)}"
    "report.boat" => "{report.boat}"
    "report.wind" => "{in_knots(report.wind)}"
    "report.outcome" => <span class="badge" class.success={report.outcome is :unaided}>
      {report.outcome.label}
    </span>
    else => {
      if not report.note.is_blank() { <p class="note">{report.note}</p> }
      <small class="muted">
        "Logged by {entry.logged_by}"
        if entry.corrected_by is some(name) { ", corrected by {name}" }
      </small>
    }
  }
}
