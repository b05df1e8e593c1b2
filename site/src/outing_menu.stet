// How an instructor corrects or deletes an outing.
import calls
import editing { Draft }
import icons { Icon }
import locale
import widgets/dialog
import widgets/menus
import ../../share/report { LogEntry }
import ../../src/outings
import ../../src/sailors
import ../../src/school
import ./outing_forms { AlreadyLogged, ReportFields }

pub view OutingMenu(child_id: Text, entry: LogEntry, on.correct) {
  live decision = calls.deciding_on(entry)
  live day = locale.date(entry.report.day)

  action delete() {
    skip if running

    detail = "{entry.report.summary()}. Deleting it may change where this child is placed."
    if await dialog.confirm(
      "Delete the outing on {@day}?",
      detail: detail,
      accept: "Delete outing",
      is_destructive: true,
    ) {
      await Server.outings.delete(child_id, @decision.seen)
    }
  }

  <menus.Menu class="ghost icon" aria-label="Change the outing on {@day}">
    view label() { <Icon name={icons.ellipsis}/> }
    <menus.MenuItem on.click={on.correct()}>"Correct"</menus.MenuItem>
    <menus.MenuItem on.click={delete()}>"Delete"</menus.MenuItem>
  </menus.Menu>
}

pub view CorrectionDialog(child_id: Text, entry: LogEntry, logbook: List<LogEntry>, on.close) {
  var draft = Draft.of(entry.report)
  live settings = Server.school.settings()

  // Those of its own day were confirmed when it was logged.
  live on_new_day = logbook.filter(
    other => other.report.day == @draft.day.value() and other.report.day != entry.report.day
  )

  // The outing's own boat type is offered even if the school no longer has it.
  live other_boats = (@settings?.boats else []).filter(boat => boat != entry.report.boat)

  <dialog.AlertDialog aria-label="Correct an outing" on.close={on.close()}>
    <form
      edits={edit @draft}
      key={entry.id}
      on.submit={
        await Server.outings.correct(child_id, entry.id, @on_new_day.map(other => other.id), form)
        await on.close()
      }
    >
      <h2>"Correct this outing"</h2>
      <ReportFields report={edit @draft} boats={[Text(entry.report.boat)] + @other_boats}/>
      if not @on_new_day.is_empty() { <AlreadyLogged entries={@on_new_day}/> }
      <footer>
        <button type="button" on.click={on.close()}>"Cancel"</button>
        <button class="primary">"Save correction"</button>
      </footer>
    </form>
  </dialog.AlertDialog>
}
