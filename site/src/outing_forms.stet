// The dialog in which an instructor logs an outing.
import editing { Draft }
import locale
import widgets/dialog
import widgets/toasts
import ../../share/report { LogEntry, Report }
import ../../src/outings { UnloggedTrip }
import ../../src/sailors { Profile, Sailor }
import ../../src/school
import ./layout { Field }
import ./wind_field { WindField }

pub view LogDialog(child_id: Text, on.close) {
  live profile = Server.sailors.profile(child_id)
  live settings = Server.school.settings()
  live trips = Server.outings.unlogged_trips(child_id)

  <dialog.AlertDialog aria-label="Log an outing" on.close={on.close()}>
    if @profile is some(profile) and @settings is some(settings) and @trips is some(trips) {
      <LogForm profile={profile} boats={settings.boats} trips={trips} on.close={on.close()}/>
    } else {
      <p class="muted">
        {
          (@profile.failure else @settings.failure else @trips.failure)?.message
            else "Opening the logbook…"
        }
      </p>
      <button on.click={on.close()}>"Cancel"</button>
    }
  </dialog.AlertDialog>
}

// Most outings are logged on the day, in the child's usual boat. The wind is left blank, since one
// that's too strong would clear the child for more than they've proved.
fn suggest(edit draft: Draft<Report>, profile: Profile) {
  draft.day.set(profile.today.date)
  if profile.sailor.enrollment is :enrolled(boat) { draft.boat.set(boat) }
}

view LogForm(profile: Profile, boats: List<Text>, trips: List<UnloggedTrip>, on.close) {
  live sailor = profile.sailor
  var draft = Draft<Report>.blank().preset((edit new) => suggest(edit new, profile))
  live same_day = profile.logbook.filter(entry => entry.report.day == @draft.day.value())

  fn save(report: Report) {
    known_that_day = @same_day.map(entry => entry.id)
    await Server.outings.log(@sailor.id, known_that_day, report, trips.map(trip => trip.id))
    toasts.show("Logged for {@sailor.name}.", kind: :success)
    await on.close()
  }

  <form edits={edit @draft} key={@sailor.id} on.submit={await save(form)}>
    <h2>"Log an outing for {@sailor.name}"</h2>
    <ReportFields report={edit @draft} boats={boats}/>
    if not @same_day.is_empty() { <AlreadyLogged entries={@same_day}/> }
    if not trips.is_empty() { <NotYetLogged name={@sailor.name} trips={trips}/> }
    <footer>
      <button type="button" on.click={on.close()}>"Cancel"</button>
      <button class="primary">"Save outing"</button>
    </footer>
  </form>
}

pub view AlreadyLogged(entries: List<LogEntry>, children: view()) {
  <Confirmation
    class="already-logged"
    label="This is a different outing"
    ids={entries.map(entry => entry.id)}
  >
    children()
    for entry in entries {
      <p>"{entry.logged_by} has logged one for that day: {entry.report.summary()}."</p>
    }
  </Confirmation>
}

view NotYetLogged(name: Str, trips: List<UnloggedTrip>) {
  <Confirmation class="unlogged" label="This is a different sail" ids={trips.map(trip => trip.id)}>
    <p>"{name} has {trips.size.with_noun("trip", "trips")} still to be logged from the board:"</p>
    <ul>
      for trip in trips {
        launch = "{locale.date(trip.day)}, {locale.moment_time(trip.launched_at)}"
        state = if trip.is_afloat { "still afloat" } else { "waiting to be logged" }
        <li>"{trip.boat} · {launch} · {state}"</li>
      }
    </ul>
  </Confirmation>
}

// Shows what a new outing may repeat, with a box that has to be ticked before it's saved. The tick
// is cleared if their `ids` change, as when a colleague logs another or launches the child again.
view Confirmation(label: Str, ids: List<Text>, children: view(), ...div) {
  <div class="confirmation stack" ...>
    children()
    <div><label><input key={ids.join(" ")} type="checkbox" required/>{label}</label></div>
  </div>
}

pub view ReportFields(edit report: Draft<Report>, boats: List<Text>) {
  <div class="pair">
    <Field label="Date" type="date" value={edit @report.day} required/>
    <div>
      <label>
        "Boat type"
        <select value={edit @report.boat} required>
          <option value="">"Choose…"</option>
          for boat in boats { <option value={boat}>{boat}</option> }
        </select>
      </label>
    </div>
  </div>
  <WindField label="Wind during the outing" knots={edit @report.wind}/>
  <fieldset>
    <legend>"Did they manage without help?"</legend>
    <div class="pair">
      <label class="choice">
        <input type="radio" value="unaided" checked={edit @report.outcome}/>
        "Yes, unaided"
      </label>
      <label class="choice">
        <input type="radio" value="helped" checked={edit @report.outcome}/>
        "No, needed help"
      </label>
    </div>
  </fieldset>
  <div>
    <label>
      "Note for the parents" <textarea placeholder="Optional" value={edit @report.note}></textarea>
    </label>
  </div>
}
