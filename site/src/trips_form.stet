// The dialog in which an instructor logs several trips at once.
import editing { Draft }
import locale
import widgets/dialog
import widgets/toasts
import ../../share/report { LogEntry, Note, Outcome }
import ../../share/shown_trip { WaitingTrip }
import ../../share/wind { Knots }
import ../../src/landed { TripReport }
import ../../src/sailors { Overview }
import ./midnight
import ./outing_forms { AlreadyLogged }
import ./whose { Whose }
import ./wind_field { WindField }

data Line { outcome: Outcome, note: Note = "" }

// It has a line for each trip, in the same order.
data Sheet { wind: Knots, lines: List<Line> }

fn add_lines(edit sheet: Draft<Sheet>, count: Int) {
  for _ in 0..count { _ = sheet.lines.add() }
}

// `trips` are all from one day. `waiting` is the latest word on every trip that's still waiting.
pub view TripsDialog(
  trips: List<WaitingTrip>,
  waiting: List<WaitingTrip>,
  overview: Overview,
  on.close,
) {
  var draft = Draft<Sheet>.blank().preset((edit new) => add_lines(edit new, trips.size))
  live latest =
    trips.map(trip => waiting.first_where(other => other.key == trip.key).map(it => copy it))

  fn save(sheet: Sheet) {
    var reports = List<TripReport>()
    for i, line in sheet.lines {
      known_that_day = logged_that_day(@latest[i]).map(entry => entry.id) + earlier_trips(trips, i)
      reports.push(TripReport {
        trip: trips[i].key,
        known_that_day,
        outcome: line.outcome,
        note: line.note,
      })
    }

    await Server.landed.log(sheet.wind, reports)
    toasts.show("Logged {reports.size.with_noun("outing", "outings")}.", kind: :success)
    await on.close()
  }

  <dialog.AlertDialog aria-label="Logging trips" on.close={on.close()}>
    <form
      edits={edit @draft}
      key={trips.map(trip => "{trip.key.child_id} {trip.key.trip_id}").join(" ")}
      on.submit={await save(form)}
    >
      <h2>"Log {trips.size.with_noun("trip", "trips")}"</h2>
      <WindField label="Wind during the trips" knots={edit @draft.wind}/>
      for i, trip in trips if i < @draft.lines.size {
        <fieldset class="line">
          <legend>
            <TripLabel trip={trip} landed_at={@latest[i]?.landed_at} overview={overview}/>
          </legend>
          // allow(old-index): No line is added, removed or moved while the form is open.
          <LineFields line={edit @draft.lines[i]} name={trip.name}/>
          logged = logged_that_day(@latest[i])
          is_repeated = not earlier_trips(trips, i).is_empty()
          if @latest[i] is none {
            <p class="alert warning">
              "This trip has just been logged, dismissed or put back afloat."
            </p>
          } else if is_repeated or not logged.is_empty() {
            <AlreadyLogged entries={logged}>
              if is_repeated {
                <p>"{trip.name} has another trip from that day in this form."</p>
              }
            </AlreadyLogged>
          }
        </fieldset>
      }
      <footer>
        <button type="button" on.click={on.close()}>"Cancel"</button>
        <button class="primary">"Save outings"</button>
      </footer>
    </form>
  </dialog.AlertDialog>
}

fn logged_that_day(trip: WaitingTrip?) -> List<LogEntry> { trip?.same_day else [] }

// The ids of the trips before this one that the same child made.
fn earlier_trips(trips: [WaitingTrip], at: Int) -> List<Text> {
  child_id = trips[at].key.child_id
  trips[..at].filter(other => other.key.child_id == child_id).map(other => other.key.trip_id)
}

view LineFields(edit line: Draft<Line>, name: Str) {
  <div class="pair">
    for outcome in Outcome.all key outcome {
      <label class="choice">
        <input
          type="radio"
          value={outcome.name}
          checked={edit @line.outcome}
          aria-label="{name}: {outcome.label}"
        />
        {outcome.label}
      </label>
    }
  </div>
  <textarea
    aria-label="Note for {name}"
    placeholder="Note for the parents (optional)"
    value={edit @line.note}
  ></textarea>
}

// `landed_at` is none once the trip has stopped waiting, since its landing may have been taken
// back.
pub view TripLabel(trip: WaitingTrip, landed_at: Moment?, overview: Overview) {
  is_todays = trip.day == overview.today.date and not midnight.has_ended(overview.today)
  day = if is_todays { "" } else { "{locale.date(trip.day)}, " }
  until = landed_at.map(at => Text(" to {locale.moment_time(at)}")) else ""

  <span class="about">
    <strong>{trip.name}</strong>
    <small class="muted">"{trip.boat} · {day}{locale.moment_time(trip.launched_at)}{until}"</small>
    if overview.sailors.first_where(sailor => sailor.id == trip.key.child_id) is some(sailor) {
      <Whose sailor={sailor} overview={overview}/>
    }
  </span>
}
