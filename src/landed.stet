// Each landed trip waits until an instructor logs it as an outing, or dismisses it.
import calls
import time
import server/backend { Staff, Tx, User }
import ../share/one_day
import ../share/report { Note, Outcome, Report }
import ../share/shown_trip { TripKey, WaitingTrip }
import ../share/wind { Knots }
import ./access { ChildFile }
import ./outings
import ./sailors
import ./state { Outing, State }

// In the order of their launches.
export query waiting(staff: Staff, db: State) -> List<WaitingTrip> {
  access.visible_children(db, User.of_staff(staff))
    .flat_map(file => waiting_for(db, file))
    .sorted_by(trip => (trip.key.trip_id[..], trip.name[..]))
}

fn waiting_for(db: State, file: ChildFile) -> List<WaitingTrip> {
  trips = access.trips_to_log(db, file)
  if trips.is_empty() { return [] }
  logged = access.outings(db, file)
  trips.map(landed => {
    day = db.date_at(landed.trip.launched_at)
    WaitingTrip {
      key: TripKey { child_id: file.id, trip_id: landed.trip.id },
      name: file.child.name,
      boat: landed.trip.boat,
      day,
      launched_at: landed.trip.launched_at,
      landed_at: landed.at,
      landing_id: landed.landing_id,
      same_day: logged
        .filter(((_, outing)) => outing.report.day == day)
        .map(((id, outing)) => sailors.log_entry(db, id, outing)),
    }
  })
}

// `known_that_day` is as it is for `outings.log`. An outing takes its trip's id, so that can also
// name a trip that comes earlier in the same call.
pub data TripReport { trip: TripKey, known_that_day: List<Text>, outcome: Outcome, note: Note = "" }

// Logs all of these trips, or none.
export mutation log(
  staff: Staff,
  edit db: State,
  edit tx: Tx,
  wind: Knots,
  reports: List<TripReport>,
) {
  claim if succeeds {
    every sent in reports { is_logged(sent, wind, old db, db) }
  }

  // Trips from different days never share a wind.
  claim if succeeds {
    every one in reports {
      every other in reports {
        launch_day(one.trip, old db) == launch_day(other.trip, old db)
      }
    }
  }

  // No other outing is added or changed.
  claim every child_id: Text {
    every trip_id: Text {
      reports.any(sent => sent.trip == TripKey { child_id, trip_id })
        or db.outings.row((child_id, trip_id)) == (old db).outings.row((child_id, trip_id))
    }
  }

  if reports.is_empty() { fail calls.invalid("Tick the trips to log.") }
  one_day.check_trips(reports.map(sent => day_of(db, staff, sent.trip)))
  for done, sent in reports {
    invariant every key: (Text, Text) {
      (old db).outings.row(key) is none or db.outings.row(key) == (old db).outings.row(key)
    }

    invariant every earlier in reports[..done] { is_logged(earlier, wind, old db, db) }
    invariant every key: (Text, Text) {
      reports[..done].any(earlier => (earlier.trip.child_id, earlier.trip.trip_id) == key)
        or (db.outings.row(key) == (old db).outings.row(key)
          and db.trips_to_log.row(key) == (old db).trips_to_log.row(key))
    }

    TripKey { child_id, trip_id } = sent.trip
    file = access.child(db, User.of_staff(staff), child_id)
    trip = access.trip_to_log(db, file, trip_id)
    day = db.date_at(trip.launched_at)
    report = Report { day, boat: trip.boat, wind, outcome: sent.outcome, note: sent.note }
    outings.check_may_log(db, file, report, sent.known_that_day, tx.now)
    db.trips_to_log.remove((child_id, trip_id))
    db.add_outing(child_id, trip_id, Outing { report, logged_by: tx.user_id })
  }
}

fn day_of(db: State, staff: Staff, key: TripKey) -> time.Date {
  claim if succeeds { launch_day(key, db) == result }

  file = access.child(db, User.of_staff(staff), key.child_id)
  db.date_at(access.trip_to_log(db, file, key.trip_id).launched_at)
}

// Dismisses all of these trips, or none, so that nobody takes one that was logged to have no
// outing.
export mutation dismiss(staff: Staff, edit db: State, keys: List<TripKey>) {
  claim identical(db.outings, (old db).outings)

  for key in keys {
    _ = access.trip_to_log(db, access.child(db, User.of_staff(staff), key.child_id), key.trip_id)
    db.trips_to_log.remove((key.child_id, key.trip_id))
  }
}

// Whether a trip that was waiting no longer is, and has become the outing that has its id. Each
// that the child had on that day was confirmed to be a different one.
spec fn is_logged(sent: TripReport, wind: Knots, before: State, after: State) -> Bool {
  TripKey { child_id, trip_id } = sent.trip
  trip = before.saved_landed(child_id, trip_id)?.trip else return false
  report = after.saved_outing(child_id, trip_id)?.report else return false
  after.trips_to_log.row((child_id, trip_id)) is none
    and (report.day, report.boat) == (before.date_at(trip.launched_at), trip.boat)
    and (report.wind, report.outcome, report.note) == (wind, sent.outcome, sent.note)
    and every id: Text {
      if before.saved_outing(child_id, id)?.report.day == report.day { sent.known_that_day.has(id) }
    }
}

spec fn launch_day(key: TripKey, db: State) -> time.Date? {
  db.date_at(try db.saved_landed(key.child_id, key.trip_id)?.trip.launched_at)
}
