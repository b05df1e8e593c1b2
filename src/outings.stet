// Instructors log each child's outings, and mend their mistakes.
import calls { Edit, Seen }
import time
import server/backend { Staff, Tx, User }
import ../share/report { LogEntry, Report }
import ./access
import ./sailors
import ./school
import ./state { Child, Outing, State }

pub data UnloggedTrip {
  key id: Text,
  boat: Text,
  day: time.Date,
  launched_at: Moment,
  is_afloat: Bool,
}

// The child's trips that are waiting, oldest first, and then the one that they're on.
export query unlogged_trips(staff: Staff, db: State, child_id: Text) -> List<UnloggedTrip> {
  file = access.child(db, User.of_staff(staff), child_id)
  access.unlogged_trips(db, file).map(unlogged => {
    access.Unlogged { id, trip, is_afloat } = unlogged
    launched_at = trip.launched_at
    UnloggedTrip { id, boat: trip.boat, day: db.date_at(launched_at), launched_at, is_afloat }
  })
}

// If two instructors both logged one outing, it would clear the child by itself. So the page says
// which outings it showed for that day, and the instructor confirms that this isn't one of them.
// They do the same for the child's trips that haven't been logged, whatever their dates.
export mutation log(
  staff: Staff,
  edit db: State,
  edit tx: Tx,
  child_id: Text,
  known_that_day: List<Text>,
  report: Report,
  known_trips: List<Text> = [],
) {
  // This adds one outing, as it was reported, to that child's logbook.
  claim if succeeds {
    any id: Text {
      (old db).outings.row((child_id, id)) is none
        and db.outings.differs_only_at((old db).outings, (child_id, id))
        and db.saved_outing(child_id, id)?.report == report
    }
  }

  claim if succeeds { knows_that_day(known_that_day, old db, child_id, report) }
  claim if succeeds { knows_unlogged_trips(known_trips, old db, child_id) }

  file = access.child(db, User.of_staff(staff), child_id)
  check_may_log(db, file, report, known_that_day, tx.now)
  check_is_another_sail(db, file, known_trips)
  db.add_outing(child_id, tx.new_id(), Outing { report, logged_by: tx.user_id })
}

export mutation correct(
  staff: Staff,
  edit db: State,
  edit tx: Tx,
  child_id: Text,
  id: Text,
  known_that_day: List<Text>,
  change: Edit<Report>,
) -> Report {
  // This saves the report as it was sent, and changes no other outing.
  claim every seen: Report {
    every wanted: Report {
      if succeeds and identical(change, Edit.of(seen, wanted)) {
        result == wanted and db.saved_outing(child_id, id)?.report == wanted
      }
    }
  }

  claim db.outings.differs_only_at((old db).outings, (child_id, id))
  claim if succeeds and (old db).saved_outing(child_id, id)?.report.day != result.day {
    knows_that_day(known_that_day, old db, child_id, result)
  }

  file = access.child(db, User.of_staff(staff), child_id)
  saved = access.one_outing(db, file, id)
  report = change.over(saved.report)
  if report == saved.report { return report }

  if report.boat != saved.report.boat { school.check_has_boat(db, report.boat) }
  check_has_happened(db, report, tx.now)
  if report.day != saved.report.day {
    check_is_since_2000(report)
    check_is_different(db, file, report, known_that_day)
  }

  db.save_outing(child_id, id, Outing { ..saved, report, corrected_by: tx.user_id })
  report
}

export mutation delete(staff: Staff, edit db: State, child_id: Text, seen: Seen<LogEntry>) {
  claim if succeeds { db.saved_outing(child_id, seen.value.id) is none }
  claim db.outings.differs_only_at((old db).outings, (child_id, seen.value.id))

  id = seen.value.id
  saved = access.one_outing(db, access.child(db, User.of_staff(staff), child_id), id)
  seen.check_unchanged(sailors.log_entry(db, id, saved))
  db.outings.remove((child_id, id))
}

pub fn check_may_log(
  db: State,
  file: access.ChildFile,
  report: Report,
  known_that_day: [Text],
  now: Moment,
) {
  claim every id: Text {
    if succeeds and db.saved_outing(file.id, id)?.report.day == report.day {
      known_that_day.has(id)
    }
  }

  check_name_is_settled(file.child)
  school.check_has_boat(db, report.boat)
  check_has_happened(db, report, now)
  check_is_since_2000(report)
  check_is_different(db, file, report, known_that_day)
}

// Otherwise an outing that was logged under the new name would count for the earlier one.
fn check_name_is_settled(child: Child) {
  if child.earlier_name is some(earlier) {
    fail calls.invalid(
      "{child.name} was called {earlier} before. Enroll them, and confirm that it's the same child, before logging an outing."
    )
  }
}

fn check_has_happened(db: State, report: Report, now: Moment) {
  if report.day > db.date_at(now) {
    fail calls.invalid("An outing can't be dated in the future.", field: "day")
  }
}

// An earlier year is a slip in typing. It isn't ruled out by `Report`, since some are saved.
fn check_is_since_2000(report: Report) {
  if report.day.year < 2000 {
    fail calls.invalid("An outing can't be dated before 1 January 2000.", field: "day")
  }
}

fn check_is_different(db: State, file: access.ChildFile, report: Report, known: [Text]) {
  if access.outings(db, file)
      .any(((id, other)) => other.report.day == report.day and not known.has(id)) {
    fail calls.invalid(
      "{file.child.name} already has an outing on that day. Check that this is a different one."
    )
  }
}

fn check_is_another_sail(db: State, file: access.ChildFile, known: [Text]) {
  if access.unlogged_trips(db, file).any(unlogged => not known.has(unlogged.id)) {
    fail calls.invalid(
      "{file.child.name} has a trip that hasn't been logged. Check that this is a different sail."
    )
  }
}

// Whether `known` has the id of each of the child's outings on the report's day.
spec fn knows_that_day(known: [Text], db: State, child_id: Str, report: Report) -> Bool {
  every (id, other) in db.saved_outings(child_id) {
    if other.report.day == report.day { known.has(id) }
  }
}

// Whether `known` has the id of the trip that the child is on, and of each that's waiting.
spec fn knows_unlogged_trips(known: [Text], db: State, child_id: Str) -> Bool {
  every id: Text {
    if db.saved_trip(child_id)?.id == id or db.trips_to_log.row((child_id, id)) is not none {
      known.has(id)
    }
  }
}
