// Instructors log each child's outings, and mend their mistakes.
import calls { Edit, Seen }
import server/backend { Staff, Tx, User }
import ../share/report { Report }
import ./access
import ./sailors { LogEntry }
import ./school
import ./state { Outing, State }

// If two instructors both logged one outing, it would clear the child by itself. So the page says
// how many outings it showed for that day, and the instructor confirms that this isn't one of them.
export mutation log(
  staff: Staff,
  edit db: State,
  edit tx: Tx,
  child_id: Text,
  known_that_day: Int,
  report: Report,
) {
  // This adds one outing, as it was reported, to that child's logbook.
  claim if succeeds {
    any id: Text {
      (old db).outings.row((child_id, id)) is none
        and db.outings.differs_only_at((old db).outings, (child_id, id))
        and db.saved_outing(child_id, id)?.report == report
    }
  }

  file = access.child(db, User.of_staff(staff), child_id)
  school.check_has_boat(db, report.boat)
  check_has_happened(db, report, tx.now)
  if access.reports(db, file).count(other => other.day == report.day) > known_that_day {
    fail calls.invalid(
      "{file.child.name} already has an outing on that day. Check that this is a different one."
    )
  }

  db.add_outing(child_id, tx.new_id(), Outing { report, logged_by: tx.user_id })
}

export mutation correct(
  staff: Staff,
  edit db: State,
  edit tx: Tx,
  child_id: Text,
  id: Text,
  change: Edit<Report>,
) -> Report {
  saved = access.one_outing(db, access.child(db, User.of_staff(staff), child_id), id)
  report = change.over(saved.report)
  if report == saved.report { return report }

  if report.boat != saved.report.boat { school.check_has_boat(db, report.boat) }
  check_has_happened(db, report, tx.now)
  db.save_outing(child_id, id, Outing { ..saved, report, corrected_by: tx.user_id })
  report
}

export mutation delete(staff: Staff, edit db: State, child_id: Text, seen: Seen<LogEntry>) {
  id = seen.value.id
  saved = access.one_outing(db, access.child(db, User.of_staff(staff), child_id), id)
  seen.check_unchanged(sailors.log_entry(db, id, saved))
  db.outings.remove((child_id, id))
}

fn check_has_happened(db: State, report: Report, now: Moment) {
  if report.day > db.date_at(now) {
    fail calls.invalid("An outing can't be dated in the future.", field: "day")
  }
}
