// Instructors enroll children, move them between boat types, and take them off the roll.
import calls { Seen }
import server/backend { Staff, User }
import ../share/enrollment { Enrollment }
import ./access
import ./school
import ./state { State }

// A child as the instructor saw them. Their parent can change the name until they're enrolled.
pub data Listing { name: Text, enrollment: Enrollment }

export mutation enroll(staff: Staff, edit db: State, id: Text, seen: Seen<Listing>, boat: Text) {
  claim if succeeds { db.saved_child(id)?.enrollment == :enrolled(boat) }

  school.check_has_boat(db, boat)
  set_enrollment(edit db, staff, id, seen, :enrolled(boat))
}

export mutation take_off(staff: Staff, edit db: State, id: Text, seen: Seen<Listing>) {
  claim if succeeds { db.saved_child(id)?.enrollment == :off_roll }

  set_enrollment(edit db, staff, id, seen, :off_roll)
}

fn set_enrollment(edit db: State, staff: Staff, id: Str, seen: Seen<Listing>, chosen: Enrollment) {
  var child = access.child(db, User.of_staff(staff), id).child
  seen.check_unchanged(Listing { name: child.name, enrollment: child.enrollment })
  child.enrollment = chosen
  db.save_child(id, child)
}
