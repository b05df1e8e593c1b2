// Instructors enroll children, move them between boat types, and take them off the roll.
import calls { Seen }
import server/backend { Staff, Tx, User }
import server/members { Members }
import ../share/enrollment { Enrollment }
import ../share/namesake { Namesake }
import ./access
import ./school
import ./state { Child, State }
import ./whose

// A child as the instructor saw them. Their parent can change the name until they're enrolled.
pub data Listing { name: Text, enrollment: Enrollment }

// The children who have this name, apart from the one with this id. Those who are waiting come
// last.
export query namesakes(staff: Staff, db: State, id: Text, name: Text) -> List<Namesake> {
  whose.others_named(db, access.visible_children(db, User.of_staff(staff)), id, name)
}

// This also moves a child who is already enrolled to another boat type. `same_child_as` is the
// earlier name of a child who has been renamed, once the instructor has been shown it and agrees.
// `known_namesakes` has the ids of the other children of that name whom they've been told of.
export mutation enroll(
  staff: Staff,
  edit db: State,
  edit tx: Tx,
  id: Text,
  seen: Seen<Listing>,
  boat: Text,
  same_child_as: Text? = none,
  known_namesakes: List<Text> = [],
) {
  claim if succeeds { db.saved_child(id)?.enrollment == :enrolled(boat) }

  // No child is put on the roll with outings from another name, unless that name was confirmed.
  claim if succeeds
      and (old db).saved_child(id) is some(saved)
      and saved.enrollment is not :enrolled(_) {
    (saved.earlier_name is none or saved.earlier_name == same_child_as)
      and db.saved_child(id)?.earlier_name is none
  }

  school.check_has_boat(db, boat)
  var child = child_as_seen(db, staff, id, seen)
  if child.enrollment is not :enrolled(_) {
    access.check_may_enroll(tx.user_id, child)
    check_no_parent_is_disabled(db, tx.members, child)
    check_is_same_child(child, same_child_as)
    check_namesakes_are_known(namesakes(staff, db, id, child.name), known_namesakes)
    child.earlier_name = none
  }

  if child.enrollment != :enrolled(boat) { check_has_no_open_trip(db, id, child) }
  child.enrollment = :enrolled(boat)
  db.save_child(id, child)
}

export mutation take_off(staff: Staff, edit db: State, id: Text, seen: Seen<Listing>) {
  claim if succeeds { db.saved_child(id)?.enrollment == :off_roll }

  var child = child_as_seen(db, staff, id, seen)
  check_has_no_open_trip(db, id, child)
  child.enrollment = :off_roll
  db.save_child(id, child)
}

fn child_as_seen(db: State, staff: Staff, id: Str, seen: Seen<Listing>) -> Child {
  child = access.child(db, User.of_staff(staff), id).child
  seen.check_unchanged(Listing { name: child.name, enrollment: child.enrollment })
  child
}

fn check_has_no_open_trip(db: State, id: Str, child: Child) {
  if db.afloat.has(id) {
    fail calls.invalid("{child.name} is afloat. Land them first.")
  }

  if db.has_open_trip(id) {
    fail calls.invalid("{child.name} has a trip waiting. Log or dismiss it first.")
  }
}

fn check_no_parent_is_disabled(db: State, accounts: Members, child: Child) {
  disabled = child.parents().filter(parent => accounts.get(parent.id)?.disabled == true)
  if not disabled.is_empty() {
    names = disabled.map(parent => whose.parent_of(db, parent).with_address()).join(", ")
    fail calls.invalid("{child.name} can't be enrolled while a parent is disabled: {names}.")
  }
}

fn check_is_same_child(child: Child, same_child_as: Text?) {
  if child.earlier_name is some(earlier) and same_child_as != earlier {
    fail calls.invalid(
      "{child.name} was called {earlier} before. Confirm that it's the same child."
    )
  }
}

fn check_namesakes_are_known(others: [Namesake], known: [Text]) {
  known_ids = Set.of(known)
  if others.first_where(other => not known_ids.has(other.id)) is some(other) {
    fail calls.invalid("{other.sentence()}. Confirm that this is a different child.")
  }
}
