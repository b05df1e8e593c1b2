// The school's boat types and its time zone, which admins set.
import calls { Edit }
import tzdata
import unicode
import extra/text_order
import server/backend { Staff, User }
import ../share/report { BoatType }
import ./access
import ./spelling
import ./state { Boat, State }

pub data School { boats: List<Text>, time_zone: Text? }

export query settings(_: Staff, db: State) -> School {
  var boats = db.boats.all().keys()
  text_order.sort_by(edit boats, boat => boat)
  School { boats, time_zone: db.time_zone }
}

export query time_zones(_: Staff) -> List<Text> { tzdata.names() }

export mutation set_time_zone(staff: Staff, edit db: State, change: Edit<Text?>) -> Text? {
  access.check_admin(staff)
  zone = change.over(db.time_zone)
  if tzdata.load(zone else "") is none { fail calls.invalid("Choose a time zone from the list.") }
  db.time_zone = zone
  zone
}

// Two spellings of one boat type would split a child's experience between them.
export mutation add_boat(staff: Staff, edit db: State, boat: BoatType) {
  access.check_admin(staff)
  name =
    BoatType.of(unicode.trim(boat)) else fail calls.invalid("Enter a boat type.", field: "boat")
  if db.boats.all().keys().any(other => spelling.key_of(other) == spelling.key_of(name)) {
    fail calls.invalid("The school already has that boat type.", field: "boat")
  }

  db.boats.put(spelled_as_logged(db, staff, name), Boat {})
}

// A boat type that's put back takes the spelling of its outings, so that they count again.
fn spelled_as_logged(db: State, staff: Staff, name: Str) -> Text {
  var logged = Set<Text>()
  for file in access.visible_children(db, User.of_staff(staff)) {
    for report in access.reports(db, file) { logged.add(report.boat) }
  }

  if logged.has(name) { return name }
  for boat in logged {
    if spelling.key_of(boat) == spelling.key_of(name) { return boat }
  }

  name
}

export mutation remove_boat(staff: Staff, edit db: State, boat: Text) {
  access.check_admin(staff)
  if db.children.count_by(it => it.boat, boat) > 0 {
    fail calls.invalid("Move the children who sail the {boat} to another boat type first.")
  }

  db.boats.remove(boat)
}

pub fn check_has_boat(db: State, boat: Str) {
  if not db.boats.has(boat) {
    fail calls.invalid("The school has no boat type called {boat}.")
  }
}
