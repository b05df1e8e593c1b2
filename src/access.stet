// Who may see and do what. Queries and mutations get their rows from these functions, and don't
// test the user themselves.
import calls
import server/backend { Staff, User }
import server/members { Members }
import server/private_rows { Private, Reader }
import ../share/report { Report }
import ./roles { Role }
import ./state { Child, Landed, Outing, State, Trip }

// A child whom the user may see. Only this module can make one.
pub check ChildFile {
  pub readonly id: Text,
  pub readonly child: Child,
  pub readonly is_mine: Bool,
  reader: Reader,
} where reader.owner == id

// Staff may see every child, and anyone else only their own.
pub spec fn may_see(db: State, user: User, id: Str) -> Bool {
  db.is_parent_of(user.id, id) or (user.role >= 1 and db.saved_child(id) is not none)
}

// Whether this is the child who is saved under its id, and the user may see them.
pub spec fn ChildFile.is_opened_for(self, db: State, user: User) -> Bool {
  may_see(db, user, @id)
    and identical(db.saved_child(@id), some(@child))
    and @is_mine == db.is_parent_of(user.id, @id)
}

// Returns none if there's no such child, or if the user may not see them.
pub fn find(db: State, user: User, id: Str) -> ChildFile? {
  // Only staff and a child's own parents can open the child's file.
  claim if result is some(opened) { opened.id == id and opened.reader.owner == id }
  claim if result is some(opened) { opened.is_opened_for(db, user) }
  claim (result is not none) == may_see(db, user, id)

  reader = private_rows.read_as(id)
  stored = try db.children.get(id)
  found = try stored.read(reader)
  is_mine = found.has_parent(user.id)
  if is_mine or roles.is_staff(user.role) {
    ChildFile { id, child: found, is_mine, reader }
  } else {
    none
  }
}

// Someone else's child gets the same answer as one who doesn't exist.
pub fn child(db: State, user: User, id: Str) -> ChildFile {
  find(db, user, id) else fail calls.not_found("That child can't be found.")
}

pub fn own_child(db: State, user: User, id: Str) -> Child {
  claim succeeds == db.is_parent_of(user.id, id)
  claim if succeeds { identical(db.saved_child(id), some(result)) }

  file = child(db, user, id)
  if not file.is_mine {
    fail calls.forbidden("Only a parent of {file.child.name} can do that.")
  }

  file.child
}

pub fn child_registered_by(db: State, user: User, id: Str) -> Child {
  claim succeeds == (db.saved_child(id)?.first_parent.id == user.id)
  claim if succeeds { identical(db.saved_child(id), some(result)) }

  found = own_child(db, user, id)
  if found.first_parent.id != user.id {
    fail calls.forbidden("Only the parent who registered {found.name} can do that.")
  }

  found
}

// A second parent may leave, and the first may withdraw an invitation that hasn't been accepted.
pub fn check_may_remove_second(user: User, found: Child) {
  if found.second_parent is :joined(second) and second.id != user.id {
    fail calls.forbidden("A parent who has accepted can't be removed. Only they can leave.")
  }
}

// Lists each of the user's children once, and no other child.
pub fn own_children(db: State, user: User) -> List<ChildFile> {
  claim every file in result { file.is_opened_for(db, user) and file.is_mine }
  claim every id: Text {
    if db.is_parent_of(user.id, id) {
      any file in result { file.id == id }
    }
  }

  claim result.all_distinct(file => file.id)

  ids = db.children.all_with_key(it => it.parent, user.id).keys()
  prove every id: Text {
    if db.is_parent_of(user.id, id) { ids.has(id) }
  }

  ids.filter_map(id => find(db, user, id))
}

// Lists each child whom the user may see once, and no other child.
pub fn visible_children(db: State, user: User) -> List<ChildFile> {
  claim every file in result { file.is_opened_for(db, user) }
  claim every id: Text {
    if may_see(db, user, id) {
      any file in result { file.id == id }
    }
  }

  claim result.all_distinct(file => file.id)

  if not roles.is_staff(user.role) { return own_children(db, user) }
  db.children.all().keys().filter_map(id => find(db, user, id))
}

// Lists all of someone else's children.
pub fn children_of(db: State, staff: Staff, parent_id: Str) -> List<ChildFile> {
  claim every id: Text {
    if succeeds and db.is_parent_of(parent_id, id) {
      any file in result {
        file.id == id and identical(db.saved_child(id), some(file.child))
      }
    }
  }

  ids = db.children.all_with_key(it => it.parent, parent_id).keys()
  prove every id: Text {
    if db.is_parent_of(parent_id, id) { ids.has(id) }
  }

  ids.map(id => child(db, User.of_staff(staff), id))
}

// ## Outings

// A child's outings with their ids, in the order that they were logged. One that came from a trip
// goes by its launch.
pub fn outings(db: State, file: ChildFile) -> List<(Text, Outing)> {
  claim result == db.saved_outings(file.id)
  claim every (id, outing) in result { db.saved_outing(file.id, id) == outing }

  rows = db.outings.all().under(file.id).to_list()
  proof same_members_sorted(rows, db.outing_rows(file.id), (a, b) => a.0 < b.0)
  rows.map(((key, stored)) => (key.1, file.unlock(stored)))
}

pub fn one_outing(db: State, file: ChildFile, id: Str) -> Outing {
  stored = db.outings.get((file.id, id)) else fail calls.not_found("That outing has been deleted.")
  file.unlock(stored)
}

fn ChildFile.unlock<T: Copy + Owned>(self, stored: Private<T>) -> T {
  stored.read(@reader) else panic("a row's owner is its child")
}

pub fn reports(db: State, file: ChildFile) -> List<Report> {
  claim result == db.saved_reports(file.id)

  outings(db, file).map(((_, outing)) => outing.report)
}

// ## Trips

// The trip that a child is on, if they're afloat.
pub fn trip(db: State, file: ChildFile) -> Trip? { file.unlock(try db.afloat.get(file.id)) }

// The trips that are waiting to be logged, oldest first.
pub fn trips_to_log(db: State, file: ChildFile) -> List<Landed> {
  db.trips_to_log.all().under(file.id).values().map(stored => file.unlock(stored))
}

// `id` is the trip's, as its row is saved.
pub data Unlogged { id: Text, trip: Trip, is_afloat: Bool }

// The trips that are waiting, oldest first, and then the one that the child is on.
pub fn unlogged_trips(db: State, file: ChildFile) -> List<Unlogged> {
  var trips = db.trips_to_log.all().under(file.id).to_list().map(((key, stored)) => {
    Unlogged { id: key.1, trip: file.unlock(stored).trip, is_afloat: false }
  })

  if trip(db, file) is some(current) {
    trips.push(Unlogged { id: current.id, trip: current, is_afloat: true })
  }

  trips
}

// Returns none unless that trip is waiting.
pub fn find_landed(db: State, file: ChildFile, id: Str) -> Landed? {
  file.unlock(try db.trips_to_log.get((file.id, id)))
}

pub fn trip_to_log(db: State, file: ChildFile, id: Str) -> Trip {
  if find_landed(db, file, id) is some(landed) { return landed.trip }
  if trip(db, file)?.id == id {
    fail calls.not_found("{file.child.name} is still afloat, so nothing was saved.")
  }

  fail calls.not_found(
    "{file.child.name}'s trip has already been logged or dismissed, so nothing was saved."
  )
}

pub fn last_landing(db: State, file: ChildFile) -> Moment? {
  file.unlock(try db.landings.get(file.id))
}

pub fn last_trip_id(db: State, file: ChildFile) -> Text? {
  file.unlock(try db.last_trips.get(file.id))
}

// ## Invitations

// Returns the child if the user has been invited to be their second parent.
pub fn find_invited(db: State, accounts: Members, user: User, id: Str) -> Child? {
  claim if result is some(opened) {
    opened.second_parent is :invited(invited) and state.email_key_of(accounts, user.id) == invited
  }

  claim result is none or identical(result, db.saved_child(id))

  address = try state.email_key_of(accounts, user.id)
  stored = try db.children.get(id)
  found = try stored.read(private_rows.read_as(id))
  if found.second_parent == :invited(address) { found } else { none }
}

pub fn child_invited_to(db: State, accounts: Members, user: User, id: Str) -> Child {
  find_invited(db, accounts, user, id)
    else fail calls.not_found("That invitation is no longer open.")
}

// The children whose parent the user has been invited to be, with their ids.
pub fn invitations(db: State, accounts: Members, user: User) -> List<(Text, Child)> {
  address = state.email_key_of(accounts, user.id) else return []
  ids = db.children.all_with_key(it => it.invited, address).keys()
  ids.filter_map(id => find_invited(db, accounts, user, id).map(found => (id, found)))
}

// ## The school

// So that no instructor can replace a child with a copy of their own.
pub fn check_may_enroll(user_id: Str, found: Child) {
  if found.has_parent(user_id) {
    fail calls.forbidden("Another instructor has to enroll your own child.")
  }
}

pub fn check_admin(staff: Staff) {
  if staff.role < Role.admin.rank() { fail calls.forbidden("Only an admin can do that.") }
}
