// Calls that read a child, enroll them, and change their limits and their parents.
import calls { Edit, Seen }
import email { Email }
import unicode
import server/scenarios { TestClient }
import ../../share/wind { Knots }
import ../children
import ../parents { Second }
import ../roll { Listing }
import ../sailors { Sailor }

pub fn sailor(viewer: TestClient, id: Str) -> Sailor {
  viewer.send(Server.sailors.profile(id)).sailor
}

pub fn names_seen_by(viewer: TestClient) -> List<Text> {
  viewer.send(Server.sailors.overview()).sailors.map(it => it.name)
}

// ## The roll

// Registers and enrolls a child, and returns their id.
pub fn enrolled(
  instructor: TestClient,
  parent: TestClient,
  name: Str,
  limit: Knots,
  boat: Str = "Optimist",
) -> Text {
  id = parent.send(Server.children.register(name, limit))
  seen = Seen.of(Listing { name, enrollment: :waiting })
  instructor.send(Server.roll.enroll(id, seen, boat, none, namesake_ids(instructor, id, name)))
  id
}

fn namesake_ids(instructor: TestClient, child_id: Str, name: Str) -> List<Text> {
  instructor.send(Server.roll.namesakes(child_id, name)).map(other => other.id)
}

pub fn listing_seen_by(viewer: TestClient, child_id: Str) -> Seen<Listing> {
  shown = sailor(viewer, child_id)
  Seen.of(Listing { name: shown.name, enrollment: shown.enrollment })
}

pub fn put_on_roll(instructor: TestClient, child_id: Str, boat: Str = "Topper") {
  instructor.send(Server.roll.enroll(child_id, listing_seen_by(instructor, child_id), boat))
}

pub fn take_off_roll(instructor: TestClient, child_id: Str) {
  instructor.send(Server.roll.take_off(child_id, listing_seen_by(instructor, child_id)))
}

// ## Parents

// Changes this parent's own limit, from a screen that's up to date.
pub fn change_limit(parent: TestClient, child_id: Str, limit: Int) {
  own = sailor(parent, child_id).parents.first_where(it => it.is_me)?.limit else panic("not theirs")
  _ = parent.send(Server.children.set_limit(child_id, Edit.of(own, limit)))
}

pub fn address_of(name: Str) -> Email {
  Email.read("{name}@example.com") else panic("that's an address")
}

pub fn invite_parent(parent: TestClient, child_id: Str, name: Str) {
  parent.send(Server.parents.invite(child_id, address_of(name)))
}

pub fn second_seen_by(viewer: TestClient, child_id: Str) -> Seen<Second> {
  shown = sailor(viewer, child_id)
  Seen.of(Second { address: shown.second_address, limit: shown.parents.get(1)?.limit })
}

// ## Names that read the same

pub type Slip =
  | capitals
  | padding
  | two_spaces
  | no_break_space
  | no_hyphen
  | loose_accent
  | curly_apostrophe
  | invisible_mark

pub fn retyped(name: Str, slip: Slip) -> Text {
  match slip {
    :capitals => unicode.upper(name)
    :padding => " {name}\u{a0}"
    :two_spaces => name.replace(" ", "  ")
    :no_break_space => name.replace(" ", "\u{a0}")
    :no_hyphen => name.replace("-", " ")
    :loose_accent => unicode.nfd(name)
    :curly_apostrophe => name.replace("'", "’")
    :invisible_mark => name.replace("N", "\u{200e}N")
  }
}
