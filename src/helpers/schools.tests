// The schools that scenes start from.
import calls { Edit }
import server/scenarios { TestClient }
import ../../share/wind { Knots }
import ../school
import ../trips { TripKey }
import ./accounts { id_of, invited, joined, signed_in }
import ./families { enrolled }
import ./logbooks { helped, log_all, unaided }
import ./sailing { bring_in, enter_wind, send_out }

// A school with no children yet. Tom and Una are instructors, and Ann and Bo are parents.
pub data Crew {
  admin: TestClient,
  tom: TestClient,
  una: TestClient,
  ann: TestClient,
  bo: TestClient,
}

pub fn new_school() -> Crew {
  (admin, (tom, _), (una, _)) =
    (signed_in("admin"), invited("tom", :instructor), invited("una", :instructor))
  for boat in ["Optimist", "Topper"] { admin.send(Server.school.add_boat(boat)) }
  Crew { admin, tom, una, ann: joined("ann"), bo: joined("bo") }
}

// Most scenes start from this. Tom is an instructor, and Ann's daughter Isla sails an Optimist.
pub data Cast { admin: TestClient, tom: TestClient, ann: TestClient, isla: Text }

pub fn open_school(limit: Knots = 15) -> Cast {
  (admin, (tom, _), ann) = (signed_in("admin"), invited("tom", :instructor), joined("ann"))
  for boat in ["Optimist", "Topper"] { admin.send(Server.school.add_boat(boat)) }
  isla = enrolled(tom, ann, "Isla", limit)
  Cast { admin, tom, ann, isla }
}

// Ann's children are Isla and Finn, and the rest are Bo's. In 12 knots, each is on a different edge
// of the rule.
pub fn busy_school() -> Cast {
  cast = open_school(limit: 15)
  Cast { tom, ann, isla, .. } = cast
  bo = joined("bo")
  log_all(tom, isla, [unaided(18, 21), unaided(13, 14), helped(15, 7)])
  log_all(tom, enrolled(tom, ann, "Finn", 11), [unaided(14, 14), unaided(14, 7)])
  log_all(tom, enrolled(tom, bo, "Kit", 12), [unaided(16, 14), unaided(16, 7)])
  log_all(tom, enrolled(tom, bo, "Maya", 20), [unaided(12, 21), unaided(11, 14), helped(14, 7)])
  log_all(tom, enrolled(tom, bo, "Noah", 20, "Topper"), [unaided(20, 14), unaided(20, 7)])
  cast
}

// A school in Helsinki, where it's just after 11:00 and the wind is 12 knots. Ann's Isla sails
// alone, Bo's Maya sails with an instructor, and Ann's Finn is ashore.
pub data Slipway {
  admin: TestClient,
  tom: TestClient,
  una: TestClient,
  ann: TestClient,
  bo: TestClient,
  tom_id: Text,
  una_id: Text,
  isla: Text,
  finn: Text,
  maya: Text,
}

pub fn on_the_slipway() -> Slipway {
  Crew { admin, tom, una, ann, bo } = new_school()
  choose_zone(admin, "Europe/Helsinki")
  isla = enrolled(tom, ann, "Isla", 20, "Topper")
  finn = enrolled(tom, ann, "Finn", 10, "Topper")
  maya = enrolled(tom, bo, "Maya", 20, "Topper")
  log_all(tom, isla, [unaided(15, 7, "Topper"), unaided(15, 6, "Topper")])
  log_all(tom, maya, [unaided(14, 7, "Topper")])
  enter_wind(tom, 12)
  (tom_id, una_id) = (id_of(tom, "tom"), id_of(tom, "una"))
  Slipway { admin, tom, una, ann, bo, tom_id, una_id, isla, finn, maya }
}

// Isla is afloat alone, and Maya with Una.
pub fn two_afloat() -> Slipway {
  school = on_the_slipway()
  send_out(school.tom, [school.isla])
  send_out(school.tom, [school.maya], school.una_id)
  school
}

// ## Adding to a school

pub fn choose_zone(admin: TestClient, zone: Text) {
  saved = admin.send(Server.school.settings()).time_zone
  _ = admin.send(Server.school.set_time_zone(Edit.of(saved, some(zone))))
}

// Seven more children who sail with an instructor, of whom Una has the first five afloat.
pub fn with_five_out(school: Slipway) -> List<Text> {
  ids = [1, 2, 3, 4, 5, 6, 7].map(n => enrolled(school.tom, school.bo, "Kit {n}", 20, "Topper"))
  send_out(school.tom, ids[..5], school.una_id)
  ids
}

// Enters the wind, and takes a child out with Una and back in.
pub fn sail(school: Slipway, child_id: Text, wind: Knots = 12) -> TripKey {
  enter_wind(school.una, wind)
  send_out(school.una, [child_id], school.una_id)
  bring_in(school.una, [child_id])[0]
}
