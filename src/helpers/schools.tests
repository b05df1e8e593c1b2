// The schools that scenes start from.
import calls { Edit }
import server/scenarios { TestClient }
import ../../share/shown_trip { TripKey }
import ../../share/wind { Knots }
import ../school
import ./accounts { invited, joined, signed_in }
import ./families { enrolled }
import ./logbooks { helped, log_all, unaided }
import ./sailing { bring_in, enter_wind, send_out }

// Every school here has these people, and the Optimist and the Topper. Tom and Una are instructors,
// and Ann and Bo are parents.
pub data People {
  admin: TestClient,
  tom: TestClient,
  una: TestClient,
  ann: TestClient,
  bo: TestClient,
  tom_id: Text,
  una_id: Text,
}

// It has no children, time zone or wind yet.
pub fn empty_school() -> People {
  (admin, (tom, tom_id), (una, una_id)) =
    (signed_in("admin"), invited("tom", :instructor), invited("una", :instructor))
  for boat in ["Optimist", "Topper"] { admin.send(Server.school.add_boat(boat)) }
  People { admin, tom, una, ann: joined("ann"), bo: joined("bo"), tom_id, una_id }
}

// Ann's Isla sails an Optimist, and has no outings. This returns her id too.
pub fn isla_enrolled(limit: Knots = 15) -> (People, Text) {
  people = empty_school()
  isla = enrolled(people.tom, people.ann, "Isla", limit)
  (people, isla)
}

// Ann's children are Isla and Finn, and the rest are Bo's. In 12 knots, each is on a different edge
// of the rule. This returns Isla's id too.
pub fn five_enrolled() -> (People, Text) {
  (people, isla) = isla_enrolled(limit: 15)
  People { tom, ann, bo, .. } = people
  log_all(tom, isla, [unaided(18, 21), unaided(13, 14), helped(15, 7)])
  log_all(tom, enrolled(tom, ann, "Finn", 11), [unaided(14, 14), unaided(14, 7)])
  log_all(tom, enrolled(tom, bo, "Kit", 12), [unaided(16, 14), unaided(16, 7)])
  log_all(tom, enrolled(tom, bo, "Maya", 20), [unaided(12, 21), unaided(11, 14), helped(14, 7)])
  log_all(tom, enrolled(tom, bo, "Noah", 20, "Topper"), [unaided(20, 14), unaided(20, 7)])
  (people, isla)
}

// Each field is a child's id.
pub data Children { isla: Text, finn: Text, maya: Text }

// The school is in Helsinki, where it's just after 11:00 and the wind is 12 knots. Ann's Isla sails
// alone, Bo's Maya sails with an instructor, and Ann's Finn is ashore.
pub fn three_placed() -> (People, Children) {
  people = empty_school()
  People { admin, tom, ann, bo, .. } = people
  choose_zone(admin, "Europe/Helsinki")
  isla = enrolled(tom, ann, "Isla", 20, "Topper")
  finn = enrolled(tom, ann, "Finn", 10, "Topper")
  maya = enrolled(tom, bo, "Maya", 20, "Topper")
  log_all(tom, isla, [unaided(15, 7, "Topper"), unaided(15, 6, "Topper")])
  log_all(tom, maya, [unaided(14, 7, "Topper")])
  enter_wind(tom, 12)
  (people, Children { isla, finn, maya })
}

// As in `three_placed`, but Isla is afloat alone, and Maya with Una.
pub fn two_afloat() -> (People, Children) {
  (people, children) = three_placed()
  send_out(people.tom, [children.isla])
  send_out(people.tom, [children.maya], people.una_id)
  (people, children)
}

// ## Adding to a school

pub fn choose_zone(admin: TestClient, zone: Text) {
  saved = admin.send(Server.school.settings()).time_zone
  _ = admin.send(Server.school.set_time_zone(Edit.of(saved, some(zone))))
}

// Seven more children who sail with an instructor, of whom Una has the first five afloat.
pub fn with_five_out(people: People) -> List<Text> {
  ids = [1, 2, 3, 4, 5, 6, 7].map(n => enrolled(people.tom, people.bo, "Kit {n}", 20, "Topper"))
  send_out(people.tom, ids[..5], people.una_id)
  ids
}

// Enters the wind, and takes a child out with Una and back in.
pub fn sail(people: People, child_id: Text, wind: Knots = 12) -> TripKey {
  enter_wind(people.una, wind)
  send_out(people.una, [child_id], people.una_id)
  bring_in(people.una, [child_id])[0]
}
