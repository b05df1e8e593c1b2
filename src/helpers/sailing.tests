// Calls that enter the wind, reopen the water, and take children through their trips.
import calls { Seen }
import server/scenarios { TestClient }
import ../../share/placing { Placing }
import ../../share/report { Outcome }
import ../../share/shown_trip { Afloat, Escorted, ShownLanding, Stint, TripKey }
import ../../share/wind { Knots }
import ../landed { TripReport }
import ../put_back
import ../readings { ShownClosure, ShownReading }
import ../sailors
import ../trips
import ../water
import ./families { sailor }

pub fn readings_seen_by(viewer: TestClient) -> List<ShownReading> {
  viewer.send(Server.sailors.overview()).today.readings
}

pub fn enter_wind(instructor: TestClient, wind: Knots) {
  latest: ShownReading? = readings_seen_by(instructor).first()
  instructor.send(Server.readings.enter(Seen.of(latest), wind))
}

pub fn placing_of(viewer: TestClient, child_id: Str) -> Placing? {
  sailor(viewer, child_id).verdict?.placing
}

pub fn closure_seen_by(viewer: TestClient) -> ShownClosure? {
  viewer.send(Server.sailors.overview()).today.closure
}

pub fn reopen_water(instructor: TestClient) {
  seen = closure_seen_by(instructor) else panic("the water is open")
  instructor.send(Server.water.reopen(Seen.of(seen)))
}

// ## Afloat

pub fn send_out(instructor: TestClient, child_ids: List<Text>, escort: Text? = none) {
  instructor.send(Server.trips.launch(child_ids, escort))
}

// Each child who is afloat, and whom they're with.
pub fn who_is_out(viewer: TestClient) -> List<Text> {
  viewer.send(Server.sailors.overview()).sailors
    .filter_map(it => it.afloat.map(trip => Text("{it.name} {trip.escort?.name else "alone"}")))
}

fn trip_of(viewer: TestClient, child_id: Str) -> Afloat {
  sailor(viewer, child_id).afloat else panic("not afloat")
}

pub fn stints_of(viewer: TestClient, child_ids: List<Text>) -> List<Stint> {
  child_ids.map(id => trip_of(viewer, id).stint(id))
}

// The trips that these children are on.
pub fn trips_of(viewer: TestClient, child_ids: List<Text>) -> List<TripKey> {
  stints_of(viewer, child_ids).map(stint => stint.trip())
}

pub fn escorted(viewer: TestClient, child_ids: List<Text>) -> List<Escorted> {
  child_ids.map(id => trip_of(viewer, id).escorted(id))
}

// Lands these children, and returns the trips that they were on.
pub fn bring_in(instructor: TestClient, child_ids: List<Text>) -> List<TripKey> {
  instructor.send(Server.trips.land(stints_of(instructor, child_ids))).map(ended => ended.trip())
}

pub fn hand_to(instructor: TestClient, child_ids: List<Text>, escort: Text) {
  instructor.send(Server.trips.set_escort(escorted(instructor, child_ids), escort))
}

// ## Landed

pub fn waiting_names(instructor: TestClient) -> List<Text> {
  instructor.send(Server.landed.waiting()).map(trip => trip.name)
}

pub fn went(
  trip: TripKey,
  outcome: Outcome = :unaided,
  known_that_day: List<Text> = [],
) -> TripReport {
  TripReport { trip, known_that_day, outcome }
}

// These trips' landings, as a screen would show them now.
pub fn landings_of(viewer: TestClient, keys: List<TripKey>) -> List<ShownLanding> {
  waiting = viewer.send(Server.landed.waiting())
  keys.map(key => waiting.first_where(it => it.key == key)?.landing() else panic("not waiting"))
}

pub fn send_back(instructor: TestClient, keys: List<TripKey>) {
  instructor.send(Server.put_back.still_afloat(landings_of(instructor, keys)))
}
