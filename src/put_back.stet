// Instructors put back children who were landed by mistake. That corrects the record and isn't a
// launch, so nothing here looks at the wind, the placings or whether the water is closed.
import calls
import server/backend { Staff, Tx, User }
import server/members { Members }
import server/private_rows { Private }
import ../share/afloat { max_escorted }
import ../share/shown_trip { ShownLanding, TripKey }
import ./access { ChildFile }
import ./account
import ./state { Landed, State, Trip, from_earlier_release }
import ./trips
import ./whose { Refusal }

// Puts all of these children back on these trips, or none of them.
export mutation still_afloat(staff: Staff, edit db: State, edit tx: Tx, shown: List<ShownLanding>) {
  claim if succeeds {
    every seen in shown { is_taken_back(seen, old db, db) }
  }

  // Nobody else's trip or landing changes, and no other trip stops waiting.
  claim every id: Text {
    shown.any(seen => seen.trip.child_id == id) or is_left_alone(id, old db, db)
  }

  claim every key: (Text, Text) {
    shown.any(seen => (seen.trip.child_id, seen.trip.trip_id) == key)
      or db.trips_to_log.row(key) == (old db).trips_to_log.row(key)
  }

  claim identical(db.outings, (old db).outings) and db.closure == (old db).closure

  if shown.is_empty() {
    fail calls.invalid("Tick the trips of the children who are still afloat.")
  }

  files = shown.map(seen => access.child(db, User.of_staff(staff), seen.trip.child_id))
  var refusals = List<Refusal>(), restored = List<ChildFile>()
  for i, seen in shown {
    invariant refusals.size > 0
      or every earlier in shown[..i] { is_taken_back(earlier, old db, db) }
    invariant every id: Text {
      is_left_alone(id, old db, db)
        or (shown[..i].any(
          earlier => earlier.trip.child_id == id and is_taken_back(earlier, old db, db)
        )
          and restored.any(file => file.id == id)
          and db.afloat.has(id))
    }

    invariant every key: (Text, Text) {
      db.trips_to_log.row(key) == (old db).trips_to_log.row(key)
        or (db.trips_to_log.row(key) is none
          and db.afloat.has(key.0)
          and shown[..i].any(earlier => (earlier.trip.child_id, earlier.trip.trip_id) == key))
    }

    if why_not(db, files[i], seen) is some(reason) {
      refusals.push(Refusal { child_id: files[i].id, reason })
    } else {
      take_back_landing(edit db, files[i], seen.trip.trip_id)
      restored.push(files[i])
    }
  }

  // Escorts are counted once everyone is back with them. A refusal saves nothing.
  refusals += restored.filter_map(file => {
    reason = try why_not_with(db, tx.members, try access.trip(db, file)?.escort)
    some(Refusal { child_id: file.id, reason })
  })

  if not refusals.is_empty() {
    fail calls.invalid("Nobody was put back. {whose.sentences(db, files, refusals)}")
  }
}

// Returns none if this landing may be taken back.
fn why_not(db: State, file: ChildFile, seen: ShownLanding) -> Text? {
  if access.trip(db, file)?.id == seen.trip.trip_id { return "is already back afloat" }
  landed = access.find_landed(db, file, seen.trip.trip_id)
    else return "has already had that trip logged or dismissed"
  if not is_latest(db, file, landed) { return "has launched again since that trip" }
  if landed.landing_id == seen.landing_id { return none }
  "has been put back and landed again since your screen showed that trip"
}

fn is_latest(db: State, file: ChildFile, landed: Landed) -> Bool {
  not db.afloat.has(file.id) and match access.last_trip_id(db, file) {
    some(trip_id) => trip_id == landed.trip.id
    none => access.last_landing(db, file) == landed.at  // An earlier release saved it.
  }
}

// Returns none if this escort may have the children who are now with them.
fn why_not_with(db: State, accounts: Members, escort: Str) -> Text? {
  who = match try trips.escort_fault(db, accounts, escort) {
    :unable => "is no longer an instructor or an admin who can sign in"
    :too_many(count) => "would have {count} afloat, and an escort has at most {max_escorted}"
  }

  "was with {account.name_of(db, escort)}, who {who}"
}

fn take_back_landing(edit db: State, file: ChildFile, trip_id: Str) {
  id = file.id
  landed = access.find_landed(db, file, trip_id) else panic("the trip is waiting")
  if landed.trip.id != trip_id { panic("a waiting trip is saved under its own id") }
  db.trips_to_log.remove((id, trip_id))
  times_put_back = landed.trip.times_put_back + 1
  db.afloat.put(id, Private(id, Trip { ..landed.trip, times_put_back }))

  // An earlier release didn't save the landing before, but that trip may still be waiting.
  earlier = if landed.landing_id == from_earlier_release {
    access.trips_to_log(db, file).last()?.at
  } else {
    landed.earlier
  }

  if earlier is some(at) { db.landings.put(id, Private(id, at)) } else { db.landings.remove(id) }
}

// Whether the child is back on the trip that they were last landed from, and that landing is
// undone. This calls none of the code that puts back.
spec fn is_taken_back(seen: ShownLanding, before: State, after: State) -> Bool {
  TripKey { child_id, trip_id } = seen.trip
  landed = before.saved_landed(child_id, trip_id) else return false
  trip = after.saved_trip(child_id) else return false
  was_latest = before.afloat.row(child_id) is none
    and (before.saved_last_trip_id(child_id) == trip_id
      or (before.last_trips.row(child_id) is none and before.saved_landing(child_id) == landed.at))

  was_latest
    and (landed.trip.id, landed.landing_id) == (trip_id, seen.landing_id)
    and Trip { ..trip, times_put_back: landed.trip.times_put_back } == landed.trip
    and trip.times_put_back == landed.trip.times_put_back + 1
    and after.trips_to_log.row((child_id, trip_id)) is none
    and (landed.landing_id == from_earlier_release
      or after.landings.row(child_id) == landed.earlier.map(at => Private(child_id, at)))
}

spec fn is_left_alone(child_id: Str, before: State, after: State) -> Bool {
  after.afloat.row(child_id) == before.afloat.row(child_id)
    and after.landings.row(child_id) == before.landings.row(child_id)
}
