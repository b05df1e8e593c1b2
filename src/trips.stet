// Instructors launch children, change their escorts and land them.
import calls
import extra/text_order
import server/backend { Staff, Tx, User }
import server/members { Members }
import server/private_rows { Private }
import ../share/afloat { max_escorted, may_be_out }
import ../share/placing
import ../share/shown_trip { Escorted, Stint }
import ../share/wind { in_knots }
import ./access { ChildFile }
import ./account
import ./readings { Day }
import ./sailors
import ./state { Landed, State, Trip, database }
import ./whose { Refusal }

// Someone who can be an escort, and how many children they have afloat.
pub data Candidate { key id: Text, name: Text, email: Text, afloat: Int }

export query escorts(_: Staff) -> List<Candidate> {
  db = database.state()
  able = database.members().list().items.filter(member => state.can_escort(member))
  var candidates = able.map(member => Candidate {
    id: member.id,
    name: account.name_of(db, member.id),
    email: member.name,
    afloat: db.count_escorted_by(member.id),
  })

  text_order.sort_by(edit candidates, candidate => candidate.name)
  candidates
}

// The placings when this is saved decide, whatever the screen showed.
export mutation launch(
  staff: Staff,
  edit db: State,
  edit tx: Tx,
  child_ids: List<Text>,
  escort: Text?,
) {
  claim if succeeds {
    every id in child_ids { was_free_to_go(old db, id, escort is not none, tx.now) }
  }

  claim if succeeds {
    every id in child_ids { db.saved_trip(id) is some(trip) and trip.escort == escort }
  }

  claim every id: Text {
    child_ids.has(id) or db.afloat.row(id) == (old db).afloat.row(id)
  }

  claim if succeeds and escort is some(user_id) { db.count_escorted_by(user_id) <= 6 }

  if child_ids.is_empty() { fail calls.invalid("Tick the children to launch.") }
  files = child_ids.map(id => access.child(db, User.of_staff(staff), id))
  check_all_may_go(db, readings.today(db, tx.now), files, escort is not none)
  id = tx.new_id()
  for done, file in files {
    invariant every child_id: Text {
      if child_ids[..done].has(child_id) {
        (old db).saved_child(child_id)?.enrollment is some(:enrolled(boat))
          and db.afloat.row(child_id)
            == Private(child_id, Trip { id, boat, launched_at: tx.now, escort })
      } else {
        db.afloat.row(child_id) == (old db).afloat.row(child_id)
      }
    }

    boat = file.child.enrollment.current_boat() else panic("a child who is placed is enrolled")
    db.afloat.put(file.id, Private(file.id, Trip { id, boat, launched_at: tx.now, escort }))
  }

  prove every child_id in child_ids {
    db.saved_trip(child_id) is some(trip) and trip.escort == escort
  }

  if escort is some(user_id) { check_escort(db, tx.members, user_id, files) }
}

// Gives all of these children this escort, or none of them.
export mutation set_escort(
  staff: Staff,
  edit db: State,
  edit tx: Tx,
  shown: List<Escorted>,
  escort: Text,
) {
  claim if succeeds {
    db.count_escorted_by(escort) <= 6
      and every seen in shown { db.saved_trip(seen.trip.child_id)?.escort == escort }
  }

  if shown.is_empty() { fail calls.invalid("Tick the children to give an escort.") }
  files = shown.map(seen => access.child(db, User.of_staff(staff), seen.trip.child_id))
  for i, seen in shown {
    invariant every earlier in shown[..i] { db.saved_trip(earlier.trip.child_id)?.escort == escort }
    invariant every child_id: Text {
      db.afloat.row(child_id) == (old db).afloat.row(child_id)
        or ((old db).saved_trip(child_id) is some(was)
          and db.afloat.row(child_id) == Private(child_id, Trip { ..was, escort }))
    }

    (id, name) = (seen.trip.child_id, files[i].child.name)
    trip = trip_under_way(db, files[i], seen.trip.trip_id)
      else fail calls.invalid("No escort was changed. {name} has been landed since.")
    if trip.escort != seen.escort and trip.escort != escort {
      fail calls.invalid("No escort was changed. {name} has just been given another.")
    }

    db.afloat.put(id, Private(id, Trip { ..trip, escort }))
  }

  check_escort(db, tx.members, escort, files)
}

// Lands each child who hasn't been landed since the screen showed them, and returns those stints.
export mutation land(staff: Staff, edit db: State, edit tx: Tx, shown: List<Stint>) -> List<Stint> {
  // Each stint that was shown is over, and a child who is on any other stays afloat.
  claim succeeds and every key in shown {
    if access.may_see(db, User.of_staff(staff), key.child_id) {
      db.saved_trip(key.child_id)?.id != key.trip_id
        or db.saved_trip(key.child_id)?.times_put_back != key.times_put_back
    }
  }

  claim every child_id: Text {
    if (old db).saved_trip(child_id) is some(trip) and not shown.has(Stint {
      child_id,
      trip_id: trip.id,
      times_put_back: trip.times_put_back,
    }) {
      db.saved_trip(child_id) == trip
    }
  }

  landing_id = tx.new_id()
  var ended = List<Stint>()
  for key in shown {
    invariant every child_id: Text {
      db.afloat.row(child_id) is none or db.afloat.row(child_id) == (old db).afloat.row(child_id)
    }

    invariant every child_id: Text {
      if db.afloat.row(child_id) is none and (old db).afloat.row(child_id) is not none {
        (old db).saved_trip(child_id) is some(was)
          and db.trips_to_log.row((child_id, was.id)) == Private(child_id, Landed {
            trip: was,
            at: tx.now,
            landing_id,
            earlier: (old db).saved_landing(child_id),
          })
          and db.landings.row(child_id) == Private<Moment>(child_id, tx.now)
          and db.last_trips.row(child_id) == Private(child_id, was.id)
          and ((old db).landings.row(child_id) is none
            or (old db).saved_landing(child_id) is not none)
      } else {
        db.landings.row(child_id) == (old db).landings.row(child_id)
      }
    }

    invariant every waiting: (Text, Text) {
      db.trips_to_log.row(waiting) == (old db).trips_to_log.row(waiting)
        or ((old db).saved_trip(waiting.0)?.id == waiting.1 and db.afloat.row(waiting.0) is none)
    }

    id = key.child_id
    file = access.find(db, User.of_staff(staff), id) else continue
    trip = trip_under_way(db, file, key.trip_id) else continue
    if trip.times_put_back != key.times_put_back { continue }
    landed = Landed { trip, at: tx.now, landing_id, earlier: access.last_landing(db, file) }
    db.afloat.remove(id)
    db.trips_to_log.insert((id, trip.id), Private(id, landed))
    db.landings.put(id, Private(id, tx.now))
    db.last_trips.put(id, Private(id, trip.id))
    ended.push(key)
  }

  ended
}

// Returns none once that trip has ended, even if the child is on a later one.
fn trip_under_way(db: State, file: ChildFile, trip_id: Str) -> Trip? {
  trip = try access.trip(db, file)
  if trip.id == trip_id { trip } else { none }
}

fn check_all_may_go(db: State, today: Day, files: [ChildFile], has_escort: Bool) {
  refusals = files.filter_map(file => {
    some(Refusal { child_id: file.id, reason: try why_not(db, today, file, has_escort) })
  })

  if not refusals.is_empty() {
    fail calls.invalid("Nobody was launched. {whose.sentences(db, files, refusals)}")
  }
}

// Returns none if the child may go.
fn why_not(db: State, today: Day, file: ChildFile, has_escort: Bool) -> Text? {
  if db.afloat.has(file.id) { return "is already afloat" }
  if today.closure is not none { return "can't go while the water is closed" }
  if file.child.enrollment is not :enrolled(_) { return "isn't enrolled" }
  verdict = sailors.verdict_in(today.readings.first()?.wind, file.child, access.reports(db, file))
    else return "isn't placed until today's wind is entered"

  if may_be_out(verdict.placing, has_escort) { return none }
  if verdict.placing is :with_instructor { return "needs an escort in {in_knots(verdict.wind)}" }
  "has to stay ashore, since the parent's limit is {in_knots(file.child.limit())}"
}

// `too_many` has how many children they'd have afloat.
pub type EscortFault = unable | too_many(Int)

// Returns none if this user may escort the children who are now with them. It's called once those
// have been added, so that nobody is counted twice. A refusal then saves nothing.
pub fn escort_fault(db: State, accounts: Members, user_id: Str) -> EscortFault? {
  if not (accounts.get(user_id) is some(member) and state.can_escort(member)) { return :unable }
  count = db.count_escorted_by(user_id)
  if count > max_escorted { :too_many(count) } else { none }
}

fn check_escort(db: State, accounts: Members, user_id: Str, added: [ChildFile]) {
  fault = escort_fault(db, accounts, user_id) else return
  :too_many(count) =
    fault else fail calls.invalid("An escort has to be an instructor or an admin who can sign in.")

  name_by_id = whose.names_in_refusal(db, added)
  names = added.map(file => name_by_id[file.id]).join(", ")
  fail calls.invalid(
    "{account.name_of(db, user_id)} can't take {names}. That would make {count} afloat, and an escort has at most {max_escorted}."
  )
}

// Whether the saved rows allow this launch. This calls none of the code that launches.
spec fn was_free_to_go(db: State, child_id: Str, has_escort: Bool, now: Moment) -> Bool {
  child = db.saved_child(child_id) else return false
  :enrolled(boat) = child.enrollment else return false
  latest = readings.today(db, now).readings.first() else return false
  placed = placing.due_placing(db.saved_reports(child_id), boat, child.lower_limit(), latest.wind)
  db.afloat.row(child_id) is none
    and not db.is_closed_at(now)
    and (placed == :alone or (placed == :with_instructor and has_escort))
}
