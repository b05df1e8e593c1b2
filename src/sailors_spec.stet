// What the claims in sailors.stet ask of a reply. Each compares it with the saved rows, and calls
// none of the code that built it.
part of sailors

// ## Placing

// Whether all that's said of where a child may sail follows from their record and today's readings.
spec fn is_placed_rightly(sailor: Sailor, db: State, today: Day) -> Bool {
  opaque

  child = db.saved_child(sailor.id) else return false
  (outings, limit) = (db.saved_reports(sailor.id), child.lower_limit())
  if sailor.limit != limit or sailor.enrollment != child.enrollment { return false }
  :enrolled(boat) = child.enrollment
    else return sailor.verdict is none and sailor.cleared_up_to is none and sailor.next_step is none

  placing.is_clearance(sailor.cleared_up_to, outings, boat, limit)
    and placing.is_next_step(sailor.next_step, outings, boat, limit)
    and follows_the_wind(sailor, outings, boat, limit, today)
}

// A child is placed in the latest reading.
spec fn follows_the_wind(
  sailor: Sailor,
  outings: [Report],
  boat: Str,
  limit: Int,
  today: Day,
) -> Bool {
  latest = today.readings.first() else return sailor.verdict is none
  verdict = sailor.verdict else return false
  verdict.wind == latest.wind and placing.is_due(verdict, outings, boat, limit)
}

// ## On the water

// A child is shown as afloat just while they're on a trip, which is sent as it's saved. Their last
// landing is sent just if it was today.
spec fn shows_whereabouts(sailor: Sailor, db: State, today: Day) -> Bool {
  opaque

  landing = db.saved_landing(sailor.id)
  has_landed_today = landing is some(at) and db.date_at(at) == today.date
  if sailor.landed_at != (if has_landed_today { landing } else { none }) { return false }
  trip = db.saved_trip(sailor.id) else return sailor.afloat is none
  Afloat { trip_id, times_put_back, boat, launched_at, escort, alert } =
    sailor.afloat else return false
  (trip_id, boat, launched_at, escort?.id) == (trip.id, trip.boat, trip.launched_at, trip.escort)
    and times_put_back == trip.times_put_back
    and escort?.name == trip.escort.map(user_id => db.saved_name(user_id))
    and is_due_alert(alert, sailor.verdict?.placing, trip, db, today)
}

// There's an alert just if one is due, and the reason that it gives is true.
spec fn is_due_alert(
  alert: Alert?,
  placed: placing.Placing?,
  trip: Trip,
  db: State,
  today: Day,
) -> Bool {
  is_overdue = db.date_at(trip.launched_at) < today.date
  must_come_in = is_overdue or today.closure is not none or placed is none or placed == :ashore
  lacks_escort = trip.escort is none and placed != :alone
  match alert {
    none => not must_come_in and not lacks_escort
    some(:needs_instructor) => not must_come_in and lacks_escort
    some(:launched_before_today) => is_overdue
    some(:water_closed) => today.closure is not none
    some(:unplaced) => placed is none
    some(:over_limit) => placed == :ashore
  }
}

// ## Privacy

// Whether the user may see the child who has this id, and all that's sent with it is that child's.
spec fn is_own_record(sailor: Sailor, db: State, user: User) -> Bool {
  opaque

  // A new field won't compile until it's listed here. `is_placed_rightly` and `shows_whereabouts`
  // cover those marked `_`.
  Sailor {
    id,
    name,
    earlier_name,
    is_mine,
    parents,
    second_address,
    latest_outing,
    limit: _,
    enrollment: _,
    cleared_up_to: _,
    verdict: _,
    next_step: _,
    afloat: _,
    landed_at: _,
  } = sailor

  child = db.saved_child(id) else return false
  access.may_see(db, user, id)
    and is_mine == db.is_parent_of(user.id, id)
    and (name, earlier_name) == (child.name, child.earlier_name)
    and is_family_of(child, parents, second_address, db, user)
    and is_latest_outing(latest_outing, db, id)
}

spec fn is_family_of(
  child: Child,
  sent: [ParentLimit],
  second_address: Text?,
  db: State,
  user: User,
) -> Bool {
  first = sent.first() else return false
  shows_parent(first, child.first_parent, db, user) and match child.second_parent {
    :nobody => sent.size == 1 and second_address is none
    :invited(address) => sent.size == 1 and second_address == address
    :joined(second) =>
      sent.size == 2 and second_address == second.email and shows_parent(sent[1], second, db, user)
  }
}

spec fn shows_parent(sent: ParentLimit, saved: Parent, db: State, user: User) -> Bool {
  ParentLimit { name, email, is_me, limit, set_at } = sent
  name == db.saved_name(saved.id)
    and is_me == (saved.id == user.id)
    and (email, limit, set_at) == (saved.email, saved.limit, saved.limit_set_at)
}

// Whether this has each of the child's outings once, and no others.
spec fn is_logbook(entries: [LogEntry], db: State, child_id: Str) -> Bool {
  is_permutation(entries.map(entry => entry.id), db.saved_outings(child_id).map(((id, _)) => id))
    and every entry in entries { is_outing_of(entry, db, child_id) }
}

spec fn is_latest_outing(latest: LogEntry?, db: State, child_id: Str) -> Bool {
  entry = latest else return db.saved_outings(child_id).is_empty()
  is_outing_of(entry, db, child_id) and every (_, other) in db.saved_outings(child_id) {
    other.report.day.day_number() <= entry.report.day.day_number()
  }
}

spec fn is_outing_of(entry: LogEntry, db: State, child_id: Str) -> Bool {
  LogEntry { id, report, logged_by, corrected_by } = entry
  saved = db.saved_outing(child_id, id) else return false
  report == saved.report
    and logged_by == db.saved_name(saved.logged_by)
    and corrected_by == saved.corrected_by.map(user_id => db.saved_name(user_id))
}
