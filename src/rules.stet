// The condition of each rule in `State.rules`, under the same headings and in the same order. Each
// looks at the rows that changed. A row is none before it's added, and after it's removed.
// They're inline because a proof can't otherwise follow a row through a mutation's loop.
part of state

// The rules have to read every family's rows. main.stet claims that no query can call this.
fn unsealed<T: Copy + Owned>(stored: Private<T>?) -> T? {
  row = try stored
  row.read(private_rows.read_as(row.owner))
}

// ## The school

inline fn sets_only_own_name(before: State, after: State, user_id: Str) -> Bool {
  after.names.all_changes(before.names, (member_id, _, _) => member_id == user_id)
}

inline fn keeps_settings(before: State, after: State) -> Bool {
  after.boats.all_changes(before.boats, (_, _, _) => false) and after.time_zone == before.time_zone
}

// ## Parents and their limits

// Whether each of a child's limits is the user's own, or was there before.
inline fn keeps_others_limits(before: State, after: State, user_id: Str) -> Bool {
  after.children.all_changes(before.children, (_, old_row, new_row) => {
    child = unsealed(new_row) else return true
    original = unsealed(old_row)
    keeps_first = child.first_parent.id == user_id or original?.first_parent == child.first_parent
    :joined(second) = child.second_parent else return keeps_first
    keeps_first and (second.id == user_id or original?.second_parent == child.second_parent)
  })
}

// This also covers deleting the whole child.
inline fn is_only_raised_by_family(before: State, after: State, user_id: Str) -> Bool {
  after.children.all_changes(before.children, (_, old_row, new_row) => {
    original = unsealed(old_row) else return true
    original.has_parent(user_id)
      or (unsealed(new_row) is some(child) and child.limit() <= original.limit())
  })
}

inline fn adds_only_invited_parents(before: State, after: State, tx: saved_state.Tx) -> Bool {
  (user_id, user_address) = (tx.user_id, email_key_of(tx.members, tx.user_id))
  after.children.all_changes(before.children, (_, old_row, new_row) => {
    child = unsealed(new_row) else return true
    original = unsealed(old_row) else return child.second_parent is :nobody
    if child.first_parent.id != original.first_parent.id { return false }
    match (original.second_parent, child.second_parent) {
      (_, :nobody) => true
      (earlier, :invited(_)) => earlier == child.second_parent or user_id == child.first_parent.id
      (:invited(address), :joined(second)) => second.id == user_id and user_address == address
      (:joined(earlier), :joined(second)) => second.id == earlier.id
      (:nobody, :joined(_)) => false
    }
  })
}

// Whether each parent but the user is still there, with the limit that they set.
inline fn lifts_only_own_limit(before: State, after: State, user_id: Str) -> Bool {
  after.children.all_changes(before.children, (_, old_row, new_row) => {
    (some(original), some(child)) = (unsealed(old_row), unsealed(new_row)) else return true
    keeps_first = original.first_parent.id == user_id or child.first_parent == original.first_parent
    :joined(second) = original.second_parent else return keeps_first
    keeps_first and (second.id == user_id or child.second_parent == original.second_parent)
  })
}

// ## The roll

inline fn keeps_enrollments(before: State, after: State) -> Bool {
  after.children.all_changes(before.children, (_, old_row, new_row) => {
    enrollment = unsealed(old_row)?.enrollment
    child = unsealed(new_row) else return enrollment is not some(:enrolled(_))
    child.enrollment == (enrollment else :waiting)
  })
}

// Otherwise one instructor could replace a child with a copy that has a higher limit.
inline fn enrolls_no_own_child(before: State, after: State, user_id: Str) -> Bool {
  after.children.all_changes(before.children, (_, old_row, new_row) => {
    child = newly_enrolled(unsealed(old_row), unsealed(new_row)) else return true
    not child.has_parent(user_id) and unsealed(old_row)?.has_parent(user_id) != true
  })
}

inline fn enrolls_no_locked_out_child(
  before: State,
  after: State,
  accounts: members.Members,
) -> Bool {
  after.children.all_changes(before.children, (_, old_row, new_row) => {
    child = newly_enrolled(unsealed(old_row), unsealed(new_row)) else return true
    child.parents().all(parent => accounts.get(parent.id)?.disabled != true)
  })
}

// Instructors go by the name, so a new one would give this child's clearance to another.
inline fn keeps_enrolled_names(before: State, after: State) -> Bool {
  after.children.all_changes(before.children, (_, old_row, new_row) => {
    child = unsealed(new_row) else return true
    child.enrollment is not :enrolled(_) or unsealed(old_row)?.name == child.name
  })
}

// Off the roll, a new name would give this child's outings to another. So the name that an
// instructor would be shown as the logbook's has to stay the same.
inline fn keeps_logbook_names(before: State, after: State) -> Bool {
  after.children.all_changes(before.children, (id, old_row, new_row) => {
    (old_child, new_child) = (unsealed(old_row), unsealed(new_row))
    if newly_enrolled(old_child, new_child) is not none { return true }
    (some(original), some(child)) = (old_child, new_child) else return true
    if before.outings.count_under(id) == 0 and original.earlier_name is none { return true }
    spelling.key_of(child.earlier_name else child.name)
      == spelling.key_of(original.earlier_name else original.name)
  })
}

inline fn keeps_boats_of_open_trips(before: State, after: State) -> Bool {
  after.children.all_changes(before.children, (id, old_row, new_row) => {
    some(:enrolled(boat)) = unsealed(old_row)?.enrollment else return true
    unsealed(new_row)?.enrollment == :enrolled(boat) or not after.has_open_trip(id)
  })
}

// The child, if this change puts them on the roll. Moving them to another boat type doesn't.
fn newly_enrolled(old_child: Child?, new_child: Child?) -> Child? {
  child = try new_child
  was_enrolled = old_child?.enrollment is some(:enrolled(_))
  if child.enrollment is :enrolled(_) and not was_enrolled { child } else { none }
}

// ## Logbooks

// When a parent deletes a child, the logbook goes too.
inline fn keeps_logbooks(before: State, after: State) -> Bool {
  after.outings.all_changes(before.outings, (key, _, new_row) => {
    new_row is none and not after.children.has(key.0)
  })
}

inline fn leaves_no_outings_behind(before: State, after: State) -> Bool {
  after.children.all_changes(before.children, (id, _, _) => {
    after.children.has(id) or after.outings.count_under(id) == 0
  })
}

inline fn signs_outings(before: State, after: State, user_id: Str) -> Bool {
  after.outings.all_changes(before.outings, (_, old_row, new_row) => {
    outing = unsealed(new_row) else return true
    original = unsealed(old_row) else return outing.logged_by == user_id
    outing.logged_by == original.logged_by and outing.corrected_by == user_id
  })
}

inline fn dates_no_outing_ahead(before: State, after: State, now: Moment) -> Bool {
  after.outings.all_changes(before.outings, (_, _, new_row) => {
    outing = unsealed(new_row) else return true
    outing.report.day <= before.date_at(now)
  })
}

// An earlier release may have saved such a date, and that can stay.
inline fn dates_no_outing_before_2000(before: State, after: State) -> Bool {
  after.outings.all_changes(before.outings, (_, old_row, new_row) => {
    outing = unsealed(new_row) else return true
    outing.report.day.year >= 2000 or unsealed(old_row)?.report.day == outing.report.day
  })
}

inline fn logs_only_under_settled_names(before: State, after: State) -> Bool {
  after.outings.all_changes(before.outings, (key, old_row, _) => {
    old_row is not none or unsealed(after.children.get(key.0))?.earlier_name is none
  })
}

// ## The wind

inline fn keeps_readings(before: State, after: State) -> Bool {
  after.readings.all_changes(before.readings, (_, _, _) => false)
}

// Otherwise an old wind could be given a later time, and would pass for that day's.
inline fn stamps_readings(before: State, after: State, user_id: Str, now: Moment) -> Bool {
  after.readings.all_changes(before.readings, (_, old_row, new_row) => {
    reading = new_row else return true
    old_row is none and reading.at == now and reading.entered_by == user_id
  })
}

// ## Closing the water

inline fn keeps_closure(before: State, after: State) -> Bool { after.closure == before.closure }

// An earlier release may have saved a longer reason, and that can stay.
inline fn gives_no_long_reason(before: State, after: State) -> Bool {
  keeps_closure(before, after) or (after.closure?.reason.char_count() else 0) <= 200
}

// ## Going afloat

// When a parent deletes a child, their last landing goes too.
inline fn keeps_trips(before: State, after: State) -> Bool {
  after.afloat.all_changes(before.afloat, (_, _, _) => false)
    and after.trips_to_log.all_changes(before.trips_to_log, (_, _, _) => false)
    and after.landings.all_changes(
      before.landings,
      (id, _, new_row) => new_row is none and not after.children.has(id),
    )
    and after.last_trips.all_changes(
      before.last_trips,
      (id, _, new_row) => new_row is none and not after.children.has(id),
    )
}

inline fn launches_only_as_placed(before: State, after: State, now: Moment) -> Bool {
  after.afloat.all_changes(before.afloat, (id, old_row, new_row) => {
    trip = unsealed(new_row) else return true
    old_row is not none
      or is_put_back(before, after, id)
      or is_cleared_to_launch(before, id, trip, now)
  })
}

inline fn launches_only_on_open_water(before: State, after: State, now: Moment) -> Bool {
  after.afloat.all_changes(before.afloat, (id, old_row, _) => {
    old_row is not none or is_put_back(before, after, id) or before.closure_at(now) is none
  })
}

// Whether the trip starts now, in the child's own boat, and today's placing allows it.
fn is_cleared_to_launch(db: State, child_id: Str, trip: Trip, now: Moment) -> Bool {
  child = unsealed(db.children.get(child_id)) else return false
  latest = today(db, now).readings.first() else return false
  verdict = decide(unsealed_reports(db, child_id), trip.boat, child.limit(), latest.wind)
  child.enrollment == :enrolled(trip.boat)
    and trip.launched_at == now
    and may_be_out(verdict.placing, trip.escort is not none)
}

// Whether the child is now on the very trip that they were last landed from, which was waiting and
// no longer is, and their landing is the one before it again. The trip has to count that. Any other
// way afloat is a launch.
fn is_put_back(before: State, after: State, child_id: Str) -> Bool {
  trip = unsealed(after.afloat.get(child_id)) else return false
  landed = unsealed(before.trips_to_log.get((child_id, trip.id))) else return false
  is_latest = match unsealed(before.last_trips.get(child_id)) {
    some(trip_id) => trip_id == trip.id
    none => unsealed(before.landings.get(child_id)) == landed.at
  }

  landed.trip == Trip { ..trip, times_put_back: landed.trip.times_put_back }
    and landed.trip.times_put_back < trip.times_put_back
    and is_latest
    and not after.trips_to_log.has((child_id, trip.id))
    and (landed.landing_id == from_earlier_release
      or unsealed(after.landings.get(child_id)) == landed.earlier)
}

fn unsealed_reports(db: State, child_id: Str) -> List<Report> {
  claim result == db.saved_reports(child_id)

  rows = db.outings.all().under(child_id).to_list()
  proof same_members_sorted(rows, db.outing_rows(child_id), (a, b) => a.0 < b.0)
  logged = rows.filter_map(
    ((key, stored)) => some((key.1, copy try stored.read(private_rows.read_as(child_id))))
  )
  prove logged == db.saved_outings(child_id)
  logged.map(((_, outing)) => outing.report)
}

// ## Escorts

inline fn gives_only_able_escorts(before: State, after: State, accounts: members.Members) -> Bool {
  after.afloat.all_changes(before.afloat, (_, _, new_row) => {
    escort = unsealed(new_row)?.escort else return true
    accounts.get(escort) is some(member)
      and can_escort(member)
      and after.count_escorted_by(escort) <= max_escorted
  })
}

inline fn keeps_escorts_on_staff(after: State, accounts: members.Members) -> Bool {
  accounts.new_roles()
    .all(given => roles.is_staff(given.role) or after.count_escorted_by(given.id) == 0)
}

// ## Landing

inline fn ends_trips_only_by_landing(before: State, after: State) -> Bool {
  after.afloat.all_changes(before.afloat, (id, old_row, new_row) => {
    trip = unsealed(old_row) else return true
    same =
      unsealed(new_row) else return unsealed(after.trips_to_log.get((id, trip.id)))?.trip == trip
    same == Trip { ..trip, escort: same.escort }
  })
}

// Otherwise a trip that has been logged could wait, and be logged, again.
inline fn starts_waits_only_by_landing(before: State, after: State) -> Bool {
  after.trips_to_log.all_changes(before.trips_to_log, (key, _, new_row) => {
    new_row is none
      or (unsealed(before.afloat.get(key.0))?.id == key.1 and not after.afloat.has(key.0))
  })
}

// Putting a child back goes by these, to tell their latest trip and which landing to show.
inline fn follows_last_landings(before: State, after: State, now: Moment) -> Bool {
  after.trips_to_log.all_changes(before.trips_to_log, (key, _, new_row) => {
    landed = unsealed(new_row) else return true
    landed.at == now
      and unsealed(after.landings.get(key.0)) == landed.at
      and unsealed(after.last_trips.get(key.0)) == key.1
      and unsealed(before.landings.get(key.0)) == landed.earlier
  })
}
