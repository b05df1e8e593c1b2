// What each rule in `State.rules` asks of one changed row. A row is none before it's added, and
// after it's removed.
part of state

// The rules have to read every family's rows. main.stet claims that no query can call this.
fn unsealed<T: Copy + Owned>(stored: Private<T>?) -> T? {
  row = try stored
  row.read(private_rows.read_as(row.owner))
}

// Whether each of the child's limits is the user's own, or was there before.
fn keeps_others_limits(old_child: Child?, new_child: Child?, user_id: Str) -> Bool {
  child = new_child else return true
  keeps_first = child.first_parent.id == user_id or old_child?.first_parent == child.first_parent
  :joined(second) = child.second_parent else return keeps_first
  keeps_first and (second.id == user_id or old_child?.second_parent == child.second_parent)
}

// Whether each parent but the user is still there, with the limit that they set.
fn lifts_only_own_limit(old_child: Child?, new_child: Child?, user_id: Str) -> Bool {
  (some(original), some(child)) = (old_child, new_child) else return true
  keeps_first = original.first_parent.id == user_id or child.first_parent == original.first_parent
  :joined(second) = original.second_parent else return keeps_first
  keeps_first and (second.id == user_id or child.second_parent == original.second_parent)
}

// This also covers deleting the whole child.
fn is_only_raised_by_family(old_child: Child?, new_child: Child?, user_id: Str) -> Bool {
  original = old_child else return true
  original.has_parent(user_id) or (new_child is some(child) and child.limit() <= original.limit())
}

fn adds_only_invited_parents(
  old_child: Child?,
  new_child: Child?,
  user_id: Str,
  user_address: Text?,
) -> Bool {
  child = new_child else return true
  original = old_child else return child.second_parent is :nobody
  if child.first_parent.id != original.first_parent.id { return false }
  match (original.second_parent, child.second_parent) {
    (_, :nobody) => true
    (earlier, :invited(_)) => earlier == child.second_parent or user_id == child.first_parent.id
    (:invited(address), :joined(second)) => second.id == user_id and user_address == address
    (:joined(earlier), :joined(second)) => second.id == earlier.id
    (:nobody, :joined(_)) => false
  }
}

fn keeps_enrollment(old_child: Child?, new_child: Child?) -> Bool {
  child = new_child else return old_child?.enrollment is not some(:enrolled(_))
  child.enrollment == (old_child?.enrollment else :waiting)
}

// The child, if this change puts them on the roll. Moving them to another boat type doesn't.
fn newly_enrolled(old_child: Child?, new_child: Child?) -> Child? {
  child = try new_child
  was_enrolled = old_child?.enrollment is some(:enrolled(_))
  if child.enrollment is :enrolled(_) and not was_enrolled { child } else { none }
}

fn keeps_enrolled_name(old_child: Child?, new_child: Child?) -> Bool {
  child = new_child else return true
  child.enrollment is not :enrolled(_) or old_child?.name == child.name
}

// Whether the name that an instructor would be shown as the logbook's stays the same.
fn keeps_logbook_name(old_child: Child?, new_child: Child?, has_outings: Bool) -> Bool {
  (some(original), some(child)) = (old_child, new_child) else return true
  if not has_outings and original.earlier_name is none { return true }
  spelling.key_of(child.earlier_name else child.name)
    == spelling.key_of(original.earlier_name else original.name)
}

fn is_signed(old_outing: Outing?, new_outing: Outing?, user_id: Str) -> Bool {
  outing = new_outing else return true
  original = old_outing else return outing.logged_by == user_id
  outing.logged_by == original.logged_by and outing.corrected_by == user_id
}

// Whether the trip starts now, in the child's own boat, and today's placing allows it.
fn is_cleared_to_launch(db: State, child_id: Str, trip: Trip, now: Moment) -> Bool {
  child = unsealed(db.children.get(child_id)) else return false
  latest = today(db, now).readings.first() else return false
  verdict = decide(unsealed_reports(db, child_id), trip.boat, child.limit(), latest.wind)
  child.enrollment == :enrolled(trip.boat)
    and trip.launched_at == now
    and may_be_out(verdict.placing, trip.escort is not none)
}

// Whether the child is now on the very trip that they were last landed from, which was waiting and
// no longer is, and their landing is the one before it again. The trip has to count that. Any other
// way afloat is a launch.
fn is_put_back(before: State, after: State, child_id: Str) -> Bool {
  trip = unsealed(after.afloat.get(child_id)) else return false
  landed = unsealed(before.trips_to_log.get((child_id, trip.id))) else return false
  is_latest = match unsealed(before.last_trips.get(child_id)) {
    some(trip_id) => trip_id == trip.id
    none => unsealed(before.landings.get(child_id)) == landed.at
  }

  landed.trip == Trip { ..trip, times_put_back: landed.trip.times_put_back }
    and landed.trip.times_put_back < trip.times_put_back
    and is_latest
    and not after.trips_to_log.has((child_id, trip.id))
    and (landed.landing_id == "" or unsealed(after.landings.get(child_id)) == landed.earlier)
}

fn unsealed_reports(db: State, child_id: Str) -> List<Report> {
  claim result == db.saved_reports(child_id)

  rows = db.outings.all().under(child_id).to_list()
  proof same_members_sorted(rows, db.outing_rows(child_id), (a, b) => a.0 < b.0)
  logged = rows.filter_map(
    ((key, stored)) => some((key.1, copy try stored.read(private_rows.read_as(child_id))))
  )
  prove logged == db.saved_outings(child_id)
  logged.map(((_, outing)) => outing.report)
}
