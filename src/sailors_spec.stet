// What the claims in sailors.stet ask of a reply. Each compares it with the saved rows, and calls
// none of the code that built it.
part of sailors

// ## Placing

// Once there's a wind, every enrolled child is placed in the latest one. They're ashore just when
// that's over one of their parents' limits.
spec fn obeys_limits(sailor: Sailor, today: Day) -> Bool {
  if today.readings.size > 0 and sailor.enrollment is :enrolled(_) {
    sailor.verdict is some(verdict)
      and verdict.wind == today.readings[0].wind
      and (verdict.placing == :ashore)
        == (any parent in sailor.parents { verdict.wind > parent.limit })
  } else {
    sailor.verdict is none
  }
}

// Whether all that's said of where a child may sail follows from their record and today's readings.
spec fn is_placed_rightly(sailor: Sailor, db: State, today: Day) -> Bool {
  opaque

  child = db.saved_child(sailor.id) else return false
  (outings, limit) = (db.saved_reports(sailor.id), child.lower_limit())
  if sailor.limit != limit or sailor.enrollment != child.enrollment { return false }
  :enrolled(boat) = child.enrollment
    else return sailor.verdict is none and sailor.cleared_up_to is none and sailor.next_step is none

  placing.is_clearance(sailor.cleared_up_to, outings, boat, limit)
    and placing.is_next_step(sailor.next_step, outings, boat, limit)
    and follows_the_wind(sailor, outings, boat, limit, today)
}

// A child is placed in the latest reading.
spec fn follows_the_wind(
  sailor: Sailor,
  outings: [Report],
  boat: Str,
  limit: Int,
  today: Day,
) -> Bool {
  latest = today.readings.first() else return sailor.verdict is none
  verdict = sailor.verdict else return false
  verdict.wind == latest.wind and placing.is_due(verdict, outings, boat, limit)
}

// ## Privacy

// Whether the user may see the child who has this id, and all that's sent with it is that child's.
spec fn is_own_record(sailor: Sailor, db: State, user: User) -> Bool {
  opaque

  // A new field won't compile until it's listed here. `is_placed_rightly` covers those marked `_`.
  Sailor {
    id,
    name,
    earlier_name,
    is_mine,
    parents,
    second_address,
    latest_outing,
    limit: _,
    enrollment: _,
    cleared_up_to: _,
    verdict: _,
    next_step: _,
    afloat: _,
    landed_at: _,
  } = sailor

  child = db.saved_child(id) else return false
  access.may_see(db, user, id)
    and is_mine == db.is_parent_of(user.id, id)
    and (name, earlier_name) == (child.name, child.earlier_name)
    and is_family_of(child, parents, second_address, db, user)
    and is_latest_outing(latest_outing, db, id)
}

spec fn is_family_of(
  child: Child,
  sent: [ParentLimit],
  second_address: Text?,
  db: State,
  user: User,
) -> Bool {
  first = sent.first() else return false
  shows_parent(first, child.first_parent, db, user) and match child.second_parent {
    :nobody => sent.size == 1 and second_address is none
    :invited(address) => sent.size == 1 and second_address == address
    :joined(second) =>
      sent.size == 2 and second_address == second.email and shows_parent(sent[1], second, db, user)
  }
}

spec fn shows_parent(sent: ParentLimit, saved: Parent, db: State, user: User) -> Bool {
  ParentLimit { name, email, is_me, limit, set_at } = sent
  name == db.saved_name(saved.id)
    and is_me == (saved.id == user.id)
    and (email, limit, set_at) == (saved.email, saved.limit, saved.limit_set_at)
}

// Whether this has each of the child's outings once, and no others.
spec fn is_logbook(entries: [LogEntry], db: State, child_id: Str) -> Bool {
  is_permutation(entries.map(entry => entry.id), db.saved_outings(child_id).map(((id, _)) => id))
    and every entry in entries { is_outing_of(entry, db, child_id) }
}

spec fn is_latest_outing(latest: LogEntry?, db: State, child_id: Str) -> Bool {
  entry = latest else return db.saved_outings(child_id).is_empty()
  is_outing_of(entry, db, child_id) and every (_, other) in db.saved_outings(child_id) {
    other.report.day.day_number() <= entry.report.day.day_number()
  }
}

spec fn is_outing_of(entry: LogEntry, db: State, child_id: Str) -> Bool {
  LogEntry { id, report, logged_by, corrected_by } = entry
  saved = db.saved_outing(child_id, id) else return false
  report == saved.report
    and logged_by == db.saved_name(saved.logged_by)
    and corrected_by == saved.corrected_by.map(user_id => db.saved_name(user_id))
}
