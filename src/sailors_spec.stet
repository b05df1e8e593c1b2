// What the claims in sailors.stet ask of a reply. Each compares it with the saved rows, and calls
// none of the code that built it.
part of sailors

// Once there's a wind, every enrolled child is placed in the latest one. They're ashore just when
// that's over one of their parents' limits.
spec fn obeys_limits(sailor: Sailor, today: Day) -> Bool {
  if today.readings.size > 0 and sailor.enrollment is :enrolled(_) {
    sailor.verdict is some(verdict)
      and verdict.wind == today.readings[0].wind
      and (verdict.placing == :ashore)
        == (any parent in sailor.parents { verdict.wind > parent.limit })
  } else {
    sailor.verdict is none
  }
}

// Whether all that's said of where a child may sail follows from their record and today's readings.
spec fn is_placed_rightly(sailor: Sailor, db: State, today: Day) -> Bool {
  child = db.saved_child(sailor.id) else return false
  (outings, limit) = (db.saved_reports(sailor.id), child.lower_limit())
  if sailor.limit != limit or sailor.enrollment != child.enrollment { return false }
  :enrolled(boat) = child.enrollment
    else return is_unplaced(sailor) and sailor.cleared_up_to is none and sailor.next_step is none

  placing.is_clearance(sailor.cleared_up_to, outings, boat, limit)
    and placing.is_next_step(sailor.next_step, outings, boat, limit)
    and follows_the_wind(sailor, outings, boat, limit, today)
}

// A child is placed in the latest reading, and is flagged just if a lighter one placed them
// differently.
spec fn follows_the_wind(
  sailor: Sailor,
  outings: [Report],
  boat: Str,
  limit: Int,
  today: Day,
) -> Bool {
  latest = today.readings.first() else return is_unplaced(sailor)
  verdict = sailor.verdict else return false
  has_moved = any earlier in today.readings {
    earlier.wind < latest.wind
      and placing.due_placing(outings, boat, limit, earlier.wind) != verdict.placing
  }

  verdict.wind == latest.wind
    and placing.is_due(verdict, outings, boat, limit)
    and sailor.is_moved_by_wind == has_moved
}

spec fn is_unplaced(sailor: Sailor) -> Bool {
  sailor.verdict is none and not sailor.is_moved_by_wind
}
