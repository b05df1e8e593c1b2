// What's saved about each child, for claims to compare a reply with. These read the tables
// themselves, and call nothing in access.stet, so that a slip there can't change both. They never
// run, so they may unlock any row.
part of state

pub spec fn State.saved_name(self, user_id: Str) -> Text { @names.row(user_id) else "" }

pub spec fn State.saved_child(self, id: Str) -> Child? {
  (try @children.row(id)).read(private_rows.read_as(id))
}

// Someone who has only been invited isn't a parent yet.
pub spec fn State.is_parent_of(self, user_id: Str, child_id: Str) -> Bool {
  child = @saved_child(child_id) else return false
  child.first_parent.id == user_id
    or (child.second_parent is :joined(second) and second.id == user_id)
}

pub spec fn State.has_enrolled_child(self, user_id: Str) -> Bool {
  any child_id: Text {
    @is_parent_of(user_id, child_id) and @saved_child(child_id)?.enrollment is some(:enrolled(_))
  }
}

// A parent's own limit, or none if they aren't this child's parent.
pub spec fn State.limit_set_by(self, user_id: Str, child_id: Str) -> Knots? {
  child = try @saved_child(child_id)
  if child.first_parent.id == user_id { return child.first_parent.limit }
  if child.second_parent is :joined(second) and second.id == user_id { second.limit } else { none }
}

// Whether every child has the same parents as before, each with the same limit.
pub spec fn State.has_limits_of(self, before: State) -> Bool {
  every user_id: Text {
    every child_id: Text {
      @limit_set_by(user_id, child_id) == before.limit_set_by(user_id, child_id)
    }
  }
}

pub spec fn State.saved_outing(self, child_id: Str, id: Str) -> Outing? {
  (try @outings.row((child_id, id))).read(private_rows.read_as(child_id))
}

// Each of the child's outings once, with its id.
pub spec fn State.saved_outings(self, child_id: Str) -> [(Text, Outing)] {
  @outing_rows(child_id).filter_map(((key, stored)) => {
    some((key.1, try stored.read(private_rows.read_as(child_id))))
  })
}

pub spec fn State.saved_reports(self, child_id: Str) -> [Report] {
  @saved_outings(child_id).map(((_, outing)) => outing.report)
}

pub spec fn State.outing_rows(self, child_id: Str) -> [((Text, Text), Private<Outing>)] {
  @outings.entries().filter(((key, _)) => key.0 == child_id)
}

// Whether the water was closed on this date or a later one, and hasn't been reopened.
pub spec fn State.is_closed_at(self, now: Moment) -> Bool {
  @closure is some(saved) and @date_at(saved.at) >= @date_at(now)
}

// The trip that a child is on, if they're afloat.
pub spec fn State.saved_trip(self, child_id: Str) -> Trip? {
  (try @afloat.row(child_id)).read(private_rows.read_as(child_id))
}

pub spec fn State.saved_landed(self, child_id: Str, id: Str) -> Landed? {
  (try @trips_to_log.row((child_id, id))).read(private_rows.read_as(child_id))
}

pub spec fn State.saved_last_trip_id(self, child_id: Str) -> Text? {
  (try @last_trips.row(child_id)).read(private_rows.read_as(child_id))
}

pub spec fn State.saved_landing(self, child_id: Str) -> Moment? {
  (try @landings.row(child_id)).read(private_rows.read_as(child_id))
}
