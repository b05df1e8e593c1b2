// A child's time on the water, as it's saved.
part of state

// Children who launch together share an id, since ids that came in a row would let a parent count
// them. `escort` is a user's id. `times_put_back` tells a screen that the child has been landed
// since it last looked, though they're on the same trip.
pub data Trip { id: Text, boat: Text, launched_at: Moment, escort: Text?, times_put_back: Int = 0 }

// The id of a landing that an earlier release saved. Its `earlier` is none, since that wasn't kept.
pub const from_earlier_release = ""

// A trip can be landed more than once, even at the same time by the clock, so each landing has an
// id. `earlier` is the child's landing before it.
pub data Landed {
  trip: Trip,
  at: Moment,
  landing_id: Text = from_earlier_release,
  earlier: Moment? = none,
}

pub data AfloatIndexes { escort: store.Index<Text> }

pub AfloatIndexes is store.Indexes<Text, Private<Trip>> {
  fn add_keys(edit self, _child_id: Text, stored: Private<Trip>) {
    if stored.read_for_index(@escort).escort is some(user_id) { @escort.add(user_id) }
  }
}

pub fn State.count_escorted_by(self, user_id: Str) -> Int {
  @afloat.count_by(it => it.escort, user_id)
}

// Whether a child is afloat, or has a trip waiting to be logged.
pub fn State.has_open_trip(self, child_id: Str) -> Bool {
  @afloat.has(child_id) or @trips_to_log.count_under(child_id) > 0
}

pub fn can_escort(member: members.Member) -> Bool {
  claim result == (member.role >= 1 and not member.disabled and not member.invited)

  roles.is_staff(member.role) and not member.disabled and not member.invited
}
