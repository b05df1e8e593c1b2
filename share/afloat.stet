// The school's rules for who may be on the water.
import ./placing { Placing }

pub const max_escorted = 6

// The placing is none for a child who isn't placed.
pub table may_be_out(placing: Placing?, has_escort: Bool) -> Bool {
  some(:alone)           | _    => true
  some(:with_instructor) | true => true
  _                      | _    => false
}

// Why a child who is afloat needs attention.
pub table Alert         | title: Str {
  launched_before_today | "Bring in"
  water_closed          | "Bring in"
  unplaced              | "Bring in"
  over_limit            | "Bring in"
  needs_instructor      | "Needs an instructor"
}

pub table alert_for(
  is_from_earlier_day: Bool,
  is_closed: Bool,
  placing: Placing?,
  has_escort: Bool,
) -> Alert? {
  true | _    | _                      | _     => :launched_before_today
  _    | true | _                      | _     => :water_closed
  _    | _    | none                   | _     => :unplaced
  _    | _    | some(:ashore)          | _     => :over_limit
  _    | _    | some(:with_instructor) | false => :needs_instructor
  _    | _    | _                      | _     => none
}

// Nobody is launched straight into an alert, and whoever couldn't be launched as they are has one.
claim every placing in [none] + Placing.all.map(it => some(it)) {
  every has_escort: Bool {
    may_be_out(placing, has_escort) == (alert_for(false, false, placing, has_escort) is none)
  }
}
