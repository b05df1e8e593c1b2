// The school's rules for who may be on the water.
import ./placing { Placing }

pub const max_escorted = 6

// The placing is none for a child who isn't placed.
pub table may_be_out(placing: Placing?, has_escort: Bool) -> Bool {
  some(:alone)           | _    => true
  some(:with_instructor) | true => true
  _                      | _    => false
}
