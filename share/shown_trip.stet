// A trip as a screen is sent it, and the four ways in which a call then names it. A screen may be
// behind, so each call says what it saw of just the things that its action depends on.
import time
import ./afloat { Alert }
import ./report { LogEntry }

// ## What a screen is sent

pub data Escort { key id: Text, name: Text }

// The trip that a child is on.
pub data Afloat {
  trip_id: Text,
  times_put_back: Int,
  boat: Text,
  launched_at: Moment,
  escort: Escort?,
  alert: Alert?,
}

// `same_day` has the outings that the child already has on the day of the launch.
pub data WaitingTrip {
  key key: TripKey,
  name: Text,
  boat: Text,
  day: time.Date,
  launched_at: Moment,
  landed_at: Moment,
  landing_id: Text,
  same_day: List<LogEntry>,
}

// ## What a call names

// Logging and dismissing name just the trip. It's the same sail however often it has been landed.
pub data TripKey { child_id: Text, trip_id: Text }

// Landing names a child's unbroken time afloat, from their launch or from being put back. That ends
// as they're landed and never comes again, so a late "Land" can't undo a putting back.
pub data Stint { child_id: Text, trip_id: Text, times_put_back: Int = 0 }

// Changing an escort names the one to replace, so that it can't undo a colleague's change. It
// doesn't name a stint, since a child who is put back has the escort that they had.
pub data Escorted { trip: TripKey, escort: Text? }

// Putting back names a landing, so that it can't take back a later one of the same trip.
pub data ShownLanding { trip: TripKey, landing_id: Text }

pub fn Afloat.stint(self, child_id: Str) -> Stint {
  Stint { child_id, trip_id: @trip_id, times_put_back: @times_put_back }
}

pub fn Afloat.escorted(self, child_id: Str) -> Escorted {
  Escorted { trip: @stint(child_id).trip(), escort: @escort?.id }
}

pub fn Stint.trip(self) -> TripKey { TripKey { child_id: @child_id, trip_id: @trip_id } }

pub fn WaitingTrip.landing(self) -> ShownLanding {
  ShownLanding { trip: @key, landing_id: @landing_id }
}
