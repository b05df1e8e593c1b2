// Takes the wind and the placings off a screen at the school's midnight. The server does that too,
// but a screen that's cut off wouldn't hear of it.
import ../../share/shown_trip { Afloat }
import ../../src/readings { Day }
import ../../src/sailors { Overview, Profile, Sailor }

// The time at the server, since the device's own clock may be hours out. contact.stet sets it.
var now = Clock.now()

// Days end on the minute, so screens needn't follow each second.
live this_minute = @now - Duration.from_ms(@now.ms() % 1m.ms())

var last_heard: Moment? = none

// A device's timers stop while it sleeps, and its clock can be put back, so this takes the longer.
// It counts from the last answer, or else the clock would run ahead and be put back by the next.
task tick {
  restart on @last_heard

  loop {
    started = Clock.now()
    await sleep(1s)
    @now += max(Clock.now() - started, 1s)
  }
}

pub fn set_clock(server_time: Moment) {
  @now = server_time
  @last_heard = server_time
}

pub fn has_ended(day: Day) -> Bool { @this_minute >= day.ends_at }

pub fn current_overview(sent: Overview) -> Overview {
  if not has_ended(sent.today) { return sent }
  Overview { ..sent, today: lapsed(sent.today), sailors: sent.sailors.map(it => unplaced(it)) }
}

pub fn current_profile(sent: Profile) -> Profile {
  if not has_ended(sent.today) { return sent }
  Profile { ..sent, today: lapsed(sent.today), sailor: unplaced(sent.sailor) }
}

fn lapsed(day: Day) -> Day { Day { ..day, readings: [], closure: none } }

// Whoever was afloat still is, as far as this screen knows.
fn unplaced(sailor: Sailor) -> Sailor {
  afloat = sailor.afloat.map(trip => Afloat { ..trip, alert: :launched_before_today })
  Sailor { ..sailor, verdict: none, afloat, landed_at: none }
}
