// What the screens show of each child. Parents and instructors call the same queries, so they can't
// be told different things.
part sailors_spec

import extra/text_order
import server/backend { Now, Staff, User }
import ../share/afloat { Alert, alert_for }
import ../share/enrollment { Enrollment }
import ../share/placing { Verdict, cleared_up_to, decide, next_step }
import ../share/report { LogEntry, Report }
import ../share/shown_trip { Afloat, Escort }
import ../share/wind { Knots }
import ./access { ChildFile }
import ./account
import ./readings { Day }
import ./state { Child, Outing, Parent, State, Trip }
import ./whose

pub data ParentLimit { name: Text, email: Text, is_me: Bool, limit: Knots, set_at: Moment }

pub data Sailor {
  key id: Text,
  name: state.ChildName,
  earlier_name: state.ChildName?,  // if enrolling them needs it confirmed
  is_mine: Bool,
  limit: Knots,
  parents: List<ParentLimit>,
  second_address: Text?,  // even if the second parent hasn't accepted yet
  enrollment: Enrollment,
  cleared_up_to: Knots?,
  verdict: Verdict?,  // none until they're enrolled and today's wind has been entered
  next_step: Verdict?,
  latest_outing: LogEntry?,
  afloat: Afloat?,
  landed_at: Moment?,  // the latest time, if that was today
}

// `namesakes` has a group of ids for each name that several of these sailors share.
pub data Overview { today: Day, sailors: List<Sailor>, namesakes: List<List<Text>> }

pub data Profile { today: Day, sailor: Sailor, logbook: List<LogEntry> }

// Every child whom the user may see, by name.
export query overview(user: User, db: State, now: Now) -> Overview {
  claim succeeds and result.today == readings.today(db, now)

  // A parent is sent only their own children.
  claim succeeds and (user.role >= 1 or every sailor in result.sailors { sailor.is_mine })
  claim succeeds and every sailor in result.sailors { is_own_record(sailor, db, user) }
  claim succeeds and every group in result.namesakes {
    every id in group {
      any sailor in result.sailors { sailor.id == id }
    }
  }

  // Nobody is left off the board, or is on it twice.
  claim succeeds and result.sailors.all_distinct(sailor => sailor.id)
  claim succeeds and every id: Text {
    if access.may_see(db, user, id) {
      any sailor in result.sailors { sailor.id == id }
    }
  }

  claim succeeds and every sailor in result.sailors { is_placed_rightly(sailor, db, result.today) }
  claim succeeds and every sailor in result.sailors { shows_whereabouts(sailor, db, result.today) }

  today = readings.today(db, now)
  var sailors = access.visible_children(db, user).map(file => describe(db, user, today, file))
  prove sailors.all_distinct(sailor => sailor.id)
  sort_by_name(edit sailors)
  namesakes = whose.groups_among(Map.of(sailors, sailor => (sailor.id, Text(sailor.name))))
  Overview { today, namesakes, sailors }
}

fn sort_by_name(edit sailors: List<Sailor>) {
  claim is_permutation(sailors, old sailors)

  text_order.sort_by(edit sailors, sailor => sailor.name)
}

export query roll(staff: Staff, db: State, now: Now) -> List<Sailor> {
  claim succeeds and result == overview(User.of_staff(staff), db, now).sailors

  overview(User.of_staff(staff), db, now).sailors
}

export query profile(user: User, db: State, now: Now, id: Text) -> Profile {
  claim succeeds == access.may_see(db, user, id)
  claim if succeeds { user.role >= 1 or result.sailor.is_mine }
  claim if succeeds {
    result.sailor.id == id and is_own_record(result.sailor, db, user)
  }

  claim if succeeds { is_logbook(result.logbook, db, id) }
  claim if succeeds { is_placed_rightly(result.sailor, db, result.today) }
  claim if succeeds { shows_whereabouts(result.sailor, db, result.today) }
  claim if succeeds { result.today == readings.today(db, now) }

  (file, today) = (access.child(db, user, id), readings.today(db, now))
  Profile { sailor: describe(db, user, today, file), today, logbook: logbook_of(db, file) }
}

// Each visible screen keeps asking this, and says that it's behind if no answer comes. Once it's
// cut off, it goes by this time, and not its device's, to tell when the day has ended.
export query clock(_: User, now: Now) -> Moment { now }

fn describe(db: State, user: User, today: Day, file: ChildFile) -> Sailor {
  proved require file.is_opened_for(db, user)
  claim result.id == file.id and is_own_record(result, db, user)
  claim is_placed_rightly(result, db, today)
  claim shows_whereabouts(result, db, today)

  child = file.child
  boat = child.enrollment.current_boat()
  reports = access.reports(db, file)
  verdict = verdict_in(today.readings.first()?.wind, child, reports)
  Sailor {
    id: file.id,
    name: child.name,
    earlier_name: child.earlier_name,
    is_mine: file.is_mine,
    limit: child.limit(),
    parents: child.parents().map(parent => parent_limit(db, user, parent)),
    second_address: child.second_parent.address(),
    enrollment: child.enrollment,
    cleared_up_to: if boat is some(name) {
      cleared_up_to(reports, name, child.limit())
    } else {
      none
    },
    verdict,
    next_step: if boat is some(name) { next_step(reports, name, child.limit()) } else { none },
    latest_outing: logbook_of(db, file).first(),
    afloat: access.trip(db, file).map(trip => afloat_on(trip, db, today, verdict)),
    landed_at: landing_on(today, db, file),
  }
}

fn afloat_on(trip: Trip, db: State, today: Day, verdict: Verdict?) -> Afloat {
  is_from_earlier_day = db.date_at(trip.launched_at) < today.date
  Afloat {
    trip_id: trip.id,
    times_put_back: trip.times_put_back,
    boat: trip.boat,
    launched_at: trip.launched_at,
    escort: trip.escort.map(id => Escort { id, name: account.name_of(db, id) }),
    alert: alert_for(
      is_from_earlier_day,
      today.closure is not none,
      verdict?.placing,
      trip.escort is not none,
    ),
  }
}

fn landing_on(today: Day, db: State, file: ChildFile) -> Moment? {
  at = try access.last_landing(db, file)
  if db.date_at(at) == today.date { at } else { none }
}

pub fn verdict_in(wind: Knots?, child: Child, reports: [Report]) -> Verdict? {
  decide(reports, try child.enrollment.current_boat(), child.limit(), try wind)
}

fn parent_limit(db: State, user: User, parent: Parent) -> ParentLimit {
  ParentLimit {
    name: account.name_of(db, parent.id),
    email: parent.email,
    is_me: parent.id == user.id,
    limit: parent.limit,
    set_at: parent.limit_set_at,
  }
}

// The latest outing comes first.
fn logbook_of(db: State, file: ChildFile) -> List<LogEntry> {
  claim is_logbook(result, db, file.id)
  claim is_latest_outing(result.first(), db, file.id)

  entries = access.outings(db, file).map(((id, outing)) => log_entry(db, id, outing))
  prove every entry in entries { is_outing_of(entry, db, file.id) }
  prove entries.map(entry => entry.id) == db.saved_outings(file.id).map(((id, _)) => id)
  spec unsorted = entries
  latest_first = entries.sorted_by(entry => entry.report.day.day_number()).reversed()
  prove is_permutation(latest_first, unsorted)
  proof permutation_map(latest_first, unsorted, entry => entry.id)
  latest_first
}

pub fn log_entry(db: State, id: Str, outing: Outing) -> LogEntry {
  LogEntry {
    id,
    report: outing.report,
    logged_by: account.name_of(db, outing.logged_by),
    corrected_by: outing.corrected_by.map(user_id => account.name_of(db, user_id)),
  }
}
