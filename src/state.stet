// What the server saves, and the rules that it follows. Rows are held in memory, and each change is
// synced to a log on disk before the reply is sent.
part child
part records
part rules
part trip

import time
import tzdata
import zone { Zone }
import server/members
import server/private_rows { Private }
import server/saved_state
import server/store
import ../share/afloat { max_escorted, may_be_out }
import ../share/enrollment { Enrollment }
import ../share/placing { decide }
import ../share/report { Report }
import ../share/wind { Knots }
import ./readings { today }
import ./roles { Role }
import ./spelling

// A form shows the message that follows each `where`.
pub type UserName = Text
  where not it.is_blank() and it.char_count() <= 100, "Enter a name of up to 100 characters."

pub data Outing { report: Report, logged_by: Text, corrected_by: Text? = none }

pub data Reading { wind: Knots, at: Moment, entered_by: Text }

pub type Reason = Text where not it.is_blank(), "Say why the water is closed."

pub data Closure { id: Text, reason: Reason, at: Moment }

// Nothing is kept about a boat type but its name, which is its key.
pub data Boat {}

// A private row's owner is the id of the child that it's about. access.stet says who may read it.
pub type State {
  // By user id. Show these to others, and not email addresses.
  pub names: store.Table<Text, UserName> = store.Table(),
  pub children: store.Table<Text, Private<Child>, store.InMemory, ChildIndexes> = store.Table(),
  // By the child's id and the outing's.
  pub outings: store.Table<(Text, Text), Private<Outing>> = store.Table(),
  pub readings: store.Table<Text, Reading> = store.Table(),  // oldest first
  pub boats: store.Table<Text, Boat> = store.Table(),
  pub time_zone: Text? = none,
  // By the child's id, so nobody is on two trips at once.
  pub afloat: store.Table<Text, Private<Trip>, store.InMemory, AfloatIndexes> = store.Table(),
  // By the child's id and the trip's.
  pub trips_to_log: store.Table<(Text, Text), Private<Landed>> = store.Table(),
  // When each child last landed, which outlasts the trip's being logged or dismissed.
  pub landings: store.Table<Text, Private<Moment>> = store.Table(),
  // The id of the trip that each child was last landed from. Earlier releases didn't save it.
  pub last_trips: store.Table<Text, Private<Text>> = store.Table(),
  pub closure: Closure? = none,  // Read this with `closure_at`, since it lapses.
}

pub State is store.Tables

pub fn State.add_child(edit self, id: Str, child: Child) {
  claim identical(@saved_child(id), some(child))

  @children.insert(id, Private(id, child))
}

pub fn State.save_child(edit self, id: Str, child: Child) {
  claim identical(@saved_child(id), some(child))

  @children.put(id, Private(id, child))
}

pub fn State.add_outing(edit self, child_id: Str, id: Str, outing: Outing) {
  claim identical(@saved_outing(child_id, id), some(outing))

  @outings.insert((child_id, id), Private(child_id, outing))
}

pub fn State.save_outing(edit self, child_id: Str, id: Str, outing: Outing) {
  claim identical(@saved_outing(child_id, id), some(outing))

  @outings.put((child_id, id), Private(child_id, outing))
}

// The date at the school.
pub fn State.date_at(self, moment: Moment) -> time.Date { @school_zone().to_local(moment).date }

// The school's midnight at the end of this date.
pub fn State.end_of(self, date: time.Date) -> Moment {
  @school_zone().start_of_day(date.plus_days(1) else panic("the calendar hasn't run out"))
}

// A closure lasts until the school's midnight, even if the clock has been put back since.
pub fn State.closure_at(self, now: Moment) -> Closure? {
  closure = try @closure
  if @date_at(now) <= @date_at(closure.at) { closure } else { none }
}

fn State.school_zone(self) -> Zone {
  tzdata.load(@time_zone else "UTC") else panic("a zone is checked before it's saved")
}

pub const database = saved_state.Database<State>.new()

// Users sign in with an email address that they've shown is theirs. Their session is in a cookie.
pub const store_options: saved_state.Options = saved_state.Options {
  members: members.Options {
    token_transport: :cookie,
    names: :confirmed_emails,
    // So that an admin who leaves can be removed by another. Any admin can then demote or disable
    // the rest, so say that in your README.
    top_role: Role.admin.rank(),
  },
}

pub State is saved_state.Stored {
  keeps_members = true
  keeps_jobs = true
  staff_role = Role.instructor.rank()  // The lowest rank for an export that takes `Staff`.

  // This runs after every change, whichever mutation, job or sign-up made it. If a rule is broken,
  // nothing is saved. To add a rule, copy one of these, and test it in state.tests.
  fn rules(before: State, after: State, edit tx: saved_state.Tx) {
    // A new table won't compile until it's listed here. Give it a rule, or write `name: _`.
    State {
      names,
      children,
      outings,
      readings,
      boats,
      time_zone,
      afloat,
      trips_to_log,
      landings,
      last_trips,
      closure,
    } = after

    is_staff = roles.is_staff(tx.role)

    only_own_name = names.all_changes(before.names, (member_id, _, _) => member_id == tx.user_id)
    kept_names = tx.keeps_rule("only staff can set someone else's name", only_own_name or is_staff)
    proved require kept_names

    same_settings =
      boats.all_changes(before.boats, (_, _, _) => false) and time_zone == before.time_zone
    kept_settings = tx.keeps_rule(
      "only an admin changes the school's settings",
      same_settings or tx.role >= Role.admin.rank(),
    )
    proved require kept_settings

    only_own_limit = children.all_changes(before.children, (_, old_row, new_row) => {
      keeps_others_limits(unsealed(old_row), unsealed(new_row), tx.user_id)
    })

    kept_limits = tx.keeps_rule("only a parent sets their own limit", only_own_limit)
    proved require kept_limits

    never_raised = children.all_changes(before.children, (_, old_row, new_row) => {
      is_only_raised_by_family(unsealed(old_row), unsealed(new_row), tx.user_id)
    })

    kept_from_raising = tx.keeps_rule("nobody outside the family can raise a limit", never_raised)
    proved require kept_from_raising

    address = email_key_of(tx.members, tx.user_id)
    only_invited = children.all_changes(before.children, (_, old_row, new_row) => {
      adds_only_invited_parents(unsealed(old_row), unsealed(new_row), tx.user_id, address)
    })

    kept_parents = tx.keeps_rule("nobody becomes a parent uninvited", only_invited)
    proved require kept_parents

    never_lifted = children.all_changes(before.children, (_, old_row, new_row) => {
      lifts_only_own_limit(unsealed(old_row), unsealed(new_row), tx.user_id)
    })

    kept_from_lifting = tx.keeps_rule("only the parent who set a limit lifts it", never_lifted)
    proved require kept_from_lifting

    staff_enroll = children.all_changes(before.children, (_, old_row, new_row) => {
      is_staff or keeps_enrollment(unsealed(old_row), unsealed(new_row))
    })

    kept_roll = tx.keeps_rule("only instructors enroll children", staff_enroll)
    proved require kept_roll

    // Otherwise one instructor could replace a child with a copy that has a higher limit.
    not_own_child = children.all_changes(before.children, (_, old_row, new_row) => {
      child = newly_enrolled(unsealed(old_row), unsealed(new_row)) else return true
      not child.has_parent(tx.user_id) and unsealed(old_row)?.has_parent(tx.user_id) != true
    })

    kept_apart = tx.keeps_rule("nobody enrolls their own child", not_own_child)
    proved require kept_apart

    can_sign_in = children.all_changes(before.children, (_, old_row, new_row) => {
      child = newly_enrolled(unsealed(old_row), unsealed(new_row)) else return true
      child.parents().all(parent => tx.members.get(parent.id)?.disabled != true)
    })

    kept_access = tx.keeps_rule("no child is enrolled while a parent is disabled", can_sign_in)
    proved require kept_access

    // Instructors go by the name, so a new one would give this child's clearance to another.
    same_names = children.all_changes(before.children, (_, old_row, new_row) => {
      keeps_enrolled_name(unsealed(old_row), unsealed(new_row))
    })

    kept_enrolled_names = tx.keeps_rule("an enrolled child keeps their name", same_names)
    proved require kept_enrolled_names

    // Off the roll, a new name would give this child's outings to another.
    same_logbooks = children.all_changes(before.children, (id, old_row, new_row) => {
      (old_child, new_child) = (unsealed(old_row), unsealed(new_row))
      newly_enrolled(old_child, new_child) is not none
        or keeps_logbook_name(old_child, new_child, before.outings.count_under(id) > 0)
    })

    kept_logbook_names = tx.keeps_rule("only enrolling gives a logbook a new name", same_logbooks)
    proved require kept_logbook_names

    staff_enter_wind = readings.all_changes(before.readings, (_, _, _) => is_staff)
    kept_wind = tx.keeps_rule("only instructors enter the wind", staff_enter_wind)
    proved require kept_wind

    // Otherwise an old wind could be given a later time, and would pass for that day's.
    are_stamped = readings.all_changes(before.readings, (_, old_row, new_row) => {
      reading = new_row else return true
      old_row is none and reading.at == tx.now and reading.entered_by == tx.user_id
    })

    kept_stamps = tx.keeps_rule("a reading says when it was entered, and by whom", are_stamped)
    proved require kept_stamps

    // When a parent deletes a child, the logbook goes too.
    staff_log = outings.all_changes(before.outings, (key, _, new_row) => {
      is_staff or (new_row is none and not children.has(key.0))
    })

    kept_logbook = tx.keeps_rule("only instructors write in a logbook", staff_log)
    proved require kept_logbook

    none_left = children.all_changes(
      before.children,
      (id, _, _) => children.has(id) or outings.count_under(id) == 0,
    )
    kept_tidy = tx.keeps_rule("a deleted child leaves no outings behind", none_left)
    proved require kept_tidy

    are_signed = outings.all_changes(before.outings, (_, old_row, new_row) => {
      is_signed(unsealed(old_row), unsealed(new_row), tx.user_id)
    })

    kept_signatures =
      tx.keeps_rule("an outing says who logged it, and who corrected it", are_signed)
    proved require kept_signatures

    have_happened = outings.all_changes(before.outings, (_, _, new_row) => {
      outing = unsealed(new_row) else return true
      outing.report.day <= before.date_at(tx.now)
    })

    kept_dates = tx.keeps_rule("no outing is dated in the future", have_happened)
    proved require kept_dates

    // An earlier release may have saved such a date, and that can stay.
    are_recent = outings.all_changes(before.outings, (_, old_row, new_row) => {
      outing = unsealed(new_row) else return true
      outing.report.day.year >= 2000 or unsealed(old_row)?.report.day == outing.report.day
    })

    kept_years = tx.keeps_rule("no outing is given a date before 2000", are_recent)
    proved require kept_years

    are_settled = outings.all_changes(before.outings, (key, old_row, _) => {
      old_row is not none or unsealed(children.get(key.0))?.earlier_name is none
    })

    kept_settled = tx.keeps_rule("no outing is logged while a name is in doubt", are_settled)
    proved require kept_settled

    same_trips = afloat.all_changes(before.afloat, (_, _, _) => false)
      and trips_to_log.all_changes(before.trips_to_log, (_, _, _) => false)
      and landings.all_changes(
        before.landings,
        (id, _, new_row) => new_row is none and not children.has(id),
      )
      and last_trips.all_changes(
        before.last_trips,
        (id, _, new_row) => new_row is none and not children.has(id),
      )
    kept_trips = tx.keeps_rule("only instructors say who is on the water", same_trips or is_staff)
    proved require kept_trips

    are_cleared = afloat.all_changes(before.afloat, (id, old_row, new_row) => {
      trip = unsealed(new_row) else return true
      old_row is not none
        or is_put_back(before, after, id)
        or is_cleared_to_launch(before, id, trip, tx.now)
    })

    kept_placings = tx.keeps_rule("nobody is launched against their placing", are_cleared)
    proved require kept_placings

    kept_closure = tx.keeps_rule(
      "only instructors close or reopen the water",
      closure == before.closure or is_staff,
    )
    proved require kept_closure

    is_brief = closure == before.closure or (closure?.reason.char_count() else 0) <= 200
    kept_reasons = tx.keeps_rule("a new reason for closing has at most 200 characters", is_brief)
    proved require kept_reasons

    is_open = afloat.all_changes(before.afloat, (id, old_row, _) => {
      old_row is not none or is_put_back(before, after, id) or before.closure_at(tx.now) is none
    })

    kept_off_water = tx.keeps_rule("nobody is launched onto closed water", is_open)
    proved require kept_off_water

    are_escorted = afloat.all_changes(before.afloat, (_, _, new_row) => {
      escort = unsealed(new_row)?.escort else return true
      tx.members.get(escort) is some(member)
        and can_escort(member)
        and after.count_escorted_by(escort) <= max_escorted
    })

    kept_escorts = tx.keeps_rule("an escort is on the staff, and has at most six", are_escorted)
    proved require kept_escorts

    // A proof doesn't know that a change begins with no new roles, so main.stet has a claim
    // instead.
    stay_staff = tx.members.new_roles()
      .all(given => roles.is_staff(given.role) or after.count_escorted_by(given.id) == 0)
    tx.guard_rule("an escort with children afloat isn't made a parent", stay_staff)

    stay_afloat = afloat.all_changes(before.afloat, (id, old_row, new_row) => {
      trip = unsealed(old_row) else return true
      same = unsealed(new_row) else return unsealed(trips_to_log.get((id, trip.id)))?.trip == trip
      same == Trip { ..trip, escort: same.escort }
    })

    kept_afloat = tx.keeps_rule("a trip only ends by being landed", stay_afloat)
    proved require kept_afloat

    // Otherwise a trip that has been logged could wait, and be logged, again.
    have_landed = trips_to_log.all_changes(before.trips_to_log, (key, _, new_row) => {
      new_row is none or (unsealed(before.afloat.get(key.0))?.id == key.1 and not afloat.has(key.0))
    })

    kept_landings = tx.keeps_rule("a trip only starts waiting as it's landed", have_landed)
    proved require kept_landings

    // Putting a child back goes by these, to tell their latest trip and which landing to show.
    are_latest = trips_to_log.all_changes(before.trips_to_log, (key, _, new_row) => {
      landed = unsealed(new_row) else return true
      landed.at == tx.now
        and unsealed(landings.get(key.0)) == landed.at
        and unsealed(last_trips.get(key.0)) == key.1
        and unsealed(before.landings.get(key.0)) == landed.earlier
    })

    kept_latest = tx.keeps_rule("a new landing follows the child's last", are_latest)
    proved require kept_latest

    same_boats = children.all_changes(before.children, (id, old_row, new_row) => {
      some(:enrolled(boat)) = unsealed(old_row)?.enrollment else return true
      unsealed(new_row)?.enrollment == :enrolled(boat) or not after.has_open_trip(id)
    })

    kept_boats = tx.keeps_rule("a child keeps their boat until their trips are logged", same_boats)
    proved require kept_boats
  }
}
