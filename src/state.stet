// What the server saves, and the rules that it follows. Rows are held in memory, and each change is
// synced to a log on disk before the reply is sent.
part child
part records
part rules
part trip

import time
import tzdata
import zone { Zone }
import server/members
import server/private_rows { Private }
import server/saved_state
import server/store
import ../share/afloat { max_escorted, may_be_out }
import ../share/enrollment { Enrollment }
import ../share/placing { decide }
import ../share/report { Report }
import ../share/wind { Knots }
import ./readings { today }
import ./roles { Role }
import ./spelling

// A form shows the message that follows each `where`.
pub type UserName = Text
  where not it.is_blank() and it.char_count() <= 100, "Enter a name of up to 100 characters."

pub data Outing { report: Report, logged_by: Text, corrected_by: Text? = none }

pub data Reading { wind: Knots, at: Moment, entered_by: Text }

pub type Reason = Text where not it.is_blank(), "Say why the water is closed."

pub data Closure { id: Text, reason: Reason, at: Moment }

// Nothing is kept about a boat type but its name, which is its key.
pub data Boat {}

// A private row's owner is the id of the child that it's about. access.stet says who may read it.
pub type State {
  // By user id. Anyone can type any name, so the board gives a parent's address too.
  pub names: store.Table<Text, UserName> = store.Table(),
  pub children: store.Table<Text, Private<Child>, store.InMemory, ChildIndexes> = store.Table(),
  // By the child's id and the outing's.
  pub outings: store.Table<(Text, Text), Private<Outing>> = store.Table(),
  pub readings: store.Table<Text, Reading> = store.Table(),  // oldest first
  pub boats: store.Table<Text, Boat> = store.Table(),
  pub time_zone: Text? = none,
  // By the child's id, so nobody is on two trips at once.
  pub afloat: store.Table<Text, Private<Trip>, store.InMemory, AfloatIndexes> = store.Table(),
  // By the child's id and the trip's.
  pub trips_to_log: store.Table<(Text, Text), Private<Landed>> = store.Table(),
  // When each child last landed, which outlasts the trip's being logged or dismissed.
  pub landings: store.Table<Text, Private<Moment>> = store.Table(),
  // The id of the trip that each child was last landed from. Earlier releases didn't save it.
  pub last_trips: store.Table<Text, Private<Text>> = store.Table(),
  pub closure: Closure? = none,  // Read this with `closure_at`, since it lapses.
}

pub State is store.Tables

pub fn State.add_child(edit self, id: Str, child: Child) {
  claim identical(@saved_child(id), some(child))

  @children.insert(id, Private(id, child))
}

pub fn State.save_child(edit self, id: Str, child: Child) {
  claim identical(@saved_child(id), some(child))

  @children.put(id, Private(id, child))
}

pub fn State.add_outing(edit self, child_id: Str, id: Str, outing: Outing) {
  claim identical(@saved_outing(child_id, id), some(outing))

  @outings.insert((child_id, id), Private(child_id, outing))
}

pub fn State.save_outing(edit self, child_id: Str, id: Str, outing: Outing) {
  claim identical(@saved_outing(child_id, id), some(outing))

  @outings.put((child_id, id), Private(child_id, outing))
}

// The date at the school.
pub fn State.date_at(self, moment: Moment) -> time.Date { @school_zone().to_local(moment).date }

// The school's midnight at the end of this date.
pub fn State.end_of(self, date: time.Date) -> Moment {
  @school_zone().start_of_day(date.plus_days(1) else panic("the calendar hasn't run out"))
}

// A closure lasts until the school's midnight, even if the clock has been put back since.
pub fn State.closure_at(self, now: Moment) -> Closure? {
  closure = try @closure
  if @date_at(now) <= @date_at(closure.at) { closure } else { none }
}

fn State.school_zone(self) -> Zone {
  tzdata.load(@time_zone else "UTC") else panic("a zone is checked before it's saved")
}

pub const database = saved_state.Database<State>.new()

// Users sign in with an email address that they've shown is theirs. Their session is in a cookie.
pub const store_options: saved_state.Options = saved_state.Options {
  members: members.Options {
    token_transport: :cookie,
    names: :confirmed_emails,
    // So that an admin who leaves can be removed by another. Any admin can then demote or disable
    // the rest.
    top_role: Role.admin.rank(),
  },
}

pub State is saved_state.Stored {
  keeps_members = true
  keeps_jobs = true
  staff_role = Role.instructor.rank()  // The lowest rank for an export that takes `Staff`.

  // This runs after every change, whichever mutation, job or sign-up made it. If a rule is broken,
  // nothing is saved. To add a rule, copy one of these under its heading, put its condition in
  // rules.stet, and break it on purpose in state.tests.
  fn rules(before: State, after: State, edit tx: saved_state.Tx) {
    // A new table won't compile until it's listed here. Give it its rules below.
    State {
      names: _,
      children: _,
      outings: _,
      readings: _,
      boats: _,
      time_zone: _,
      afloat: _,
      trips_to_log: _,
      landings: _,
      last_trips: _,
      closure: _,
    } = after

    is_staff = roles.is_staff(tx.role)

    // ## The school

    kept_names = tx.keeps_rule(
      "only staff can set someone else's name",
      is_staff or sets_only_own_name(before, after, tx.user_id),
    )
    proved require kept_names

    kept_settings = tx.keeps_rule(
      "only an admin changes the school's settings",
      tx.role >= Role.admin.rank() or keeps_settings(before, after),
    )
    proved require kept_settings

    // ## Parents and their limits

    kept_limits = tx.keeps_rule(
      "only a parent sets their own limit",
      keeps_others_limits(before, after, tx.user_id),
    )
    proved require kept_limits

    kept_from_raising = tx.keeps_rule(
      "nobody outside the family can raise a limit",
      is_only_raised_by_family(before, after, tx.user_id),
    )
    proved require kept_from_raising

    kept_parents = tx.keeps_rule(
      "nobody becomes a parent uninvited",
      adds_only_invited_parents(before, after, tx),
    )
    proved require kept_parents

    kept_from_lifting = tx.keeps_rule(
      "only the parent who set a limit lifts it",
      lifts_only_own_limit(before, after, tx.user_id),
    )
    proved require kept_from_lifting

    // ## The roll

    kept_roll = tx.keeps_rule(
      "only instructors enroll children",
      is_staff or keeps_enrollments(before, after),
    )
    proved require kept_roll

    kept_apart = tx.keeps_rule(
      "nobody enrolls their own child",
      enrolls_no_own_child(before, after, tx.user_id),
    )
    proved require kept_apart

    kept_access = tx.keeps_rule(
      "no child is enrolled while a parent is disabled",
      enrolls_no_locked_out_child(before, after, tx.members),
    )
    proved require kept_access

    kept_enrolled_names =
      tx.keeps_rule("an enrolled child keeps their name", keeps_enrolled_names(before, after))
    proved require kept_enrolled_names

    kept_logbook_names =
      tx.keeps_rule("only enrolling gives a logbook a new name", keeps_logbook_names(before, after))
    proved require kept_logbook_names

    kept_boats = tx.keeps_rule(
      "a child keeps their boat until their trips are logged",
      keeps_boats_of_open_trips(before, after),
    )
    proved require kept_boats

    // ## Logbooks

    kept_logbook = tx.keeps_rule(
      "only instructors write in a logbook",
      is_staff or keeps_logbooks(before, after),
    )
    proved require kept_logbook

    kept_tidy = tx.keeps_rule(
      "a deleted child leaves no outings behind",
      leaves_no_outings_behind(before, after),
    )
    proved require kept_tidy

    kept_signatures = tx.keeps_rule(
      "an outing says who logged it, and who corrected it",
      signs_outings(before, after, tx.user_id),
    )
    proved require kept_signatures

    kept_dates = tx.keeps_rule(
      "no outing is dated in the future",
      dates_no_outing_ahead(before, after, tx.now),
    )
    proved require kept_dates

    kept_years = tx.keeps_rule(
      "no outing is given a date before 2000",
      dates_no_outing_before_2000(before, after),
    )
    proved require kept_years

    kept_settled = tx.keeps_rule(
      "no outing is logged while a name is in doubt",
      logs_only_under_settled_names(before, after),
    )
    proved require kept_settled

    // ## The wind

    kept_wind =
      tx.keeps_rule("only instructors enter the wind", is_staff or keeps_readings(before, after))
    proved require kept_wind

    kept_stamps = tx.keeps_rule(
      "a reading says when it was entered, and by whom",
      stamps_readings(before, after, tx.user_id, tx.now),
    )
    proved require kept_stamps

    // ## Closing the water

    kept_closure = tx.keeps_rule(
      "only instructors close or reopen the water",
      is_staff or keeps_closure(before, after),
    )
    proved require kept_closure

    kept_reasons = tx.keeps_rule(
      "a new reason for closing has at most 200 characters",
      gives_no_long_reason(before, after),
    )
    proved require kept_reasons

    // ## Going afloat

    kept_trips = tx.keeps_rule(
      "only instructors say who is on the water",
      is_staff or keeps_trips(before, after),
    )
    proved require kept_trips

    kept_placings = tx.keeps_rule(
      "nobody is launched against their placing",
      launches_only_as_placed(before, after, tx.now),
    )
    proved require kept_placings

    kept_off_water = tx.keeps_rule(
      "nobody is launched onto closed water",
      launches_only_on_open_water(before, after, tx.now),
    )
    proved require kept_off_water

    // ## Escorts

    kept_escorts = tx.keeps_rule(
      "an escort is on the staff, and has at most six",
      gives_only_able_escorts(before, after, tx.members),
    )
    proved require kept_escorts

    // A proof doesn't know that a change begins with no new roles, so main.stet has a claim
    // instead.
    tx.guard_rule(
      "an escort with children afloat isn't made a parent",
      keeps_escorts_on_staff(after, tx.members),
    )

    // ## Landing

    kept_afloat =
      tx.keeps_rule("a trip only ends by being landed", ends_trips_only_by_landing(before, after))
    proved require kept_afloat

    kept_landings = tx.keeps_rule(
      "a trip only starts waiting as it's landed",
      starts_waits_only_by_landing(before, after),
    )
    proved require kept_landings

    kept_latest = tx.keeps_rule(
      "a new landing follows the child's last",
      follows_last_landings(before, after, tx.now),
    )
    proved require kept_latest
  }
}
