// These tests break each rule in `State.rules` on purpose. The mutations never do, so nothing else
// would notice if a rule were weakened or removed.
import system

// When these tests' changes are made. It's the start of 1 January 2000.
const now = time.Date { year: 2000, month: 1, day: 1 }.start_of_day()

fn parent(id: Str, limit: Knots) -> Parent {
  Parent { id, email: "{id}@example.com", limit, limit_set_at: now }
}

// Ann has registered Isla, and allows 12 knots.
fn isla() -> Child { Child { name: "Isla", first_parent: parent("ann", 12) } }

fn save(edit db: State, child: Child) { db.children.put("isla", Private("isla", child)) }

table role_of(user_id: Str) -> Role {
  "admin" => :admin
  "tom"   => :instructor
  else    => :parent
}

// Returns the first rule that this user would break by this edit, or "" if they'd break none.
fn broken_rule(user_id: Str, from: Child = isla(), make_edit: fn(edit State)) -> Text {
  rule_broken_in(tx_of(user_id), from, make_edit)
}

fn rule_broken_in(take tx: saved_state.Tx, from: Child, make_edit: fn(edit State)) -> Text {
  var before = State {}
  save(edit before, from)
  before.add_outing("isla", "1", outing())
  before.readings.put("yesterday's", Reading { wind: 5, at: now - 24h, entered_by: "tom" })

  rule_broken_from(before, tx, make_edit)
}

fn rule_broken_from(before: State, take tx: saved_state.Tx, make_edit: fn(edit State)) -> Text {
  var after = copy before
  make_edit(edit after)
  saved_state.run_rules(before, after, edit tx)
  tx.broken_rule.map(rule => "{rule.text()}") else ""
}

fn tx_of(user_id: Str) -> saved_state.Tx {
  saved_state.fake_tx(user_id, now, role_of(user_id).rank())
}

fn renamed(name: Text, earlier_name: ChildName? = "Isla") -> Child {
  Child { ..isla(), name, earlier_name }
}

// Tom logged this on the day that these tests' changes are made.
fn outing() -> Outing {
  report = Report { day: time.date(now), boat: "Topper", wind: 9, outcome: :unaided }
  Outing { report, logged_by: "tom" }
}

// Isla is in the Topper, and has two unaided outings in 9 knots.
fn sailing_day(wind: Knots = 9) -> State {
  var db = State {}
  save(edit db, Child { ..isla(), enrollment: :enrolled("Topper") })
  for id in ["1", "2"] { db.add_outing("isla", id, outing()) }
  db.readings.put("today's", Reading { wind, at: now, entered_by: "tom" })
  db
}

fn trip(escort: Text? = none) -> Trip { Trip { id: "3", boat: "Topper", launched_at: now, escort } }

fn put_afloat(edit db: State, trip: Trip, child_id: Str = "isla") {
  db.afloat.put(child_id, Private(child_id, trip))
}

fn launched() -> State {
  var db = sailing_day()
  put_afloat(edit db, trip())
  db
}

fn landing() -> Landed { Landed { trip: trip(), at: now, landing_id: "4" } }

fn start_waiting(edit db: State, saved: Landed = landing()) {
  db.trips_to_log.put(("isla", "3"), Private("isla", saved))
}

fn save_landing(edit db: State, at: Moment) { db.landings.put("isla", Private("isla", at)) }

fn land(edit db: State, saved: Landed = landing()) {
  db.afloat.remove("isla")
  start_waiting(edit db, saved)
  save_landing(edit db, saved.at)
  db.last_trips.put("isla", Private("isla", "3"))
}

fn landed() -> State {
  var db = launched()
  land(edit db)
  db
}

fn thunder() -> Closure { Closure { id: "1", reason: "Thunder", at: now } }

// ## The school

test "only staff can set someone else's name" {
  expect broken_rule(each("ann", "tom"), db => db.names.put("ann", "Ann")) == ""
  expect broken_rule("bo", db => db.names.put("ann", "Ann"))
    == "only staff can set someone else's name"
}

test "only an admin changes the school's settings" {
  rule = "only an admin changes the school's settings"
  expect broken_rule("admin", db => db.boats.put("Pico", Boat {})) == ""
  expect broken_rule("tom", db => db.boats.put("Pico", Boat {})) == rule
  expect broken_rule("tom", db => { db.time_zone = "UTC" }) == rule
}

// ## Parents and their limits

test "only a parent sets their own limit" {
  raised = Child { ..isla(), first_parent: parent("ann", 20) }
  expect broken_rule("ann", db => save(edit db, raised)) == ""
  expect broken_rule(each("bo", "tom", "admin"), db => save(edit db, raised))
    == "only a parent sets their own limit"
}

test "nobody outside the family can raise a limit" {
  rule = "nobody outside the family can raise a limit"
  shared = Child { ..isla(), second_parent: :joined(parent("bo", 5)) }
  expect broken_rule("bo", shared, db => save(edit db, isla())) == ""
  expect broken_rule("admin", shared, db => save(edit db, isla())) == rule
  expect broken_rule("admin", db => db.children.remove("isla")) == rule

  overruled = Child { ..isla(), second_parent: :joined(parent("bo", 20)) }
  expect broken_rule("ann", shared, db => save(edit db, overruled))
    == "only a parent sets their own limit"
}

test "nobody becomes a parent uninvited" {
  rule = "nobody becomes a parent uninvited"
  inviting_bo = Child { ..isla(), second_parent: :invited("bo@example.com") }
  expect broken_rule("ann", db => save(edit db, inviting_bo)) == ""
  expect broken_rule("tom", db => save(edit db, inviting_bo)) == rule

  with_tom = Child { ..isla(), second_parent: :joined(parent("tom", 12)) }
  expect broken_rule("tom", each(isla(), inviting_bo), db => save(edit db, with_tom)) == rule
  expect broken_rule("tom", db => save(edit db, Child {
    ..isla(),
    first_parent: parent("tom", 12),
  })) == rule
}

test "only the parent who set a limit lifts it" {
  shared = Child { ..isla(), second_parent: :joined(parent("bo", each(5, 12, 20))) }
  without_bo = Child {
    ..shared,
    second_parent: each(SecondParent.nobody, :invited("cy@example.com")),
  }

  expect broken_rule("ann", shared, db => save(edit db, without_bo))
    == "only the parent who set a limit lifts it"
}

test "some rule refuses each edit that changes or drops another parent's limit" {
  shared = Child { ..isla(), second_parent: :joined(parent("bo", 5)) }
  parents = [
    parent("ann", 12), parent("ann", 30), parent("bo", 5), parent("bo", 30), parent("tom", 5),
  ]
  seconds = parents.map(it => SecondParent.joined(it)) + [:nobody, :invited("bo@example.com")]
  edited = Child { ..shared, first_parent: parents[each(0..5)], second_parent: seconds[each(0..7)] }
  user_id = each("ann", "bo", "tom", "admin")
  if shared.parents().any(it => it.id != user_id and not edited.parents().has(it)) {
    expect broken_rule(user_id, shared, db => save(edit db, edited)) != ""
  }
}

// ## The roll

test "only instructors enroll children" {
  enrolled = Child { ..isla(), enrollment: :enrolled("Topper") }
  expect broken_rule("tom", db => save(edit db, enrolled)) == ""
  expect broken_rule("ann", db => save(edit db, enrolled)) == "only instructors enroll children"
}

test "nobody enrolls their own child" {
  (rule, staff) = ("nobody enrolls their own child", each("tom", "admin"))
  own = each(
    Child { ..isla(), first_parent: parent(staff, 30) },
    Child { ..isla(), second_parent: :joined(parent(staff, 30)), enrollment: :off_roll },
  )
  enrolled = Child { ..own, enrollment: :enrolled("Topper") }
  expect broken_rule(staff, own, db => save(edit db, enrolled)) == rule
  expect broken_rule(staff, own, db => save(edit db, Child { ..enrolled, second_parent: :nobody }))
    == rule
  for changed in [Enrollment.enrolled("Pico"), :off_roll] {
    expect broken_rule(staff, enrolled, db => save(edit db, Child { ..own, enrollment: changed }))
      == ""
  }
}

test "no child is enrolled while a parent is disabled" {
  var tx = tx_of("tom")
  dee = members.add_account(edit tx, "dee@example.com", members.no_password(), database).id
  members.disable(edit tx, dee, members.allowed_by_app(), database)
  waiting = each(
    Child { ..isla(), first_parent: parent(dee, 12) },
    Child { ..isla(), second_parent: :joined(parent(dee, 12)) },
  )
  in_topper = Child { ..waiting, enrollment: :enrolled("Topper") }

  // A child who was enrolled before there was such a rule can still be moved.
  (from, broken) = each(
    (waiting, "no child is enrolled while a parent is disabled"),
    (Child { ..waiting, enrollment: :enrolled("Pico") }, ""),
  )
  expect rule_broken_in(tx, from, db => save(edit db, in_topper)) == broken
}

test "an enrolled child keeps their name" {
  enrolled = Child { ..isla(), enrollment: :enrolled("Topper") }
  expect broken_rule("ann", db => save(edit db, renamed("Finn"))) == ""
  expect broken_rule(each("ann", "admin"), enrolled, db => save(edit db, Child {
    ..enrolled,
    name: "Finn",
  })) == "an enrolled child keeps their name"
}

test "only enrolling gives a logbook a new name" {
  (rule, rory) = ("only enrolling gives a logbook a new name", renamed("Rory"))
  expect broken_rule("ann", db => save(edit db, renamed("Rory", none))) == rule
  expect broken_rule("ann", rory, db => save(edit db, renamed("Kit", "Rory"))) == rule
  expect broken_rule("ann", rory, db => save(edit db, each(renamed("Kit"), isla()))) == ""

  settled = renamed("Rory", none)
  expect broken_rule("tom", rory, db => save(edit db, Child { ..settled, enrollment: :off_roll }))
    == rule
  expect broken_rule("tom", rory, db => save(edit db, Child {
    ..settled,
    enrollment: :enrolled("Topper"),
  })) == ""
}

test "a child keeps their boat until their trips are logged" {
  moved = Child { ..isla(), enrollment: each(Enrollment.enrolled("Pico"), :off_roll) }
  expect rule_broken_from(each(launched(), landed()), tx_of("tom"), db => save(edit db, moved))
    == "a child keeps their boat until their trips are logged"
}

// ## Logbooks

test "only instructors write in a logbook, under their own names" {
  expect broken_rule("tom", db => db.add_outing("isla", "2", outing())) == ""
  expect broken_rule("ann", db => db.add_outing("isla", "2", outing()))
    == "only instructors write in a logbook"
  expect broken_rule("ann", db => db.outings.remove(("isla", "1")))
    == "only instructors write in a logbook"
  expect broken_rule("admin", db => db.add_outing("isla", "2", outing()))
    == "an outing says who logged it, and who corrected it"
}

test "a deleted child leaves no outings behind" {
  expect broken_rule("ann", db => db.children.remove("isla"))
    == "a deleted child leaves no outings behind"
}

test "a correction says who made it" {
  var corrected = outing()
  corrected.report.wind = 20
  expect broken_rule("admin", db => db.save_outing("isla", "1", corrected))
    == "an outing says who logged it, and who corrected it"
  corrected.corrected_by = "admin"
  expect broken_rule("admin", db => db.save_outing("isla", "1", corrected)) == ""
}

test "no outing is dated in the future" {
  var tomorrows = outing()
  tomorrows.report.day = time.date(now + 24h)
  expect broken_rule("tom", db => db.add_outing("isla", "2", tomorrows))
    == "no outing is dated in the future"
}

test "no outing is given a date before 2000" {
  rule = "no outing is given a date before 2000"
  var early = outing()
  early.report.day = time.date(now - 24h)
  corrected = Outing { ..early, corrected_by: "tom" }
  expect broken_rule("tom", db => db.add_outing("isla", "2", early)) == rule
  expect broken_rule("tom", db => db.save_outing("isla", "1", corrected)) == rule

  var before = sailing_day()
  before.save_outing("isla", "1", early)
  expect rule_broken_from(before, tx_of("tom"), db => db.save_outing("isla", "1", corrected)) == ""
}

test "no outing is logged while a name is in doubt" {
  expect broken_rule("tom", renamed("Rory"), db => db.add_outing("isla", "2", outing()))
    == "no outing is logged while a name is in doubt"
  corrected = Outing { ..outing(), corrected_by: "tom" }
  expect broken_rule("tom", renamed("Rory"), db => db.save_outing("isla", "1", corrected)) == ""
}

// ## The wind

test "only instructors enter the wind" {
  reading = Reading { wind: 5, at: now, entered_by: "tom" }
  expect broken_rule("tom", db => db.readings.put("1", reading)) == ""
  expect broken_rule("ann", db => db.readings.put("1", reading))
    == "only instructors enter the wind"
}

test "a reading says when it was entered, and by whom" {
  rule = "a reading says when it was entered, and by whom"
  toms = Reading { wind: 5, at: now, entered_by: "tom" }
  expect broken_rule("admin", db => db.readings.put("1", toms)) == rule
  expect broken_rule("tom", db => db.readings.put("1", Reading { ..toms, at: toms.at + 24h }))
    == rule
  expect broken_rule("tom", db => db.readings.put("yesterday's", toms)) == rule
}

// ## Closing the water

test "only instructors close or reopen the water" {
  rule = "only instructors close or reopen the water"
  var closed = sailing_day()
  closed.closure = thunder()
  expect rule_broken_from(sailing_day(), tx_of("ann"), db => { db.closure = thunder() }) == rule
  expect rule_broken_from(closed, tx_of("ann"), db => { db.closure = none }) == rule
  expect rule_broken_from(closed, tx_of("tom"), db => { db.closure = none }) == ""
}

test "a new reason for closing has at most 200 characters" {
  length = each(200, 201)
  closure = Closure { ..thunder(), reason: "ä".repeat(length) }
  var closed = sailing_day()
  closed.closure = closure
  expect rule_broken_from(sailing_day(), tx_of("tom"), db => { db.closure = closure })
    == if length == 200 { "" } else { "a new reason for closing has at most 200 characters" }
  expect rule_broken_from(closed, tx_of("tom"), db => db.names.put("tom", "Tom")) == ""
  expect rule_broken_from(closed, tx_of("tom"), db => { db.closure = none }) == ""
}

// ## Going afloat

test "only instructors say who is on the water" {
  expect rule_broken_from(sailing_day(), tx_of("tom"), db => put_afloat(edit db, trip())) == ""
  expect rule_broken_from(sailing_day(), tx_of("ann"), db => put_afloat(edit db, trip()))
    == "only instructors say who is on the water"
  expect rule_broken_from(launched(), tx_of("ann"), db => land(edit db))
    == "only instructors say who is on the water"
  expect rule_broken_from(landed(), tx_of("ann"), db => db.trips_to_log.remove(("isla", "3")))
    == "only instructors say who is on the water"
  expect rule_broken_from(landed(), tx_of("ann"), db => db.landings.remove("isla"))
    == "only instructors say who is on the water"
  expect rule_broken_from(landed(), tx_of("ann"), db => db.last_trips.remove("isla"))
    == "only instructors say who is on the water"
}

test "nobody is launched against their placing" {
  var windless = sailing_day(), off_roll = sailing_day()
  windless.readings.remove("today's")
  save(edit off_roll, isla())
  (before, new_trip) = each(
    (sailing_day(10), trip()),
    (sailing_day(13), trip("una")),
    (windless, trip()),
    (off_roll, trip()),
    (sailing_day(), Trip { ..trip("una"), boat: "Pico" }),
    (sailing_day(), Trip { ..trip(), launched_at: now + 24h }),
  )
  expect rule_broken_from(before, tx_of("tom"), db => put_afloat(edit db, new_trip))
    == "nobody is launched against their placing"
}

test "nobody is launched onto closed water" {
  days_ahead = each(-1, 0, 1)
  var before = sailing_day()
  before.closure = Closure { ..thunder(), at: now + 24h * days_ahead }
  expect rule_broken_from(before, tx_of("tom"), db => put_afloat(edit db, trip()))
    == if days_ahead < 0 { "" } else { "nobody is launched onto closed water" }
}

fn trip_again() -> Trip { Trip { ..trip(), times_put_back: 1 } }

fn put_back(edit db: State) {
  put_afloat(edit db, trip_again())
  db.trips_to_log.remove(("isla", "3"))
  db.landings.remove("isla")
}

test "only taking back a child's latest landing gets past their placing, or closed water" {
  var before = landed()
  rule = each("nobody is launched against their placing", "nobody is launched onto closed water")
  if rule.contains("closed") {
    before.closure = thunder()
  } else {
    before.readings.remove("today's")
  }

  expect rule_broken_from(before, tx_of("tom"), db => put_back(edit db)) == ""
  expect rule_broken_from(before, tx_of("ann"), db => put_back(edit db))
    == "only instructors say who is on the water"

  slip = each(0..5)
  expect rule_broken_from(before, tx_of("tom"), db => {
    put_back(edit db)
    match slip {
      0 => put_afloat(edit db, Trip { ..trip_again(), id: "5" })
      1 => put_afloat(edit db, Trip { ..trip_again(), escort: "una" })
      2 => put_afloat(edit db, trip())
      3 => start_waiting(edit db)
      else => save_landing(edit db, landing().at)
    }
  }) == rule

  var dismissed = copy before, superseded = copy before
  dismissed.trips_to_log.remove(("isla", "3"))
  superseded.last_trips.put("isla", Private("isla", "5"))
  for from in [dismissed, superseded] {
    expect rule_broken_from(from, tx_of("tom"), db => put_back(edit db)) == rule
  }
}

// ## Escorts

fn hashed_password() -> members.PasswordHash {
  with Fs, Disk, FileInfo, FileControl = system.FakeDisk.new() {
    with saved_state.Store = database.open(store_options) {
      members.hash_password("a-password", database)
    }
  }
}

type Standing = active | invited | disabled

// Adds an account, and returns its id.
fn add_member(edit tx: saved_state.Tx, role: Role, standing: Standing = :active) -> Text {
  password = if standing is :invited { members.no_password() } else { hashed_password() }
  id = members.add_account(edit tx, "una@example.com", password, database).id
  members.set_role(edit tx, id, role.rank(), members.allowed_by_app(), database)
  if standing is :disabled {
    members.disable(edit tx, id, members.allowed_by_app(), database)
  }

  id
}

test "an escort is on the staff, and has at most six" {
  (role, standing, already) = (each(Role.all), each(Standing.all), each(5, 6))
  var tx = tx_of("tom"), before = sailing_day(10)
  una = add_member(edit tx, role, standing)
  for number in 0..already { put_afloat(edit before, trip(una), "{number}") }
  is_allowed = role is not :parent and standing is :active and already == 5
  expect rule_broken_from(before, tx, db => put_afloat(edit db, trip(una)))
    == if is_allowed { "" } else { "an escort is on the staff, and has at most six" }
}

test "an escort with children afloat isn't made a parent" {
  var tx = tx_of("admin"), before = sailing_day()
  put_afloat(edit before, trip(add_member(edit tx, :parent)))
  expect rule_broken_from(before, tx, _ => {})
    == "an escort with children afloat isn't made a parent"
}

// ## Landing

test "a trip only ends by being landed" {
  rule = "a trip only ends by being landed"
  expect rule_broken_from(launched(), tx_of("tom"), db => land(edit db)) == ""
  expect rule_broken_from(launched(), tx_of("tom"), db => db.afloat.remove("isla")) == rule
  other = each(Trip { ..trip(), id: "4" }, Trip { ..trip(), launched_at: now + 24h })
  expect rule_broken_from(launched(), tx_of("tom"), db => put_afloat(edit db, other)) == rule
}

test "a trip only starts waiting as it's landed" {
  expect rule_broken_from(
    each(sailing_day(), launched()),
    tx_of("tom"),
    db => start_waiting(edit db),
  ) == "a trip only starts waiting as it's landed"
}

test "a new landing follows the child's last" {
  (rule, earlier) = ("a new landing follows the child's last", now - 1h)
  var before = launched()
  save_landing(edit before, earlier)
  second = Landed { ..landing(), earlier }
  expect rule_broken_from(before, tx_of("tom"), db => land(edit db, second)) == ""
  for wrong in [Landed { ..second, earlier: none }, Landed { ..second, at: second.at + 1h }] {
    expect rule_broken_from(before, tx_of("tom"), db => land(edit db, wrong)) == rule
  }

  keeps_old_time = each(false, true)
  expect rule_broken_from(before, tx_of("tom"), db => {
    land(edit db, second)
    if keeps_old_time { save_landing(edit db, earlier) } else { db.last_trips.remove("isla") }
  }) == rule
}
