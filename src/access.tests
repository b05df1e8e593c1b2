import calls { Edit, Seen }
import server/access_test { Customer }
import server/request_search
import server/scenarios { Reply, TestClient, anonymous, checkpoint }
import server/two_worlds
import ../share/shown_trip { TripKey }
import ./account
import ./children
import ./landed
import ./main { play }
import ./outings
import ./parents { Second }
import ./people
import ./put_back
import ./readings { ShownReading }
import ./reset
import ./roll
import ./sailors
import ./school
import ./trips
import ./water
import ./helpers/accounts { id_of, invited, joined, mailed_code, signed_in }
import ./helpers/families {
  address_of, enrolled, invite_parent, listing_seen_by, second_seen_by, take_off_roll,
}
import ./helpers/logbooks { log_all, logbook, unaided }
import ./helpers/sailing {
  bring_in, enter_wind, escorted, hand_to, landings_of, reopen_water, send_back, send_out,
  stints_of, went,
}
import ./helpers/schools { Children, People, choose_zone, isla_enrolled, three_placed }

// This fails if a user can see or change what's another's, or use what's only for staff. It finds
// each export by itself.
test "each route keeps users apart" with scenarios {
  set_time_limit(5m)
  access_test.run(play_on_a_sailing_day, name => set_up_users(name, puts_back: true), [
    :shared("/_calls/account/join"),
    :shared("/_calls/reset/*"),
  ])
}

// The test above lets a `:shared` route send anything. This one plays a scene twice, changing only
// a secret, and fails if any route then sends an outsider something different.
test "only staff can tell what a member's email address is" with scenarios {
  set_time_limit(5m)
  two_worlds.run(play, worlds => {
    (admin, (bo, _)) = (signed_in("admin"), invited("bo"))
    _ = worlds.secretly_either(
      owner: admin,
      outsiders: [bo, anonymous()],
      () => admin.post_call(Server.people.invite("Ann", "ann@example.com", :parent)),
      () => admin.post_call(Server.people.invite("Ann", "amy@example.com", :parent)),
    )

    // The test can't make up arguments for these.
    latest: ShownReading? = bo.send(Server.sailors.overview()).today.readings.first()
    for outsider in [bo, anonymous()] {
      _ = outsider.post_call(
        Server.outings.correct("isla", "1", [], Edit.of(unaided(9), unaided(7)))
      )
      _ = outsider.post_call(Server.readings.enter(Seen.of(latest), 12))
      _ = outsider.post_call(Server.school.set_time_zone(Edit<Text?>.of("Europe/London", "UTC")))
    }
  })
}

// Bo has a child of his own, Dee was Isla's second parent, and Eve was her instructor.
test "nothing that another parent does tells them about a child" with scenarios {
  set_time_limit(10m)
  secret = each(Secret.limit, :outing, :boat, :sibling, :name, :invitation)
  two_worlds.run(play_on_a_sailing_day, worlds => {
    (people, isla) = isla_enrolled(limit: 15)
    People { admin, tom, ann, bo, .. } = people
    _ = enrolled(tom, bo, "Kit", 12)
    (dee, eve) = (former_parent(ann, isla, "dee"), former_instructor(admin, isla, "eve"))
    outsiders = [bo, dee, eve, anonymous()]
    _ = worlds.secretly(owner: ann, outsiders: outsiders, () => make_secret(people, isla, secret))
    for outsider in outsiders { guess_secrets(outsider, isla) }
  })
}

// An invitation shows the child's name, and accepting it is meant to show the rest.
test "someone who is invited learns no more about a child until they accept" with scenarios {
  set_time_limit(5m)
  secret = each(Secret.limit, :outing, :boat, :sibling)
  two_worlds.run(play_on_a_sailing_day, except: ["POST /_calls/parents/accept"], worlds => {
    ((people, isla), cy) = (isla_enrolled(limit: 15), joined("cy"))
    invite_parent(people.ann, isla, "cy")
    expect cy.send(Server.parents.invitations()).map(sent => sent.child_name) == ["Isla"]
    _ = worlds.secretly(owner: people.ann, outsiders: [cy], () => make_secret(people, isla, secret))
    guess_secrets(cy, isla)
  })
}

type Move = launch | escort | land | put_back

// Bo's Maya is with Una throughout, so a count of Una's children would give Isla away.
test "nothing that a parent is sent changes as another child goes out and comes in" with scenarios {
  set_time_limit(10m)
  move = each(Move.all)
  two_worlds.run(play, worlds => {
    (People { tom, ann, bo, una_id, .. }, Children { isla, maya, .. }) = three_placed()
    send_out(tom, [maya], una_id)
    if move is not :launch { send_out(tom, [isla]) }
    if move is :put_back { hand_to(tom, [isla], una_id) }
    landed = landings_of(tom, if move is :put_back { bring_in(tom, [isla]) } else { [] })
    _ = worlds.secretly(owner: ann, outsiders: [bo], () => match move {
      :launch => tom.post_call(Server.trips.launch([isla], una_id))
      :escort => tom.post_call(Server.trips.set_escort(escorted(tom, [isla]), una_id))
      :land => tom.post_call(Server.trips.land(stints_of(tom, [isla])))
      :put_back => tom.post_call(Server.put_back.still_afloat(landed))
    })

    guess_secrets(bo, isla)
  })
}

type Secret = limit | outing | boat | sibling | name | invitation

fn make_secret(people: People, isla: Str, secret: Secret) -> Reply {
  People { tom, ann, .. } = people
  match secret {
    :limit => ann.post_call(Server.children.set_limit(isla, Edit.of(15, 5)))
    :outing => tom.post_call(Server.outings.log(isla, [], unaided(9)))
    :boat => tom.post_call(Server.roll.enroll(isla, listing_seen_by(tom, isla), "Topper"))
    :sibling => ann.post_call(Server.children.register("Finn", 8))
    :name => {
      take_off_roll(tom, isla)
      ann.post_call(Server.children.rename(isla, Edit.of("Isla", "Isla Reid")))
    }
    :invitation => ann.post_call(Server.parents.invite(isla, address_of("cy")))
  }
}

// These calls say what their sender saw, so a refusal could tell a right guess from a wrong one.
fn guess_secrets(outsider: TestClient, isla: Str) {
  _ = outsider.post_call(Server.children.set_limit(isla, Edit.of(5, 30)))
  _ = outsider.post_call(Server.children.rename(isla, Edit.of("Isla Reid", "Finn")))
  _ = outsider.post_call(Server.children.delete(isla, Seen.of("Isla Reid")))
  invited_cy = Second { address: "cy@example.com", limit: none }
  _ = outsider.post_call(Server.parents.remove_second(isla, Seen.of(invited_cy)))
}

// Each of these two keeps the session in which they read Isla's record.
fn former_parent(ann: TestClient, isla: Str, name: Str) -> TestClient {
  parent = joined(name)
  invite_parent(ann, isla, name)
  parent.send(Server.parents.accept(isla, 10))
  parent.send(Server.parents.remove_second(isla, second_seen_by(parent, isla)))
  parent
}

fn former_instructor(admin: TestClient, isla: Str, name: Str) -> TestClient {
  (instructor, id) = invited(name, :instructor)
  log_all(instructor, isla, [unaided(9, 7)])
  admin.send(Server.people.set_role(id, :parent))
  instructor
}

// A seed takes about half a minute, so this names a few and doesn't draw all 128.
test "no request breaks a rule, or gets a 500" with scenarios {
  set_time_limit(10m)
  request_search.run(
    play_on_a_sailing_day,
    each(0, 1, 2, 3, 4, 5),
    name => set_up_users(name),
    except: left_to_the_office,
  )
}

// Among all the families' ids and calls, the search above hardly ever finds an open invitation, or
// a landing to take back.
test "no request about accounts, the school or putting back breaks a rule, or gets a 500"
    with scenarios {
  set_time_limit(10m)
  request_search.run(
    play_on_a_sailing_day,
    each(0, 1, 2, 3),
    set_up_office,
    except: left_to_the_families,
  )
}

// Each search relies on the other to get these calls to save a change.
const left_to_the_office: [Str] = [
  "POST /_calls/people/set_role",
  "POST /_calls/people/withdraw",
  "POST /_calls/put_back/still_afloat",
  "POST /_calls/reset/set_password",
  "POST /_calls/school/set_time_zone",
]

const left_to_the_families: [Str] = [
  "POST /_calls/account/rename",
  "POST /_calls/children/delete",
  "POST /_calls/children/rename",
  "POST /_calls/children/set_limit",
  "POST /_calls/landed/dismiss",
  "POST /_calls/landed/log",
  "POST /_calls/outings/correct",
  "POST /_calls/outings/delete",
  "POST /_calls/outings/log",
  "POST /_calls/parents/accept",
  "POST /_calls/parents/decline",
  "POST /_calls/parents/invite",
  "POST /_calls/parents/remove_second",
  "POST /_calls/roll/enroll",
  "POST /_calls/roll/take_off",
  "POST /_calls/trips/set_escort",
]

fn play_on_a_sailing_day(scene: fn()) {
  play(() => {
    admin = signed_in("admin")
    choose_zone(admin, "Europe/London")
    enter_wind(admin, 9)
    scene()
  })
}

// List what a lower role may use after `except`, so that a route that's added later is refused too.
const only_for_admins = """
  /_calls/people/* /_calls/school/* except /_calls/people/list /_calls/people/invite
  /_calls/people/withdraw /_calls/people/set_disabled /_calls/school/settings
  /_calls/school/time_zones
  """

// This is called for each of two users, on one server. If the test can't make an export work, it
// prints a line to add here, and a release waits for that. The request search can't replay the
// calls that follow a putting back here, so it leaves that to `set_up_office`.
fn set_up_users(name: Str, puts_back: Bool = false) -> Customer {
  (user, signed_out, admin) = (joined(name), joined("old-{name}"), signed_in("admin"))
  expect signed_out.post("/_calls/sign_out", "").status() == 204
  ((clerk, _), (leaver, leaver_id)) =
    (invited("clerk-{name}", :instructor), invited("left-{name}", :instructor))

  // The test would have the leaver register a child, and a colleague enroll them. A parent of an
  // enrolled child can't be disabled, so the leaver has no room for another.
  for number in 0..12 {
    _ = leaver.send(Server.children.register("Left {number} {name}", 12))
  }

  for boat in ["Boat", "Spare"] { admin.send(Server.school.add_boat("{boat} {name}")) }
  admin.send(Server.school.remove_boat("Spare {name}"))
  sibling = enrolled(clerk, user, "Sibling {name}", 12, "Boat {name}")
  child = enrolled(clerk, user, "Child of {name}", 12, "Boat {name}")
  log_all(clerk, child, [Report { ..unaided(9, boat: "Boat {name}"), note: "A note for {name}" }])
  partner = share_children(user, name)
  _ = user.send(Server.account.rename(Edit.of(name, "{name} Reid")))
  go_sailing(clerk, child, sibling, id_of(clerk, "clerk-{name}"))
  if puts_back { land_by_mistake(clerk, child, sibling) }
  mend_mistakes(clerk, user, child, name)
  Customer {
    people: [user, partner],
    staff: [copy admin, copy clerk],  // They may see every user's data.
    staff_only: [
      "/_calls/people/*", "/_calls/school/*", "/_calls/roll/*", "/_calls/readings/*",
      "/_calls/outings/*", "/_calls/sailors/roll", "/_calls/trips/*", "/_calls/landed/*",
      "/_calls/put_back/*", "/_calls/water/*",
    ],
    refused: [(signed_out, "/_calls/account/my_name"), (clerk, only_for_admins)],
    leavers: [(leaver, admin.new_call(Server.people.set_disabled(leaver_id, true)))],
  }
}

// Takes an invitation to each of its ends, and leaves one open. Returns the person who was invited.
fn share_children(user: TestClient, name: Str) -> TestClient {
  partner = joined("partner-{name}")
  ids = [1, 2, 3].map(number => user.send(Server.children.register("{name} {number}", 12)))
  for id in ids { invite_parent(user, id, "partner-{name}") }
  partner.send(Server.parents.accept(ids[0], 10))
  partner.send(Server.parents.decline(ids[1]))
  user.send(Server.parents.remove_second(ids[2], second_seen_by(user, ids[2])))
  invite_parent(partner, partner.send(Server.children.register("{name} 4", 12)), name)
  partner
}

// Corrects and then deletes a child, and does the same with an outing. The test can only try those
// last two calls as the parents if the set-up ends with them.
fn mend_mistakes(clerk: TestClient, user: TestClient, child: Text, name: Str) {
  id = user.send(Server.children.register("Typo {name}", 12))
  take_off_roll(clerk, id)
  _ = user.send(Server.children.rename(id, Edit.of("Typo {name}", "Spare {name}")))
  user.send(Server.children.delete(id, Seen.of("Spare {name}")))

  report = unaided(9, boat: "Boat {name}")
  log_all(clerk, child, [report])
  change = Edit.of(report, Report { ..report, wind: 7 })
  _ = clerk.send(Server.outings.correct(child, logbook(clerk, child)[0].id, [], change))
  clerk.send(Server.outings.delete(child, Seen.of(logbook(clerk, child)[0])))
}

// Takes a child's trips to each of their ends, and leaves one waiting. The sibling stays afloat.
fn go_sailing(clerk: TestClient, child: Text, sibling: Text, clerk_id: Text) {
  admin_id = id_of(clerk, "admin")
  var landed = List<TripKey>()
  for _ in 0..3 {
    send_out(clerk, [child], admin_id)
    landed += bring_in(clerk, [child])
  }

  clerk.send(Server.landed.log(9, [went(landed[0], :helped, [logbook(clerk, child)[0].id])]))
  clerk.send(Server.landed.dismiss([landed[1]]))
  send_out(clerk, [sibling], admin_id)
  hand_to(clerk, [sibling], clerk_id)
  clerk.send(Server.water.close("Thunder"))
  reopen_water(clerk)
}

// Puts two children back in one call, and leaves them as it found them.
fn land_by_mistake(clerk: TestClient, child: Text, sibling: Text) {
  waiting = clerk.send(Server.landed.waiting()).map(trip => trip.key)
  send_back(clerk, waiting.filter(key => key.child_id == child) + bring_in(clerk, [sibling]))
  _ = bring_in(clerk, [child])
}

// Sends each call that changes accounts or the school, and puts a child back. An invitation can be
// used or withdrawn only once, so this leaves some open.
fn set_up_office(name: Str) -> Customer {
  (user, admin, since) = (joined(name), signed_in("admin"), checkpoint())
  guests = [1, 2, 3, 4, 5, 6, 7, 8].map(number => Text("guest{number}-{name}"))
  for guest in guests {
    admin.send(Server.people.invite(guest, "{guest}@example.com", :parent))
  }

  codes = guests.map(guest => echoed(user, mailed_code(guest, since)))
  admin.send(Server.people.withdraw(id_of(admin, guests[0])))
  user.send(Server.reset.set_password(codes[1], "a-password"))
  admin.send(Server.people.set_role(id_of(admin, guests[1]), :instructor))
  admin.send(Server.people.set_disabled(id_of(admin, guests[1]), true))

  // An edit has to start from the saved zone, so this ends where it began.
  for zone in ["Europe/Paris", "Europe/London"] { choose_zone(admin, zone) }
  admin.send(Server.school.add_boat("Spare {name}"))
  admin.send(Server.school.remove_boat("Spare {name}"))

  admin.send(Server.school.add_boat("Boat {name}"))
  child = enrolled(admin, user, "Child of {name}", 12, "Boat {name}")
  send_out(admin, [child], id_of(admin, "admin"))
  send_back(admin, bring_in(admin, [child]))
  Customer { people: [user], staff: [admin] }
}

// The search can't read mail, and only uses a code that it has seen in a reply. So this has the
// server say one back, as the user's new name.
fn echoed(user: TestClient, code: Text) -> Text {
  user.send(Server.account.rename(Edit.of(user.send(Server.account.my_name()), code)))
}
