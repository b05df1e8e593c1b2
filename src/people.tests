import tasks
import test_tabs
import server/scenarios { anonymous, checkpoint }
import ./children
import ./main { play }
import ./parents
import ./reset
import ./roll
import ./helpers/accounts { id_of, invited, mailed_code, signed_in }
import ./helpers/families {
  enrolled, invite_parent, listing_seen_by, put_on_roll, sailor, second_seen_by, take_off_roll,
}
import ./helpers/schools { People, empty_school }
import ./helpers/screens { pick_boat }

test "an admin invites someone as staff, demotes them, and disables them"
    with scenarios, test_tabs {
  play(() => {
    (office, since) = (signed_in("admin").open_tab("/account"), checkpoint())
    office.click("People")
    office.type("Their name", "ann")
    office.type("Their email", "ann@example.com")
    office.type("Their role", "instructor")
    office.click("Invite")
    anonymous().send(Server.reset.set_password(mailed_code("ann", since), "a-password"))

    ann = signed_in("ann")
    expect ann.send(Server.people.list()).size == 2
    office.click("Change ann@example.com")
    office.click("Make parent")
    expect ann.send(Server.people.list()) fails e and e.kind is :forbidden
    office.click("Change ann@example.com")
    office.click("Disable")
    expect ann.send(Server.people.list()) fails e and e.kind is :signed_out
  })
}

test "staff can't give a role, or change their equals or an admin" with scenarios {
  play(() => {
    ((ann, _), _) = (invited("ann", :instructor), invited("bo", :instructor))
    inviting = Server.people.invite("cy", "cy@example.com", :instructor)
    expect ann.send(inviting) fails e and e.kind is :forbidden
    for person in ann.send(Server.people.list()) {
      expect ann.send(Server.people.set_disabled(person.id, true)) fails e and e.kind is :forbidden
    }
  })
}

test "an admin can disable another, even the first, but not themselves" with scenarios {
  play(() => {
    ((ann, ann_id), first) = (invited("ann", :admin), signed_in("admin"))
    ann.send(Server.people.set_disabled(id_of(ann, "admin"), true))
    expect first.send(Server.people.list()) fails e and e.kind is :signed_out
    expect ann.send(Server.people.set_disabled(ann_id, true)) fails e and e.kind is :forbidden
  })
}

// ## Parents of enrolled children

test "neither parent can be disabled while their child is enrolled, or the other way round"
    with scenarios, test_tabs {
  play(() => {
    People { admin, tom, ann, bo, .. } = empty_school()
    isla = enrolled(tom, ann, "Isla", 15, "Topper")
    invite_parent(ann, isla, "bo")
    bo.send(Server.parents.accept(isla, 10))
    refusal = "Take Isla off the roll first. A parent who is disabled can't lower their limit."
    for staff in [copy tom, admin] {
      for name in ["ann", "bo"] {
        expect staff.send(Server.people.set_disabled(id_of(tom, name), true)) fails e
          and e.message == refusal
      }
    }

    office = tom.open_tab("/people")
    office.click("Change bo@example.com")
    office.click("Disable")
    expect office.is_visible(refusal) and sailor(ann, isla).is_mine and sailor(bo, isla).is_mine

    take_off_roll(tom, isla)
    tom.send(Server.people.set_disabled(id_of(tom, "bo"), true))
    dock = tom.open_tab("/children/{isla}")
    pick_boat(dock, "Enroll: Isla", "Topper")
    expect dock.is_visible(
      "Isla can't be enrolled while a parent is disabled: bo (bo@example.com)."
    )
    expect sailor(tom, isla).enrollment is :off_roll

    tom.send(Server.people.set_disabled(id_of(tom, "bo"), false))
    put_on_roll(tom, isla)
    expect sailor(tom, isla).parents.map(parent => Int(parent.limit)) == [15, 10]
  })
}

test "someone who is only invited to be a parent can be disabled" with scenarios {
  play(() => {
    People { tom, ann, bo, .. } = empty_school()
    isla = enrolled(tom, ann, "Isla", 15, "Topper")
    invite_parent(ann, isla, "bo")
    ann.send(Server.parents.remove_second(isla, second_seen_by(ann, isla)))
    expect bo.send(Server.parents.accept(isla, 10)) fails e and e.kind is :not_found
    invite_parent(ann, isla, "bo")
    tom.send(Server.people.set_disabled(id_of(tom, "bo"), true))
    expect bo.send(Server.parents.accept(isla, 10)) fails e and e.kind is :signed_out
    take_off_roll(tom, isla)
    put_on_roll(tom, isla)
  })
}

test "a refusal names each child to take off the roll, or each parent who is disabled"
    with scenarios {
  play(() => {
    People { admin, tom, una, ann, bo, .. } = empty_school()
    (isla, kit) = (enrolled(tom, ann, "Isla", 15), enrolled(tom, bo, "Kit", 15))
    _ = ann.send(Server.children.register("Finn", 8))
    invite_parent(bo, kit, "ann")
    ann.send(Server.parents.accept(kit, 10))
    expect tom.send(Server.people.set_disabled(id_of(tom, "ann"), true)) fails e
      and e.message.starts_with("Take Isla, Kit off the roll first.")

    for id in [isla, copy kit] { take_off_roll(tom, id) }
    for name in ["ann", "bo"] { tom.send(Server.people.set_disabled(id_of(tom, name), true)) }
    expect put_on_roll(tom, kit) fails e
      and e.message.ends_with("disabled: bo (bo@example.com), ann (ann@example.com).")

    // Staff who are parents count too, but someone who is outranked is told that first.
    _ = enrolled(tom, una, "Maya", 15)
    disabling_una = Server.people.set_disabled(id_of(tom, "una"), true)
    expect admin.send(disabling_una) fails e and e.message.starts_with("Take Maya off the roll")
    expect tom.send(disabling_una) fails e and e.kind is :forbidden
  })
}

test "no other change to an account locks a parent out" with scenarios {
  play(() => {
    People { admin, tom, ann, .. } = empty_school()
    isla = enrolled(tom, ann, "Isla", 15)
    expect admin.send(Server.people.invite("Ann", "ann@example.com", :parent)) fails _
    expect admin.send(Server.people.withdraw(id_of(tom, "ann"))) fails _
    for role in [Role.instructor, :parent] {
      admin.send(Server.people.set_role(id_of(tom, "ann"), role))
    }

    expect sailor(signed_in("ann"), isla).is_mine
  })
}

test "a parent who is disabled just as they get an enrolled child ends up with only one of the two"
    with scenarios {
  is_accepting = each(false, true)
  play(() => {
    People { tom, una, ann, bo, .. } = empty_school()
    isla = enrolled(tom, ann, "Isla", 15)
    invite_parent(ann, isla, "bo")
    if not is_accepting {
      bo.send(Server.parents.accept(isla, 10))
      take_off_roll(tom, isla)
    }

    (bo_id, seen) = (id_of(tom, "bo"), listing_seen_by(una, isla))
    _ = simulate(only: [], () => tasks.map_index(2, i => match (i, is_accepting) {
      (0, _) => tom.post_call(Server.people.set_disabled(bo_id, true))
      (_, true) => bo.post_call(Server.parents.accept(isla, 10))
      (_, false) => una.post_call(Server.roll.enroll(isla, seen, "Topper"))
    }))

    shown = sailor(tom, isla)
    is_disabled = tom.send(Server.people.list()).any(person => person.is_disabled)
    expect is_disabled != (shown.enrollment is :enrolled(_) and shown.parents.size == 2)
  })
}
