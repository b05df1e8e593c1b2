import test_tabs { css, in_row }
import server/scenarios
import ./children
import ./main { play }
import ./parents
import ./sailors
import ./helpers/families {
  Slip, enrolled, invite_parent, listing_seen_by, put_on_roll, retyped, sailor, take_off_roll,
}
import ./helpers/schools { People, empty_school, five_enrolled, isla_enrolled }
import ./helpers/screens { pick_boat }

test "an instructor enrolls a child, moves another, and takes one off the roll"
    with scenarios, test_tabs {
  play(() => {
    (People { tom, ann, .. }, isla) = isla_enrolled()
    _ = ann.send(Server.children.register("Finn", 8))
    tab = tom.open_tab("/children")
    expect tab.texts(css("td:nth-child(2)")) == ["Waiting to be enrolled", "Optimist"]
    pick_boat(tab, "Enroll: Finn", "Optimist")
    pick_boat(tab, "Change boat: Isla", "Topper")
    expect tab.texts(css("td:nth-child(2)")) == ["Optimist", "Topper"]
    tab.click("Change boat: Isla")
    tab.click("Take off the roll")
    expect sailor(ann, isla).enrollment is :off_roll and sailor(ann, isla).limit == 15
  })
}

test "a parent can't open the roll, or choose their child's boat" with scenarios {
  play(() => {
    (People { ann, .. }, isla) = isla_enrolled()
    seen = listing_seen_by(ann, isla)
    expect ann.send(Server.sailors.roll()) fails e and e.kind is :forbidden
    expect ann.send(Server.roll.enroll(isla, seen, "Topper")) fails e and e.kind is :forbidden
    expect ann.send(Server.roll.take_off(isla, seen)) fails e and e.kind is :forbidden
  })
}

test "a screen that's behind can't enroll a child who has just been taken off" with scenarios {
  play(() => {
    (People { admin, tom, .. }, isla) = isla_enrolled()
    seen = listing_seen_by(tom, isla)
    admin.send(Server.roll.take_off(isla, seen))
    expect tom.send(Server.roll.enroll(isla, seen, "Topper")) fails e
      and e.code == "changed_elsewhere"
  })
}

test "an enrolled child's boat type is always one of the school's" with scenarios {
  play(() => {
    (People { admin, tom, .. }, isla) = isla_enrolled()
    expect admin.send(Server.school.remove_boat("Optimist")) fails e
      and e.message == "Move the children who sail the Optimist to another boat type first."
    admin.send(Server.school.remove_boat("Topper"))
    expect put_on_roll(tom, isla, "Topper") fails e
      and e.message == "The school has no boat type called Topper."
  })
}

test "the roll has each child's limit, and the wind that they may sail alone in"
    with scenarios, test_tabs {
  play(() => {
    (People { tom, .. }, _) = five_enrolled()
    tab = tom.open_tab("/children")
    rows = [1, 2, 3, 4, 5].map(row => tab.texts(css("tr:nth-child({row}) td"))[..6].join(" | "))
    expect rows == [
      "Finn | Optimist | ann | 11 knots | 11 knots | Feb 22, 2027",
      "Isla | Optimist | ann | 15 knots | 13 knots | Feb 22, 2027",
      "Kit | Optimist | bo | 12 knots | 12 knots | Feb 22, 2027",
      "Maya | Optimist | bo | 20 knots | 11 knots | Feb 22, 2027",
      "Noah | Topper | bo | 20 knots | Not yet | Feb 22, 2027",
    ]
  })
}

// ## A copy of a child

test "an instructor can't replace a child with a copy of their own" with scenarios, test_tabs {
  play(() => {
    People { tom, una, ann, .. } = empty_school()
    take_off_roll(tom, enrolled(tom, ann, "Finn", 8, "Topper"))
    double = tom.send(Server.children.register("finn", 30))
    refusal = "Another instructor has to enroll your own child."
    expect put_on_roll(tom, double) fails e and e.message == refusal
    toms = tom.open_tab("/")
    toms.click("Enroll: finn")
    expect toms.is_visible(refusal) and toms.count(css("[role=menuitemradio]")) == 0

    unas = una.open_tab("/")
    expect unas.texts(css(".new-children .namesake"))
      == ["ann (ann@example.com) has a child of that name · Off the roll"]
    pick_boat(unas, "Enroll: finn", "Topper")
    unas.click("Enroll anyway")

    toms.visit("/children/{double}")
    pick_boat(toms, "Change boat: finn", "Optimist")
    expect sailor(una, double).enrollment == :enrolled("Optimist")
    toms.click("Change boat: finn")
    toms.click("Take off the roll")
    expect put_on_roll(tom, double) fails e and e.message == refusal
    expect sailor(una, double).enrollment is :off_roll
  })
}

test "staff can enroll a child just if they aren't one of the parents" with scenarios {
  (is_admin, has_accepted) = (each(false, true), each(false, true))
  play(() => {
    People { admin, tom, ann, .. } = empty_school()
    (staff, name) = if is_admin { (admin, "admin") } else { (tom, "tom") }
    expect enrolled(staff, staff, "Kit", 30) fails e and e.kind is :forbidden
    isla = ann.send(Server.children.register("Isla", 8))
    invite_parent(ann, isla, name)
    if has_accepted {
      staff.send(Server.parents.accept(isla, 30))
      expect put_on_roll(staff, isla) fails e and e.kind is :forbidden
    } else {
      put_on_roll(staff, isla)
    }
  })
}

test "the waiting list says whose each namesake is, wherever they are and however it's typed"
    with scenarios, test_tabs {
  name = "Zoë-Ann O'Neill"
  typed = retyped(name, each(Slip.all))
  play(() => {
    People { admin, tom, una, ann, bo, .. } = empty_school()
    invite_parent(ann, enrolled(una, ann, name, 8, "Topper"), "bo")
    bo.send(Server.parents.accept(bo.send(Server.parents.invitations())[0].id, 8))
    take_off_roll(una, enrolled(una, admin, name, 8))
    for parent in [copy ann, copy bo] { _ = enrolled(una, parent, "Kit", 8) }
    _ = ann.send(Server.children.register("Isla", 8))
    _ = tom.send(Server.children.register(typed, 30))
    tab = una.open_tab("/")
    expect tab.texts(css(".new-children .namesake")).sorted() == [
      "Admin (admin@example.com) has a child of that name · Off the roll",
      "ann (ann@example.com) and bo (bo@example.com) have a child of that name · Topper",
    ]

    _ = bo.send(Server.children.register("isla", 8))
    tab.reload()
    for (child, other) in [("Isla", "bo"), ("isla", "ann")] {
      expect tab.texts(in_row(child, css(".namesake")))
        == ["{other} ({other}@example.com) has a child of that name · Waiting to be enrolled"]
    }

    expect ann.send(Server.sailors.overview()).namesakes.is_empty()
  })
}

test "other copies can't push the child whom the school knows out of sight"
    with scenarios, test_tabs {
  play(() => {
    People { admin, tom, una, ann, bo, .. } = empty_school()
    for parent in [admin, tom, copy una, bo] {
      _ = parent.send(Server.children.register("Finn", 30))
    }

    take_off_roll(una, enrolled(una, ann, "Finn", 8))
    tab = una.open_tab("/")
    toms_marks = in_row("tom (tom@example.com)", css(".namesake"))
    expect tab.count(toms_marks) == 3 and tab.texts(toms_marks)[0].starts_with("ann ")
    tab.click(in_row("tom (tom@example.com)", "Show 1 more of that name"))
    expect tab.texts(toms_marks).map(mark => Text(mark.cut(' ').0)) == ["ann", "Admin", "una", "bo"]
  })
}

test "enrolling a namesake from any screen first says whose the other is"
    with scenarios, test_tabs {
  screen = each(0..3)
  play(() => {
    People { tom, una, ann, bo, .. } = empty_school()
    _ = enrolled(tom, ann, "Finn", 10, "Topper")
    id = bo.send(Server.children.register("finn", 30))
    if screen > 0 {
      toms = tom.open_tab("/")
      toms.click("Enroll: finn")
      toms.click("Don't enroll")
    }

    (before, whose) = (sailor(una, id), "ann (ann@example.com) has a child of that name · Topper.")
    expect put_on_roll(una, id) fails e
      and e.message == "{whose} Confirm that this is a different child."
    tab = una.open_tab(["/", "/children", "/children/{id}"][screen])
    for (answer, then) in [("Cancel", before.enrollment), ("Enroll anyway", :enrolled("Topper"))] {
      pick_boat(tab, "Enroll: finn", "Topper")
      expect tab.is_visible(whose) and sailor(una, id) == before
      tab.click(answer)
      expect sailor(una, id).enrollment == then
    }
  })
}

test "going on doesn't cover a namesake who is registered while the question is open"
    with scenarios, test_tabs {
  play(() => {
    People { tom, una, ann, bo, .. } = empty_school()
    _ = tom.send(Server.children.register("Finn", 30))
    id = bo.send(Server.children.register("finn", 30))
    tab = una.open_tab("/children/{id}")
    pick_boat(tab, "Enroll: finn", "Topper")
    _ = ann.send(Server.children.register("FINN", 8))
    tab.click("Enroll anyway")
    expect tab.screen().contains("ann (ann@example.com) has a child of that name")
    expect sailor(una, id).enrollment is :waiting
  })
}
