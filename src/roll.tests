import test_tabs { css }
import server/scenarios
import ./children
import ./main { play }
import ./parents
import ./sailors
import ./helpers/families {
  enrolled, invite_parent, listing_seen_by, put_on_roll, sailor, take_off_roll,
}
import ./helpers/schools { People, empty_school, five_enrolled, isla_enrolled }
import ./helpers/screens { pick_boat }

test "an instructor enrolls a child, moves another, and takes one off the roll"
    with scenarios, test_tabs {
  play(() => {
    (People { tom, ann, .. }, isla) = isla_enrolled()
    _ = ann.send(Server.children.register("Finn", 8))
    tab = tom.open_tab("/children")
    expect tab.texts(css("td:nth-child(2)")) == ["Waiting to be enrolled", "Optimist"]
    pick_boat(tab, "Enroll: Finn", "Optimist")
    pick_boat(tab, "Change boat: Isla", "Topper")
    expect tab.texts(css("td:nth-child(2)")) == ["Optimist", "Topper"]
    tab.click("Change boat: Isla")
    tab.click("Take off the roll")
    expect sailor(ann, isla).enrollment is :off_roll and sailor(ann, isla).limit == 15
  })
}

test "a parent can't open the roll, or choose their child's boat" with scenarios {
  play(() => {
    (People { ann, .. }, isla) = isla_enrolled()
    seen = listing_seen_by(ann, isla)
    expect ann.send(Server.sailors.roll()) fails e and e.kind is :forbidden
    expect ann.send(Server.roll.enroll(isla, seen, "Topper")) fails e and e.kind is :forbidden
    expect ann.send(Server.roll.take_off(isla, seen)) fails e and e.kind is :forbidden
  })
}

test "a screen that's behind can't enroll a child who has just been taken off" with scenarios {
  play(() => {
    (People { admin, tom, .. }, isla) = isla_enrolled()
    seen = listing_seen_by(tom, isla)
    admin.send(Server.roll.take_off(isla, seen))
    expect tom.send(Server.roll.enroll(isla, seen, "Topper")) fails e
      and e.code == "changed_elsewhere"
  })
}

test "an enrolled child's boat type is always one of the school's" with scenarios {
  play(() => {
    (People { admin, tom, .. }, isla) = isla_enrolled()
    expect admin.send(Server.school.remove_boat("Optimist")) fails e
      and e.message == "Move the children who sail the Optimist to another boat type first."
    admin.send(Server.school.remove_boat("Topper"))
    expect put_on_roll(tom, isla, "Topper") fails e
      and e.message == "The school has no boat type called Topper."
  })
}

test "the roll has each child's limit, and the wind that they may sail alone in"
    with scenarios, test_tabs {
  play(() => {
    (People { tom, .. }, _) = five_enrolled()
    tab = tom.open_tab("/children")
    rows = [1, 2, 3, 4, 5].map(row => tab.texts(css("tr:nth-child({row}) td"))[..6].join(" | "))
    expect rows == [
      "Finn | Optimist | ann | 11 knots | 11 knots | Feb 22, 2027",
      "Isla | Optimist | ann | 15 knots | 13 knots | Feb 22, 2027",
      "Kit | Optimist | bo | 12 knots | 12 knots | Feb 22, 2027",
      "Maya | Optimist | bo | 20 knots | 11 knots | Feb 22, 2027",
      "Noah | Topper | bo | 20 knots | Not yet | Feb 22, 2027",
    ]
  })
}

// ## A copy of a child

test "an instructor can't replace a child with a copy of their own" with scenarios, test_tabs {
  play(() => {
    People { tom, una, ann, .. } = empty_school()
    take_off_roll(tom, enrolled(tom, ann, "Finn", 8, "Topper"))
    double = tom.send(Server.children.register("finn", 30))
    refusal = "Another instructor has to enroll your own child."
    expect put_on_roll(tom, double) fails e and e.message == refusal
    toms = tom.open_tab("/")
    toms.click("Enroll: finn")
    expect toms.is_visible(refusal) and toms.count(css("[role=menuitemradio]")) == 0

    unas = una.open_tab("/")
    expect unas.texts(css(".new-children .namesake"))
      == ["ann (ann@example.com) has a child of that name · Off the roll"]
    pick_boat(unas, "Enroll: finn", "Topper")
    unas.click("Enroll anyway")

    toms.visit("/children/{double}")
    pick_boat(toms, "Change boat: finn", "Optimist")
    expect sailor(una, double).enrollment == :enrolled("Optimist")
    toms.click("Change boat: finn")
    toms.click("Take off the roll")
    expect put_on_roll(tom, double) fails e and e.message == refusal
    expect sailor(una, double).enrollment is :off_roll
  })
}

test "staff can enroll a child just if they aren't one of the parents" with scenarios {
  (is_admin, has_accepted) = (each(false, true), each(false, true))
  play(() => {
    People { admin, tom, ann, .. } = empty_school()
    (staff, name) = if is_admin { (admin, "admin") } else { (tom, "tom") }
    expect enrolled(staff, staff, "Kit", 30) fails e and e.kind is :forbidden
    isla = ann.send(Server.children.register("Isla", 8))
    invite_parent(ann, isla, name)
    if has_accepted {
      staff.send(Server.parents.accept(isla, 30))
      expect put_on_roll(staff, isla) fails e and e.kind is :forbidden
    } else {
      put_on_roll(staff, isla)
    }
  })
}
