// Children who share a name are told apart by whose they are.
import calls { Edit }
import test_tabs { css, in_row }
import server/scenarios
import ./account
import ./children
import ./main { play }
import ./parents
import ./sailors
import ./school
import ./helpers/families {
  Slip, enrolled, invite_parent, put_on_roll, retyped, sailor, take_off_roll,
}
import ./helpers/sailing { bring_in, enter_wind, send_out }
import ./helpers/schools {
  Children, People, empty_school, isla_enrolled, three_placed, with_five_out,
}
import ./helpers/screens { open_trips_form, pick_boat }

test "a name that's typed another way is the same name, for namesakes, siblings and boat types"
    with scenarios, test_tabs {
  name = "Zoë-Ann O'Neill"
  other = retyped(name, each(Slip.all))
  play(() => {
    (People { admin, tom, ann, bo, .. }, _) = isla_enrolled()
    _ = enrolled(tom, ann, name, 20)
    _ = enrolled(tom, bo, other, 5)
    enter_wind(tom, 12)
    expect tom.open_tab("/").count(css(".namesake")) == 2
    expect ann.send(Server.children.register(other, 5)) fails e
      and e.message == "You already have a child with that name."

    admin.send(Server.school.add_boat(name))
    expect admin.send(Server.school.add_boat(other)) fails e
      and e.message == "The school already has that boat type."
  })
}

// ## On the board

test "two children of one name are told apart by their parents" with scenarios, test_tabs {
  play(() => {
    (People { tom, bo, .. }, _) = isla_enrolled()
    _ = enrolled(tom, bo, "isla", 5)
    enter_wind(tom, 12)
    tab = tom.open_tab("/")
    expect tab.texts(css(".placed-with_instructor .namesake")) == ["Child of ann (ann@example.com)"]
    expect tab.texts(css(".placed-ashore .namesake")) == ["Child of bo (bo@example.com)"]
  })
}

test "namesakes are told apart even if one was typed with an extra space"
    with scenarios, test_tabs {
  play(() => {
    (People { tom, ann, bo, .. }, _) = isla_enrolled()
    _ = enrolled(tom, ann, "Finn Reid", 20)
    _ = enrolled(tom, bo, "Finn  Reid", 5)
    enter_wind(tom, 12)
    expect tom.open_tab("/").texts(css(".namesake"))
      == ["Child of ann (ann@example.com)", "Child of bo (bo@example.com)"]
  })
}

test "namesakes who are afloat are told apart" with scenarios, test_tabs {
  play(() => {
    (People { tom, bo, una_id, .. }, Children { isla, .. }) = three_placed()
    send_out(tom, [isla, enrolled(tom, bo, "isla", 20)], una_id)
    expect tom.open_tab("/").texts(css(".afloat .namesake")).sorted()
      == ["Child of ann (ann@example.com)", "Child of bo (bo@example.com)"]
  })
}

test "a namesake's trip names just the parent who registered them" with scenarios, test_tabs {
  play(() => {
    (People { tom, ann, bo, .. }, Children { isla, .. }) = three_placed()
    _ = enrolled(tom, bo, "Isla", 20, "Topper")
    invite_parent(ann, isla, "bo")
    bo.send(Server.parents.accept(isla, 20))
    send_out(tom, [isla])
    _ = bring_in(tom, [isla])
    tab = open_trips_form(tom)
    for list in [".landed", "dialog"] {
      expect tab.texts(css("{list} .namesake")) == ["Child of ann (ann@example.com)"]
    }
  })
}

test "two escorts of one name are told apart by their addresses" with scenarios, test_tabs {
  play(() => {
    (People { tom, .. }, _) = three_placed()
    _ = tom.send(Server.account.rename(Edit.of("tom", "una")))
    tab = tom.open_tab("/")
    for target in ["Launch Maya", "Launch with"] { tab.click(target) }
    expect tab.texts(css(".escorts [role=menuitem]"))
      == ["Admin · 0 of 6", "una (tom@example.com) · 0 of 6", "una (una@example.com) · 0 of 6"]
  })
}

// ## In a refusal

test "an escort who can't take two namesakes is told whose each is" with scenarios {
  play(() => {
    (people, Children { isla, .. }) = three_placed()
    People { tom, bo, una_id, .. } = people
    _ = with_five_out(people)
    expect send_out(tom, [isla, enrolled(tom, bo, "Isla", 20, "Topper")], una_id) fails e
      and e.message
        == "una can't take Isla (child of ann@example.com), Isla (child of bo@example.com). That would make 7 afloat, and an escort has at most 6."
  })
}

test "a refusal names no parent unless the call is about both namesakes" with scenarios {
  play(() => {
    (People { tom, ann, .. }, Children { maya, .. }) = three_placed()
    _ = enrolled(tom, ann, "Maya", 20, "Topper")
    unescorted = "Maya needs an escort in 12 knots."
    expect send_out(tom, [maya, maya]) fails e
      and e.message == "Nobody was launched. {unescorted} {unescorted}"
  })
}

// ## Enrolling

test "the waiting list says whose each namesake is, wherever they are and however it's typed"
    with scenarios, test_tabs {
  name = "Zoë-Ann O'Neill"
  typed = retyped(name, each(Slip.all))
  play(() => {
    People { admin, tom, una, ann, bo, .. } = empty_school()
    invite_parent(ann, enrolled(una, ann, name, 8, "Topper"), "bo")
    bo.send(Server.parents.accept(bo.send(Server.parents.invitations())[0].id, 8))
    take_off_roll(una, enrolled(una, admin, name, 8))
    for parent in [copy ann, copy bo] { _ = enrolled(una, parent, "Kit", 8) }
    _ = ann.send(Server.children.register("Isla", 8))
    _ = tom.send(Server.children.register(typed, 30))
    tab = una.open_tab("/")
    expect tab.texts(css(".new-children .namesake")).sorted() == [
      "Admin (admin@example.com) has a child of that name · Off the roll",
      "ann (ann@example.com) and bo (bo@example.com) have a child of that name · Topper",
    ]

    _ = bo.send(Server.children.register("isla", 8))
    tab.reload()
    for (child, other) in [("Isla", "bo"), ("isla", "ann")] {
      expect tab.texts(in_row(child, css(".namesake")))
        == ["{other} ({other}@example.com) has a child of that name · Waiting to be enrolled"]
    }

    expect ann.send(Server.sailors.overview()).namesakes.is_empty()
  })
}

test "other copies can't push the child whom the school knows out of sight"
    with scenarios, test_tabs {
  play(() => {
    People { admin, tom, una, ann, bo, .. } = empty_school()
    for parent in [admin, tom, copy una, bo] {
      _ = parent.send(Server.children.register("Finn", 30))
    }

    take_off_roll(una, enrolled(una, ann, "Finn", 8))
    tab = una.open_tab("/")
    toms_marks = in_row("tom (tom@example.com)", css(".namesake"))
    expect tab.count(toms_marks) == 3 and tab.texts(toms_marks)[0].starts_with("ann ")
    tab.click(in_row("tom (tom@example.com)", "Show 1 more of that name"))
    expect tab.texts(toms_marks).map(mark => Text(mark.cut(' ').0)) == ["ann", "Admin", "una", "bo"]
  })
}

test "enrolling a namesake from any screen first says whose the other is"
    with scenarios, test_tabs {
  screen = each(0..3)
  play(() => {
    People { tom, una, ann, bo, .. } = empty_school()
    _ = enrolled(tom, ann, "Finn", 10, "Topper")
    id = bo.send(Server.children.register("finn", 30))
    if screen > 0 {
      toms = tom.open_tab("/")
      toms.click("Enroll: finn")
      toms.click("Don't enroll")
    }

    (before, whose) = (sailor(una, id), "ann (ann@example.com) has a child of that name · Topper.")
    expect put_on_roll(una, id) fails e
      and e.message == "{whose} Confirm that this is a different child."
    tab = una.open_tab(["/", "/children", "/children/{id}"][screen])
    for (answer, then) in [("Cancel", before.enrollment), ("Enroll anyway", :enrolled("Topper"))] {
      pick_boat(tab, "Enroll: finn", "Topper")
      expect tab.is_visible(whose) and sailor(una, id) == before
      tab.click(answer)
      expect sailor(una, id).enrollment == then
    }
  })
}

test "going on doesn't cover a namesake who is registered while the question is open"
    with scenarios, test_tabs {
  play(() => {
    People { tom, una, ann, bo, .. } = empty_school()
    _ = tom.send(Server.children.register("Finn", 30))
    id = bo.send(Server.children.register("finn", 30))
    tab = una.open_tab("/children/{id}")
    pick_boat(tab, "Enroll: finn", "Topper")
    _ = ann.send(Server.children.register("FINN", 8))
    tab.click("Enroll anyway")
    expect tab.screen().contains("ann (ann@example.com) has a child of that name")
    expect sailor(una, id).enrollment is :waiting
  })
}
