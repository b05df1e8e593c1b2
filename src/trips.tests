import tasks
import test_tabs { css }
import server/scenarios { becomes_true, wait }
import ./main { play }
import ./people
import ./roles { Role }
import ./helpers/accounts { id_of, invited }
import ./helpers/families { change_limit, enrolled, put_on_roll, sailor, take_off_roll }
import ./helpers/sailing { bring_in, escorted, hand_to, send_out, stints_of, who_is_out }
import ./helpers/schools { Children, People, three_placed, with_five_out }
import ./helpers/screens { afloat_on, pick_escort }

test "if any child can't go then none does, and the refusal says who and why" with scenarios {
  play(() => {
    (People { tom, ann, bo, una_id, .. }, Children { isla, finn, maya }) = three_placed()
    ashore = "Finn has to stay ashore, since the parent's limit is 10 knots."
    unescorted = "Maya needs an escort in 12 knots."
    expect send_out(tom, [isla, finn, maya], una_id) fails e
      and e.message == "Nobody was launched. {ashore}"
    expect send_out(tom, [isla, maya]) fails e and e.message == "Nobody was launched. {unescorted}"
    expect send_out(tom, [finn, isla, maya]) fails e
      and e.message == "Nobody was launched. {ashore} {unescorted}"
    expect send_out(tom, [isla, "nobody"]) fails e and e.kind is :not_found
    expect send_out(tom, []) fails e and e.kind is :invalid
    expect send_out(ann, [isla]) fails e and e.kind is :forbidden
    expect who_is_out(tom).is_empty()

    send_out(tom, [maya], una_id)
    send_out(tom, [isla, isla])
    expect send_out(tom, [isla], una_id) fails e
      and e.message == "Nobody was launched. Isla is already afloat."
    expect who_is_out(tom) == ["Isla alone", "Maya una"] and who_is_out(bo) == ["Maya una"]
  })
}

test "a launch goes by the placing when it's saved" with scenarios {
  play(() => {
    (People { tom, ann, bo, una_id, .. }, Children { isla, maya, .. }) = three_placed()
    change_limit(ann, isla, 11)
    take_off_roll(tom, maya)
    double = enrolled(tom, bo, "isla", 20)
    expect send_out(tom, [isla, maya, double], una_id) fails e
      and e.message
        == "Nobody was launched. Isla (child of ann@example.com) has to stay ashore, since the parent's limit is 11 knots. Maya isn't enrolled."
    change_limit(ann, isla, 12)
    send_out(tom, [isla], una_id)
  })
}

test "an escort is an instructor or an admin who can sign in" with scenarios {
  play(() => {
    (People { admin, tom, .. }, Children { isla, maya, .. }) = three_placed()
    admin.send(Server.people.set_disabled(invited("dee", :instructor).1, true))
    admin.send(Server.people.invite("eve", "eve@example.com", :instructor))
    expect tom.send(Server.trips.escorts()).map(it => it.name) == ["Admin", "tom", "una"]
    send_out(tom, [isla])
    for escort in ["ann", "dee", "eve"].map(name => id_of(tom, name)) + ["nobody"] {
      expect hand_to(tom, [isla], escort) fails e and e.kind is :invalid
      expect send_out(tom, [maya], escort) fails e
        and e.message == "An escort has to be an instructor or an admin who can sign in."
    }

    send_out(tom, [maya], id_of(tom, "admin"))
    expect who_is_out(tom) == ["Isla alone", "Maya Admin"]
  })
}

test "of two instructors who launch an escort's sixth child at once, one is refused"
    with scenarios {
  play(() => {
    (people, _) = three_placed()
    (People { admin, tom, una_id, .. }, kits) = (people, with_five_out(people))
    expect send_out(tom, kits[5..], una_id) fails e
      and e.message
        == "una can't take Kit 6, Kit 7. That would make 7 afloat, and an escort has at most 6."
    expect who_is_out(tom).size == 5

    staff = [admin, copy tom]
    replies = simulate(
      only: [],
      () => tasks.map_index(2, i => staff[i].post_call(Server.trips.launch([kits[5 + i]], una_id))),
    )
    expect replies.count(reply => reply.contains("at most 6")) == 1 and who_is_out(tom).size == 6
  })
}

// ## Landing

test "landing ends just the trips that were shown" with scenarios {
  play(() => {
    (People { tom, una, ann, una_id, .. }, Children { isla, maya, .. }) = three_placed()
    send_out(tom, [isla, maya], una_id)
    shown = stints_of(tom, [isla, maya])
    expect ann.send(Server.trips.land(shown[..1])) fails e and e.kind is :forbidden
    expect una.send(Server.trips.land(shown[..1])) == shown[..1]
    send_out(una, [isla])
    expect tom.send(Server.trips.land(shown + shown)) == shown[1..]
    expect who_is_out(tom) == ["Isla alone"]
  })
}

test "a child's latest landing is sent until the school's midnight" with scenarios {
  play(() => {
    (People { tom, ann, .. }, Children { isla, finn, .. }) = three_placed()
    for hour in ["10", "11"] {
      send_out(tom, [isla])
      wait(1h)
      _ = bring_in(tom, [isla])
      expect sailor(ann, isla).landed_at is some(at) and "{at}".starts_with("2027-03-01T{hour}:00")
    }

    wait(10h + 58m)
    expect sailor(ann, isla).landed_at is not none and sailor(ann, finn).landed_at is none
    wait(3m)
    expect sailor(ann, isla).landed_at is none
    expect send_out(tom, [isla]) fails e
      and e.message == "Nobody was launched. Isla isn't placed until today's wind is entered."
  })
}

test "a child who is afloat or has a trip waiting keeps their boat, and stays on the roll"
    with scenarios {
  play(() => {
    (People { tom, una_id, .. }, Children { maya, .. }) = three_placed()
    send_out(tom, [maya], una_id)
    for refusal in ["is afloat. Land them first.", "has a trip waiting. Log or dismiss it first."] {
      expect put_on_roll(tom, maya, "Optimist") fails e and e.message == "Maya {refusal}"
      expect take_off_roll(tom, maya) fails e and e.message == "Maya {refusal}"
      if sailor(tom, maya).afloat is not none { _ = bring_in(tom, [maya]) }
    }

    expect sailor(tom, maya).enrollment == :enrolled("Topper")
  })
}

// ## Changing an escort

test "an escort who has six takes no more until one is landed" with scenarios {
  play(() => {
    (people, Children { isla, .. }) = three_placed()
    (People { tom, ann, una_id, .. }, kits) = (people, with_five_out(people))
    send_out(tom, [kits[5]], una_id)
    send_out(tom, [isla])
    expect hand_to(tom, [isla], una_id) fails e
      and e.message == "una can't take Isla. That would make 7 afloat, and an escort has at most 6."
    hand_to(tom, kits[..2], una_id)  // They're hers already.
    _ = bring_in(tom, [kits[0]])
    expect hand_to(ann, [isla], una_id) fails e and e.kind is :forbidden
    expect who_is_out(ann) == ["Isla alone"]
    hand_to(tom, [isla], una_id)
    expect who_is_out(ann) == ["Isla una"]
    expect tom.send(Server.trips.escorts()).map(it => it.afloat) == [0, 0, 6]
  })
}

test "a screen that's behind changes no escort" with scenarios {
  play(() => {
    (People { admin, tom, una, tom_id, una_id, .. }, Children { isla, maya, .. }) = three_placed()
    send_out(tom, [maya, isla], una_id)
    late = Server.trips.set_escort(escorted(tom, [maya, isla]), tom_id)
    hand_to(una, [isla], id_of(admin, "admin"))
    expect tom.send(late) fails e
      and e.message == "No escort was changed. Isla has just been given another."
    _ = bring_in(una, [isla])
    send_out(una, [isla], una_id)
    expect tom.send(late) fails e
      and e.message == "No escort was changed. Isla has been landed since."
    expect who_is_out(tom) == ["Isla una", "Maya una"]
  })
}

test "an escort isn't disabled or made a parent until all of theirs are landed or handed on"
    with scenarios {
  play(() => {
    (people, _) = three_placed()
    (People { admin, tom, tom_id, una_id, .. }, kits) = (people, with_five_out(people))
    changes = [Server.people.set_disabled(una_id, true), Server.people.set_role(una_id, :parent)]
    for role in [Role.admin, :instructor] { admin.send(Server.people.set_role(una_id, role)) }
    _ = bring_in(tom, kits[..4])
    for change in changes {
      expect admin.send(change) fails e
        and e.message == "una is escorting children. Land them, or give them another escort, first."
    }

    expect tom.send(Server.trips.escorts()).any(it => it.id == una_id)
    hand_to(tom, [kits[4]], tom_id)
    for change in changes { admin.send(change) }
  })
}

test "an instructor who leaves just as they're made an escort does only one of the two"
    with scenarios {
  is_disabled = each(false, true)
  play(() => {
    (People { admin, tom, una_id, .. }, Children { maya, .. }) = three_placed()
    _ = simulate(only: [], () => tasks.map_index(2, i => match (i, is_disabled) {
      (0, _) => tom.post_call(Server.trips.launch([maya], una_id))
      (_, true) => admin.post_call(Server.people.set_disabled(una_id, true))
      (_, false) => admin.post_call(Server.people.set_role(una_id, :parent))
    }))

    expect tom.send(Server.trips.escorts()).any(it => it.id == una_id)
      == (who_is_out(tom) == ["Maya una"])
  })
}

// ## Through the page

test "an instructor launches the ticked children, or is told who can't go"
    with scenarios, test_tabs {
  play(() => {
    (People { tom, .. }, _) = three_placed()
    tab = tom.open_tab("/")
    for name in ["Isla", "Maya", "Finn"] { tab.click("Launch {name}") }
    expect tab.texts(css(".tick-bar p")) == ["3 ticked: Finn, Isla, and Maya"]
    pick_escort(tab, "Launch with", "una · 0 of 6")
    expect tab.is_visible(
      "Nobody was launched. Finn has to stay ashore, since the parent's limit is 10 knots."
    )
    tab.click("Launch Finn")
    tab.click("Launch alone")
    expect tab.is_visible("Nobody was launched. Maya needs an escort in 12 knots.")
    expect afloat_on(tab) == ["0 afloat"]

    tab.click("Launch Isla")
    pick_escort(tab, "Launch with", "una · 0 of 6")
    wait(5m)
    tab.click("Launch Isla")
    tab.click("Launch alone")
    expect afloat_on(tab) == ["2 afloat", "Alone · 1", "Isla", "With una · 1", "Maya"]
    expect tab.texts(css(".afloat small")) == ["Topper · since 9:05 AM", "Topper · since 9:00 AM"]
    expect tab.is_disabled("Launch Isla") and tab.count(css(".tick-bar")) == 0
  })
}

test "a launch is refused if a limit was lowered first, whether or not the screen has heard"
    with scenarios, test_tabs {
  is_behind = each(false, true)
  play(() => {
    (People { tom, ann, .. }, Children { isla, .. }) = three_placed()
    tab = tom.open_tab("/")
    tab.click("Launch Isla")
    if is_behind { tab.set_network(:offline) }
    change_limit(ann, isla, 11)
    wait(5s)
    expect tab.has_text(css(".placed-alone"), "Isla") == is_behind
    tab.click("Launch alone")
    if is_behind { tab.set_network(:ok) }
    refusal = "Nobody was launched. Isla has to stay ashore, since the parent's limit is 11 knots."
    expect becomes_true(30s, () => tab.is_visible(refusal)) and who_is_out(tom).is_empty()
  })
}

test "an escort's children are handed on or landed together" with scenarios, test_tabs {
  play(() => {
    (people, _) = three_placed()
    _ = with_five_out(people)
    tab = people.tom.open_tab("/")
    for name in ["Kit 2", "Kit 4"] { tab.click("Afloat: {name}") }
    pick_escort(tab, "Give an escort", "tom · 0 of 6")
    expect afloat_on(tab)
      == ["5 afloat", "With tom · 2", "Kit 2", "Kit 4", "With una · 3", "Kit 1", "Kit 3", "Kit 5"]
    tab.click("Tick all: With una")
    tab.click("Land")
    expect afloat_on(tab) == ["2 afloat", "With tom · 2", "Kit 2", "Kit 4"]
    expect tab.is_visible("Landed 3 children.")
  })
}

test "a launch or a landing is saved once, whatever the network does" with scenarios, test_tabs {
  fault = each(0..3)
  play(() => {
    (People { tom, .. }, _) = three_placed()
    tab = tom.open_tab("/")
    for (tick, button, out) in [("Launch Isla", "Launch alone", 1), ("Afloat: Isla", "Land", 0)] {
      tab.click(tick)
      tab.set_network(match fault {
        0 => :lost_request(1)
        1 => :lost_reply(1)
        else => :repeat(5s)
      })

      tab.click(button)
      wait(45s)
      expect who_is_out(tom).size == out and afloat_on(tab)[0] == "{out} afloat"
      expect not tab.screen().contains("already")
    }
  })
}
