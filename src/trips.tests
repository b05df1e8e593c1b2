import tasks
import server/scenarios { wait }
import ./main { play }
import ./people
import ./roles { Role }
import ./helpers/accounts { id_of, invited }
import ./helpers/families { change_limit, enrolled, put_on_roll, sailor, take_off_roll }
import ./helpers/sailing { bring_in, escorted, hand_to, send_out, stints_of, who_is_out }
import ./helpers/schools { Children, People, three_placed, with_five_out }

test "if any child can't go then none does, and the refusal says who and why" with scenarios {
  play(() => {
    (People { tom, ann, bo, una_id, .. }, Children { isla, finn, maya }) = three_placed()
    ashore = "Finn has to stay ashore, since the parent's limit is 10 knots."
    unescorted = "Maya needs an escort in 12 knots."
    expect send_out(tom, [isla, finn, maya], una_id) fails e
      and e.message == "Nobody was launched. {ashore}"
    expect send_out(tom, [isla, maya]) fails e and e.message == "Nobody was launched. {unescorted}"
    expect send_out(tom, [finn, isla, maya]) fails e
      and e.message == "Nobody was launched. {ashore} {unescorted}"
    expect send_out(tom, [isla, "nobody"]) fails e and e.kind is :not_found
    expect send_out(tom, []) fails e and e.kind is :invalid
    expect send_out(ann, [isla]) fails e and e.kind is :forbidden
    expect who_is_out(tom).is_empty()

    send_out(tom, [maya], una_id)
    send_out(tom, [isla, isla])
    expect send_out(tom, [isla], una_id) fails e
      and e.message == "Nobody was launched. Isla is already afloat."
    expect who_is_out(tom) == ["Isla alone", "Maya una"] and who_is_out(bo) == ["Maya una"]
  })
}

test "a launch goes by the placing when it's saved" with scenarios {
  play(() => {
    (People { tom, ann, bo, una_id, .. }, Children { isla, maya, .. }) = three_placed()
    change_limit(ann, isla, 11)
    take_off_roll(tom, maya)
    double = enrolled(tom, bo, "isla", 20)
    expect send_out(tom, [isla, maya, double], una_id) fails e
      and e.message
        == "Nobody was launched. Isla (child of ann@example.com) has to stay ashore, since the parent's limit is 11 knots. Maya isn't enrolled."
    change_limit(ann, isla, 12)
    send_out(tom, [isla], una_id)
  })
}

test "an escort is an instructor or an admin who can sign in" with scenarios {
  play(() => {
    (People { admin, tom, .. }, Children { isla, maya, .. }) = three_placed()
    admin.send(Server.people.set_disabled(invited("dee", :instructor).1, true))
    admin.send(Server.people.invite("eve", "eve@example.com", :instructor))
    expect tom.send(Server.trips.escorts()).map(it => it.name) == ["Admin", "tom", "una"]
    send_out(tom, [isla])
    for escort in ["ann", "dee", "eve"].map(name => id_of(tom, name)) + ["nobody"] {
      expect hand_to(tom, [isla], escort) fails e and e.kind is :invalid
      expect send_out(tom, [maya], escort) fails e
        and e.message == "An escort has to be an instructor or an admin who can sign in."
    }

    send_out(tom, [maya], id_of(tom, "admin"))
    expect who_is_out(tom) == ["Isla alone", "Maya Admin"]
  })
}

test "of two instructors who launch an escort's sixth child at once, one is refused"
    with scenarios {
  play(() => {
    (people, _) = three_placed()
    (People { admin, tom, una_id, .. }, kits) = (people, with_five_out(people))
    expect send_out(tom, kits[5..], una_id) fails e
      and e.message
        == "una can't take Kit 6, Kit 7. That would make 7 afloat, and an escort has at most 6."
    expect who_is_out(tom).size == 5

    staff = [admin, copy tom]
    replies = simulate(
      only: [],
      () => tasks.map_index(2, i => staff[i].post_call(Server.trips.launch([kits[5 + i]], una_id))),
    )
    expect replies.count(reply => reply.contains("at most 6")) == 1 and who_is_out(tom).size == 6
  })
}

// ## Landing

test "landing ends just the trips that were shown" with scenarios {
  play(() => {
    (People { tom, una, ann, una_id, .. }, Children { isla, maya, .. }) = three_placed()
    send_out(tom, [isla, maya], una_id)
    shown = stints_of(tom, [isla, maya])
    expect ann.send(Server.trips.land(shown[..1])) fails e and e.kind is :forbidden
    expect una.send(Server.trips.land(shown[..1])) == shown[..1]
    send_out(una, [isla])
    expect tom.send(Server.trips.land(shown + shown)) == shown[1..]
    expect who_is_out(tom) == ["Isla alone"]
  })
}

test "a child's latest landing is sent until the school's midnight" with scenarios {
  play(() => {
    (People { tom, ann, .. }, Children { isla, finn, .. }) = three_placed()
    for hour in ["10", "11"] {
      send_out(tom, [isla])
      wait(1h)
      _ = bring_in(tom, [isla])
      expect sailor(ann, isla).landed_at is some(at) and "{at}".starts_with("2027-03-01T{hour}:00")
    }

    wait(10h + 58m)
    expect sailor(ann, isla).landed_at is not none and sailor(ann, finn).landed_at is none
    wait(3m)
    expect sailor(ann, isla).landed_at is none
    expect send_out(tom, [isla]) fails e
      and e.message == "Nobody was launched. Isla isn't placed until today's wind is entered."
  })
}

test "a child who is afloat or has a trip waiting keeps their boat, and stays on the roll"
    with scenarios {
  play(() => {
    (People { tom, una_id, .. }, Children { maya, .. }) = three_placed()
    send_out(tom, [maya], una_id)
    for refusal in ["is afloat. Land them first.", "has a trip waiting. Log or dismiss it first."] {
      expect put_on_roll(tom, maya, "Optimist") fails e and e.message == "Maya {refusal}"
      expect take_off_roll(tom, maya) fails e and e.message == "Maya {refusal}"
      if sailor(tom, maya).afloat is not none { _ = bring_in(tom, [maya]) }
    }

    expect sailor(tom, maya).enrollment == :enrolled("Topper")
  })
}

// ## Changing an escort

test "an escort who has six takes no more until one is landed" with scenarios {
  play(() => {
    (people, Children { isla, .. }) = three_placed()
    (People { tom, ann, una_id, .. }, kits) = (people, with_five_out(people))
    send_out(tom, [kits[5]], una_id)
    send_out(tom, [isla])
    expect hand_to(tom, [isla], una_id) fails e
      and e.message == "una can't take Isla. That would make 7 afloat, and an escort has at most 6."
    hand_to(tom, kits[..2], una_id)  // They're hers already.
    _ = bring_in(tom, [kits[0]])
    expect hand_to(ann, [isla], una_id) fails e and e.kind is :forbidden
    expect who_is_out(ann) == ["Isla alone"]
    hand_to(tom, [isla], una_id)
    expect who_is_out(ann) == ["Isla una"]
    expect tom.send(Server.trips.escorts()).map(it => it.afloat) == [0, 0, 6]
  })
}

test "a screen that's behind changes no escort" with scenarios {
  play(() => {
    (People { admin, tom, una, tom_id, una_id, .. }, Children { isla, maya, .. }) = three_placed()
    send_out(tom, [maya, isla], una_id)
    late = Server.trips.set_escort(escorted(tom, [maya, isla]), tom_id)
    hand_to(una, [isla], id_of(admin, "admin"))
    expect tom.send(late) fails e
      and e.message == "No escort was changed. Isla has just been given another."
    _ = bring_in(una, [isla])
    send_out(una, [isla], una_id)
    expect tom.send(late) fails e
      and e.message == "No escort was changed. Isla has been landed since."
    expect who_is_out(tom) == ["Isla una", "Maya una"]
  })
}

test "an escort isn't disabled or made a parent until all of theirs are landed or handed on"
    with scenarios {
  play(() => {
    (people, _) = three_placed()
    (People { admin, tom, tom_id, una_id, .. }, kits) = (people, with_five_out(people))
    changes = [Server.people.set_disabled(una_id, true), Server.people.set_role(una_id, :parent)]
    for role in [Role.admin, :instructor] { admin.send(Server.people.set_role(una_id, role)) }
    _ = bring_in(tom, kits[..4])
    for change in changes {
      expect admin.send(change) fails e
        and e.message == "una is escorting children. Land them, or give them another escort, first."
    }

    expect tom.send(Server.trips.escorts()).any(it => it.id == una_id)
    hand_to(tom, [kits[4]], tom_id)
    for change in changes { admin.send(change) }
  })
}

test "an instructor who leaves just as they're made an escort does only one of the two"
    with scenarios {
  is_disabled = each(false, true)
  play(() => {
    (People { admin, tom, una_id, .. }, Children { maya, .. }) = three_placed()
    _ = simulate(only: [], () => tasks.map_index(2, i => match (i, is_disabled) {
      (0, _) => tom.post_call(Server.trips.launch([maya], una_id))
      (_, true) => admin.post_call(Server.people.set_disabled(una_id, true))
      (_, false) => admin.post_call(Server.people.set_role(una_id, :parent))
    }))

    expect tom.send(Server.trips.escorts()).any(it => it.id == una_id)
      == (who_is_out(tom) == ["Maya una"])
  })
}
