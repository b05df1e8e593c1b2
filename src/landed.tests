import calls { Seen }
import tasks
import test_tabs { css }
import server/scenarios { wait }
import ./children
import ./main { play }
import ./helpers/families { enrolled, sailor, take_off_roll }
import ./helpers/logbooks { days_ago, log_all, logbook, unaided }
import ./helpers/sailing {
  bring_in, enter_wind, placing_of, send_back, send_out, trips_of, waiting_names, went,
}
import ./helpers/schools { Children, People, sail, three_placed, two_afloat }
import ./helpers/screens { open_trips_form }

test "each trip becomes one outing, with its launch's date and boat" with scenarios {
  play(() => {
    (People { tom, una, ann, .. }, Children { isla, maya, .. }) = two_afloat()
    trips = trips_of(tom, [isla, maya])
    reports: List<TripReport> = [
      TripReport { ..went(trips[0], :helped), note: "Capsized." },
      went(trips[1]),
    ]

    // They're afloat.
    expect tom.send(Server.landed.log(13, reports)) fails e and e.kind is :not_found
    _ = bring_in(tom, [isla, maya])
    expect ann.send(Server.landed.log(13, reports[..1])) fails e and e.kind is :forbidden
    tom.send(Server.landed.log(13, reports))
    expect logbook(tom, isla)[0].report
      == Report { ..unaided(13, 0, "Topper"), outcome: :helped, note: "Capsized." }
    expect logbook(tom, maya)[0].report == unaided(13, 0, "Topper")
    expect logbook(tom, maya)[0].logged_by == "tom" and waiting_names(tom).is_empty()
    expect placing_of(tom, maya) == :alone and sailor(tom, maya).cleared_up_to == 13
    expect sailor(ann, isla).landed_at is not none

    confirmed = trips.map(trip => went(trip, :unaided, [logbook(una, trip.child_id)[0].id]))
    expect una.send(Server.landed.log(13, confirmed)) fails e
      and e.message == "Isla's trip has already been logged or dismissed, so nothing was saved."
    tom.send(Server.outings.delete(isla, Seen.of(logbook(tom, isla)[0])))
    expect una.send(Server.landed.log(13, confirmed[..1])) fails e and e.kind is :not_found
    expect (logbook(tom, isla).size, logbook(tom, maya).size) == (2, 2)

    send_out(tom, [maya])
    expect tom.send(Server.landed.log(13, [went(bring_in(tom, [maya])[0])])) fails e
      and e.message == "Maya already has an outing on that day. Check that this is a different one."
  })
}

test "trips are logged all or none, and a second on one day needs confirming" with scenarios {
  play(() => {
    (People { tom, .. }, Children { isla, maya, .. }) = two_afloat()
    [first, mayas] = bring_in(tom, [isla, maya]) else panic("both were afloat")
    send_out(tom, [isla])
    second = bring_in(tom, [isla])[0]
    expect tom.send(Server.landed.log(13, [went(mayas), went(first), went(second)])) fails e
      and e.message == "Isla already has an outing on that day. Check that this is a different one."
    twice: List<TripReport> = [went(first), went(first, :unaided, [first.trip_id])]
    expect tom.send(Server.landed.log(13, twice)) fails e and e.kind is :not_found
    expect waiting_names(tom) == ["Isla", "Maya", "Isla"] and logbook(tom, maya).size == 1

    tom.send(Server.landed.log(13, [went(first), went(second, :unaided, [first.trip_id])]))
    expect waiting_names(tom) == ["Maya"] and logbook(tom, isla).size == 4
  })
}

test "a dismissed trip adds no outing, and frees the child to leave the roll" with scenarios {
  play(() => {
    (People { tom, bo, .. }, Children { isla, maya, .. }) = two_afloat()
    [islas, mayas] = bring_in(tom, [isla, maya]) else panic("both were afloat")
    tom.send(Server.landed.log(13, [went(islas)]))
    expect bo.send(Server.landed.dismiss([mayas])) fails e and e.kind is :forbidden
    expect tom.send(Server.landed.dismiss([mayas, islas])) fails e and e.kind is :not_found
    expect waiting_names(tom) == ["Maya"]

    tom.send(Server.landed.dismiss([mayas]))
    expect tom.send(Server.landed.log(13, [went(mayas)])) fails e and e.kind is :not_found
    expect logbook(tom, maya).size == 1 and sailor(bo, maya).landed_at is not none
    take_off_roll(tom, maya)
    bo.send(Server.children.delete(maya, Seen.of("Maya")))
  })
}

test "a trip that's landed the next day is dated by its launch, in the school's zone"
    with scenarios {
  play(() => {
    (People { tom, tom_id, .. }, Children { isla, maya, .. }) = two_afloat()
    wait(13h + 30m)  // It's past midnight in Helsinki, but not in UTC.
    _ = bring_in(tom, [maya])
    enter_wind(tom, 12)
    send_out(tom, [maya], tom_id)
    for trip in bring_in(tom, [isla, maya]) { tom.send(Server.landed.log(12, [went(trip)])) }
    expect logbook(tom, isla)[0].report.day == days_ago(0)
    expect logbook(tom, maya)[0].report.day == days_ago(-1)
  })
}

test "of two instructors who log or dismiss one trip at once, one is refused" with scenarios {
  is_dismissing = each(false, true)
  play(() => {
    (People { tom, una, .. }, Children { maya, .. }) = two_afloat()
    trip = bring_in(tom, [maya])[0]
    logging = Server.landed.log(13, [went(trip, :unaided, [trip.trip_id])])
    replies = simulate(only: [], () => tasks.map_index(2, i => match (i, is_dismissing) {
      (0, _) => tom.post_call(logging)
      (_, false) => una.post_call(logging)
      (_, true) => una.post_call(Server.landed.dismiss([trip]))
    }))

    expect replies.count(reply => reply.contains("already been logged or dismissed")) == 1
    is_logged = not is_dismissing or replies[0].status() == 200
    expect logbook(tom, maya).size == if is_logged { 2 } else { 1 }
  })
}

// ## Through the page

test "one form logs the ticked trips, and a colleague's copy of it is then refused"
    with scenarios, test_tabs {
  play(() => {
    (People { tom, una, .. }, Children { isla, maya, .. }) = two_afloat()
    enter_wind(tom, 14)
    wait(45m)
    _ = bring_in(tom, [isla, maya])
    (toms, unas) = (open_trips_form(tom), open_trips_form(una))
    expect toms.texts(css(".landed li small"))
      == List.filled(2, Text("Topper · 9:00 AM to 9:45 AM"))
    expect toms.value("Wind during the trips") == "" and toms.count(css(".line :checked")) == 0
    toms.click("Maya: Unaided")
    toms.type("Wind during the trips", "13")
    toms.click("Save outings")
    toms.click("Isla: Needed help")
    toms.type("Wind during the trips", "")
    toms.click("Save outings")
    expect waiting_names(tom) == ["Isla", "Maya"]

    toms.type("Wind during the trips", "13")
    toms.type("Note for Isla", "Capsized.")
    toms.click("Save outings")
    mayas = unaided(13, 0, "Topper")
    expect logbook(tom, isla)[0].report == Report { ..mayas, outcome: :helped, note: "Capsized." }
    expect logbook(tom, maya)[0].report == mayas and toms.count(css(".landed, dialog")) == 0

    wait(5s)
    unas.type("Wind during the trips", "13")
    for name in ["Isla", "Maya"] { unas.click("{name}: Unaided") }
    unas.click("Save outings")
    expect unas.is_visible(
      "Isla's trip has already been logged or dismissed, so nothing was saved."
    )
    expect (logbook(tom, isla).size, logbook(tom, maya).size) == (3, 2)
  })
}

test "the form asks about a second outing on one day, whether the first is saved or beside it"
    with scenarios, test_tabs {
  play(() => {
    (People { tom, una, .. }, Children { isla, .. }) = two_afloat()
    _ = bring_in(tom, [isla])
    send_out(tom, [isla])
    _ = bring_in(tom, [isla])
    tab = open_trips_form(tom)
    tab.type("Wind during the trips", "12")
    for line in [1, 2] { tab.click(css(".line:nth-of-type({line}) [value=helped]")) }
    expect tab.texts(css(".already-logged p"))
      == ["Isla has another trip from that day in this form."]
    tab.click("Save outings")
    tab.click("This is a different outing")

    log_all(una, isla, [unaided(9)])
    wait(5s)
    for line in [1, 2] {
      tab.click("Save outings")
      expect logbook(tom, isla).size == 3
      tab.click(css(".line:nth-of-type({line}) [type=checkbox]"))
    }

    tab.click("Save outings")
    expect logbook(tom, isla).size == 5
  })
}

test "a form that's opened for another trip starts blank" with scenarios, test_tabs {
  is_reloaded = each(false, true)
  play(() => {
    (People { tom, .. }, Children { isla, maya, .. }) = two_afloat()
    _ = bring_in(tom, [isla, maya])
    tab = tom.open_tab("/")
    tab.click(css(".landed li:nth-child(1) input"))
    tab.click("Log trips")
    tab.type("Wind during the trips", "12")
    tab.click("Isla: Unaided")
    if is_reloaded {
      tab.reload()
    } else {
      for button in ["Cancel", "Clear"] { tab.click(button) }
    }

    tab.click(css(".landed li:nth-child(2) input"))
    tab.click("Log trips")
    expect tab.value("Wind during the trips") == "" and not tab.is_checked("Maya: Unaided")
  })
}

test "a trip waits past midnight, until an instructor confirms that it's dismissed"
    with scenarios, test_tabs {
  play(() => {
    (People { tom, .. }, Children { maya, .. }) = two_afloat()
    _ = bring_in(tom, [maya])
    wait(24h)
    tab = tom.open_tab("/")
    expect tab.texts(css(".landed li small")) == ["Topper · Mar 1, 2027, 9:00 AM to 9:00 AM"]
    tab.click("Tick all trips")
    for (answer, left) in [("Cancel", 1), ("Dismiss without logging", 0)] {
      tab.click("Dismiss trips")
      tab.click(answer)
      expect tab.count(css(".landed li")) == left and logbook(tom, maya).size == 1
    }
  })
}

test "a trip is logged once, whatever the network does" with scenarios, test_tabs {
  play(() => {
    (People { tom, .. }, Children { maya, .. }) = two_afloat()
    _ = bring_in(tom, [maya])
    tab = open_trips_form(tom)
    tab.type("Wind during the trips", "12")
    tab.click("Maya: Unaided")
    tab.set_network(each(:lost_request(1), :lost_reply(1), :repeat(5s)))
    tab.click("Save outings")
    wait(45s)
    expect logbook(tom, maya).size == 2 and not tab.is_visible("Save outings")
  })
}

// ## Trips from different days

fn mixed_days(days: Str) -> Text {
  "These trips were launched on different days: {days}. Log each day's trips in its own wind."
}

test "Monday's light sail isn't logged in Tuesday's wind" with scenarios, test_tabs {
  play(() => {
    (people, _) = three_placed()
    (tom, kit) = (people.tom, enrolled(people.tom, people.bo, "Kit", 20, "Topper"))
    mondays = sail(people, kit, 4)
    wait(24h)
    tuesdays = sail(people, kit, 18)
    refusal = mixed_days("Monday, March 1, 2027 and Tuesday, March 2, 2027")
    expect tom.send(Server.landed.log(18, [went(mondays), went(tuesdays)])) fails e
      and e.message == refusal
    tab = open_trips_form(tom)
    expect tab.is_visible(refusal) and not tab.is_visible("Wind during the trips")
    expect logbook(tom, kit).is_empty() and waiting_names(tom) == ["Kit", "Kit"]

    tab.click("Clear")
    for wind in ["4", "18"] {
      for target in [css(".landed li:first-child input"), "Log trips"] { tab.click(target) }
      tab.type("Wind during the trips", wind)
      for target in ["Kit: Unaided", "Save outings"] { tab.click(target) }
    }

    verdict = sailor(tom, kit).verdict
    expect verdict?.placing == :with_instructor and verdict?.outings_missing == 1
    enter_wind(tom, 4)
    expect placing_of(tom, kit) == :alone
  })
}

test "a refusal names each of the days once, in order" with scenarios, test_tabs {
  play(() => {
    (people, Children { isla, maya, .. }) = three_placed()
    _ = sail(people, isla)
    for pause in [0h, 24h, 24h] {
      wait(pause)
      _ = sail(people, maya)
    }

    tab = open_trips_form(people.tom)
    expect tab.texts(css(".tick-bar strong")) == ["4 ticked:"]
    expect tab.is_visible(
      mixed_days("Monday, March 1, 2027 and Tuesday, March 2, 2027 and Wednesday, March 3, 2027")
    )
  })
}

// The scene starts at 11:00 on Monday in Helsinki, which is two hours ahead of UTC.
test "a day is the school's, and not the one in UTC" with scenarios {
  play(() => {
    (people, Children { isla, maya, .. }) = three_placed()
    People { tom, .. } = people
    wait(14h)
    at_one = sail(people, isla)
    wait(10h)
    tom.send(Server.landed.log(12, [went(at_one), went(sail(people, maya))]))

    wait(12h + 50m)
    kit = enrolled(tom, people.bo, "Kit", 20, "Topper")
    late = sail(people, kit)
    wait(20m)
    early = sail(people, maya)
    for keys in [[late, early], [early, late]] {
      expect tom.send(Server.landed.log(12, keys.map(key => went(key)))) fails e
        and e.message == mixed_days("Tuesday, March 2, 2027 and Wednesday, March 3, 2027")
    }

    send_back(tom, [late, early])
    tom.send(Server.landed.dismiss(bring_in(tom, [kit, maya])))
    expect waiting_names(tom).is_empty() and logbook(tom, maya).size == 2
  })
}
