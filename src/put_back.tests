import tasks
import test_tabs { BrowserTab, css }
import server/backend { fake_user }
import server/scenarios { TestClient, becomes_true, kill, move_clock, start, wait }
import ../share/shown_trip { Afloat }
import ./landed
import ./main { play }
import ./people
import ./sailors { Sailor }
import ./water
import ./helpers/families { change_limit, enrolled, sailor }
import ./helpers/logbooks { logbook }
import ./helpers/sailing {
  bring_in, enter_wind, hand_to, landings_of, send_back, send_out, trips_of, waiting_names, went,
  who_is_out,
}
import ./helpers/schools { Children, People, three_placed, two_afloat, with_five_out }
import ./helpers/screens { afloat_on, alerts_on, open_trips_form, reasons_on, whereabouts_on }

fn put_back_once(before: Sailor) -> Sailor {
  Sailor { ..before, afloat: before.afloat.map(trip => Afloat { ..trip, times_put_back: 1 }) }
}

// Why this call is refused. It has to change nothing that staff are sent.
fn refusal_of(instructor: TestClient, shown: List<ShownLanding>) -> Text {
  (board, waiting) = (Server.sailors.overview(), Server.landed.waiting())
  before = (instructor.send(board), instructor.send(waiting))
  instructor.send(Server.put_back.still_afloat(shown)) catch e {
    expect (instructor.send(board), instructor.send(waiting)) == before
    return e.message.strip_prefix("Nobody was put back. ") else panic("another failure")
  }

  panic("it wasn't refused")
}

test "a child is put back on the very trip that was landed, which is logged once" with scenarios {
  play(() => {
    (People { tom, ann, bo, una_id, .. }, Children { isla, maya, .. }) = three_placed()
    send_out(tom, [isla, maya], una_id)
    afloat = sailor(bo, maya)
    wait(30m)
    [islas, mayas] = bring_in(tom, [isla, maya]) else panic("both were afloat")
    anns = ann.send(Server.sailors.overview())
    expect ann.send(Server.put_back.still_afloat(landings_of(tom, [islas]))) fails e
      and e.kind is :forbidden
    expect send_back(tom, []) fails e and e.kind is :invalid

    send_back(tom, [mayas])
    kill()
    start([])
    expect sailor(bo, maya) == put_back_once(afloat) and ann.send(Server.sailors.overview()) == anns
    expect who_is_out(tom) == ["Maya una"] and waiting_names(tom) == ["Isla"]
    for call in [Server.landed.log(12, [went(mayas)]), Server.landed.dismiss([mayas])] {
      expect tom.send(call) fails e and e.message == "Maya is still afloat, so nothing was saved."
    }

    wait(15m)
    expect bring_in(tom, [maya]) == [mayas] and waiting_names(tom) == ["Isla", "Maya"]
    trip = tom.send(Server.landed.waiting())[1]
    expect "{trip.launched_at}".contains("T09:00") and "{trip.landed_at}".contains("T09:45")
    tom.send(Server.landed.log(12, [went(mayas)]))
    expect logbook(tom, maya).size == 2 and waiting_names(tom) == ["Isla"]
  })
}

test "a stronger wind or a lower limit gives an alert, and doesn't stop it" with scenarios {
  play(() => {
    (People { tom, ann, .. }, Children { isla, .. }) = two_afloat()
    trips = bring_in(tom, [isla])
    enter_wind(tom, 16)
    send_back(tom, trips)
    expect sailor(ann, isla).afloat?.alert == :needs_instructor
    _ = bring_in(tom, [isla])
    change_limit(ann, isla, 15)
    send_back(tom, trips)
    expect sailor(ann, isla).afloat?.alert == :over_limit and sailor(ann, isla).landed_at is none
  })
}

test "only the latest trip is put back, and the landing before it shows again" with scenarios {
  play(() => {
    (People { tom, ann, .. }, Children { isla, .. }) = two_afloat()
    superseded = "Isla has launched again since that trip."
    wait(30m)
    first = bring_in(tom, [isla])
    wait(30m)
    send_out(tom, [isla])
    afloat = sailor(ann, isla)
    expect afloat.landed_at is some(at) and "{at}".contains("T09:30")
    expect refusal_of(tom, landings_of(tom, first)) == superseded
    wait(30m)
    second = bring_in(tom, [isla])
    for keys in [first, first + second, second + first] {
      expect refusal_of(tom, landings_of(tom, keys)) == superseded
    }

    send_back(tom, second)
    expect sailor(ann, isla) == put_back_once(afloat)
    expect refusal_of(tom, landings_of(tom, first)) == superseded
    wait(15m)
    tom.send(Server.landed.dismiss(bring_in(tom, [isla])))
    expect refusal_of(tom, landings_of(tom, first)) == superseded
    tom.send(Server.landed.log(12, [went(first[0])]))
  })
}

test "a screen that's behind puts nobody back, and is told who and why" with scenarios {
  play(() => {
    (People { tom, una, .. }, Children { isla, maya, .. }) = two_afloat()
    trips = bring_in(tom, [isla, maya])
    shown = landings_of(tom, trips)
    una.send(Server.landed.log(12, [went(trips[1])]))
    logged = "Maya has already had that trip logged or dismissed."
    expect refusal_of(tom, shown) == logged and who_is_out(tom).is_empty()

    send_back(una, trips[..1])
    expect refusal_of(tom, shown) == "Isla is already back afloat. {logged}"
    wait(5m)
    _ = bring_in(una, [isla])
    expect refusal_of(tom, shown[..1])
      == "Isla has been put back and landed again since your screen showed that trip."
    send_back(tom, trips[..1])
  })
}

// The store's time stands still for a while after the clock is put back a little.
test "landings at the same time by the clock are told apart" with scenarios {
  play(() => {
    (People { tom, .. }, Children { isla, .. }) = two_afloat()
    move_clock(-50s)
    first = landings_of(tom, bring_in(tom, [isla]))
    send_out(tom, [isla])
    keys = bring_in(tom, [isla])
    second = landings_of(tom, keys)
    send_back(tom, keys)
    _ = bring_in(tom, [isla])
    expect Set.of(tom.send(Server.landed.waiting()).map(trip => trip.landed_at)).size == 1
    expect refusal_of(tom, second).starts_with("Isla has been put back and landed again")
    tom.send(Server.landed.dismiss(keys))
    expect refusal_of(tom, first) == "Isla has launched again since that trip."
  })
}

test "nobody is put back with an escort who would have more than six" with scenarios {
  play(() => {
    (people, Children { isla, .. }) = three_placed()
    (People { tom, tom_id, una_id, .. }, kits) = (people, with_five_out(people))
    send_out(tom, [isla])
    trips = bring_in(tom, [isla, kits[0], kits[1]])
    send_out(tom, kits[5..], una_id)
    full = "was with una, who would have 7 afloat, and an escort has at most 6."
    expect refusal_of(tom, landings_of(tom, trips)) == "Kit 1 {full} Kit 2 {full}"
    hand_to(tom, [kits[6]], tom_id)
    send_back(tom, trips)
    expect tom.send(Server.trips.escorts()).map(it => it.afloat) == [0, 1, 6]
  })
}

test "nobody is put back with an escort who has left, and namesakes are told apart" with scenarios {
  is_disabled = each(false, true)
  play(() => {
    (People { admin, tom, ann, tom_id, una_id, .. }, Children { maya, .. }) = two_afloat()
    double = enrolled(tom, ann, "Maya", 20, "Topper")
    send_out(tom, [double], tom_id)
    trips = bring_in(tom, [double, maya])
    admin.send(
      if is_disabled {
        Server.people.set_disabled(una_id, true)
      } else {
        Server.people.set_role(una_id, :parent)
      }
    )
    expect refusal_of(tom, landings_of(tom, trips))
      == "Maya (child of bo@example.com) was with una, who is no longer an instructor or an admin who can sign in."
  })
}

test "of putting a child back and a rival change at once, just one is saved" with scenarios {
  rival = each(0..4)
  play(() => {
    (people, Children { maya, .. }) = three_placed()
    (People { tom, una, una_id, tom_id, .. }, kits) = (people, with_five_out(people))
    send_out(tom, [maya], una_id)
    keys = bring_in(tom, [maya])
    putting_back = Server.put_back.still_afloat(landings_of(tom, keys))
    rivals = [
      copy putting_back,
      Server.landed.log(12, [went(keys[0])]),
      Server.trips.launch([maya], tom_id),
      Server.trips.launch([kits[5]], una_id),
    ]

    replies = simulate(only: [], () => tasks.map_index(2, i => {
      if i == 0 { tom.post_call(putting_back) } else { una.post_call(rivals[rival]) }
    }))

    expect replies.count(reply => reply.status() == 200) == 1
    expect who_is_out(tom).has("Maya una") == (replies[0].status() == 200 or rival == 0)
  })
}

test "a trip that an earlier release landed can be put back" {
  var db = State {}
  parent = state.Parent { id: "ann", email: "", limit: 20, limit_set_at: Moment.epoch() }
  db.add_child("isla", state.Child { name: "Isla", first_parent: parent })
  for hour in 1..=2 {
    trip = state.Trip { id: "{hour}", boat: "Topper", launched_at: Moment.epoch(), escort: none }
    at = Moment.epoch() + 1h * hour
    db.trips_to_log.put(("isla", trip.id), Private("isla", Landed { trip, at }))
    db.landings.put("isla", Private("isla", at))
  }

  file = access.child(db, fake_user("ann"), "isla")
  shown = ["1", "2"].map(trip_id => ShownLanding {
    trip: TripKey { child_id: "isla", trip_id },
    landing_id: from_earlier_release,
  })

  expect shown.map(seen => why_not(db, file, seen))
    == [some("has launched again since that trip"), none]
  take_back_landing(edit db, file, "2")
  expect access.trip(db, file)?.id == "2" and access.last_landing(db, file) == Moment.epoch() + 1h
}

type Step = launch_or_land | put_back(trip: u8) | dismiss(trip: u8)

// The plain model remembers every trip. A step goes by what was last seen of its trip, even if that
// has stopped waiting.
data Sailed { shown: ShownLanding, landed_at: Moment?, is_waiting: Bool }

test "any run of launches, landings and corrections matches a plain model" (steps: [Step; 16])
    with scenarios {
  set_time_limit(2m)
  play(() => {
    (People { tom, ann, .. }, Children { isla, .. }) = three_placed()
    var history = List<Sailed>()
    for step in steps {
      is_afloat = history.any(it => it.landed_at is none)
      match step {
        :launch_or_land if not is_afloat => {
          send_out(tom, [isla])
          shown = ShownLanding { trip: trips_of(tom, [isla])[0], landing_id: "" }
          history.push(Sailed { shown, landed_at: none, is_waiting: false })
        }
        :launch_or_land => {
          wait(1m)
          shown = landings_of(tom, bring_in(tom, [isla]))[0]
          landed_at = sailor(ann, isla).landed_at else panic("she has just landed")
          history[history.size - 1] = Sailed { shown, landed_at, is_waiting: true }
        }
        :put_back(number) if not history.is_empty() => {
          at = number % history.size
          if history[at].is_waiting and at == history.size - 1 {
            tom.send(Server.put_back.still_afloat([history[at].shown]))
            history[at] = Sailed { ..history[at], landed_at: none, is_waiting: false }
          } else {
            expect refusal_of(tom, [history[at].shown]).starts_with("Isla ")
          }
        }
        :dismiss(number) if not history.is_empty() => {
          edit sailed = history[number % history.size]
          if sailed.is_waiting { tom.send(Server.landed.dismiss([sailed.shown.trip])) }
          sailed.is_waiting = false
        }
        else => {}
      }

      sent = sailor(ann, isla)
      expect sent.afloat?.trip_id
        == history.first_where(it => it.landed_at is none)?.shown.trip.trip_id
      expect sent.landed_at == history.filter_map(it => it.landed_at).last()
      expect tom.send(Server.landed.waiting()).map(it => it.key)
        == history.filter(it => it.is_waiting).map(it => it.shown.trip)
    }
  })
}

// ## Through the page

fn press_still_afloat(tab: BrowserTab, name: Str) {
  tab.click(css(".landed li label", showing: name))
  tab.click("Still afloat")
}

test "the board and the parent see a child afloat again, and no landing" with scenarios, test_tabs {
  set_time_limit(2m)
  play(() => {
    (People { tom, bo, una_id, .. }, Children { isla, maya, .. }) = three_placed()
    send_out(tom, [isla, maya], una_id)
    wait(30m)
    (toms, bos) = (tom.open_tab("/"), bo.open_tab("/"))
    for button in ["Tick all: With una", "Land"] { toms.click(button) }
    expect whereabouts_on(bos) == ["Landed at 9:30 AM"]

    press_still_afloat(toms, "Maya")
    expect toms.is_visible("Put Maya back afloat.") and alerts_on(toms).is_empty()
    expect afloat_on(toms) == ["1 afloat", "With una · 1", "Maya"]
    expect toms.texts(css(".afloat small")) == ["Topper · since 9:00 AM"]
    expect toms.texts(css(".landed li strong")) == ["Isla"]
    expect whereabouts_on(bos) == ["Afloat since 9:00 AM, with una"]

    wait(15m)
    for button in ["Afloat: Maya", "Land"] { toms.click(button) }
    expect toms.texts(css(".landed li small"))
      == ["Topper · 9:00 AM to 9:30 AM", "Topper · 9:00 AM to 9:45 AM"]
  })
}

test "a child is put back on closed water, and is called in" with scenarios, test_tabs {
  play(() => {
    (People { tom, ann, .. }, Children { isla, .. }) = three_placed()
    send_out(tom, [isla])
    tom.send(Server.water.close("Thunder"))
    _ = bring_in(tom, [isla])
    expect send_out(tom, [isla]) fails e and e.message.contains("the water is closed")
    tabs = [tom.open_tab("/"), ann.open_tab("/")]
    press_still_afloat(tabs[0], "Isla")
    for tab in tabs {
      expect alerts_on(tab) == ["Bring in: Isla"] and reasons_on(tab) == ["The water is closed."]
      expect tab.screen().contains("Thunder")
    }
  })
}

test "a child is put back after midnight, with no wind, and is called in"
    with scenarios, test_tabs {
  play(() => {
    (People { tom, ann, .. }, Children { isla, .. }) = three_placed()
    send_out(tom, [isla])
    tom.send(Server.landed.dismiss(bring_in(tom, [isla])))
    wait(12h)  // It's 23:00 in Helsinki. The tabs show UTC.
    send_out(tom, [isla])
    wait(50m)
    _ = bring_in(tom, [isla])
    wait(15m)
    tab = tom.open_tab("/")
    press_still_afloat(tab, "Isla")
    expect alerts_on(tab) == ["Bring in: Isla"] and reasons_on(tab) == ["Launched before today."]
    expect whereabouts_on(ann.open_tab("/")) == ["Afloat since Mar 1, 2027, 9:00 PM, alone"]
  })
}

test "an old screen is refused until it has shown the latest landing" with scenarios, test_tabs {
  play(() => {
    (People { tom, una, .. }, Children { isla, .. }) = two_afloat()
    trips = bring_in(tom, [isla])
    tab = tom.open_tab("/")
    tab.set_network(:offline)
    send_back(una, trips)
    wait(5m)
    _ = bring_in(una, [isla])
    press_still_afloat(tab, "Isla")
    tab.set_network(:ok)
    expect becomes_true(
      30s,
      () => tab.is_visible(
        "Nobody was put back. Isla has been put back and landed again since your screen showed that trip."
      ),
    )
    expect becomes_true(30s, () => tab.is_visible("Topper · 9:00 AM to 9:05 AM"))
    expect who_is_out(tom) == ["Maya una"]
    press_still_afloat(tab, "Isla")
    expect who_is_out(tom) == ["Isla alone", "Maya una"]
  })
}

test "a form that's open for a trip drops a landing that's taken back" with scenarios, test_tabs {
  play(() => {
    (People { tom, una, .. }, Children { maya, .. }) = two_afloat()
    trips = bring_in(tom, [maya])
    tab = open_trips_form(tom)
    tab.type("Wind during the trips", "12")
    tab.click("Maya: Unaided")
    send_back(una, trips)
    wait(5m)
    expect tab.texts(css("legend small")) == ["Topper · 9:00 AM"]
    expect tab.is_visible("This trip has just been logged, dismissed or put back afloat.")
    tab.click("Save outings")
    expect tab.is_visible("Maya is still afloat, so nothing was saved.")
    _ = bring_in(una, [maya])
    wait(3s)
    expect tab.texts(css("legend small")) == ["Topper · 9:00 AM to 9:05 AM"]
  })
}

test "a call that arrives twice doesn't undo what was done in between" with scenarios, test_tabs {
  play(() => {
    (People { tom, una, .. }, Children { isla, .. }) = two_afloat()
    (tab, trips) = (tom.open_tab("/"), trips_of(tom, [isla]))
    tab.click("Afloat: Isla")
    tab.set_network(:repeat(20s))
    tab.click("Land")
    send_back(una, trips)
    wait(45s)
    expect who_is_out(tom) == ["Isla alone", "Maya una"]

    _ = bring_in(una, [isla])
    wait(3s)
    tab.set_network(:repeat(20s))
    press_still_afloat(tab, "Isla")
    _ = bring_in(una, [isla])
    wait(45s)
    expect who_is_out(tom) == ["Maya una"] and not tab.screen().contains("Nobody was put back")
  })
}
