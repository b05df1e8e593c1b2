import calls { Seen }
import tasks
import server/scenarios { TestClient, wait }
import ./alerts { two_afloat }
import ./main { play }
import ./outings { days_ago, logbook, unaided }
import ./people { id_of }
import ./readings { enter_wind, placing_of }
import ./roll { listing_seen_by, take_off_roll }
import ./sailors { sailor }
import ./trips { Slipway, bring_in, send_out, trips_of }
import ./children

fn went(trip: TripKey, outcome: Outcome = :unaided, known_that_day: List<Text> = []) -> TripReport {
  TripReport { trip, known_that_day, outcome }
}

fn waiting_names(instructor: TestClient) -> List<Text> {
  instructor.send(Server.landed.waiting()).map(trip => trip.name)
}

test "each trip becomes one outing, with its launch's date and boat" with scenarios {
  play(() => {
    Slipway { tom, una, ann, isla, maya, .. } = two_afloat()
    trips = trips_of(tom, [isla, maya])
    reports: List<TripReport> = [
      TripReport { ..went(trips[0], :helped), note: "Capsized." },
      went(trips[1]),
    ]

    // They're afloat.
    expect tom.send(Server.landed.log(13, reports)) fails e and e.kind is :not_found
    _ = bring_in(tom, [isla, maya])
    expect ann.send(Server.landed.log(13, reports[..1])) fails e and e.kind is :forbidden
    tom.send(Server.landed.log(13, reports))
    expect logbook(tom, isla)[0].report
      == Report { ..unaided(13, 0, "Topper"), outcome: :helped, note: "Capsized." }
    expect logbook(tom, maya)[0].report == unaided(13, 0, "Topper")
    expect logbook(tom, maya)[0].logged_by == "tom" and waiting_names(tom).is_empty()
    expect placing_of(tom, maya) == :alone and sailor(tom, maya).cleared_up_to == 13
    expect sailor(ann, isla).landed_at is not none

    confirmed = trips.map(trip => went(trip, :unaided, [logbook(una, trip.child_id)[0].id]))
    expect una.send(Server.landed.log(13, confirmed)) fails e
      and e.message == "Isla's trip has already been logged or dismissed, so nothing was saved."
    tom.send(Server.outings.delete(isla, Seen.of(logbook(tom, isla)[0])))
    expect una.send(Server.landed.log(13, confirmed[..1])) fails e and e.kind is :not_found
    expect (logbook(tom, isla).size, logbook(tom, maya).size) == (2, 2)
  })
}

test "trips are logged all or none, and a second on one day needs confirming" with scenarios {
  play(() => {
    Slipway { tom, isla, maya, .. } = two_afloat()
    [first, mayas] = bring_in(tom, [isla, maya]) else panic("both were afloat")
    send_out(tom, [isla])
    second = bring_in(tom, [isla])[0]
    expect tom.send(Server.landed.log(13, [went(mayas), went(first), went(second)])) fails e
      and e.message == "Isla already has an outing on that day. Check that this is a different one."
    twice: List<TripReport> = [went(first), went(first, :unaided, [first.trip_id])]
    expect tom.send(Server.landed.log(13, twice)) fails e and e.kind is :not_found
    expect waiting_names(tom) == ["Isla", "Maya", "Isla"] and logbook(tom, maya).size == 1

    tom.send(Server.landed.log(13, [went(first), went(second, :unaided, [first.trip_id])]))
    expect waiting_names(tom) == ["Maya"] and logbook(tom, isla).size == 4
  })
}

test "a dismissed trip adds no outing, and frees the child to leave the roll" with scenarios {
  play(() => {
    Slipway { tom, bo, isla, maya, .. } = two_afloat()
    [islas, mayas] = bring_in(tom, [isla, maya]) else panic("both were afloat")
    tom.send(Server.landed.log(13, [went(islas)]))
    expect bo.send(Server.landed.dismiss([mayas])) fails e and e.kind is :forbidden
    expect tom.send(Server.landed.dismiss([mayas, islas])) fails e and e.kind is :not_found
    expect waiting_names(tom) == ["Maya"]

    tom.send(Server.landed.dismiss([mayas]))
    expect tom.send(Server.landed.log(13, [went(mayas)])) fails e and e.kind is :not_found
    expect logbook(tom, maya).size == 1 and sailor(bo, maya).landed_at is not none
    take_off_roll(tom, maya)
    bo.send(Server.children.delete(maya, Seen.of("Maya")))
  })
}

test "a trip that's landed the next day is dated by its launch, in the school's zone"
    with scenarios {
  play(() => {
    Slipway { tom, isla, maya, .. } = two_afloat()
    wait(13h + 30m)  // It's past midnight in Helsinki, but not in UTC.
    _ = bring_in(tom, [maya])
    enter_wind(tom, 12)
    send_out(tom, [maya], id_of(tom, "tom"))
    tom.send(Server.landed.log(12, bring_in(tom, [isla, maya]).map(trip => went(trip))))
    expect logbook(tom, isla)[0].report.day == days_ago(0)
    expect logbook(tom, maya)[0].report.day == days_ago(-1)
  })
}

test "of two instructors who log or dismiss one trip at once, one is refused" with scenarios {
  is_dismissing = each(false, true)
  play(() => {
    Slipway { tom, una, maya, .. } = two_afloat()
    trip = bring_in(tom, [maya])[0]
    logging = Server.landed.log(13, [went(trip, :unaided, [trip.trip_id])])
    replies = simulate(only: [], () => tasks.map_index(2, i => match (i, is_dismissing) {
      (0, _) => tom.post_call(logging)
      (_, false) => una.post_call(logging)
      (_, true) => una.post_call(Server.landed.dismiss([trip]))
    }))

    expect replies.count(reply => reply.contains("already been logged or dismissed")) == 1
    is_logged = not is_dismissing or replies[0].status() == 200
    expect logbook(tom, maya).size == if is_logged { 2 } else { 1 }
  })
}
