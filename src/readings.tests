import tasks
import server/scenarios { kill, start, wait }
import ../share/placing { Placing }
import ./children
import ./main { play }
import ./helpers/families { take_off_roll }
import ./helpers/logbooks { log_all, unaided }
import ./helpers/sailing { enter_wind, placing_of, readings_seen_by }
import ./helpers/schools { People, choose_zone, isla_enrolled }

test "a child is placed by the latest wind, which lasts through a restart" with scenarios {
  play(() => {
    (People { tom, ann, .. }, isla) = isla_enrolled(limit: 15)
    log_all(tom, isla, [unaided(10, 7), unaided(12, 1)])
    expect placing_of(ann, isla) is none
    for (wind, placing) in [
      (16, Placing.ashore),
      (10, Placing.alone),
      (11, Placing.with_instructor),
    ] {
      enter_wind(tom, wind)
      expect placing_of(ann, isla) == placing and placing_of(tom, isla) == placing
    }

    kill()
    start([])
    expect placing_of(ann, isla) == :with_instructor
  })
}

test "the wind stops counting at the school's midnight" with scenarios {
  play(() => {
    (People { admin, tom, ann, .. }, isla) = isla_enrolled()
    choose_zone(admin, "Pacific/Auckland")  // It's just after 22:00 there.
    enter_wind(tom, 8)
    wait(110m)
    expect placing_of(ann, isla) == :with_instructor
    wait(10m)
    expect placing_of(ann, isla) is none and readings_seen_by(ann).is_empty()
  })
}

type Hours = Int where 0 <= it <= 30

// Neither of these zones has summer time.
table Zone | id: Str            | hours_ahead: Int {
  tokyo    | "Asia/Tokyo"       | 9
  honolulu | "Pacific/Honolulu" | -10
}

// No claim covers the school's date, or the order of the earlier readings.
test "a day has all of its readings, latest first" (
  entries: List<(Hours, Knots)>,
  since_last: Hours,
  zone: Zone?,
) {
  var db = State { time_zone: zone.map(chosen => Text(chosen.id)) }
  var hour = 24, entered = List<(Int, Knots)>()
  for number, (gap, wind) in entries {
    hour += gap
    db.readings.put(number.zero_pad(9), Reading {
      wind,
      at: Moment.epoch() + 1h * hour,
      entered_by: "tom",
    })

    entered.push((hour, wind))
  }

  (now, ahead) = (hour + since_last, zone?.hours_ahead else 0)
  expected = entered.filter(((at, _)) => (at + ahead) / 24 == (now + ahead) / 24).reversed()
  expect today(db, Moment.epoch() + 1h * now).readings.map(reading => reading.wind)
    == expected.map(((_, wind)) => wind)
}

// In these, clocks change by an hour or half of one, and in Santiago and Havana around midnight.
test "a day ends at the first moment of the next, on every day of a year" {
  zone = each(
    "Europe/Helsinki",
    "America/Santiago",
    "America/Havana",
    "Australia/Lord_Howe",
    "Asia/Kathmandu",
  )
  db = State { time_zone: Text(zone) }
  for number in 0..365 {
    day = today(db, Moment.epoch() + 24h * (57 * 365 + number))
    expect db.date_at(day.ends_at - 1ms) == day.date and db.date_at(day.ends_at) > day.date
    expect day.ends_at.ms() % 60_000 == 0
  }
}

test "a child who isn't enrolled isn't placed" with scenarios {
  play(() => {
    (People { tom, ann, .. }, isla) = isla_enrolled()
    finn = ann.send(Server.children.register("Finn", 20))
    take_off_roll(tom, isla)
    enter_wind(tom, 8)
    expect placing_of(ann, isla) is none and placing_of(ann, finn) is none
  })
}

test "a parent can't enter the wind" with scenarios {
  play(() => {
    (People { ann, .. }, _) = isla_enrolled()
    expect enter_wind(ann, 5) fails e and e.kind is :forbidden
  })
}

test "of two instructors who enter the wind at once, the second is told" with scenarios {
  first = each(0, 1)
  play(() => {
    (People { admin, tom, ann, .. }, _) = isla_enrolled()
    (staff, nothing_yet) = ([admin, tom], Seen<ShownReading?>.of(none))
    replies = simulate(only: [], () => tasks.map_index(2, i => {
      staff[(first + i) % 2].post_call(Server.readings.enter(nothing_yet, 10 + i))
    }))

    expect replies.count(reply => reply.contains("wind has just changed")) == 1
    expect readings_seen_by(ann).size == 1
  })
}
