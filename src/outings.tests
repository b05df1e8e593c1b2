import tasks
import time
import server/scenarios { TestClient }
import ./main { play }
import ./roll { Cast, open_school }
import ./sailors { LogEntry }
import ./school { choose_zone }

// Scenes start on 1 March 2027.
pub fn days_ago(days: Int) -> time.Date {
  time.Date { year: 2027, month: 3, day: 1 }.plus_days(-days) else panic("that's a real date")
}

pub fn unaided(wind: Int, age: Int = 0, boat: Str = "Optimist") -> Report {
  Report { day: days_ago(age), boat, wind, is_unaided: true }
}

pub fn helped(wind: Int, age: Int = 0) -> Report {
  Report { ..unaided(wind, age), is_unaided: false }
}

pub fn logbook(viewer: TestClient, child_id: Str) -> List<LogEntry> {
  viewer.send(Server.sailors.profile(child_id)).logbook
}

pub fn log_all(instructor: TestClient, child_id: Str, reports: [Report]) {
  for report in reports {
    known = logbook(instructor, child_id).count(entry => entry.report.day == report.day)
    instructor.send(Server.outings.log(child_id, known, report))
  }
}

test "a parent reads the reports, latest first, but can't write one" with scenarios {
  play(() => {
    Cast { tom, ann, isla, .. } = open_school()
    log_all(tom, isla, [unaided(8, 1), helped(14, 7), unaided(9, 1)])
    expect ann.send(Server.outings.log(isla, 0, unaided(30))) fails e and e.kind is :forbidden
    expect logbook(ann, isla).map(entry => entry.report)
      == [unaided(9, 1), unaided(8, 1), helped(14, 7)]
    expect logbook(ann, isla).all(entry => entry.logged_by == "tom")
  })
}

test "of two instructors who log the same outing at once, one is refused" with scenarios {
  play(() => {
    Cast { admin, tom, ann, isla } = open_school()
    (staff, logging) = ([admin, tom], Server.outings.log(isla, 0, unaided(12)))
    replies = simulate(only: [], () => tasks.map_index(2, i => staff[i].post_call(logging)))
    expect replies.count(reply => reply.contains("Isla already has an outing on that day.")) == 1
    expect logbook(ann, isla).size == 1
  })
}

test "an outing can't be in an unknown boat, or after today in the school's zone" with scenarios {
  play(() => {
    Cast { admin, tom, isla, .. } = open_school()
    expect log_all(tom, isla, [unaided(9, boat: "Yacht")]) fails e
      and e.message == "The school has no boat type called Yacht."
    expect log_all(tom, isla, [unaided(9, -1)]) fails e
      and e.message == "An outing can't be dated in the future."

    // At 09:00 UTC it's still the day before in Hawaii.
    choose_zone(admin, "Pacific/Honolulu")
    expect log_all(tom, isla, [unaided(9, 0)]) fails e and e.kind is :invalid
    log_all(tom, isla, [unaided(9, 1)])
  })
}
