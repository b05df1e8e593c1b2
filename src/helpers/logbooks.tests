// Reports of outings, and calls that log and read them.
import time
import server/scenarios { TestClient }
import ../../share/report { LogEntry, Report }
import ../outings
import ../sailors

// Scenes start on 1 March 2027.
pub fn days_ago(days: Int) -> time.Date {
  time.Date { year: 2027, month: 3, day: 1 }.plus_days(-days) else panic("that's a real date")
}

pub fn unaided(wind: Int, age: Int = 0, boat: Str = "Optimist") -> Report {
  Report { day: days_ago(age), boat, wind, outcome: :unaided }
}

pub fn helped(wind: Int, age: Int = 0) -> Report {
  Report { ..unaided(wind, age), outcome: :helped }
}

pub fn logbook(viewer: TestClient, child_id: Str) -> List<LogEntry> {
  viewer.send(Server.sailors.profile(child_id)).logbook
}

pub fn log_all(instructor: TestClient, child_id: Str, reports: [Report]) {
  for report in reports {
    known = logbook(instructor, child_id).filter(entry => entry.report.day == report.day)
    trips = instructor.send(Server.outings.unlogged_trips(child_id)).map(trip => trip.id)
    instructor.send(Server.outings.log(child_id, known.map(entry => entry.id), report, trips))
  }
}
