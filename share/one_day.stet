// Trips that are logged together share one wind, so they have to be from one day.
import calls
import time
import zone

// `days` has the school's date at each trip's launch.
pub fn check_trips(days: [time.Date]) {
  claim succeeds == every one in days {
    every other in days { one == other }
  }

  if days.any(day => day != days[0]) {
    fail calls.invalid(
      "These trips were launched on different days: {named(days)}. Log each day's trips in its own wind."
    )
  }
}

fn named(days: [time.Date]) -> Text {
  names = days.sorted().map(day => zone.format("%A, %B %-d, %Y", day.start_of_day()))
  Set.of(names).into_list().join(" and ")
}
