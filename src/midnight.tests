// What a screen shows once the school's day is over, above all if it's cut off.
import test_tabs { BrowserTab, css }
import server/scenarios { becomes_true, checkpoint, kill, main_host, move_clock, wait }
import ./main { play }
import ./helpers/families { enrolled }
import ./helpers/logbooks { log_all, unaided }
import ./helpers/sailing { bring_in, enter_wind, send_out }
import ./helpers/schools { Children, People, choose_zone, empty_school, isla_enrolled, two_afloat }
import ./helpers/screens { alerts_on, lists, stale_notice, type_wind, whereabouts_on }

// Ann's daughter sails alone in 12 knots. No other figure on her screens is 12.
fn sailing_alone(people: People) -> Text {
  isla = enrolled(people.tom, people.ann, "Isla", 20, "Topper")
  log_all(people.tom, isla, [unaided(18, 3, "Topper"), unaided(18, 2, "Topper")])
  enter_wind(people.tom, 12)
  isla
}

fn shows_clearance(tab: BrowserTab) -> Bool {
  tab.screen().contains("12 knots") and tab.has_text(css(".placed-alone"), "Isla")
}

// The chart's "Today" marker is a wind too.
fn shows_no_wind_or_placing(tab: BrowserTab) -> Bool {
  not tab.screen().contains("12 knots") and tab.count(css(".placing-label, .knot.today")) == 0
}

test "a board that's left open is cleared at midnight" with scenarios, test_tabs {
  play(() => {
    (People { tom, .. }, _) = isla_enrolled()
    enter_wind(tom, 12)
    wait(14h + 59m)
    tab = tom.open_tab("/")
    expect lists(tab) == ["", "Isla", ""]
    wait(70s)
    expect lists(tab) == ["", "", ""] and tab.is_visible("Today's wind hasn't been entered yet")
  })
}

test "screens that are cut off keep their placings until the school's midnight, and no longer"
    with scenarios, test_tabs {
  play(() => {
    people = empty_school()
    choose_zone(people.admin, "Europe/Helsinki")  // It's just after 11:00 there.
    isla = sailing_alone(people)
    wait(12h + 58m)
    (board, home) = (people.tom.open_tab("/"), people.ann.open_tab("/"))
    tabs = [copy board, copy home, people.ann.open_tab("/children/{isla}")]
    expect tabs.all(tab => shows_clearance(tab))

    for tab in tabs { tab.set_network(:offline) }
    wait(1m)
    expect tabs.all(tab => shows_clearance(tab) and tab.is_visible(stale_notice))
    wait(2m)
    expect tabs.all(tab => shows_no_wind_or_placing(tab) and tab.is_visible(stale_notice))

    for tab in tabs { tab.set_network(:ok) }
    expect becomes_true(30s, () => tabs.all(tab => not tab.is_visible(stale_notice)))
    for tab in [board, home] {
      expect tab.is_visible("Today's wind hasn't been entered yet")
    }

    expect tabs[2].is_visible("Isla will be placed as soon as an instructor enters today's wind.")
  })
}

type Cut = offline | server_down | server_frozen | hidden_tab

// Until the server's clock is this far from the first midnight in UTC.
fn wait_until(from_midnight: Duration) {
  day_ms = 24h.ms()
  wait(Duration.from_ms(day_ms - checkpoint().at % day_ms) + from_midnight)
}

// A scene can't make a tab's clock slower than the server's.
test "every screen drops the wind at midnight, however it's cut off, and even if its clock is fast"
    with scenarios, test_tabs {
  set_time_limit(3m)
  (cut, device_is_fast_by) = (each(Cut.all), each(0h, 3h))
  play(() => {
    people = empty_school()
    (People { tom, ann, .. }, isla) = (people, sailing_alone(people))
    wait_until(device_is_fast_by - 90s)
    tabs = [
      tom.open_tab("/"),
      tom.open_tab("/children/{isla}"),
      ann.open_tab("/family"),
      ann.open_tab("/children/{isla}", browser: "phone"),
    ]
    tabs[3].click("Change limit")
    move_clock(-device_is_fast_by)
    wait(70s)

    match cut {
      :offline => for tab in tabs { tab.set_network(:offline) }
      :server_down => kill()
      :server_frozen => main_host().pause(2m)
      :hidden_tab => for tab in tabs { tab.hide() }
    }

    wait(15s)
    for tab in tabs { expect shows_clearance(tab) }
    for pause in [7s, 1m] {
      wait(pause)
      for tab in tabs { expect shows_no_wind_or_placing(tab) }
    }
  })
}

test "a fast clock is put right even if every answer is slow enough to bring the warning"
    with scenarios, test_tabs {
  play(() => {
    people = empty_school()
    _ = sailing_alone(people)
    wait_until(1h)
    tab = people.tom.open_tab("/")
    wait(1s)
    move_clock(-3h)
    for _ in 0..1_500 {
      tab.set_network(:late_reply(4s), only: "/sailors/clock", optional: true)
      wait(50ms)
    }

    expect tab.is_visible(stale_notice) and shows_clearance(tab)
  })
}

test "a screen that wakes up offline the next morning clears nobody, and then takes the new wind"
    with scenarios, test_tabs {
  play(() => {
    people = empty_school()
    _ = sailing_alone(people)
    tab = people.tom.open_tab("/")
    tab.set_network(:offline)
    move_clock(22h)  // No timer runs meanwhile, as on a device that's asleep.
    wait(2s)
    expect shows_no_wind_or_placing(tab) and not tab.screen().contains("March 1")

    tab.set_network(:ok)
    expect becomes_true(30s, () => tab.is_visible("Tuesday, March 2, 2027"))
    type_wind(tab, "12")
    expect shows_clearance(tab)
  })
}

test "past midnight, a parent's cut-off screen drops the landing and keeps the trip"
    with scenarios, test_tabs {
  play(() => {
    (People { tom, ann, .. }, Children { isla, .. }) = two_afloat()
    _ = bring_in(tom, [isla])
    send_out(tom, [isla])
    wait(12h + 58m)
    tabs = [ann.open_tab("/"), ann.open_tab("/children/{isla}")]
    tabs[0].set_network(:offline)
    wait(3m)
    for tab in tabs {
      expect whereabouts_on(tab) == ["Afloat since Mar 1, 2027, 9:00 AM, alone"]
      expect alerts_on(tab) == ["Bring in: Isla"]
    }
  })
}
