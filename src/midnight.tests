// What a screen that's cut off shows once the school's day is over.
import test_tabs { BrowserTab, css }
import server/scenarios { becomes_true, wait }
import ./board { stale_notice }
import ./main { play }
import ./outings { log_all, unaided }
import ./readings { enter_wind }
import ./roll { Crew, enrolled, new_school }
import ./school { choose_zone }

// Ann's daughter sails alone in 12 knots. No other figure on her screens is 12.
fn sailing_alone(crew: Crew) -> Text {
  isla = enrolled(crew.tom, crew.ann, "Isla", 20, "Topper")
  log_all(crew.tom, isla, [unaided(18, 3, "Topper"), unaided(18, 2, "Topper")])
  enter_wind(crew.tom, 12)
  isla
}

fn shows_clearance(tab: BrowserTab) -> Bool {
  tab.screen().contains("12 knots") and tab.has_text(css(".placed-alone"), "Isla")
}

// The chart's "Today" marker is a wind too.
fn shows_no_wind_or_placing(tab: BrowserTab) -> Bool {
  not tab.screen().contains("12 knots") and tab.count(css(".placing-label, .knot.today")) == 0
}

test "screens that are cut off keep their placings until the school's midnight, and no longer"
    with scenarios, test_tabs {
  play(() => {
    crew = new_school()
    choose_zone(crew.admin, "Europe/Helsinki")  // It's just after 11:00 there.
    isla = sailing_alone(crew)
    wait(12h + 58m)
    (board, home) = (crew.tom.open_tab("/"), crew.ann.open_tab("/"))
    tabs = [copy board, copy home, crew.ann.open_tab("/children/{isla}")]
    expect tabs.all(tab => shows_clearance(tab))

    for tab in tabs { tab.set_network(:offline) }
    wait(1m)
    expect tabs.all(tab => shows_clearance(tab) and tab.is_visible(stale_notice))
    wait(2m)
    expect tabs.all(tab => shows_no_wind_or_placing(tab) and tab.is_visible(stale_notice))

    for tab in tabs { tab.set_network(:ok) }
    expect becomes_true(30s, () => tabs.all(tab => not tab.is_visible(stale_notice)))
    for tab in [board, home] {
      expect tab.is_visible("Today's wind hasn't been entered yet")
    }

    expect tabs[2].is_visible("Isla will be placed as soon as an instructor enters today's wind.")
  })
}
