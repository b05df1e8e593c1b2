// Reading the screens back, and using their controls.
import test_tabs { BrowserTab, css }
import server/scenarios { TestClient, wait }

pub const stale_notice = "This page couldn't be brought up to date. It will keep trying."

// The names under sailing alone, sailing with an instructor and staying ashore.
pub fn lists(tab: BrowserTab) -> List<Text> {
  ["alone", "with_instructor", "ashore"].map(name => tab.texts(css(".placed-{name} a")).join(" "))
}

// The count, and then each escort's heading and their children.
pub fn afloat_on(tab: BrowserTab) -> List<Text> {
  tab.texts(css(".afloat h2, .afloat h3, .afloat li strong"))
}

// Gives the screen a moment to catch up.
pub fn alerts_on(tab: BrowserTab) -> List<Text> {
  wait(3s)
  tab.texts(css(".trip-alert strong"))
}

pub fn reasons_on(tab: BrowserTab) -> List<Text> { tab.texts(css(".trip-alert p")) }

pub fn whereabouts_on(tab: BrowserTab) -> List<Text> {
  wait(3s)
  tab.texts(css(".whereabouts"))
}

// ## Controls

pub fn type_wind(tab: BrowserTab, wind: Str) {
  tab.type("Wind now", wind)
  tab.click("Enter wind")
}

pub fn pick_escort(tab: BrowserTab, menu: Str, choice: Str) {
  tab.click(menu)
  tab.click(css("[role=menuitem]", text: choice))
}

pub fn pick_boat(tab: BrowserTab, menu: Str, boat: Str) {
  tab.click(menu)
  tab.click(css("[role=menuitemradio]", text: boat))
}

// Opens the form for logging by hand, and fills in an unaided outing without saving it.
pub fn fill_in_outing(tab: BrowserTab, opener: Str = "Log outing", wind: Str = "12") {
  tab.click(opener)
  tab.type("Wind during the outing", wind)
  tab.click("Yes, unaided")
}

pub fn open_trips_form(instructor: TestClient) -> BrowserTab {
  tab = instructor.open_tab("/")
  tab.click("Tick all trips")
  tab.click("Log trips")
  tab
}
