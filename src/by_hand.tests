// Nothing is logged by hand beside an unlogged trip without confirming.
import test_tabs { BrowserTab, css }
import server/scenarios { becomes_true, wait }
import ./landed { waiting_names }
import ./main { play }
import ./outings { logbook }
import ./readings { enter_wind }
import ./roll { enrolled }
import ./trips { Slipway, bring_in, on_the_slipway, send_out, who_is_out }

const confirming = "This is a different sail"

fn fill_in(tab: BrowserTab, opener: Str) {
  tab.click(opener)
  tab.type("Wind during the outing", "12")
  tab.click("Yes, unaided")
}

fn trips_on(tab: BrowserTab) -> List<Text> { tab.texts(css(".unlogged li")) }

test "logging by hand shows yesterday's trip, and is saved only once it's confirmed as another sail"
    with scenarios, test_tabs {
  is_landed = each(true, false)
  play(() => {
    Slipway { tom, bo, una_id, maya, .. } = on_the_slipway()
    kit = enrolled(tom, bo, "Kit", 20, "Topper")
    send_out(tom, [kit], una_id)
    wait(45m)
    if is_landed { _ = bring_in(tom, [kit]) }
    wait(24h)
    enter_wind(tom, 12)
    tab = tom.open_tab("/")
    fill_in(tab, "Log an outing for Kit")
    tab.click("Save outing")
    expect logbook(tom, kit).is_empty()
    ending = if is_landed { "waiting to be logged" } else { "still afloat" }
    expect trips_on(tab) == ["Topper · Mar 1, 2027, 9:00 AM · {ending}"]

    for target in [confirming, "Save outing"] { tab.click(target) }
    expect logbook(tom, kit).size == 1
    expect (waiting_names(tom).size, who_is_out(tom).size)
      == if is_landed { (1, 0) } else { (0, 1) }

    fill_in(tab, "Log an outing for Maya")
    expect not tab.is_visible(confirming)
    tab.click("Save outing")
    expect logbook(tom, maya).size == 2
  })
}
