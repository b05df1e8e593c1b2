// A screen that has lost the server says that it's behind until it has caught up, whatever is
// pressed.
import test_tabs { BrowserTab, css }
import server/scenarios { becomes_true, wait }
import ./alerts { alerts_on, two_afloat }
import ./board { stale_notice }
import ./main { play }
import ./trips { Slipway, change_limit }

// Presses each notice's Dismiss, whether the page drew it or Stet did.
fn dismiss_notices(tab: BrowserTab) {
  for area in ["#notices", ".status-notices"] {
    for position in reverse 1..=3 {
      button = css("{area} :nth-child({position}) > button", text: "Dismiss")
      if tab.count(button) > 0 {
        wait(1s)  // The page drops a press on a button that has only just moved.
        tab.click(button)
      }
    }
  }
}

// ## With a dialog open

test "the warning outlasts the log form, and whatever is dismissed" with scenarios, test_tabs {
  play(() => {
    Slipway { tom, ann, isla, .. } = two_afloat()
    tab = tom.open_tab("/")
    tab.click("Log an outing for Maya")
    tab.set_network(:offline)
    expect becomes_true(5s, () => tab.is_visible(stale_notice))
    dismiss_notices(tab)
    tab.click("Cancel")
    change_limit(ann, isla, 5)
    wait(10m)
    expect tab.is_visible(stale_notice) and alerts_on(tab).is_empty()

    tab.set_network(:ok)
    expect becomes_true(30s, () => not tab.is_visible(stale_notice))
    expect alerts_on(tab) == ["Bring in: Isla"]
  })
}
