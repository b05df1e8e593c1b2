// Launching and landing, through the page.
import test_tabs { css }
import server/scenarios { becomes_true, wait }
import ./main { play }
import ./helpers/families { change_limit }
import ./helpers/sailing { who_is_out }
import ./helpers/schools { Children, People, three_placed, with_five_out }
import ./helpers/screens { afloat_on, pick_escort }

test "an instructor launches the ticked children, or is told who can't go"
    with scenarios, test_tabs {
  play(() => {
    (People { tom, .. }, _) = three_placed()
    tab = tom.open_tab("/")
    for name in ["Isla", "Maya", "Finn"] { tab.click("Launch {name}") }
    expect tab.texts(css(".tick-bar p")) == ["3 ticked: Finn, Isla, and Maya"]
    pick_escort(tab, "Launch with", "una · 0 of 6")
    expect tab.is_visible(
      "Nobody was launched. Finn has to stay ashore, since the parent's limit is 10 knots."
    )
    tab.click("Launch Finn")
    tab.click("Launch alone")
    expect tab.is_visible("Nobody was launched. Maya needs an escort in 12 knots.")
    expect afloat_on(tab) == ["0 afloat"]

    tab.click("Launch Isla")
    pick_escort(tab, "Launch with", "una · 0 of 6")
    wait(5m)
    tab.click("Launch Isla")
    tab.click("Launch alone")
    expect afloat_on(tab) == ["2 afloat", "Alone · 1", "Isla", "With una · 1", "Maya"]
    expect tab.texts(css(".afloat small")) == ["Topper · since 9:05 AM", "Topper · since 9:00 AM"]
    expect tab.is_disabled("Launch Isla") and tab.count(css(".tick-bar")) == 0
  })
}

test "a launch is refused if a limit was lowered first, whether or not the screen has heard"
    with scenarios, test_tabs {
  is_behind = each(false, true)
  play(() => {
    (People { tom, ann, .. }, Children { isla, .. }) = three_placed()
    tab = tom.open_tab("/")
    tab.click("Launch Isla")
    if is_behind { tab.set_network(:offline) }
    change_limit(ann, isla, 11)
    wait(5s)
    expect tab.has_text(css(".placed-alone"), "Isla") == is_behind
    tab.click("Launch alone")
    if is_behind { tab.set_network(:ok) }
    refusal = "Nobody was launched. Isla has to stay ashore, since the parent's limit is 11 knots."
    expect becomes_true(30s, () => tab.is_visible(refusal)) and who_is_out(tom).is_empty()
  })
}

test "an escort's children are handed on or landed together" with scenarios, test_tabs {
  play(() => {
    (people, _) = three_placed()
    _ = with_five_out(people)
    tab = people.tom.open_tab("/")
    for name in ["Kit 2", "Kit 4"] { tab.click("Afloat: {name}") }
    pick_escort(tab, "Give an escort", "tom · 0 of 6")
    expect afloat_on(tab)
      == ["5 afloat", "With tom · 2", "Kit 2", "Kit 4", "With una · 3", "Kit 1", "Kit 3", "Kit 5"]
    tab.click("Tick all: With una")
    tab.click("Land")
    expect afloat_on(tab) == ["2 afloat", "With tom · 2", "Kit 2", "Kit 4"]
    expect tab.is_visible("Landed 3 children.")
  })
}

test "a launch or a landing is saved once, whatever the network does" with scenarios, test_tabs {
  fault = each(0..3)
  play(() => {
    (People { tom, .. }, _) = three_placed()
    tab = tom.open_tab("/")
    for (tick, button, out) in [("Launch Isla", "Launch alone", 1), ("Afloat: Isla", "Land", 0)] {
      tab.click(tick)
      tab.set_network(match fault {
        0 => :lost_request(1)
        1 => :lost_reply(1)
        else => :repeat(5s)
      })

      tab.click(button)
      wait(45s)
      expect who_is_out(tom).size == out and afloat_on(tab)[0] == "{out} afloat"
      expect not tab.screen().contains("already")
    }
  })
}
