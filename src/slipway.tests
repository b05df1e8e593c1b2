// Launching and landing, through the page.
import test_tabs { css }
import server/scenarios { becomes_true, wait }
import ./main { play }
import ./helpers/families { change_limit, enrolled }
import ./helpers/sailing { bring_in, send_out, who_is_out }
import ./helpers/schools { Children, People, three_placed, with_five_out }
import ./helpers/screens { afloat_on, pick_escort, stale_notice }

test "an instructor launches the ticked children, or is told who can't go"
    with scenarios, test_tabs {
  play(() => {
    (People { tom, .. }, _) = three_placed()
    tab = tom.open_tab("/")
    for name in ["Isla", "Maya", "Finn"] { tab.click("Launch {name}") }
    expect tab.texts(css(".tick-bar p")) == ["3 ticked: Finn, Isla, and Maya"]
    pick_escort(tab, "Launch with", "una · 0 of 6")
    expect tab.is_visible(
      "Nobody was launched. Finn has to stay ashore, since the parent's limit is 10 knots."
    )
    tab.click("Launch Finn")
    tab.click("Launch alone")
    expect tab.is_visible("Nobody was launched. Maya needs an escort in 12 knots.")
    expect afloat_on(tab) == ["0 afloat"]

    tab.click("Launch Isla")
    pick_escort(tab, "Launch with", "una · 0 of 6")
    wait(5m)
    tab.click("Launch Isla")
    tab.click("Launch alone")
    expect afloat_on(tab) == ["2 afloat", "Alone · 1", "Isla", "With una · 1", "Maya"]
    expect tab.texts(css(".afloat small")) == ["Topper · since 9:05 AM", "Topper · since 9:00 AM"]
    expect tab.is_disabled("Launch Isla") and tab.count(css(".tick-bar")) == 0
  })
}

test "a launch is refused if a limit was lowered first, whether or not the screen has heard"
    with scenarios, test_tabs {
  is_behind = each(false, true)
  play(() => {
    (People { tom, ann, .. }, Children { isla, .. }) = three_placed()
    tab = tom.open_tab("/")
    tab.click("Launch Isla")
    if is_behind { tab.set_network(:offline) }
    change_limit(ann, isla, 11)
    wait(5s)
    expect tab.has_text(css(".placed-alone"), "Isla") == is_behind
    tab.click("Launch alone")
    if is_behind { tab.set_network(:ok) }
    refusal = "Nobody was launched. Isla has to stay ashore, since the parent's limit is 11 knots."
    expect becomes_true(30s, () => tab.is_visible(refusal)) and who_is_out(tom).is_empty()
  })
}

test "an escort's children are handed on or landed together" with scenarios, test_tabs {
  play(() => {
    (people, _) = three_placed()
    _ = with_five_out(people)
    tab = people.tom.open_tab("/")
    for name in ["Kit 2", "Kit 4"] { tab.click("Afloat: {name}") }
    pick_escort(tab, "Give an escort", "tom · 0 of 6")
    expect afloat_on(tab)
      == ["5 afloat", "With tom · 2", "Kit 2", "Kit 4", "With una · 3", "Kit 1", "Kit 3", "Kit 5"]
    tab.click("Tick all: With una")
    tab.click("Land")
    expect afloat_on(tab) == ["2 afloat", "With tom · 2", "Kit 2", "Kit 4"]
    expect tab.is_visible("Landed 3 children.")
  })
}

test "landing from an old screen, or with an old tick, never ends a later trip"
    with scenarios, test_tabs {
  is_behind = each(false, true)
  play(() => {
    (People { tom, una, una_id, .. }, Children { isla, maya, .. }) = three_placed()
    send_out(tom, [isla, maya], una_id)
    tab = tom.open_tab("/")
    tab.click("Tick all: With una")
    if is_behind { tab.set_network(:offline) }
    _ = bring_in(una, [isla])
    send_out(una, [isla], una_id)
    wait(5s)
    tab.click("Land")
    if is_behind { tab.set_network(:ok) }
    expect becomes_true(30s, () => afloat_on(tab) == ["1 afloat", "With una · 1", "Isla"])
    expect tab.screen().contains("Someone had already landed Isla.") == is_behind
    expect tab.texts(css(".landed li strong")) == ["Isla", "Maya"]
  })
}

test "a launch or a landing is saved once, whatever the network does" with scenarios, test_tabs {
  fault = each(0..3)
  play(() => {
    (People { tom, .. }, _) = three_placed()
    tab = tom.open_tab("/")
    for (tick, button, out) in [("Launch Isla", "Launch alone", 1), ("Afloat: Isla", "Land", 0)] {
      tab.click(tick)
      tab.set_network(match fault {
        0 => :lost_request(1)
        1 => :lost_reply(1)
        else => :repeat(5s)
      })

      tab.click(button)
      wait(45s)
      expect who_is_out(tom).size == out and afloat_on(tab)[0] == "{out} afloat"
      expect not tab.screen().contains("already")
    }
  })
}

test "namesakes who are afloat are told apart" with scenarios, test_tabs {
  play(() => {
    (People { tom, bo, una_id, .. }, Children { isla, .. }) = three_placed()
    send_out(tom, [isla, enrolled(tom, bo, "isla", 20)], una_id)
    expect tom.open_tab("/").texts(css(".afloat .namesake")).sorted()
      == ["Child of ann (ann@example.com)", "Child of bo (bo@example.com)"]
  })
}

test "on a phone, the buttons for the ticked children are in view, and no message covers them"
    with scenarios, test_tabs {
  set_time_limit(2m)
  play(() => {
    (people, _) = three_placed()
    _ = with_five_out(people)
    tab = people.tom.open_tab("/")
    tab.resize(360, 700)
    for target in ["Launch Maya", "Tick all: With una", "Land", "Launch alone"] {
      tab.click(target)
    }

    expect tab.is_visible("Nobody was launched. Maya needs an escort in 12 knots.")
    tab.set_network(:offline)
    expect becomes_true(5s, () => tab.is_visible(stale_notice))

    bar = tab.bounding_box(css(".tick-bar"))
    expect bar.y >= 0 and bar.y + bar.height <= 700 and not tab.overflows_horizontally(css("html"))
    for message in ["#notices", ".toasts", ".status-notices .alert"] {
      expect not bar.overlaps(tab.bounding_box(css(message)))
    }
  })
}
