// The instructors' board, read back through the page.
import test_tabs { css }
import server/scenarios { becomes_true, wait }
import ./children
import ./main { play }
import ./school
import ./helpers/accounts { invited, joined, signed_in }
import ./helpers/families { change_limit }
import ./helpers/sailing { enter_wind, send_out }
import ./helpers/schools { People, choose_zone, five_enrolled, isla_enrolled }
import ./helpers/screens { alerts_on, lists, type_wind }

test "entering the wind puts each child in one list, with the reason" with scenarios, test_tabs {
  play(() => {
    (People { tom, .. }, _) = five_enrolled()
    tab = tom.open_tab("/")
    expect tab.is_visible("Enter the wind to place 5 children.")
    type_wind(tab, "120")
    expect tab.is_visible("Enter a whole number of knots, from 0 to 60.")
    type_wind(tab, "12")
    expect tab.texts(css(".knots")) == ["12 knots"]
    expect lists(tab) == ["Isla Kit", "Maya Noah", "Finn"]
    expect tab.texts(css(".placing-label"))
      == ["Sailing alone", "Sailing with an instructor", "Staying ashore"]
    expect tab.texts(css(".count")) == ["2", "2", "1"]
    expect tab.texts(css(".board small")) == [
      "Optimist · cleared up to 13 knots",
      "Optimist · cleared up to 12 knots",
      "Optimist · 1 unaided outing to go",
      "Topper · 2 unaided outings to go",
      "Optimist · parent's limit is 11 knots",
    ]
    expect tab.count(css(".board .badge")) == 0
  })
}

test "a rising wind moves children on every board, and names just those who are afloat"
    with scenarios, test_tabs {
  play(() => {
    (People { admin, tom, .. }, isla) = five_enrolled()
    tab = tom.open_tab("/")
    enter_wind(admin, 12)
    send_out(admin, [isla])
    for wind in [13, 14] { enter_wind(admin, wind) }
    expect becomes_true(5s, () => lists(tab) == ["", "Isla Maya Noah", "Finn Kit"])
    expect alerts_on(tab) == ["Needs an instructor: Isla"]
    expect tab.texts(css(".earlier")) == ["Earlier: 13 knots at 9:00 AM, 12 knots at 9:00 AM"]

    type_wind(tab, "11")
    expect lists(tab) == ["Finn Isla Kit Maya", "Noah", ""]
    expect tab.count(css(".alert.warning")) == 0
  })
}

test "a lowered limit brings a child ashore on an open board, with an alert if they're afloat"
    with scenarios, test_tabs {
  play(() => {
    (People { tom, ann, .. }, isla) = five_enrolled()
    tab = tom.open_tab("/")
    type_wind(tab, "12")
    send_out(tom, [isla])
    wait(1m)
    change_limit(ann, isla, 10)
    expect becomes_true(5s, () => lists(tab) == ["Kit", "Maya Noah", "Finn Isla"])
    expect alerts_on(tab) == ["Bring in: Isla"] and tab.texts(css(".board .badge")) == ["Afloat"]
  })
}

test "the outing that a child was missing clears them as soon as it's logged"
    with scenarios, test_tabs {
  play(() => {
    (People { tom, .. }, _) = five_enrolled()
    tab = tom.open_tab("/")
    type_wind(tab, "12")
    tab.click("Log an outing for Maya")
    tab.type("Wind during the outing", "12")
    tab.click("Save outing")
    expect tab.count(css(".board .badge")) == 0  // Nothing is saved until the outcome is chosen.
    tab.click("Yes, unaided")
    tab.click("Save outing")
    expect lists(tab) == ["Isla Kit Maya", "Noah", "Finn"]
    expect tab.texts(css(".board .badge")) == ["Logged today"]
  })
}

test "a new school's board says what to do, and who is waiting" with scenarios, test_tabs {
  play(() => {
    _ = joined("ann").send(Server.children.register("Isla", 12))
    tab = signed_in("admin").open_tab("/")
    expect tab.is_visible("Set the school's boat types and time zone")
    expect tab.has_text(css(".empty"), "Nobody is enrolled yet.")
    expect tab.is_visible("ann (ann@example.com)") and tab.is_visible("Enroll: Isla")
  })
}

test "the board asks for just the settings that are missing" with scenarios, test_tabs {
  (has_boat, has_zone, missing) = each(
    (false, false, "boat types and time zone"),
    (true, false, "time zone"),
    (false, true, "boat types"),
    (true, true, ""),
  )
  play(() => {
    (admin, (tom, _)) = (signed_in("admin"), invited("tom", :instructor))
    if has_boat { admin.send(Server.school.add_boat("Topper")) }
    if has_zone { choose_zone(admin, "Europe/Helsinki") }
    expect admin.open_tab("/").texts(css(".alert")).join("")
      == if missing == "" { "" } else { "Set the school's {missing}" }
    expect tom.open_tab("/").texts(css(".alert")).join("")
      == if missing == "" { "" } else { "Ask an admin to set the school's {missing}." }
  })
}

test "every screen goes by the latest reading, and not the first, lightest or strongest"
    with scenarios, test_tabs {
  play(() => {
    (People { tom, .. }, _) = isla_enrolled()
    for wind in [6, 14, 9] { enter_wind(tom, wind) }
    tab = tom.open_tab("/")
    expect tab.texts(css(".knots")) == ["9 knots"] and tab.has_text(css(".force"), "Force 3")
    tab.click("Isla")
    expect tab.is_visible("Today, in 9 knots") and tab.count(css(".today:nth-child(10)")) == 1
  })
}
