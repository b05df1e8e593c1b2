// The instructors' board, read back through the page.
import calls { Edit }
import test_tabs { css }
import server/scenarios { becomes_true, wait }
import ./children
import ./main { play }
import ./school
import ./helpers/accounts { invited, joined, signed_in }
import ./helpers/families { change_limit, enrolled }
import ./helpers/logbooks { log_all, unaided }
import ./helpers/sailing { enter_wind, send_out }
import ./helpers/schools { People, choose_zone, five_enrolled, isla_enrolled }
import ./helpers/screens { alerts_on, lists, pick_boat, type_wind }

test "entering the wind puts each child in one list, with the reason" with scenarios, test_tabs {
  play(() => {
    (People { tom, .. }, _) = five_enrolled()
    tab = tom.open_tab("/")
    expect tab.is_visible("Enter the wind to place 5 children.")
    type_wind(tab, "120")
    expect tab.is_visible("Enter a whole number of knots, from 0 to 60.")
    type_wind(tab, "12")
    expect tab.texts(css(".knots")) == ["12 knots"]
    expect lists(tab) == ["Isla Kit", "Maya Noah", "Finn"]
    expect tab.texts(css(".placing-label"))
      == ["Sailing alone", "Sailing with an instructor", "Staying ashore"]
    expect tab.texts(css(".count")) == ["2", "2", "1"]
    expect tab.texts(css(".board small")) == [
      "Optimist · cleared up to 13 knots",
      "Optimist · cleared up to 12 knots",
      "Optimist · 1 unaided outing to go",
      "Topper · 2 unaided outings to go",
      "Optimist · parent's limit is 11 knots",
    ]
    expect tab.count(css(".board .badge")) == 0
  })
}

test "a rising wind moves children on every board, and names just those who are afloat"
    with scenarios, test_tabs {
  play(() => {
    (People { admin, tom, .. }, isla) = five_enrolled()
    tab = tom.open_tab("/")
    enter_wind(admin, 12)
    send_out(admin, [isla])
    for wind in [13, 14] { enter_wind(admin, wind) }
    expect becomes_true(5s, () => lists(tab) == ["", "Isla Maya Noah", "Finn Kit"])
    expect alerts_on(tab) == ["Needs an instructor: Isla"]
    expect tab.texts(css(".earlier")) == ["Earlier: 13 knots at 9:00 AM, 12 knots at 9:00 AM"]

    type_wind(tab, "11")
    expect lists(tab) == ["Finn Isla Kit Maya", "Noah", ""]
    expect tab.count(css(".alert.warning")) == 0
  })
}

test "a lowered limit brings a child ashore on an open board, with an alert if they're afloat"
    with scenarios, test_tabs {
  play(() => {
    (People { tom, ann, .. }, isla) = five_enrolled()
    tab = tom.open_tab("/")
    type_wind(tab, "12")
    send_out(tom, [isla])
    wait(1m)
    change_limit(ann, isla, 10)
    expect becomes_true(5s, () => lists(tab) == ["Kit", "Maya Noah", "Finn Isla"])
    expect alerts_on(tab) == ["Bring in: Isla"] and tab.texts(css(".board .badge")) == ["Afloat"]
  })
}

test "the outing that a child was missing clears them as soon as it's logged"
    with scenarios, test_tabs {
  play(() => {
    (People { tom, .. }, _) = five_enrolled()
    tab = tom.open_tab("/")
    type_wind(tab, "12")
    tab.click("Log an outing for Maya")
    tab.type("Wind during the outing", "12")
    tab.click("Save outing")
    expect tab.count(css(".board .badge")) == 0  // Nothing is saved until the outcome is chosen.
    tab.click("Yes, unaided")
    tab.click("Save outing")
    expect lists(tab) == ["Isla Kit Maya", "Noah", "Finn"]
    expect tab.texts(css(".board .badge")) == ["Logged today"]
  })
}

test "a new school's board says what to do, and who is waiting" with scenarios, test_tabs {
  play(() => {
    _ = joined("ann").send(Server.children.register("Isla", 12))
    tab = signed_in("admin").open_tab("/")
    expect tab.is_visible("Set the school's boat types and time zone")
    expect tab.has_text(css(".empty"), "Nobody is enrolled yet.")
    expect tab.is_visible("ann (ann@example.com)") and tab.is_visible("Enroll: Isla")
  })
}

test "the board asks for just the settings that are missing" with scenarios, test_tabs {
  (has_boat, has_zone, missing) = each(
    (false, false, "boat types and time zone"),
    (true, false, "time zone"),
    (false, true, "boat types"),
    (true, true, ""),
  )
  play(() => {
    (admin, (tom, _)) = (signed_in("admin"), invited("tom", :instructor))
    if has_boat { admin.send(Server.school.add_boat("Topper")) }
    if has_zone { choose_zone(admin, "Europe/Helsinki") }
    expect admin.open_tab("/").texts(css(".alert")).join("")
      == if missing == "" { "" } else { "Set the school's {missing}" }
    expect tom.open_tab("/").texts(css(".alert")).join("")
      == if missing == "" { "" } else { "Ask an admin to set the school's {missing}." }
  })
}

test "two children of one name are told apart by their parents" with scenarios, test_tabs {
  play(() => {
    (People { tom, bo, .. }, _) = isla_enrolled()
    _ = enrolled(tom, bo, "isla", 5)
    enter_wind(tom, 12)
    tab = tom.open_tab("/")
    expect tab.texts(css(".placed-with_instructor .namesake")) == ["Child of ann (ann@example.com)"]
    expect tab.texts(css(".placed-ashore .namesake")) == ["Child of bo (bo@example.com)"]
  })
}

test "namesakes are told apart even if one was typed with an extra space"
    with scenarios, test_tabs {
  play(() => {
    (People { tom, ann, bo, .. }, _) = isla_enrolled()
    _ = enrolled(tom, ann, "Finn Reid", 20)
    _ = enrolled(tom, bo, "Finn  Reid", 5)
    enter_wind(tom, 12)
    expect tom.open_tab("/").texts(css(".namesake"))
      == ["Child of ann (ann@example.com)", "Child of bo (bo@example.com)"]
  })
}

test "a parent can't list a beginner as sailing alone by swapping two names"
    with scenarios, test_tabs {
  play(() => {
    (People { tom, ann, .. }, isla) = isla_enrolled()
    finn = enrolled(tom, ann, "Finn", 15)
    log_all(tom, isla, [unaided(15, 2), unaided(15, 1)])
    enter_wind(tom, 15)
    _ = ann.post_call(Server.children.rename(isla, Edit.of("Isla", "Spare")))
    _ = ann.post_call(Server.children.rename(finn, Edit.of("Finn", "Isla")))
    _ = ann.post_call(Server.children.rename(isla, Edit.of("Spare", "Finn")))
    expect lists(tom.open_tab("/")) == ["Isla", "Finn", ""]
  })
}

test "a child isn't enrolled under a name that the instructor hasn't seen"
    with scenarios, test_tabs {
  play(() => {
    (People { tom, bo, .. }, _) = isla_enrolled(limit: 10)
    kit = bo.send(Server.children.register("Kit", 60))
    enter_wind(tom, 15)
    tab = tom.open_tab("/")
    tab.set_network(:offline)
    _ = bo.send(Server.children.rename(kit, Edit.of("Kit", "Isla")))
    pick_boat(tab, "Enroll: Kit", "Optimist")
    tab.set_network(:ok)
    wait(30s)
    expect lists(tab) == ["", "", "Isla"] and tab.is_visible("Enroll: Isla")
  })
}

test "every screen goes by the latest reading, and not the first, lightest or strongest"
    with scenarios, test_tabs {
  play(() => {
    (People { tom, .. }, _) = isla_enrolled()
    for wind in [6, 14, 9] { enter_wind(tom, wind) }
    tab = tom.open_tab("/")
    expect tab.texts(css(".knots")) == ["9 knots"] and tab.has_text(css(".force"), "Force 3")
    tab.click("Isla")
    expect tab.is_visible("Today, in 9 knots") and tab.count(css(".today:nth-child(10)")) == 1
  })
}
