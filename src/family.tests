// What a parent is told, read back through the page.
import test_tabs { css }
import server/scenarios { wait }
import ./children
import ./main { play }
import ./helpers/logbooks { log_all, unaided }
import ./helpers/sailing { enter_wind }
import ./helpers/schools { People, five_enrolled, isla_enrolled, three_placed }

test "a parent's first screen explains each of their children, and no others"
    with scenarios, test_tabs {
  play(() => {
    (People { tom, ann, .. }, _) = five_enrolled()
    enter_wind(tom, 12)
    tab = ann.open_tab("/")
    expect tab.texts(css(".child-card h2")) == ["Finn", "Isla"]
    expect tab.texts(css(".headline")) == ["Not cleared to sail", "Cleared to sail alone"]
    expect tab.texts(css(".verdict dd")) == [
      "Today's wind of 12 knots is over the parent's limit of 11 knots.",
      "No experience can override a parent's limit. If it allowed this wind, Finn would sail alone.",
      "Today's wind is within the limit of 15 knots, and Isla has at least two unaided outings in the Optimist at 12 knots or more.",
      "Isla is cleared up to 13 knots. One more unaided outing in the Optimist at 14 knots or more would extend that.",
    ]
    expect tab.texts(css(".latest strong"))
      == ["Optimist in 14 knots, unaided", "Optimist in 15 knots, needed help"]
    expect not tab.is_visible("Enter wind") and not tab.received_text().contains("Maya")
  })
}

test "the outings that a parent is told of are just those that change the placing"
    with scenarios, test_tabs {
  play(() => {
    (People { tom, ann, .. }, isla) = isla_enrolled(limit: 15)
    enter_wind(tom, 15)
    tab = ann.open_tab("/children/{isla}")
    expect tab.texts(css(".verdict dd")) == [
      "Today's wind is within the limit of 15 knots, but Isla has no unaided outings in the Optimist at 15 knots or more.",
      "Two unaided outings in the Optimist at 15 knots or more would clear Isla to sail alone in this wind.",
    ]

    log_all(tom, isla, [unaided(16, 1)])
    wait(5s)
    expect tab.texts(css(".headline")) == ["Cleared to sail only with an instructor"]
    expect tab.texts(css(".verdict dd")) == [
      "Today's wind is within the limit of 15 knots, but Isla has only one unaided outing in the Optimist at 15 knots or more.",
      "One more unaided outing in the Optimist at 15 knots or more would clear Isla to sail alone in this wind.",
    ]

    log_all(tom, isla, [unaided(15)])
    wait(5s)
    expect tab.texts(css(".headline")) == ["Cleared to sail alone"]
    expect tab.has_text(css(".verdict"), "Isla is cleared for every wind that the limit allows")

    enter_wind(tom, 16)
    wait(5s)
    expect tab.texts(css(".verdict dd"))[1]
      == "No experience can override a parent's limit. If it allowed this wind, Isla would sail with an instructor. One more unaided outing in the Optimist at 16 knots or more would then be needed to sail alone."
  })
}

test "a parent sees the latest wind, and the four before it" with scenarios, test_tabs {
  play(() => {
    (People { tom, ann, .. }, _) = three_placed()
    for wind in [13, 14, 15, 16, 17] {
      wait(10m)
      enter_wind(tom, wind)
    }

    tab = ann.open_tab("/")
    expect tab.texts(css(".knots")) == ["17 knots"]
    expect tab.texts(css(".earlier")) == [
      "Earlier: 16 knots at 9:40 AM, 15 knots at 9:30 AM, 14 knots at 9:20 AM, 13 knots at 9:10 AM",
    ]
  })
}

test "a parent is told why a child isn't placed" with scenarios, test_tabs {
  play(() => {
    (People { ann, .. }, _) = isla_enrolled()
    _ = ann.send(Server.children.register("Finn", 8))
    tab = ann.open_tab("/")
    expect tab.is_visible("Finn is waiting for an instructor to enroll them and choose their boat.")
    expect tab.is_visible("Isla will be placed as soon as an instructor enters today's wind.")
  })
}

test "the chart shows the placing in every wind, and follows a limit as it's typed"
    with scenarios, test_tabs {
  play(() => {
    (People { tom, ann, .. }, isla) = five_enrolled()
    log_all(tom, isla, [unaided(13, 3), unaided(20, 2, "Topper")])
    enter_wind(tom, 12)
    tab = ann.open_tab("/children/{isla}")
    chart = ".charts > .wind-chart"
    expect tab.texts(css("{chart} .key")) == [
      "Cleared to sail alone: 0 to 13 knots",
      "Cleared to sail only with an instructor: 14 to 15 knots",
      "Not cleared to sail: 16 knots or more",
    ]

    // The scale starts at 0 knots, so its 14th place is for 13.
    expect tab.count(css("{chart} .knot.placed-alone")) == 14
    expect tab.count(css("{chart} .knot.placed-with_instructor")) == 2
    expect tab.count(css("{chart} .today:nth-child(13)")) == 1
    expect tab.texts(css("{chart} .knot:nth-child(14) .unaided")) == ["2"]
    expect tab.count(css("{chart} .knot:nth-child(16) .helped")) == 1
    expect tab.count(css("{chart} .dot")) == 3

    tab.click("If they sailed the Topper")
    expect tab.texts(css("details .key"))[0]
      == "Cleared to sail only with an instructor: 0 to 15 knots"

    tab.click("Change limit")
    tab.type("Strongest wind you allow", "10")
    expect tab.texts(css("dialog .key"))
      == ["Cleared to sail alone: 0 to 10 knots", "Not cleared to sail: 11 knots or more"]
  })
}

test "an instructor's own family screen has only their own children" with scenarios, test_tabs {
  play(() => {
    (People { tom, .. }, _) = isla_enrolled()
    _ = tom.send(Server.children.register("Kit", 8))
    expect tom.open_tab("/family").texts(css(".child-card h2")) == ["Kit"]
  })
}
