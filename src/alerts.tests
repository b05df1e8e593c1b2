// Who needs attention, as the screens show it.
import calls { Seen }
import test_tabs { css }
import server/scenarios { kill, start, wait }
import ./main { play }
import ./outings
import ./water
import ./helpers/families { change_limit, enrolled }
import ./helpers/logbooks { log_all, logbook }
import ./helpers/sailing { bring_in, enter_wind, hand_to, reopen_water, send_out }
import ./helpers/schools { Children, People, three_placed, two_afloat }
import ./helpers/screens { afloat_on, alerts_on, reasons_on, whereabouts_on }

test "an alert lasts just as long as its reason" with scenarios, test_tabs {
  play(() => {
    (People { tom, ann, una_id, .. }, Children { isla, .. }) = two_afloat()
    tab = tom.open_tab("/")
    expect alerts_on(tab).is_empty()
    entry = logbook(tom, isla)[0]
    tom.send(Server.outings.delete(isla, Seen.of(entry)))
    expect alerts_on(tab) == ["Needs an instructor: Isla"]
    log_all(tom, isla, [entry.report])
    expect alerts_on(tab).is_empty()

    enter_wind(tom, 16)
    expect alerts_on(tab) == ["Needs an instructor: Isla"]
    expect reasons_on(tab) == ["Not cleared to sail alone in 16 knots."]
    hand_to(tom, [isla], una_id)
    expect alerts_on(tab).is_empty()

    change_limit(ann, isla, 15)
    expect alerts_on(tab) == ["Bring in: Isla"] and tab.texts(css(".afloat .badge")) == ["Bring in"]
    expect reasons_on(tab) == ["The wind of 16 knots is over the parent's limit of 15 knots."]
    enter_wind(tom, 15)
    expect alerts_on(tab).is_empty()
  })
}

test "closing the water calls in everyone afloat, until they land or it's reopened"
    with scenarios, test_tabs {
  play(() => {
    (People { tom, una, .. }, Children { isla, .. }) = two_afloat()
    tab = tom.open_tab("/")
    tom.send(Server.water.close("Thunder"))
    expect alerts_on(tab) == ["Bring in: Isla and Maya"]
    expect reasons_on(tab) == ["The water is closed."]
    _ = bring_in(tom, [isla])
    expect send_out(tom, [isla]) fails e and e.kind is :invalid
    expect alerts_on(tab) == ["Bring in: Maya"]
    reopen_water(una)
    expect alerts_on(tab).is_empty()
    send_out(tom, [isla])
  })
}

test "those to bring in come first, and namesakes are told apart" with scenarios, test_tabs {
  play(() => {
    (People { tom, bo, una_id, .. }, _) = two_afloat()
    send_out(tom, [enrolled(tom, bo, "Isla", 12)], una_id)
    enter_wind(tom, 16)
    tab = tom.open_tab("/")
    expect alerts_on(tab) == [
      "Bring in: Isla (child of bo, bo@example.com)",
      "Needs an instructor: Isla (child of ann, ann@example.com)",
    ]
  })
}

test "a child whom nobody lands is listed and called in past midnight, even on a cut-off board"
    with scenarios, test_tabs {
  play(() => {
    (People { tom, una, .. }, Children { isla, .. }) = three_placed()
    wait(7h)  // It's 18:00 in Helsinki. The tabs show UTC.
    send_out(tom, [isla])
    kill()
    start([])
    wait(5h + 58m)
    tabs = [tom.open_tab("/"), una.open_tab("/")]
    tabs[1].set_network(:offline)
    for tab in tabs { expect alerts_on(tab).is_empty() }
    wait(3m)
    for tab in tabs {
      expect afloat_on(tab) == ["1 afloat", "Alone · 1", "Isla"]
      expect alerts_on(tab) == ["Bring in: Isla"] and reasons_on(tab) == ["Launched before today."]
      expect tab.texts(css(".afloat small")) == ["Topper · since Mar 1, 2027, 4:00 PM"]
      tab.close()
    }

    wait(9h)
    enter_wind(tom, 12)
    morning = tom.open_tab("/")
    expect alerts_on(morning) == ["Bring in: Isla"]
    morning.click("Afloat: Isla")
    morning.click("Land")
    expect alerts_on(morning).is_empty()
    for button in ["Tick all trips", "Log trips", "Isla: Unaided"] { morning.click(button) }
    morning.type("Wind during the trips", "12")
    morning.click("Save outings")
    expect "{logbook(tom, isla)[0].report.day}" == "2027-03-01"
  })
}

// ## What parents see

test "a parent sees their own child launch, get an alert and land" with scenarios, test_tabs {
  set_time_limit(2m)
  is_own_screen = each(false, true)
  play(() => {
    (People { tom, ann, bo, una_id, .. }, Children { isla, maya, .. }) = three_placed()
    anns = ann.open_tab(if is_own_screen { "/children/{isla}" } else { "/" })
    send_out(tom, [maya], una_id)
    expect whereabouts_on(bo.open_tab("/")) == ["Afloat since 9:00 AM, with una"]
    expect whereabouts_on(anns).is_empty()
    wait(5m)
    send_out(tom, [isla])
    expect whereabouts_on(anns) == ["Afloat since 9:05 AM, alone"]

    enter_wind(tom, 16)
    expect alerts_on(anns) == ["Needs an instructor: Isla"]
    change_limit(ann, isla, 15)
    expect alerts_on(anns) == ["Bring in: Isla"]
    expect reasons_on(anns) == ["The wind of 16 knots is over the parent's limit of 15 knots."]

    wait(5m)
    _ = bring_in(tom, [isla])
    expect whereabouts_on(anns) == ["Landed at 9:10 AM"] and alerts_on(anns).is_empty()
    enter_wind(tom, 15)
    wait(5m)
    send_out(tom, [isla], una_id)
    expect whereabouts_on(anns)
      == ["Afloat since 9:15 AM, with una", "Landed from an earlier trip at 9:10 AM"]
  })
}

test "a placing is worded as a clearance, and not as where the child is" with scenarios, test_tabs {
  (is_own_screen, width) = (each(false, true), each(1280, 360))
  play(() => {
    (People { tom, ann, .. }, Children { isla, .. }) = two_afloat()
    enter_wind(tom, 16)
    tab = ann.open_tab(if is_own_screen { "/children/{isla}" } else { "/" })
    tab.resize(width, 800)
    expect whereabouts_on(tab) == ["Afloat since 9:00 AM, alone"]
    expect alerts_on(tab) == ["Needs an instructor: Isla"]
    expect tab.texts(css(".whereabouts + .verdict :is(.headline, dd)")) == [
      "Cleared to sail only with an instructor",
      "Today's wind is within the limit of 20 knots, but Isla has no unaided outings in the Topper at 16 knots or more.",
      "Two unaided outings in the Topper at 16 knots or more would clear Isla to sail alone in this wind.",
    ]
    expect not tab.screen().contains("Sailing with") and not tab.screen().contains("Staying ashore")
  })
}
