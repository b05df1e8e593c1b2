import tasks
import test_tabs { BrowserTab, css, in_row }
import server/scenarios { TestClient, becomes_true, wait }
import ./landed
import ./main { play }
import ./helpers/families { enrolled, sailor }
import ./helpers/logbooks { days_ago, helped, log_all, logbook, unaided }
import ./helpers/sailing {
  bring_in, enter_wind, placing_of, send_back, send_out, waiting_names, who_is_out,
}
import ./helpers/schools {
  Children, People, choose_zone, empty_school, isla_enrolled, sail, three_placed,
}
import ./helpers/screens { fill_in_outing }

test "a parent reads the reports, latest first, but can't write one" with scenarios {
  play(() => {
    (People { tom, ann, .. }, isla) = isla_enrolled()
    log_all(tom, isla, [unaided(8, 1), helped(14, 7), unaided(9, 1)])
    expect ann.send(Server.outings.log(isla, [], unaided(30))) fails e and e.kind is :forbidden
    expect logbook(ann, isla).map(entry => entry.report)
      == [unaided(9, 1), unaided(8, 1), helped(14, 7)]
    expect logbook(ann, isla).all(entry => entry.logged_by == "tom")
  })
}

test "of two instructors who log the same outing at once, one is refused" with scenarios {
  first = each(0, 1)
  play(() => {
    (People { admin, tom, ann, .. }, isla) = isla_enrolled()
    (staff, logging) = ([admin, tom], Server.outings.log(isla, [], unaided(12)))
    replies =
      simulate(only: [], () => tasks.map_index(2, i => staff[(first + i) % 2].post_call(logging)))
    expect replies.count(reply => reply.contains("Isla already has an outing on that day.")) == 1
    expect logbook(ann, isla).size == 1
  })
}

test "an outing can't be in an unknown boat, or after today in the school's zone" with scenarios {
  play(() => {
    (People { admin, tom, .. }, isla) = isla_enrolled()
    expect log_all(tom, isla, [unaided(9, boat: "Yacht")]) fails e
      and e.message == "The school has no boat type called Yacht."
    expect log_all(tom, isla, [unaided(9, -1)]) fails e
      and e.message == "An outing can't be dated in the future."

    // At 09:00 UTC it's still the day before in Hawaii.
    choose_zone(admin, "Pacific/Honolulu")
    expect log_all(tom, isla, [unaided(9, 0)]) fails e and e.kind is :invalid
    log_all(tom, isla, [unaided(9, 1)])
  })
}

fn dated(day: Str) -> Report {
  Report { ..unaided(9), day: time.Date.parse(day) else panic("that's a real date") }
}

const too_early = "An outing can't be dated before 1 January 2000."

test "an outing can't be dated before 2000, or be moved there" with scenarios, test_tabs {
  play(() => {
    (People { tom, .. }, isla) = isla_enrolled()
    for day in ["0027-01-05", "1999-12-31"] {
      expect log_all(tom, isla, [dated(day)]) fails e and e.message == too_early
    }

    log_all(tom, isla, [dated("2000-01-01")])
    tab = tom.open_tab("/children/{isla}")
    for target in ["Change the outing on Jan 1, 2000", "Correct"] { tab.click(target) }
    for (day, refusal) in [("0027-01-05", "Enter the year in full."), ("1999-12-31", too_early)] {
      tab.type("Date", day)
      tab.click("Save correction")
      expect tab.is_visible(refusal)
    }

    change = Edit.of(dated("2000-01-01"), dated("0027-01-05"))
    expect tom.send(Server.outings.correct(isla, logbook(tom, isla)[0].id, [], change)) fails e
      and e.message == too_early
    expect logbook(tom, isla).map(entry => entry.report) == [dated("2000-01-01")]
  })
}

// ## Through the page

test "an instructor logs an outing, and it reaches the parent's open screen"
    with scenarios, test_tabs {
  play(() => {
    (People { tom, ann, .. }, isla) = isla_enrolled()
    (dock, home) = (tom.open_tab("/children/{isla}"), ann.open_tab("/children/{isla}"))
    expect home.is_visible("No outings have been logged yet.") and not home.is_visible("Log outing")
    dock.click("Log outing")
    expect dock.value("Date") == "2027-03-01" and dock.value("Boat type") == "Optimist"
    expect not dock.is_checked("Yes, unaided")
    dock.type("Date", "2027-03-02")
    dock.type("Boat type", "Topper")
    dock.type("Wind during the outing", "11")
    dock.click("Yes, unaided")
    dock.type("Note for the parents", "Tidy tacks.")
    dock.click("Save outing")
    expect dock.is_visible("An outing can't be dated in the future.")
    dock.type("Date", "2027-02-27")
    dock.click("Save outing")
    expect becomes_true(5s, () => home.is_visible("Tidy tacks."))
    expect home.texts(css(".logbook td"))[..4] == ["Feb 27, 2027", "Topper", "11 knots", "Unaided"]
  })
}

test "a colleague's entry for the same day has to be acknowledged first" with scenarios, test_tabs {
  play(() => {
    (People { admin, tom, .. }, isla) = isla_enrolled()
    tab = tom.open_tab("/children/{isla}")
    tab.click("Log outing")
    tab.type("Wind during the outing", "12")
    tab.click("No, needed help")
    for count, wind in [12, 13] {
      log_all(admin, isla, [unaided(wind)])
      wait(5s)
      expect tab.is_visible("Admin has logged one for that day: Optimist in {wind} knots, unaided.")
      tab.click("Save outing")
      expect logbook(tom, isla).size == count + 1
      tab.click("This is a different outing")
    }

    tab.click("Save outing")
    expect logbook(tom, isla).map(entry => entry.report) == [helped(12), unaided(13), unaided(12)]
  })
}

test "an outing is logged once, whatever the network does" with scenarios, test_tabs {
  play(() => {
    (People { tom, .. }, isla) = isla_enrolled()
    tab = tom.open_tab("/children/{isla}")
    fill_in_outing(tab)
    tab.set_network(each(:lost_request(1), :lost_reply(1), :repeat(5s)))
    tab.click("Save outing")
    wait(45s)
    expect logbook(tom, isla).size == 1 and not tab.is_visible("Save outing")
  })
}

test "a light sail isn't logged in the stronger wind that came after it" with scenarios, test_tabs {
  play(() => {
    People { una, ann, .. } = empty_school()
    maya = enrolled(una, ann, "Maya", 20, "Topper")
    for wind in [5, 18] { enter_wind(una, wind) }
    (board, screen) = (una.open_tab("/"), una.open_tab("/children/{maya}"))
    board.click("Log an outing for Maya")
    screen.click("Log outing")
    for count, (tab, day) in [(board, days_ago(1)), (screen, days_ago(0))] {
      expect tab.value("Wind during the outing") == ""
      tab.type("Date", "{day}")
      tab.click("Yes, unaided")
      tab.click("Save outing")
      expect tab.value("Wind during the outing") == "" and logbook(una, maya).size == count
      tab.type("Wind during the outing", "5")
      tab.click("Save outing")
    }

    expect placing_of(una, maya) == :with_instructor and sailor(una, maya).cleared_up_to == 5
    wait(5s)
    for day in ["Feb 28, 2027", "Mar 1, 2027"] {
      screen.click("Change the outing on {day}")
      screen.click("Correct")
      expect screen.value("Wind during the outing") == "5"
      screen.click("Cancel")
    }
  })
}

// Each is a wind that a form could pick up, though it wasn't typed for this outing.
type OtherWind = only_reading | latest_reading | last_outing | just_saved | just_canceled

test "a new outing has no wind until one is typed for it" with scenarios, test_tabs {
  (other, is_from_board) = (each(OtherWind.all), each(false, true))
  play(() => {
    (People { tom, .. }, isla) = isla_enrolled()
    enter_wind(tom, 18)
    tab = tom.open_tab(if is_from_board { "/" } else { "/children/{isla}" })
    open = if is_from_board { "Log an outing for Isla" } else { "Log outing" }
    match other {
      :only_reading => {}
      :latest_reading => enter_wind(tom, 17)
      :last_outing => log_all(tom, isla, [unaided(17, 2)])
      :just_saved | :just_canceled => {
        fill_in_outing(tab, opener: open, wind: "17")
        tab.click(if other is :just_saved { "Save outing" } else { "Cancel" })
      }
    }

    wait(5s)
    tab.click(open)
    expect tab.value("Wind during the outing") == ""
    enter_wind(tom, 19)
    wait(5s)
    tab.type("Date", "2027-02-28")
    tab.click("Yes, unaided")
    tab.click("Save outing")
    expect tab.value("Wind during the outing") == ""
    expect logbook(tom, isla).all(entry => entry.report.day != days_ago(1))
  })
}

// ## Beside a trip that hasn't been logged

const confirming = "This is a different sail"

fn trips_on(tab: BrowserTab) -> List<Text> { tab.texts(css(".unlogged li")) }

test "logging by hand shows yesterday's trip, and is saved only once it's confirmed as another sail"
    with scenarios, test_tabs {
  is_landed = each(true, false)
  play(() => {
    (People { tom, bo, una_id, .. }, Children { maya, .. }) = three_placed()
    kit = enrolled(tom, bo, "Kit", 20, "Topper")
    send_out(tom, [kit], una_id)
    wait(45m)
    if is_landed { _ = bring_in(tom, [kit]) }
    wait(24h)
    enter_wind(tom, 12)
    tab = tom.open_tab("/")
    fill_in_outing(tab, opener: "Log an outing for Kit")
    tab.click("Save outing")
    expect logbook(tom, kit).is_empty()
    ending = if is_landed { "waiting to be logged" } else { "still afloat" }
    expect trips_on(tab) == ["Topper · Mar 1, 2027, 9:00 AM · {ending}"]

    for target in [confirming, "Save outing"] { tab.click(target) }
    expect logbook(tom, kit).size == 1
    expect (waiting_names(tom).size, who_is_out(tom).size)
      == if is_landed { (1, 0) } else { (0, 1) }

    fill_in_outing(tab, opener: "Log an outing for Maya")
    expect not tab.is_visible(confirming)
    tab.click("Save outing")
    expect logbook(tom, maya).size == 2
  })
}

fn refusal_for(name: Str) -> Text {
  "{name} has a trip that hasn't been logged. Check that this is a different sail."
}

test "a direct call has to name each of the child's unlogged trips, and no other child's"
    with scenarios {
  play(() => {
    (people, Children { isla, maya, .. }) = three_placed()
    People { tom, .. } = people
    keys = [sail(people, maya), sail(people, maya), sail(people, maya), sail(people, maya)]
    tom.send(Server.landed.dismiss([keys[0]]))
    send_back(tom, [keys[3]])
    islas = sail(people, isla).trip_id
    ids = keys[1..].map(key => key.trip_id)
    report = unaided(12, 3, "Topper")
    for left_out in ids {
      known = ids.filter(id => id != left_out) + [islas]
      expect tom.send(Server.outings.log(maya, [], report, known)) fails e
        and e.message == refusal_for("Maya")
    }

    tom.send(Server.outings.log(maya, [], report, ids))
    id = logbook(tom, maya)[0].id
    _ = tom.send(Server.outings.correct(maya, id, [], Edit.of(report, unaided(9, 0, "Topper"))))
    expect logbook(tom, maya).map(entry => entry.report.wind) == [9, 14]
  })
}

test "a trip that starts while the form is open has to be seen and confirmed"
    with scenarios, test_tabs {
  (had_another, has_caught_up, is_from_board) =
    (each(false, true), each(false, true), each(false, true))
  play(() => {
    (people, Children { maya, .. }) = three_placed()
    People { tom, una, una_id, .. } = people
    if had_another { _ = sail(people, maya) }
    tab = tom.open_tab(if is_from_board { "/" } else { "/children/{maya}" })
    fill_in_outing(tab, opener: if is_from_board { "Log an outing for Maya" } else { "Log outing" })
    if had_another { tab.click(confirming) }

    tab.set_network(:offline)
    send_out(una, [maya], una_id)
    if not has_caught_up { tab.click("Save outing") }
    tab.set_network(:ok)
    wait(15s)
    expect tab.is_visible(refusal_for("Maya")) == not has_caught_up
    expect trips_on(tab).size == if had_another { 2 } else { 1 }
    tab.click("Save outing")
    expect logbook(tom, maya).size == 1

    for target in [confirming, "Save outing"] { tab.click(target) }
    expect logbook(tom, maya).size == 2
  })
}

// Tom's form for Maya, who is afloat and already has an outing today.
fn form_with_both_questions() -> (TestClient, Text, BrowserTab) {
  (People { tom, una, una_id, .. }, Children { maya, .. }) = three_placed()
  send_out(una, [maya], una_id)
  log_all(una, maya, [unaided(12, 0, "Topper")])
  tab = tom.open_tab("/")
  fill_in_outing(tab, opener: "Log an outing for Maya")
  (tom, maya, tab)
}

test "a day's second outing beside a trip takes both confirmations" with scenarios, test_tabs {
  outing = "This is a different outing"
  (first, second) = each((outing, confirming), (confirming, outing))
  play(() => {
    (tom, maya, tab) = form_with_both_questions()
    for target in [first, "Save outing"] { tab.click(target) }
    expect logbook(tom, maya).size == 2
    for target in [second, "Save outing"] { tab.click(target) }
    expect logbook(tom, maya).size == 3 and who_is_out(tom) == ["Maya una"]
  })
}

test "a date that has no outing leaves just the question about the trip" with scenarios, test_tabs {
  play(() => {
    (tom, maya, tab) = form_with_both_questions()
    tab.type("Date", "2027-02-28")
    expect not tab.is_visible("This is a different outing")
    tab.click("Save outing")
    expect logbook(tom, maya).size == 2
    for target in [confirming, "Save outing"] { tab.click(target) }
    expect logbook(tom, maya).size == 3
  })
}

// ## Mending mistakes

test "a correction or a deletion takes back the clearance that a mistake gave"
    with scenarios, test_tabs {
  play(() => {
    (People { admin, tom, ann, .. }, isla) = isla_enrolled()
    log_all(tom, isla, [unaided(12, 3), unaided(12, 2), unaided(12, 1)])
    enter_wind(tom, 12)
    tab = admin.open_tab("/children/{isla}")
    tab.click("Change the outing on Feb 27, 2027")
    tab.click("Delete")
    tab.click("Delete outing")
    expect placing_of(ann, isla) == :alone

    tab.click("Change the outing on Feb 26, 2027")
    tab.click("Correct")
    tab.click("No, needed help")
    tab.click("Save correction")
    expect tab.is_visible("Logged by tom, corrected by Admin")
    expect logbook(ann, isla).map(entry => entry.report) == [unaided(12, 1), helped(12, 3)]
    expect placing_of(ann, isla) == :with_instructor
    expect not ann.open_tab("/children/{isla}").is_visible("Change the outing on Feb 26, 2027")
  })
}

test "an outing can't be changed by a parent, from a stale screen, or into the future"
    with scenarios {
  play(() => {
    (People { admin, tom, ann, .. }, isla) = isla_enrolled()
    log_all(tom, isla, [helped(9)])
    entry = copy logbook(tom, isla)[0]
    correcting = Server.outings.correct(isla, entry.id, [], Edit.of(helped(9), unaided(9)))
    deleting = Server.outings.delete(isla, Seen.of(entry))
    expect ann.send(correcting) fails e and e.kind is :forbidden
    expect ann.send(deleting) fails e and e.kind is :forbidden
    for wrong in [helped(9, -1), unaided(9, boat: "Yacht")] {
      expect tom.send(Server.outings.correct(isla, entry.id, [], Edit.of(helped(9), wrong))) fails e
        and e.kind is :invalid
    }

    _ = admin.send(correcting)
    expect tom.send(deleting) fails e and e.code == "changed_elsewhere"
    admin.send(Server.outings.delete(isla, Seen.of(logbook(tom, isla)[0])))
    expect tom.send(correcting) fails e and e.message == "That outing has been deleted."
  })
}

test "a correction may keep a boat type that has been removed, but not choose one"
    with scenarios, test_tabs {
  play(() => {
    (People { admin, tom, .. }, Children { maya, .. }) = three_placed()
    log_all(tom, maya, [unaided(9, 3, "Optimist")])
    admin.send(Server.school.remove_boat("Optimist"))
    tab = tom.open_tab("/children/{maya}")
    for target in ["Change the outing on Feb 26, 2027", "Correct"] { tab.click(target) }
    expect tab.texts(css("dialog option")) == ["Choose…", "Optimist", "Topper"]
    tab.type("Wind during the outing", "11")
    tab.click("Save correction")
    expect logbook(tom, maya)[0].report == unaided(11, 3, "Optimist")

    for target in ["Change the outing on Feb 22, 2027", "Correct"] { tab.click(target) }
    expect tab.texts(css("dialog option")) == ["Choose…", "Topper"]
  })
}

test "a correction that keeps its date needs no confirming" with scenarios, test_tabs {
  play(() => {
    (People { tom, .. }, isla) = isla_enrolled()
    log_all(tom, isla, [unaided(9), unaided(12)])
    tab = tom.open_tab("/children/{isla}")
    tab.click(in_row("12 knots", "Change the outing on Mar 1, 2027"))
    tab.click("Correct")
    tab.click("No, needed help")
    tab.click("Save correction")
    expect logbook(tom, isla).map(entry => entry.report) == [helped(12), unaided(9)]
  })
}

test "correcting a date shows the outing that a colleague has logged for that day"
    with scenarios, test_tabs {
  play(() => {
    (People { admin, tom, .. }, isla) = isla_enrolled()
    log_all(admin, isla, [unaided(12, 1)])
    log_all(tom, isla, [unaided(12)])
    tab = tom.open_tab("/children/{isla}")
    tab.click("Change the outing on Mar 1, 2027")
    tab.click("Correct")
    tab.type("Date", "2027-02-28")
    tab.click("Save correction")
    expect tab.is_visible("Admin has logged one for that day: Optimist in 12 knots, unaided.")
  })
}

test "a day gets another outing only once each that's there has been confirmed as different"
    with scenarios, test_tabs {
  (is_correction, had_another, has_caught_up) =
    (each(false, true), each(false, true), each(false, true))
  play(() => {
    (People { admin, tom, .. }, isla) = isla_enrolled()
    log_all(tom, isla, [unaided(12, 7)])
    if had_another { log_all(admin, isla, [helped(5)]) }
    tab = tom.open_tab("/children/{isla}")
    if is_correction {
      for target in ["Change the outing on Feb 22, 2027", "Correct"] { tab.click(target) }
      tab.type("Date", "2027-03-01")
    } else {
      fill_in_outing(tab)
    }

    save = if is_correction { "Save correction" } else { "Save outing" }
    if had_another { tab.click("This is a different outing") }

    tab.set_network(:offline)
    if had_another {
      admin.send(Server.outings.delete(isla, Seen.of(logbook(admin, isla)[0])))
    }

    log_all(admin, isla, [unaided(12)])
    if not has_caught_up { tab.click(save) }
    tab.set_network(:ok)
    wait(30s)
    tab.click(save)
    expect logbook(tom, isla).count(entry => entry.report.day == days_ago(0)) == 1

    tab.click("This is a different outing")
    tab.click(save)
    expect logbook(tom, isla).count(entry => entry.report.day == days_ago(0)) == 2
  })
}
