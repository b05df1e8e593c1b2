// Nothing is logged by hand beside an unlogged trip without confirming.
import calls { Edit }
import test_tabs { BrowserTab, css }
import server/scenarios { wait }
import ./landed
import ./main { play }
import ./outings
import ./helpers/families { enrolled }
import ./helpers/logbooks { logbook, unaided }
import ./helpers/sailing { bring_in, enter_wind, send_back, send_out, waiting_names, who_is_out }
import ./helpers/schools { Children, People, sail, three_placed }
import ./helpers/screens { fill_in_outing }

const confirming = "This is a different sail"

fn trips_on(tab: BrowserTab) -> List<Text> { tab.texts(css(".unlogged li")) }

test "logging by hand shows yesterday's trip, and is saved only once it's confirmed as another sail"
    with scenarios, test_tabs {
  is_landed = each(true, false)
  play(() => {
    (People { tom, bo, una_id, .. }, Children { maya, .. }) = three_placed()
    kit = enrolled(tom, bo, "Kit", 20, "Topper")
    send_out(tom, [kit], una_id)
    wait(45m)
    if is_landed { _ = bring_in(tom, [kit]) }
    wait(24h)
    enter_wind(tom, 12)
    tab = tom.open_tab("/")
    fill_in_outing(tab, opener: "Log an outing for Kit")
    tab.click("Save outing")
    expect logbook(tom, kit).is_empty()
    ending = if is_landed { "waiting to be logged" } else { "still afloat" }
    expect trips_on(tab) == ["Topper · Mar 1, 2027, 9:00 AM · {ending}"]

    for target in [confirming, "Save outing"] { tab.click(target) }
    expect logbook(tom, kit).size == 1
    expect (waiting_names(tom).size, who_is_out(tom).size)
      == if is_landed { (1, 0) } else { (0, 1) }

    fill_in_outing(tab, opener: "Log an outing for Maya")
    expect not tab.is_visible(confirming)
    tab.click("Save outing")
    expect logbook(tom, maya).size == 2
  })
}

fn refusal_for(name: Str) -> Text {
  "{name} has a trip that hasn't been logged. Check that this is a different sail."
}

test "a direct call has to name each of the child's unlogged trips, and no other child's"
    with scenarios {
  play(() => {
    (people, Children { isla, maya, .. }) = three_placed()
    People { tom, .. } = people
    keys = [sail(people, maya), sail(people, maya), sail(people, maya), sail(people, maya)]
    tom.send(Server.landed.dismiss([keys[0]]))
    send_back(tom, [keys[3]])
    islas = sail(people, isla).trip_id
    ids = keys[1..].map(key => key.trip_id)
    report = unaided(12, 3, "Topper")
    for left_out in ids {
      known = ids.filter(id => id != left_out) + [islas]
      expect tom.send(Server.outings.log(maya, [], report, known)) fails e
        and e.message == refusal_for("Maya")
    }

    tom.send(Server.outings.log(maya, [], report, ids))
    id = logbook(tom, maya)[0].id
    _ = tom.send(Server.outings.correct(maya, id, [], Edit.of(report, unaided(9, 0, "Topper"))))
    expect logbook(tom, maya).map(entry => entry.report.wind) == [9, 14]
  })
}

test "a trip that starts while the form is open has to be seen and confirmed"
    with scenarios, test_tabs {
  (had_another, has_caught_up, is_from_board) =
    (each(false, true), each(false, true), each(false, true))
  play(() => {
    (people, Children { maya, .. }) = three_placed()
    People { tom, una, una_id, .. } = people
    if had_another { _ = sail(people, maya) }
    tab = tom.open_tab(if is_from_board { "/" } else { "/children/{maya}" })
    fill_in_outing(tab, opener: if is_from_board { "Log an outing for Maya" } else { "Log outing" })
    if had_another { tab.click(confirming) }

    tab.set_network(:offline)
    send_out(una, [maya], una_id)
    if not has_caught_up { tab.click("Save outing") }
    tab.set_network(:ok)
    wait(15s)
    expect tab.is_visible(refusal_for("Maya")) == not has_caught_up
    expect trips_on(tab).size == if had_another { 2 } else { 1 }
    tab.click("Save outing")
    expect logbook(tom, maya).size == 1

    for target in [confirming, "Save outing"] { tab.click(target) }
    expect logbook(tom, maya).size == 2
  })
}
