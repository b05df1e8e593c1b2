import test_tabs { css }
import server/scenarios { becomes_true, kill, start, wait }
import ./main { play }
import ./helpers/accounts { joined }
import ./helpers/sailing {
  closure_seen_by, enter_wind, placing_of, reopen_water, send_out, who_is_out,
}
import ./helpers/schools { Children, People, three_placed }

test "an instructor closes the water, every parent sees why, and nobody launches until it's reopened"
    with scenarios, test_tabs {
  play(() => {
    (People { tom, una, ann, bo, .. }, Children { isla, finn, maya }) = three_placed()
    expect ann.send(Server.water.close("Thunder")) fails e and e.kind is :forbidden
    expect tom.post("/_calls/water/close", `{"reason":" "}`).status() == 400
    tab = tom.open_tab("/")
    tab.click("Close the water")
    tab.type("Reason", " ")
    tab.click("Close it")
    expect tab.is_visible("Say why the water is closed.") and closure_seen_by(ann) is none
    tab.type("Reason", "Thunder")
    tab.click("Close it")

    homes = [ann.open_tab("/children/{isla}"), bo.open_tab("/"), joined("cy").open_tab("/")]
    for home in homes {
      expect home.texts(css(".closed .note")) == ["Thunder"]
        and not home.is_visible("Reopen the water")
    }

    expect [isla, maya, finn].map(id => placing_of(tom, id)?.name else "")
      == ["alone", "with_instructor", "ashore"]
    tab.click("Launch Isla")
    tab.click("Launch alone")
    expect tab.is_visible("Nobody was launched. Isla can't go while the water is closed.")
    expect reopen_water(ann) fails e and e.kind is :forbidden

    unas = una.open_tab("/")
    unas.click("Reopen the water")
    unas.click("Reopen")
    expect becomes_true(5s, () => homes.all(home => home.count(css(".closed")) == 0))
    wait(5s)
    tab.click("Launch alone")
    expect who_is_out(tom) == ["Isla alone"]
  })
}

test "a closure lasts through a restart, and until the school's midnight on every screen"
    with scenarios, test_tabs {
  play(() => {
    (People { tom, ann, .. }, Children { isla, .. }) = three_placed()
    wait(12h)
    tom.send(Server.water.close("Thunder"))
    kill()
    start([])
    wait(58m)
    (home, cut_off) = (ann.open_tab("/"), tom.open_tab("/"))
    cut_off.set_network(:offline)
    expect home.is_visible("Thunder") and cut_off.is_visible("Thunder")
    wait(3m)
    expect not home.is_visible("Thunder") and not cut_off.is_visible("Thunder")
    expect send_out(tom, [isla]) fails e and e.message.contains("until today's wind is entered")
    enter_wind(tom, 12)
    send_out(tom, [isla])
  })
}

test "a late press doesn't lift a newer closure, even one for the same reason" with scenarios {
  is_reopened = each(false, true)
  play(() => {
    (People { tom, una, .. }, _) = three_placed()
    tom.send(Server.water.close("Thunder"))
    late = Server.water.reopen(Seen.of(closure_seen_by(una) else panic("it's closed")))
    if is_reopened { reopen_water(tom) }
    tom.send(Server.water.close("Thunder"))
    expect una.send(late) fails e and e.code == "changed_elsewhere"
    expect closure_seen_by(una) is not none
  })
}

test "a reason has at most 200 characters" with scenarios, test_tabs {
  letter = each("a", "ä", "🌩")
  play(() => {
    (People { tom, ann, .. }, _) = three_placed()
    for length in [201, 100_000] {
      expect tom.post("/_calls/water/close", "\{\"reason\":\"{letter.repeat(length)}\"}").status()
        == 400
    }

    tab = tom.open_tab("/")
    tab.click("Close the water")
    tab.paste("Reason", letter.repeat(201))
    tab.click("Close it")
    expect tab.is_visible("Keep the reason to 200 characters.") and closure_seen_by(ann) is none
    tab.type("Reason", letter.repeat(200))
    tab.click("Close it")
    expect closure_seen_by(ann)?.reason == letter.repeat(200)
  })
}
