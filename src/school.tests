import test_tabs { css }
import server/scenarios
import ./main { play }
import ./helpers/accounts { invited, signed_in }
import ./helpers/families { Slip, put_on_roll, retyped, take_off_roll }
import ./helpers/logbooks { log_all, unaided }
import ./helpers/sailing { enter_wind, placing_of }
import ./helpers/schools { People, choose_zone, isla_enrolled }

test "an admin lists the boat types, and each can be there only once" with scenarios, test_tabs {
  play(() => {
    tab = signed_in("admin").open_tab("/")
    tab.click("School")
    for boat in ["Topper", " Optimist ", "Pico", "optimist"] {
      tab.type("New boat type", boat)
      tab.click("Add")
    }

    expect tab.is_visible("The school already has that boat type.")
    tab.click("Remove Pico")
    expect tab.texts(css(".boat")) == ["Optimist", "Topper"]
  })
}

test "experience in a boat type counts again once it's put back" with scenarios {
  play(() => {
    (People { admin, tom, .. }, isla) = isla_enrolled()
    log_all(tom, isla, [unaided(12, 2, "Topper"), unaided(12, 1, "Topper")])
    admin.send(Server.school.remove_boat("Topper"))
    admin.send(Server.school.add_boat("topper"))
    put_back = admin.send(Server.school.settings()).boats[1]
    put_on_roll(tom, isla, put_back)
    enter_wind(tom, 12)
    expect placing_of(tom, isla) == :alone
  })
}

test "a boat type that's put back is spelled as in the logbooks, however it's typed"
    with scenarios {
  name = "Zoë-Ann's Nacra"
  (typed, is_off_roll) = (retyped(name, each(Slip.all)), each(false, true))
  play(() => {
    (People { admin, tom, .. }, isla) = isla_enrolled()
    admin.send(Server.school.add_boat(name))
    log_all(tom, isla, [unaided(12, 2, name), unaided(12, 1)])
    if is_off_roll { take_off_roll(tom, isla) }
    admin.send(Server.school.remove_boat(name))
    admin.send(Server.school.add_boat(typed))
    expect admin.send(Server.school.settings()).boats == ["Optimist", "Topper", name]
  })
}

test "an admin chooses the time zone, which has to exist" with scenarios, test_tabs {
  play(() => {
    admin = signed_in("admin")
    tab = admin.open_tab("/school")
    tab.type("The school's time zone", "new york")
    tab.click("America/New York")
    tab.click("Save time zone")
    expect choose_zone(admin, "Atlantis") fails e and e.kind is :invalid
    expect admin.send(Server.school.settings()).time_zone == "America/New_York"
  })
}

test "an instructor can't change the school's settings" with scenarios, test_tabs {
  play(() => {
    (tom, _) = invited("tom", :instructor)
    expect not tom.open_tab("/").is_visible("School")
    expect tom.send(Server.school.add_boat("Pico")) fails e
      and e.message == "Only an admin can do that."
    expect tom.send(Server.school.remove_boat("Pico")) fails e and e.kind is :forbidden
    expect choose_zone(tom, "UTC") fails e and e.kind is :forbidden
  })
}
