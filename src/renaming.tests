// A new name never gives one child another's outings or clearance.
import calls { Edit, Seen }
import test_tabs
import server/scenarios { TestClient, wait }
import ../share/placing { Placing }
import ./children
import ./main { play }
import ./outings
import ./roll
import ./helpers/families { enrolled, listing_seen_by, put_on_roll, sailor, take_off_roll }
import ./helpers/logbooks { log_all, logbook, unaided }
import ./helpers/sailing { enter_wind, placing_of }
import ./helpers/schools { People, empty_school, isla_enrolled }
import ./helpers/screens { fill_in_outing, lists, pick_boat }

fn rename(parent: TestClient, child_id: Str, name: Text) {
  _ = parent.send(Server.children.rename(child_id, Edit.of(sailor(parent, child_id).name, name)))
}

// Ann's daughter, who has proved herself in 18 knots and has been taken off the roll.
fn former_sailor(people: People) -> Text {
  isla = enrolled(people.tom, people.ann, "Isla", 20, "Topper")
  log_all(people.tom, isla, [unaided(18, 2, "Topper"), unaided(18, 1, "Topper")])
  take_off_roll(people.tom, isla)
  isla
}

test "a parent can't list a beginner as sailing alone by swapping two names"
    with scenarios, test_tabs {
  play(() => {
    (People { tom, ann, .. }, isla) = isla_enrolled()
    finn = enrolled(tom, ann, "Finn", 15)
    log_all(tom, isla, [unaided(15, 2), unaided(15, 1)])
    enter_wind(tom, 15)
    _ = ann.post_call(Server.children.rename(isla, Edit.of("Isla", "Spare")))
    _ = ann.post_call(Server.children.rename(finn, Edit.of("Finn", "Isla")))
    _ = ann.post_call(Server.children.rename(isla, Edit.of("Spare", "Finn")))
    expect lists(tom.open_tab("/")) == ["Isla", "Finn", ""]
  })
}

test "a child isn't enrolled under a name that the instructor hasn't seen"
    with scenarios, test_tabs {
  play(() => {
    (People { tom, bo, .. }, _) = isla_enrolled(limit: 10)
    kit = bo.send(Server.children.register("Kit", 60))
    enter_wind(tom, 15)
    tab = tom.open_tab("/")
    tab.set_network(:offline)
    _ = bo.send(Server.children.rename(kit, Edit.of("Kit", "Isla")))
    pick_boat(tab, "Enroll: Kit", "Optimist")
    tab.set_network(:ok)
    wait(30s)
    expect lists(tab) == ["", "", "Isla"] and tab.is_visible("Enroll: Isla")
  })
}

test "a renamed child gets their outings only once an instructor says it's the same child"
    with scenarios, test_tabs {
  play(() => {
    people = empty_school()
    (People { tom, ann, .. }, id) = (people, former_sailor(people))
    enter_wind(tom, 15)
    for name in ["Spare", "Rory"] { rename(ann, id, name) }
    expect put_on_roll(tom, id) fails e
      and e.message == "Rory was called Isla before. Confirm that it's the same child."

    tab = tom.open_tab("/children/{id}")
    for (answer, placing) in [("Cancel", none), ("It's the same child", some(Placing.alone))] {
      pick_boat(tab, "Enroll: Rory", "Topper")
      expect tab.is_visible("Is Rory the child who was called Isla?")
      tab.click(answer)
      expect placing_of(tom, id) == placing
    }

    take_off_roll(tom, id)
    put_on_roll(tom, id)
  })
}

test "a child who has no outings, or has their old name back, needs no confirming" with scenarios {
  play(() => {
    people = empty_school()
    (People { tom, ann, .. }, isla) = (people, former_sailor(people))
    finn = ann.send(Server.children.register("Fin", 8))
    rename(ann, finn, "Finn")
    for name in ["Rory", "Isla"] { rename(ann, isla, name) }
    for id in [finn, isla] { put_on_roll(tom, id) }
  })
}

test "a confirmation doesn't cover a name that's given while the question is open"
    with scenarios, test_tabs {
  is_offline = each(false, true)
  play(() => {
    people = empty_school()
    (People { tom, ann, .. }, id) = (people, former_sailor(people))
    rename(ann, id, "Isla Reid")
    tab = tom.open_tab("/children")
    pick_boat(tab, "Enroll: Isla Reid", "Topper")
    if is_offline { tab.set_network(:offline) }
    rename(ann, id, "Rory")
    wait(5s)
    tab.click("It's the same child")
    if is_offline { tab.set_network(:ok) }
    wait(30s)
    expect sailor(tom, id).enrollment is :off_roll
  })
}

test "no outing is logged for a renamed child until they have their name back"
    with scenarios, test_tabs {
  play(() => {
    people = empty_school()
    (People { tom, ann, .. }, id) = (people, former_sailor(people))
    rename(ann, id, "Rory")
    refusal = "Rory was called Isla before. Enroll them, and confirm that it's the same child, before logging an outing."
    expect log_all(tom, id, [unaided(9)]) fails e and e.message == refusal

    tab = tom.open_tab("/children/{id}")
    fill_in_outing(tab, wind: "9")
    tab.type("Boat type", "Topper")
    tab.click("Save outing")
    expect tab.is_visible(refusal) and logbook(tom, id).size == 2

    rename(ann, id, "Isla")
    wait(5s)
    tab.click("Save outing")
    expect logbook(tom, id).size == 3
  })
}

table Name | text: Str {
  isla     | "Isla"
  capitals | "ISLA"
  rory     | "Rory"
  spare    | "Spare"
}

type Step = rename(Name) | log | empty_logbook | enroll | take_off

test "enrolling asks about the name before the first rename, just until that's settled" (
  steps: List<Step>,
) with scenarios {
  set_time_limit(3m)
  play(() => {
    people = empty_school()
    (People { tom, ann, .. }, id) = (people, former_sailor(people))
    var name = "Isla", earlier: Text? = none
    for step in steps + [Step.enroll] {
      match step {
        :rename(chosen) => {
          rename(ann, id, chosen.text)
          if earlier is none and not logbook(tom, id).is_empty() { earlier = name }
          name = chosen.text
          if earlier?.lower_ascii() == name.lower_ascii() { earlier = none }
        }
        :log if earlier is none => log_all(tom, id, [unaided(9)])
        :log => {
          expect log_all(tom, id, [unaided(9)]) fails e and e.kind is :invalid
        }
        :empty_logbook => for entry in logbook(tom, id) {
          tom.send(Server.outings.delete(id, Seen.of(entry)))
        }
        :enroll => {
          enroll_confirming(tom, id, earlier)
          take_off_roll(tom, id)
          earlier = none
        }
        :take_off => take_off_roll(tom, id)
      }

      expect sailor(tom, id).earlier_name == earlier
    }
  })
}

// Enrolls a child, and expects that to take this earlier name and no other.
fn enroll_confirming(instructor: TestClient, child_id: Str, earlier: Text?) {
  seen = listing_seen_by(instructor, child_id)
  for wrong in [none] + Name.all.map(name => some(Text(name.text))) {
    if earlier is not none and wrong != earlier {
      expect instructor.send(Server.roll.enroll(child_id, seen, "Topper", wrong)) fails e
        and e.kind is :invalid
    }
  }

  instructor.send(Server.roll.enroll(child_id, seen, "Topper", earlier))
}
