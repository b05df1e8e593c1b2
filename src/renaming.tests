// Enrolling a child who has been renamed.
import calls { Edit }
import test_tabs { css }
import server/scenarios { TestClient }
import ../share/placing { Placing }
import ./children
import ./main { play }
import ./outings { log_all, unaided }
import ./readings { enter_wind, placing_of }
import ./roll { Crew, enrolled, new_school, put_on_roll, take_off_roll }
import ./sailors { sailor }

fn rename(parent: TestClient, child_id: Str, name: Text) {
  _ = parent.send(Server.children.rename(child_id, Edit.of(sailor(parent, child_id).name, name)))
}

// Ann's daughter, who has proved herself in 18 knots and has been taken off the roll.
fn former_sailor(crew: Crew) -> Text {
  isla = enrolled(crew.tom, crew.ann, "Isla", 20, "Topper")
  log_all(crew.tom, isla, [unaided(18, 2, "Topper"), unaided(18, 1, "Topper")])
  take_off_roll(crew.tom, isla)
  isla
}

test "a renamed child gets their outings only once an instructor says it's the same child"
    with scenarios, test_tabs {
  play(() => {
    crew = new_school()
    (Crew { tom, ann, .. }, id) = (crew, former_sailor(crew))
    enter_wind(tom, 15)
    for name in ["Spare", "Rory"] { rename(ann, id, name) }
    expect put_on_roll(tom, id) fails e
      and e.message == "Rory was called Isla before. Confirm that it's the same child."

    tab = tom.open_tab("/children/{id}")
    for (answer, placing) in [("Cancel", none), ("It's the same child", some(Placing.alone))] {
      tab.click("Enroll: Rory")
      tab.click(css("[role=menuitemradio]", text: "Topper"))
      expect tab.is_visible("Is Rory the child who was called Isla?")
      tab.click(answer)
      expect placing_of(tom, id) == placing
    }

    take_off_roll(tom, id)
    put_on_roll(tom, id)
  })
}

test "a child who has no outings, or has their old name back, needs no confirming" with scenarios {
  play(() => {
    crew = new_school()
    (Crew { tom, ann, .. }, isla) = (crew, former_sailor(crew))
    finn = ann.send(Server.children.register("Fin", 8))
    rename(ann, finn, "Finn")
    for name in ["Rory", "Isla"] { rename(ann, isla, name) }
    for id in [finn, isla] { put_on_roll(tom, id) }
  })
}
