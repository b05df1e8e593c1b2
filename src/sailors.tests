import test_tabs { css }
import server/scenarios { anonymous }
import ./children
import ./main { play }
import ./school
import ./helpers/accounts { invited, joined }
import ./helpers/families { Slip, enrolled, names_seen_by, retyped }
import ./helpers/sailing { enter_wind }
import ./helpers/schools { People, isla_enrolled }

test "parents see only their own children, and instructors see them all" with scenarios, test_tabs {
  play(() => {
    (ann, bo, (tom, _)) = (joined("ann"), joined("bo"), invited("tom", :instructor))
    isla = ann.send(Server.children.register("Isla", 12))
    _ = bo.send(Server.children.register("Finn", 12))
    _ = ann.send(Server.children.register("Éamon", 12))
    expect names_seen_by(ann) == ["Éamon", "Isla"] and names_seen_by(bo) == ["Finn"]
    expect names_seen_by(tom) == ["Éamon", "Finn", "Isla"]

    expect bo.open_tab("/children/{isla}").texts(css("h1")) == ["That child can't be found."]
    expect anonymous().send(Server.sailors.profile(isla)) fails e and e.kind is :signed_out
  })
}

// ## Names that read the same

test "a name that's typed another way is the same name, for namesakes, siblings and boat types"
    with scenarios, test_tabs {
  name = "Zoë-Ann O'Neill"
  other = retyped(name, each(Slip.all))
  play(() => {
    (People { admin, tom, ann, bo, .. }, _) = isla_enrolled()
    _ = enrolled(tom, ann, name, 20)
    _ = enrolled(tom, bo, other, 5)
    enter_wind(tom, 12)
    expect tom.open_tab("/").count(css(".namesake")) == 2
    expect ann.send(Server.children.register(other, 5)) fails e
      and e.message == "You already have a child with that name."

    admin.send(Server.school.add_boat(name))
    expect admin.send(Server.school.add_boat(other)) fails e
      and e.message == "The school already has that boat type."
  })
}
