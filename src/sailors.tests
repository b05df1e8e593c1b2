import test_tabs { css }
import server/scenarios { anonymous }
import ./children
import ./main { play }
import ./helpers/accounts { invited, joined }
import ./helpers/families { names_seen_by }

test "parents see only their own children, and instructors see them all" with scenarios, test_tabs {
  play(() => {
    (ann, bo, (tom, _)) = (joined("ann"), joined("bo"), invited("tom", :instructor))
    isla = ann.send(Server.children.register("Isla", 12))
    _ = bo.send(Server.children.register("Finn", 12))
    _ = ann.send(Server.children.register("Éamon", 12))
    expect names_seen_by(ann) == ["Éamon", "Isla"] and names_seen_by(bo) == ["Finn"]
    expect names_seen_by(tom) == ["Éamon", "Finn", "Isla"]

    expect bo.open_tab("/children/{isla}").texts(css("h1")) == ["That child can't be found."]
    expect anonymous().send(Server.sailors.profile(isla)) fails e and e.kind is :signed_out
  })
}
