import test_tabs { css, open_tab }
import server/scenarios { kill, start }
import ./account { join_by_form, joined }
import ./main { play }
import ./sailors

test "a parent joins, and registers a child with a limit" with scenarios, test_tabs {
  play(() => {
    tab = open_tab("/")
    join_by_form(tab, "ann")
    tab.click("Register a child")
    tab.type("Child's full name", "Isla Reid")
    tab.type("Strongest wind you allow", "61")
    tab.click("Register")
    expect tab.is_visible("Enter a whole number of knots, from 0 to 60.")
    tab.type("Strongest wind you allow", "12")
    expect tab.has_text(css("form"), "Force 4, moderate breeze")
    tab.click("Register")
    expect tab.texts(css(".child-card h2")) == ["Isla Reid"]
    expect tab.has_text(css(".child-card"), "12 knots")
  })
}

test "a family can't have two children of one name, or more than twelve" with scenarios {
  play(() => {
    (ann, bo) = (joined("ann"), joined("bo"))
    _ = ann.send(Server.children.register("Isla", 10))
    _ = bo.send(Server.children.register("Isla", 10))
    expect ann.send(Server.children.register(" ISLA ", 10)) fails e
      and e.message == "You already have a child with that name."
    for number in 2..=12 { _ = ann.send(Server.children.register("Child {number}", 10)) }
    expect ann.send(Server.children.register("Finn", 10)) fails e
      and e.message == "One account can have up to 12 children."
  })
}

test "a child is registered once, even if that's sent again after a crash" with scenarios {
  play(() => {
    ann = joined("ann")
    same_call = ann.with_header("idempotency-key", "k1")
    _ = same_call.send(Server.children.register("Isla", 10))
    kill()
    start([])
    _ = same_call.send(Server.children.register("Isla", 10))
    expect ann.send(Server.sailors.overview()).sailors.size == 1
  })
}
