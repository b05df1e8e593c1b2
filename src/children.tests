import test_tabs { css, open_tab }
import server/scenarios { becomes_true, kill, start }
import ./main { play }
import ./sailors
import ./helpers/accounts { invited, join_by_form, joined, signed_in }
import ./helpers/families { change_limit, names_seen_by, sailor, take_off_roll }
import ./helpers/logbooks { log_all, unaided }
import ./helpers/schools { People, isla_enrolled }

test "a parent joins, and registers a child with a limit" with scenarios, test_tabs {
  play(() => {
    tab = open_tab("/")
    join_by_form(tab, "ann")
    tab.click("Register a child")
    tab.type("Child's full name", "Isla Reid")
    tab.type("Strongest wind you allow", "61")
    tab.click("Register")
    expect tab.is_visible("Enter a whole number of knots, from 0 to 60.")
    tab.type("Strongest wind you allow", "12")
    expect tab.has_text(css("form"), "Force 4, moderate breeze")
    tab.click("Register")
    expect tab.texts(css(".child-card h2")) == ["Isla Reid"]
    expect tab.has_text(css(".child-card"), "12 knots")
  })
}

test "a family can't have two children of one name, or more than twelve" with scenarios {
  play(() => {
    (ann, bo) = (joined("ann"), joined("bo"))
    _ = ann.send(Server.children.register("Isla", 10))
    _ = bo.send(Server.children.register("Isla", 10))
    expect ann.send(Server.children.register(" ISLA ", 10)) fails e
      and e.message == "You already have a child with that name."
    for number in 2..=12 { _ = ann.send(Server.children.register("Child {number}", 10)) }
    expect ann.send(Server.children.register("Finn", 10)) fails e
      and e.message == "One account can have up to 12 children."
  })
}

test "a child is registered once, even if that's sent again after a crash" with scenarios {
  play(() => {
    ann = joined("ann")
    same_call = ann.with_header("idempotency-key", "k1")
    _ = same_call.send(Server.children.register("Isla", 10))
    kill()
    start([])
    _ = same_call.send(Server.children.register("Isla", 10))
    expect ann.send(Server.sailors.overview()).sailors.size == 1
  })
}

// ## Limits

test "a parent changes their limit, and an instructor's screen follows" with scenarios, test_tabs {
  play(() => {
    (ann, (tom, _)) = (joined("ann"), invited("tom", :instructor))
    isla = ann.send(Server.children.register("Isla", 12))
    (home, dock) = (ann.open_tab("/children/{isla}"), tom.open_tab("/children/{isla}"))
    home.click("Change limit")
    home.type("Strongest wind you allow", "8")
    home.click("Save limit")
    expect home.is_visible("You allow 8 knots")
    expect becomes_true(5s, () => dock.is_visible("ann allows 8 knots"))
    expect dock.texts(css(".limit-card .figure")) == ["8 knots"]
    expect not dock.is_visible("Change limit")
  })
}

test "staff can't change a limit, except for a child of their own" with scenarios {
  play(() => {
    (ann, (tom, _)) = (joined("ann"), invited("tom", :instructor))
    isla = ann.send(Server.children.register("Isla", 12))
    raising = Server.children.set_limit(isla, Edit.of(12, 20))
    for staff in [copy tom, signed_in("admin")] {
      expect staff.send(raising) fails e and e.message == "Only a parent of Isla can do that."
    }

    expect joined("bo").send(raising) fails e and e.kind is :not_found
    expect sailor(ann, isla).limit == 12

    kit = tom.send(Server.children.register("Kit", 12))
    expect tom.send(Server.children.set_limit(kit, Edit.of(12, 20))) == 20
  })
}

test "a raise that arrives late doesn't undo a lower limit that was saved since" with scenarios {
  play(() => {
    ann = joined("ann")
    isla = ann.send(Server.children.register("Isla", 12))
    change_limit(ann, isla, 8)
    expect ann.send(Server.children.set_limit(isla, Edit.of(12, 20))) fails e
      and e.code == "changed_elsewhere"
    expect sailor(ann, isla).limit == 8
  })
}

test "a limit that was confirmed is kept, even if the server crashes or its disk fails"
    with scenarios {
  play(() => {
    ann = joined("ann")
    isla = ann.send(Server.children.register("Isla", 12))
    reply = simulate(() => ann.post_call(Server.children.set_limit(isla, Edit.of(12, 8))))
    limit = sailor(ann, isla).limit
    expect limit == 8 or (limit == 12 and reply.end != :status(200))
  })
}

// ## Correcting and deleting

test "a parent corrects a child's name once they're off the roll, but not to a sibling's"
    with scenarios, test_tabs {
  play(() => {
    (People { tom, ann, .. }, isla) = isla_enrolled()
    _ = ann.send(Server.children.register("Finn", 8))
    tab = ann.open_tab("/children/{isla}")
    tab.click("Correct name")
    tab.type("Child's full name", "Finn")
    tab.click("Save name")
    expect tab.has_text(css("dialog"), "Ask an instructor to take Isla off the roll first.")
    take_off_roll(tom, isla)
    tab.click("Save name")
    expect tab.has_text(css("dialog"), "You already have a child with that name.")
    tab.type("Child's full name", "Isla Reid")
    tab.click("Save name")
    expect sailor(tom, isla).name == "Isla Reid"
    expect tom.send(Server.children.rename(isla, Edit.of("Isla Reid", "Kit"))) fails e
      and e.kind is :forbidden
  })
}

test "only their parent can delete a child, and only once they're off the roll"
    with scenarios, test_tabs {
  play(() => {
    (People { admin, tom, ann, .. }, isla) = isla_enrolled()
    log_all(tom, isla, [unaided(9)])
    deleting = Server.children.delete(isla, Seen.of("Isla"))
    expect not ann.open_tab("/children/{isla}").is_visible("Delete child")
    expect ann.send(deleting) fails e
      and e.message == "Ask an instructor to take Isla off the roll first."

    take_off_roll(tom, isla)
    expect admin.send(deleting) fails e and e.kind is :forbidden
    tab = ann.open_tab("/children/{isla}")
    tab.click("Delete child")
    tab.click("Delete")
    expect tab.address() == "/family" and names_seen_by(tom).is_empty()
  })
}
