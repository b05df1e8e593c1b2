import calls { Edit }
import tasks
import test_tabs { css }
import server/scenarios { TestClient, becomes_true, wait }
import ./main { play }
import ./roll
import ./helpers/accounts { invited, joined, signed_in }
import ./helpers/families {
  change_limit, enrolled, invite_parent, listing_seen_by, names_seen_by, put_on_roll, sailor,
  second_seen_by, take_off_roll,
}
import ./helpers/logbooks { log_all, unaided }
import ./helpers/sailing { enter_wind, placing_of }
import ./helpers/schools { People, empty_school, isla_enrolled }

// Makes Cy the child's second parent. She's invited in capitals, and before she has an account.
fn with_cy(parent: TestClient, child_id: Str, limit: Knots) -> TestClient {
  invite_parent(parent, child_id, "CY")
  cy = joined("cy")
  cy.send(Server.parents.accept(child_id, limit))
  cy
}

test "each parent has their own limit, and the lower one applies" with scenarios {
  play(() => {
    (People { tom, ann, .. }, isla) = isla_enrolled(limit: 15)
    cy = with_cy(ann, isla, 10)
    enter_wind(tom, 12)
    expect placing_of(tom, isla) == :ashore
    change_limit(ann, isla, 18)
    expect sailor(tom, isla).limit == 10
    change_limit(cy, isla, 25)
    expect sailor(tom, isla).limit == 18 and placing_of(tom, isla) == :with_instructor
  })
}

test "staff can't make themselves a parent, or remove the stricter one" with scenarios {
  play(() => {
    (People { admin, ann, .. }, isla) = isla_enrolled()
    expect invite_parent(admin, isla, "admin") fails e and e.kind is :forbidden
    invite_parent(ann, isla, "cy")
    expect admin.send(Server.parents.accept(isla, 40)) fails e and e.kind is :not_found
    expect admin.send(Server.parents.decline(isla)) fails e and e.kind is :not_found
    joined("cy").send(Server.parents.accept(isla, 5))
    removing = Server.parents.remove_second(isla, second_seen_by(admin, isla))
    expect admin.send(removing) fails e and e.kind is :forbidden
  })
}

test "an invitation opens nothing until it's accepted, and can be withdrawn" with scenarios {
  play(() => {
    (People { ann, bo, .. }, isla) = isla_enrolled()
    expect invite_parent(ann, isla, "Ann") fails e and e.message == "That's your own address."
    invite_parent(ann, isla, "bo")
    expect names_seen_by(bo).is_empty() and sailor(bo, isla) fails _
    expect joined("cy").send(Server.parents.invitations()).is_empty()
    ann.send(Server.parents.remove_second(isla, second_seen_by(ann, isla)))
    expect bo.send(Server.parents.accept(isla, 10)) fails e
      and e.message == "That invitation is no longer open."
  })
}

test "a second parent isn't replaced, and can't invite, rename or delete" with scenarios {
  play(() => {
    (People { ann, .. }, isla) = isla_enrolled()
    cy = with_cy(ann, isla, 10)
    expect invite_parent(ann, isla, "dee") fails e and e.kind is :invalid
    expect cy.send(Server.children.rename(isla, Edit.of("Isla", "Kit"))) fails e
      and e.kind is :forbidden
    expect cy.send(Server.children.delete(isla, Seen.of("Isla"))) fails e and e.kind is :forbidden
    expect invite_parent(cy, isla, "dee") fails e
      and e.message == "Only the parent who registered Isla can do that."
  })
}

test "two parents and an instructor change one child at once, and no change is lost"
    with scenarios {
  first = each(0..3)
  play(() => {
    (People { tom, ann, .. }, isla) = isla_enrolled(limit: 15)
    cy = with_cy(ann, isla, 10)
    seen = listing_seen_by(tom, isla)
    _ = simulate(only: [], () => tasks.map_index(3, i => match (first + i) % 3 {
      0 => ann.post_call(Server.children.set_limit(isla, Edit.of(15, 7)))
      1 => cy.post_call(Server.children.set_limit(isla, Edit.of(10, 20)))
      else => tom.post_call(Server.roll.enroll(isla, seen, "Topper"))
    }))

    expect sailor(tom, isla).parents.map(parent => Int(parent.limit)) == [7, 20]
    expect sailor(tom, isla).enrollment.label() == "Topper"
  })
}

test "a second parent's limit goes only when they leave" with scenarios, test_tabs {
  play(() => {
    People { tom, una, bo, .. } = empty_school()
    maya = enrolled(una, tom, "Maya", 25, "Topper")
    invite_parent(tom, maya, "bo")
    bo.send(Server.parents.accept(maya, 10))
    log_all(una, maya, [unaided(18, 2, "Topper"), unaided(18, 1, "Topper")])
    enter_wind(una, 15)
    expect placing_of(una, maya) == :ashore

    removing = Server.parents.remove_second(maya, second_seen_by(tom, maya))
    expect tom.send(removing) fails e
      and e.message == "A parent who has accepted can't be removed. Only they can leave."
    expect tom.open_tab("/children/{maya}").count(css(".family li button")) == 0
    change_limit(tom, maya, 5)
    expect tom.send(removing) fails e and e.kind is :forbidden
    take_off_roll(tom, maya)
    expect tom.send(removing) fails e and e.kind is :forbidden

    change_limit(tom, maya, 25)
    put_on_roll(una, maya)
    expect placing_of(una, maya) == :ashore
    bo.send(removing)
    expect placing_of(una, maya) == :alone
  })
}

// ## Through the page

test "a second parent is invited, accepts with a lower limit, and leaves"
    with scenarios, test_tabs {
  play(() => {
    (People { ann, .. }, isla) = isla_enrolled(limit: 15)
    anns = ann.open_tab("/children/{isla}")
    expect anns.has_text(
      css(".family .warning"),
      "Once the invitation is accepted, you can't undo it",
    )
    anns.type("Second parent's email", "cy@example.com")
    anns.click("Invite")
    expect anns.is_visible("Withdraw")

    cys = joined("cy").open_tab("/")
    expect cys.is_visible("Are you a parent of Isla?")
    cys.type("Strongest wind you allow", "9")
    cys.click("Accept")
    cys.click("Logbook and limit for Isla")
    expect cys.texts(css(".limit-card .figure")) == ["9 knots"]
    expect cys.is_visible("ann allows 15 knots") and cys.is_visible("You allow 9 knots")

    cys.click("Leave")
    cys.click("Yes")
    expect cys.address() == "/family" and not cys.is_visible("Isla")
    expect sailor(ann, isla).limit == 15
  })
}

test "every screen goes by the lower limit, whichever parent set it" with scenarios, test_tabs {
  (anns_limit, cys_limit) = each((20, 10), (10, 20))
  play(() => {
    (People { tom, ann, .. }, isla) = isla_enrolled(limit: anns_limit)
    _ = with_cy(ann, isla, cys_limit)
    log_all(tom, isla, [unaided(15, 2), unaided(15, 1)])
    enter_wind(tom, 8)

    dock = tom.open_tab("/")
    expect dock.texts(css(".board small")) == ["Optimist · cleared up to 10 knots"]
    dock.click("Sailors")
    expect dock.texts(css("td"))[3..5] == ["10 knots", "10 knots"]

    home = ann.open_tab("/")
    expect home.is_visible("Optimist · limit 10 knots")
    expect home.texts(css(".verdict dd")) == [
      "Today's wind is within the limit of 10 knots, and Isla has at least two unaided outings in the Optimist at 8 knots or more.",
      "Isla is cleared for every wind that the limit allows, so needs no more experience.",
    ]
    home.click("Logbook and limit for Isla")
    expect home.texts(css(".wind-chart .key"))
      == ["Cleared to sail alone: 0 to 10 knots", "Not cleared to sail: 11 knots or more"]
  })
}

test "the preview of a new limit keeps to the other parent's lower one" with scenarios, test_tabs {
  play(() => {
    (People { tom, ann, .. }, isla) = isla_enrolled(limit: 20)
    cy = with_cy(ann, isla, 10)
    log_all(tom, isla, [unaided(30, 2), unaided(30, 1)])
    for (parent, typed, top) in [(copy ann, "25", 10), (copy ann, "7", 7), (copy cy, "25", 20)] {
      tab = parent.open_tab("/children/{isla}")
      tab.click("Change limit")
      tab.type("Strongest wind you allow", typed)
      expect tab.texts(css("dialog .key")) == [
        "Cleared to sail alone: 0 to {top} knots",
        "Not cleared to sail: {top + 1} knots or more",
      ]
    }
  })
}

test "an invitation that's declined is gone for both" with scenarios, test_tabs {
  play(() => {
    (People { ann, .. }, isla) = isla_enrolled()
    invite_parent(ann, isla, "cy")
    tab = joined("cy").open_tab("/")
    tab.click("Decline")
    expect not tab.is_visible("Accept") and sailor(ann, isla).second_address is none
  })
}

test "a parent who leaves loses the child, even from another open screen"
    with scenarios, test_tabs {
  play(() => {
    (People { ann, .. }, isla) = isla_enrolled()
    cy = with_cy(ann, isla, 10)
    cys = cy.open_tab("/children/{isla}")
    cy.send(Server.parents.remove_second(isla, second_seen_by(cy, isla)))
    expect becomes_true(5s, () => cys.is_visible("That child can't be found."))
  })
}

// ## From a screen that's behind

test "withdrawing an invitation that has since been accepted doesn't lift that parent's limit"
    with scenarios, test_tabs {
  play(() => {
    (People { tom, ann, bo, .. }, isla) = isla_enrolled(limit: 15)
    invite_parent(ann, isla, "bo")
    enter_wind(tom, 12)
    tab = ann.open_tab("/children/{isla}")
    tab.set_network(:offline)
    bo.send(Server.parents.accept(isla, 5))
    tab.click("Withdraw")
    tab.click("Yes")
    tab.set_network(:ok)
    wait(30s)
    expect placing_of(tom, isla) == :ashore and tab.is_visible("bo allows 5 knots")
  })
}

type Standing = invited(Text) | joined(Text, Knots)

// Puts someone in the place of Isla's second parent.
fn set_second(ann: TestClient, isla: Str, standing: Standing) {
  match standing {
    :invited(name) => invite_parent(ann, isla, name)
    :joined(name, limit) => {
      invite_parent(ann, isla, name)
      signed_in(name).send(Server.parents.accept(isla, limit))
    }
  }
}

// Who may end that standing.
fn remover(ann: TestClient, standing: Standing) -> TestClient {
  if standing is :joined(name, _) { signed_in(name) } else { ann }
}

const standings: List<Standing> = [
  :invited("bo"), :invited("cy"), :joined("bo", 20), :joined("bo", 5), :joined("cy", 5),
]

test "withdrawing or leaving works just if the screen showed the second parent as they are"
    with scenarios, test_tabs {
  (shown, saved) = (standings[each(0..5)], standings[each(0..5)])
  play(() => {
    (People { tom, ann, .. }, isla) = isla_enrolled(limit: 15)
    _ = joined("cy")
    set_second(ann, isla, shown)
    user = remover(ann, shown)
    tab = user.open_tab("/children/{isla}")
    tab.set_network(:offline)
    user.send(Server.parents.remove_second(isla, second_seen_by(user, isla)))
    set_second(ann, isla, saved)
    tab.click(if shown is :invited(_) { "Withdraw" } else { "Leave" })
    tab.click("Yes")
    tab.set_network(:ok)
    wait(30s)
    expect (sailor(tom, isla).second_address is none) == (shown == saved)
  })
}
