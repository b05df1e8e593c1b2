// Ticks that have grown old, and the bar that acts on them. A tick that was made before a child was
// landed never lands them once they've been put back or launched again.
import test_tabs { css }
import server/scenarios { becomes_true, wait }
import ../share/shown_trip { Stint }
import ./main { play }
import ./trips
import ./helpers/sailing {
  bring_in, hand_to, send_back, send_out, stints_of, waiting_names, who_is_out,
}
import ./helpers/schools { Children, People, three_placed, two_afloat, with_five_out }
import ./helpers/screens { afloat_on, stale_notice }

test "a landing from before a child was put back skips them, however often that was"
    with scenarios {
  play(() => {
    (People { tom, una, .. }, Children { maya, .. }) = two_afloat()
    var shown = List<Stint>()
    for _ in 0..3 {
      shown += stints_of(tom, [maya])
      send_back(una, bring_in(una, [maya]))
      expect tom.send(Server.trips.land(shown)).is_empty()
      expect who_is_out(tom) == ["Isla alone", "Maya una"] and waiting_names(tom).is_empty()
    }
  })
}

test "landing from an old screen, or with an old tick, never ends a later trip"
    with scenarios, test_tabs {
  is_behind = each(false, true)
  play(() => {
    (People { tom, una, una_id, .. }, Children { isla, maya, .. }) = three_placed()
    send_out(tom, [isla, maya], una_id)
    tab = tom.open_tab("/")
    tab.click("Tick all: With una")
    if is_behind { tab.set_network(:offline) }
    _ = bring_in(una, [isla])
    send_out(una, [isla], una_id)
    wait(5s)
    tab.click("Land")
    if is_behind { tab.set_network(:ok) }
    expect becomes_true(30s, () => afloat_on(tab) == ["1 afloat", "With una · 1", "Isla"])
    expect tab.screen().contains("Someone had already landed Isla.") == is_behind
    expect tab.texts(css(".landed li strong")) == ["Isla", "Maya"]
  })
}

test "a tick doesn't come back with a child, or with their next landing" with scenarios, test_tabs {
  play(() => {
    (People { tom, una, .. }, Children { isla, .. }) = two_afloat()
    tab = tom.open_tab("/")
    for target in ["Afloat: Isla", "Afloat: Maya"] { tab.click(target) }
    trips = bring_in(una, [isla])
    wait(3s)
    tab.click("Tick all trips")
    send_back(una, trips)
    wait(3s)
    expect afloat_on(tab)[0] == "2 afloat" and tab.texts(css(".tick-bar p")) == ["1 ticked: Maya"]
    _ = bring_in(una, [isla])
    wait(3s)
    expect tab.count(css(".landed li")) == 1 and tab.texts(css(".tick-bar p")) == ["1 ticked: Maya"]
  })
}

test "a tick goes even if the screen missed the landing" with scenarios, test_tabs {
  is_hidden = each(false, true)
  play(() => {
    (People { tom, una, una_id, .. }, Children { isla, maya, .. }) = three_placed()
    send_out(tom, [isla, maya], una_id)
    tab = tom.open_tab("/")
    tab.click("Afloat: Maya")
    if is_hidden { tab.hide() } else { tab.set_network(:offline) }
    wait(10s)
    send_back(una, bring_in(una, [maya]))
    if is_hidden { tab.show() } else { tab.set_network(:ok) }
    wait(30s)
    expect tab.count(css(".tick-bar")) == 0

    for button in ["Afloat: Isla", "Land"] { tab.click(button) }
    expect who_is_out(tom) == ["Maya una"]
    for button in ["Afloat: Maya", "Land"] { tab.click(button) }
    expect who_is_out(tom).is_empty()
  })
}

// What Una does with Maya, who is afloat again after each.
type Step = nothing | hand_on | put_back | relaunch

// Why Tom's screen doesn't see it, or his press comes too late.
type Lag = no_lag | hidden | offline | pressed_offline | press_held_up

test "a tick lands a child just if nobody has landed them since it was made"
    with scenarios, test_tabs {
  set_time_limit(3m)
  lag = each(Lag.all)
  (before_tick, after_tick) =
    (each(Step.nothing, :put_back), each(Step.hand_on, :put_back, :relaunch))
  play(() => {
    (people, Children { isla, maya, .. }) = three_placed()
    People { tom, una_id, .. } = people
    send_out(tom, [isla, maya], una_id)
    take_step(people, maya, before_tick)
    tab = tom.open_tab("/")
    for name in ["Isla", "Maya"] { tab.click("Afloat: {name}") }
    match lag {
      :no_lag => {}
      :hidden => tab.hide()
      :offline | :pressed_offline => tab.set_network(:offline)
      :press_held_up => tab.set_network(:late_request(1s))
    }

    is_pressed = lag is :pressed_offline | :press_held_up
    if is_pressed { tab.click("Land") }
    take_step(people, maya, after_tick)
    if lag is :hidden { tab.show() } else { tab.set_network(:ok) }
    wait(10s)

    was_landed = after_tick is :put_back | :relaunch
    if not is_pressed {
      expect tab.texts(css(".tick-bar p"))
        == [if was_landed { "1 ticked: Isla" } else { "2 ticked: Isla and Maya" }]
      tab.click("Land")
    }

    expect who_is_out(tom).join(", ") == if was_landed { "Maya una" } else { "" }
    expect tab.screen().contains("Someone had already landed Maya.") == (is_pressed and was_landed)
    expect tab.count(css(".tick-bar")) == 0
  })
}

fn take_step(people: People, maya: Text, step: Step) {
  People { una, tom_id, una_id, .. } = people
  match step {
    :nothing => {}
    :hand_on => hand_to(una, [maya], tom_id)
    :put_back => send_back(una, bring_in(una, [maya]))
    :relaunch => {
      _ = bring_in(una, [maya])
      send_out(una, [maya], una_id)
    }
  }
}

test "a late change of escort is saved, though the child has been landed and put back since"
    with scenarios, test_tabs {
  play(() => {
    (People { tom, una, una_id, .. }, Children { maya, .. }) = three_placed()
    send_out(una, [maya], una_id)
    tab = tom.open_tab("/")
    for target in ["Afloat: Maya", "Give an escort"] { tab.click(target) }
    tab.set_network(:offline)
    tab.click("tom · 0 of 6")
    send_back(una, bring_in(una, [maya]))
    expect who_is_out(una) == ["Maya una"]

    tab.set_network(:ok)
    expect becomes_true(30s, () => afloat_on(tab) == ["1 afloat", "With tom · 1", "Maya"])
    expect who_is_out(una) == ["Maya tom"]
  })
}

// ## On a phone

test "on a phone, the buttons for the ticked children are in view, and no message covers them"
    with scenarios, test_tabs {
  set_time_limit(2m)
  play(() => {
    (people, _) = three_placed()
    _ = with_five_out(people)
    tab = people.tom.open_tab("/")
    tab.resize(360, 700)
    for target in ["Launch Maya", "Tick all: With una", "Land", "Launch alone"] {
      tab.click(target)
    }

    expect tab.is_visible("Nobody was launched. Maya needs an escort in 12 knots.")
    tab.set_network(:offline)
    expect becomes_true(5s, () => tab.is_visible(stale_notice))

    bar = tab.bounding_box(css(".tick-bar"))
    expect bar.y >= 0 and bar.y + bar.height <= 700 and not tab.overflows_horizontally(css("html"))
    for message in ["#notices", ".toasts", ".status-notices .alert"] {
      expect not bar.overlaps(tab.bounding_box(css(message)))
    }
  })
}

test "the three buttons for the ticked trips fit a small phone" with scenarios, test_tabs {
  set_time_limit(2m)
  play(() => {
    (People { tom, .. }, Children { isla, .. }) = two_afloat()
    _ = bring_in(tom, [isla])
    tab = tom.open_tab("/")
    tab.resize(320, 700)
    tab.click("Tick all trips")
    expect tab.texts(css(".actions button")) == ["Log trips", "Dismiss trips", "Still afloat"]
    expect not tab.overflows_horizontally(css(".tick-bar"))
  })
}
