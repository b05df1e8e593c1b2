// A tick that was made before a child was landed never lands them once they've been put back.
import test_tabs { css }
import server/scenarios { wait }
import ./main { play }
import ./helpers/sailing { bring_in, hand_to, send_back, send_out, who_is_out }
import ./helpers/schools { Children, People, three_placed }

// What Una does with Maya, who is afloat again after each.
type Step = nothing | hand_on | put_back | relaunch

// Why Tom's screen doesn't see it, or his press comes too late.
type Lag = no_lag | hidden | offline | pressed_offline | press_held_up

test "a tick lands a child just if nobody has landed them since it was made"
    with scenarios, test_tabs {
  set_time_limit(3m)
  lag = each(Lag.all)
  (before_tick, after_tick) =
    (each(Step.nothing, :put_back), each(Step.hand_on, :put_back, :relaunch))
  play(() => {
    (people, Children { isla, maya, .. }) = three_placed()
    People { tom, una_id, .. } = people
    send_out(tom, [isla, maya], una_id)
    take_step(people, maya, before_tick)
    tab = tom.open_tab("/")
    for name in ["Isla", "Maya"] { tab.click("Afloat: {name}") }
    match lag {
      :no_lag => {}
      :hidden => tab.hide()
      :offline | :pressed_offline => tab.set_network(:offline)
      :press_held_up => tab.set_network(:late_request(1s))
    }

    is_pressed = lag is :pressed_offline | :press_held_up
    if is_pressed { tab.click("Land") }
    take_step(people, maya, after_tick)
    if lag is :hidden { tab.show() } else { tab.set_network(:ok) }
    wait(10s)

    was_landed = after_tick is :put_back | :relaunch
    if not is_pressed {
      expect tab.texts(css(".tick-bar p"))
        == [if was_landed { "1 ticked: Isla" } else { "2 ticked: Isla and Maya" }]
      tab.click("Land")
    }

    expect who_is_out(tom).join(", ") == if was_landed { "Maya una" } else { "" }
    expect tab.screen().contains("Someone had already landed Maya.") == (is_pressed and was_landed)
    expect tab.count(css(".tick-bar")) == 0
  })
}

fn take_step(people: People, maya: Text, step: Step) {
  People { una, tom_id, una_id, .. } = people
  match step {
    :nothing => {}
    :hand_on => hand_to(una, [maya], tom_id)
    :put_back => send_back(una, bring_in(una, [maya]))
    :relaunch => {
      _ = bring_in(una, [maya])
      send_out(una, [maya], una_id)
    }
  }
}
