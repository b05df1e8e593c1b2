// A screen that has lost the server says that it's behind until it has caught up, whatever is
// pressed.
import calls { Seen }
import test_server
import test_tabs { BrowserTab, css, role }
import server/scenarios { becomes_true, kill, main_host, start, wait }
import ./children
import ./main { play }
import ./outings
import ./helpers/families { change_limit }
import ./helpers/logbooks { log_all, logbook, unaided }
import ./helpers/sailing { bring_in, enter_wind, send_out, waiting_names }
import ./helpers/schools { Children, People, five_enrolled, isla_enrolled, two_afloat }
import ./helpers/screens { alerts_on, lists, stale_notice, type_wind }

// Presses each notice's Dismiss, whether the page drew it or Stet did.
fn dismiss_notices(tab: BrowserTab) {
  for area in ["#notices", ".status-notices"] {
    for position in reverse 1..=3 {
      button = css("{area} :nth-child({position}) > button", text: "Dismiss")
      if tab.count(button) > 0 {
        wait(1s)  // The page drops a press on a button that has only just moved.
        tab.click(button)
      }
    }
  }
}

// ## Left alone

test "an offline board says that it's behind, until it shows the limit that was lowered"
    with scenarios, test_tabs {
  set_time_limit(2m)
  play(() => {
    (People { tom, ann, .. }, isla) = five_enrolled()
    tab = tom.open_tab("/")
    type_wind(tab, "12")
    send_out(tom, [isla])
    wait(1m)
    expect not tab.is_visible(stale_notice)

    tab.set_network(:offline)
    change_limit(ann, isla, 10)
    for outage in [5s, 10m] {
      wait(outage)
      expect tab.is_visible(stale_notice) and lists(tab) == ["Isla Kit", "Maya Noah", "Finn"]
    }

    tab.set_network(:ok)
    expect becomes_true(30s, () => not tab.is_visible(stale_notice))
    expect lists(tab) == ["Kit", "Maya Noah", "Finn Isla"]
    expect alerts_on(tab) == ["Bring in: Isla"] and tab.texts(css(".board .badge")) == ["Afloat"]
  })
}

test "an offline board says that it's behind, until it shows whom the wind has moved"
    with scenarios, test_tabs {
  play(() => {
    (People { admin, tom, .. }, isla) = five_enrolled()
    tab = tom.open_tab("/")
    type_wind(tab, "12")
    send_out(tom, [isla])
    tab.set_network(:offline)
    enter_wind(admin, 14)
    wait(5s)
    expect tab.is_visible(stale_notice) and tab.texts(css(".knots")) == ["12 knots"]

    tab.set_network(:ok)
    expect becomes_true(30s, () => not tab.is_visible(stale_notice))
    expect tab.texts(css(".knots")) == ["14 knots"]
    expect lists(tab) == ["", "Isla Maya Noah", "Finn Kit"]
    expect alerts_on(tab) == ["Needs an instructor: Isla"]
  })
}

test "a board says that it's behind while the server is down, and drops yesterday's wind"
    with scenarios, test_tabs {
  play(() => {
    (People { tom, .. }, _) = isla_enrolled()
    enter_wind(tom, 12)
    wait(14h + 59m)
    tab = tom.open_tab("/")
    kill()
    wait(2m)
    expect tab.is_visible(stale_notice) and lists(tab) == ["", "", ""]
    expect tab.is_visible("Today's wind hasn't reached this screen")

    start([])
    expect becomes_true(30s, () => not tab.is_visible(stale_notice))
    expect lists(tab) == ["", "", ""] and tab.is_visible("Today's wind hasn't been entered yet")
  })
}

test "a board that's behind can't be made to look up to date" with scenarios, test_tabs {
  set_time_limit(2m)
  play(() => {
    (People { tom, ann, .. }, isla) = five_enrolled()
    tab = tom.open_tab("/")
    type_wind(tab, "12")
    tab.set_network(:offline)
    wait(5s)
    if tab.is_visible("Dismiss") { tab.click("Dismiss") }
    change_limit(ann, isla, 10)
    wait(10m)
    expect tab.is_visible(stale_notice)
  })
}

test "each screen that shows a clearance says that it's behind, for just as long as it is"
    with scenarios, test_tabs {
  set_time_limit(3m)
  (screen, is_server_down) = (each(0..4), each(false, true))
  play(() => {
    (People { tom, ann, .. }, isla) = isla_enrolled()
    enter_wind(tom, 12)
    tab = match screen {
      0 => tom.open_tab("/")
      1 => tom.open_tab("/children")
      2 => ann.open_tab("/")
      else => ann.open_tab("/children/{isla}")
    }

    for _ in 0..2 {
      if is_server_down { kill() } else { tab.set_network(:offline) }
      expect becomes_true(5s, () => tab.is_visible(stale_notice))
      tab.press("escape")
      wait(2m)
      expect tab.is_visible(stale_notice) and not tab.is_visible("Dismiss")
      if is_server_down { start([]) } else { tab.set_network(:ok) }
      expect becomes_true(30s, () => not tab.is_visible(stale_notice))
      wait(1m)
    }
  })
}

test "another notice still quotes what was typed, and can be dismissed" with scenarios, test_tabs {
  play(() => {
    (People { admin, tom, .. }, isla) = isla_enrolled()
    log_all(tom, isla, [unaided(9)])
    tab = tom.open_tab("/children/{isla}")
    tab.click("Change the outing on Mar 1, 2027")
    tab.click("Correct")
    tab.type("Note for the parents", "Tidy tacks.")
    admin.send(Server.outings.delete(isla, Seen.of(logbook(admin, isla)[0])))
    expect becomes_true(5s, () => tab.texts(css(".status-notices q")) == ["Tidy tacks."])
    wait(1s)
    tab.click("Dismiss")
    expect tab.count(css(".status-notices q")) == 0
  })
}

// ## With a dialog open

test "the warning outlasts the log form, and whatever is dismissed" with scenarios, test_tabs {
  set_time_limit(2m)
  play(() => {
    (People { tom, ann, .. }, Children { isla, .. }) = two_afloat()
    tab = tom.open_tab("/")
    tab.click("Log an outing for Maya")
    tab.set_network(:offline)
    expect becomes_true(5s, () => tab.is_visible(stale_notice))
    dismiss_notices(tab)
    tab.click("Cancel")
    change_limit(ann, isla, 5)
    wait(10m)
    expect tab.is_visible(stale_notice) and alerts_on(tab).is_empty()

    tab.set_network(:ok)
    expect becomes_true(30s, () => not tab.is_visible(stale_notice))
    expect alerts_on(tab) == ["Bring in: Isla"]
  })
}

// These are all of the page's forms in dialogs, and two of the questions that `dialog.confirm`
// asks.
table Dialog    | opener: Str              | accept: Str {
  log           | "Log an outing for Maya" | "Save outing"
  close_water   | "Close the water"        | "Close it"
  log_trips     | "Log trips"              | "Save outings"
  dismiss_trips | "Dismiss trips"          | "Dismiss without logging"
  correct       | "Correct"                | "Save correction"
  limit         | "Change limit"           | "Save limit"
  rename        | "Correct name"           | "Save name"
  delete_child  | "Delete child"           | "Delete"
}

// Returns a phone whose screen has the button that opens this dialog.
fn phone_for(dialog: Dialog) -> BrowserTab {
  (People { tom, ann, .. }, Children { isla, maya, .. }) = two_afloat()
  _ = bring_in(tom, [maya])
  tab = match dialog {
    :log | :close_water | :log_trips | :dismiss_trips => tom.open_tab("/")
    :correct => tom.open_tab("/children/{maya}")
    :limit => ann.open_tab("/children/{isla}")
    :rename | :delete_child =>
      ann.open_tab("/children/{ann.send(Server.children.register("Kit", 20))}")
  }

  tab.resize(390, 800)
  if dialog is :log_trips | :dismiss_trips { tab.click("Tick all trips") }
  if dialog is :correct { tab.click("Change the outing on Feb 22, 2027") }
  tab
}

fn warnings_in(tab: BrowserTab, selector: Str) -> Int {
  tab.texts(css("{selector} .alert")).count(text => text == stale_notice)
}

test "the warning stays during each dialog and after it, whichever came first"
    with scenarios, test_tabs {
  set_time_limit(3m)
  (dialog, is_cut_first) = (each(Dialog.all), each(false, true))
  play(() => {
    tab = phone_for(dialog)
    if not is_cut_first { tab.click(dialog.opener) }
    tab.set_network(:offline)
    expect becomes_true(5s, () => tab.is_visible(stale_notice))
    if is_cut_first { tab.click(dialog.opener) }
    dismiss_notices(tab)
    expect warnings_in(tab, "dialog") == 1
    tab.click("Cancel")
    wait(10s)
    expect warnings_in(tab, "body") == 1 and tab.count(css("dialog")) == 0

    tab.click(if dialog is :correct { "Log outing" } else { dialog.opener })
    tab.set_network(:ok)
    expect becomes_true(30s, () => not tab.is_visible(stale_notice))
  })
}

test "on a phone, the warning and each dialog's buttons are all in view" with scenarios, test_tabs {
  set_time_limit(5m)
  dialog = each(Dialog.all)
  play(() => {
    tab = phone_for(dialog)
    tab.click(dialog.opener)
    tab.set_network(:offline)
    expect becomes_true(5s, () => tab.is_visible(stale_notice))
    warning = tab.bounding_box(css("dialog .alert, #notices", showing: stale_notice))
    buttons = ["Cancel", dialog.accept].map(label => tab.bounding_box(role(:button, label)))
    expect not buttons.any(button => button.overlaps(warning))
    frame = tab.bounding_box(css("dialog"))
    for box in buttons + [warning] {
      expect box.y >= max(frame.y, 0) and box.y + box.height <= min(frame.y + frame.height, 800)
    }
  })
}

// ## During a save

test "the warning comes and stays if the connection dies before a landing's reply"
    with scenarios, test_tabs {
  set_time_limit(2m)
  play(() => {
    (People { tom, ann, .. }, Children { isla, .. }) = two_afloat()
    tab = tom.open_tab("/")
    tab.click("Afloat: Maya")
    tab.set_network(:lost_reply(1))
    tab.click("Land")
    tab.set_network(:offline)
    change_limit(ann, isla, 5)
    for outage in [45s, 10m] {
      wait(outage)
      dismiss_notices(tab)
      expect tab.is_visible(stale_notice) and alerts_on(tab).is_empty()
    }

    tab.set_network(:ok)
    expect becomes_true(30s, () => not tab.is_visible(stale_notice))
    expect tab.texts(css(".trip-alert strong")) == ["Bring in: Isla"]
    expect tab.texts(css(".landed li strong")) == ["Maya"] and waiting_names(tom) == ["Maya"]
  })
}

// A save from a button, a form, a menu and a dialog.
table Save    | button: Str {
  land        | "Land"
  enter_wind  | "Enter wind"
  give_escort | "tom · 0 of 6"
  close_water | "Close it"
}

// Does all but press the button.
fn prepare(tab: BrowserTab, save: Save) {
  match save {
    :land => tab.click("Afloat: Maya")
    :enter_wind => tab.type("Wind now", "11")
    :give_escort => for target in ["Afloat: Maya", "Give an escort"] { tab.click(target) }
    :close_water => {
      tab.click("Close the water")
      tab.type("Reason", "Thunder")
    }
  }
}

// A save is only carried out at once if it's the replies that are lost.
type Outage = offline | replies_lost | server_down | server_frozen

test "whatever is saved as the server is lost, the warning lasts until the screen has caught up"
    with scenarios, test_tabs {
  set_time_limit(3m)
  (save, outage) = (each(Save.all), each(Outage.all))
  pressed_after = if (Int(save) + Int(outage)) % 2 == 0 { 0s } else { 2.5s }
  play(() => {
    (People { tom, ann, .. }, Children { isla, .. }) = two_afloat()
    tab = tom.open_tab("/")
    prepare(tab, save)
    match outage {
      :offline => tab.set_network(:offline)
      :replies_lost => tab.set_network(:lost_reply(test_server.every_time), only: "/_calls/")
      :server_down => kill()
      :server_frozen => main_host().pause(1m)
    }

    wait(pressed_after)
    tab.click(save.button)
    wait(5s - pressed_after)
    if outage is :offline | :replies_lost { change_limit(ann, isla, 5) }
    always(
      () => tab.is_visible(stale_notice),
      () => {
        for _ in 0..4 {
          wait(10s)
          dismiss_notices(tab)
          tab.press("escape")
        }
      },
    )

    if outage is :server_down { start([]) } else { tab.set_network(:ok) }
    expect becomes_true(30s, () => not tab.is_visible(stale_notice))
    if outage is :offline | :replies_lost {
      expect tab.texts(css(".placed-ashore a")) == ["Finn", "Isla"]
    }
  })
}

test "a screen that has the server isn't said to be behind" with scenarios, test_tabs {
  play(() => {
    (People { tom, .. }, _) = two_afloat()
    tab = tom.open_tab("/")
    always(
      () => not tab.is_visible(stale_notice),
      () => {
        prepare(tab, :land)
        tab.set_network(:lost_reply(1))  // The page tries again after two seconds.
        tab.click("Land")
        wait(20s)
        tab.hide()
        wait(1m)
        tab.show()
        wait(20s)
      },
    )

    expect tab.texts(css(".landed li strong")) == ["Maya"]
  })
}

test "on a phone, nothing covers the warning during an unanswered save" with scenarios, test_tabs {
  set_time_limit(2m)
  save = each(Save.land, :enter_wind)
  play(() => {
    (People { tom, .. }, _) = two_afloat()
    tab = tom.open_tab("/")
    tab.resize(390, 800)
    prepare(tab, save)
    tab.set_network(:lost_reply(1))
    tab.click(save.button)
    tab.set_network(:offline)
    tab.scroll_by(css(".closing"), 0, 300)  // The bar can't rise above the top of its list.
    wait(35s)
    others = tab.bounding_boxes(css("#notices, .tick-bar"))
    expect others.size == if save is :land { 2 } else { 1 }
    for notice in tab.bounding_boxes(css(".status-notices .alert")) {
      expect not others.any(other => other.overlaps(notice))
    }
  })
}
