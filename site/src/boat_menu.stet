// The menu from which an instructor enrolls a child, or moves them to another boat type.
import calls
import icons { Icon }
import widgets/dialog
import widgets/menus
import ../../share/namesake { Namesake }
import ../../src/roll { Listing }
import ../../src/sailors { Sailor }
import ../../src/school

pub view BoatMenu(sailor: Sailor) {
  live settings = Server.school.settings()
  live boats = @settings?.boats else []
  live current = sailor.enrollment.current_boat()
  live decision = calls.deciding_on(Listing { name: sailor.name, enrollment: sailor.enrollment })
  live verb = if @current is none { "Enroll" } else { "Change boat" }

  fn enroll(boat: Text) {
    (name, earlier_name) = (sailor.name, sailor.earlier_name)
    others = if @current is none { await Server.roll.namesakes(sailor.id, name) } else { [] }
    if not others.is_empty() and not await is_different_child(name, others) { return }
    if earlier_name is some(earlier) and not await is_same_child(name, earlier) { return }
    known = others.map(other => other.id)
    await Server.roll.enroll(sailor.id, @decision.seen, boat, earlier_name, known)
  }

  <menus.Menu aria-label="{@verb}: {sailor.name}">
    view label() { {@verb} <Icon name={icons.chevron_down}/> }
    if sailor.is_mine and @current is none {
      <menus.MenuItem disabled>"Another instructor has to enroll your own child."</menus.MenuItem>
    } else {
      for boat in @boats {
        <menus.RadioItem checked={@current == boat} on.click={await enroll(boat)}>
          {boat}
        </menus.RadioItem>
      }
    }
    if @boats.is_empty() {
      <menus.MenuItem disabled>"An admin has to add a boat type first"</menus.MenuItem>
    }
    if sailor.enrollment is not :off_roll {
      <menus.MenuItem on.click={await Server.roll.take_off(sailor.id, @decision.seen)}>
        if @current is none { "Don't enroll" } else { "Take off the roll" }
      </menus.MenuItem>
    }
  </menus.Menu>
}

fn is_different_child(name: Str, others: [Namesake]) -> Bool {
  await dialog.confirm(
    "Is this {name} a different child?",
    detail: others.map(other => "{other.sentence()}.").join(" "),
    accept: "Enroll anyway",
  )
}

fn is_same_child(name: Str, earlier_name: Str) -> Bool {
  await dialog.confirm(
    "Is {name} the child who was called {earlier_name}?",
    detail: "The outings that were logged for {earlier_name} will count toward {name} sailing alone.",
    accept: "It's the same child",
  )
}
