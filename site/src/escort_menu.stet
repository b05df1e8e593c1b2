// The menu from which an instructor picks an escort.
import icons { Icon }
import widgets/menus
import ../../share/afloat { max_escorted }
import ../../src/trips

pub view EscortMenu(title: Str, on.pick: Text) {
  live sent = Server.trips.escorts()
  live escorts = @sent else []

  <menus.Menu aria-label={title} popup_class="escorts">
    view label() { {title} <Icon name={icons.chevron_down}/> }
    for escort in @escorts {
      <menus.MenuItem on.click={await on.pick(escort.id)}>
        {escort.name}
        if @escorts.count(other => other.name == escort.name) > 1 { " ({escort.email})" }
        " · {escort.afloat} of {max_escorted}"
      </menus.MenuItem>
    }
    if @sent is none {
      <menus.MenuItem disabled>
        {@sent.failure?.message else "Finding the instructors…"}
      </menus.MenuItem>
    }
  </menus.Menu>
}
