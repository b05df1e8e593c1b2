// What the board's lists share, for ticking children and then acting on them all.
import locale

pub fn set<T: Equal + Copy + Owned>(edit ticked: List<T>, items: [T], is_ticked: Bool) {
  ticked.retain(other => not items.has(other))
  if is_ticked { ticked.extend(items) }
}

// A toast that named a whole group would cover a phone's screen.
pub fn briefly(names: [Text]) -> Text {
  if names.size <= 2 { locale.list(names) } else { "{names.size} children" }
}

// The label makes the box large enough for a wet thumb. Ticks aren't put back after a reload, by
// when they may be out of date.
pub view Tick(children: view(), ...input) {
  <label class="tick"><input type="checkbox" data-never-store="" .../>children()</label>
}

// Says who is ticked, with the buttons that act on them. It stays in view while its list does.
pub view TickBar(names: List<Text>, on.clear, children: view()) {
  if not names.is_empty() {
    <div class="tick-bar">
      <p><strong>"{names.size} ticked: "</strong>{locale.list(names)}</p>
      <button class="link" on.click={on.clear()}>"Clear"</button>
      <div class="actions">children()</div>
    </div>
  }
}
