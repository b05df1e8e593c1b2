// A placing's icon and name. style.css gives each placing its color.
import icons { Icon }
import ../../share/placing { Placing }

pub view PlacingLabel(placing: Placing, as_clearance: Bool = false) {
  <span class="placing-label">
    match placing {
      :alone => <Icon name={icons.sailboat}/>
      :with_instructor => <Icon name={icons.life_buoy}/>
      :ashore => <Icon name={icons.anchor}/>
    }
    if as_clearance { {placing.clearance} } else { {placing.label} }
  </span>
}
