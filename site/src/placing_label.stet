// A placing's icon and name. style.css gives each placing its color.
import icons { Icon }
import ../../share/placing { Placing }

pub view PlacingLabel(placing: Placing) {
  <span class="placing-label">
    match placing {
      :alone => <Icon name={icons.sailboat}/>
      :with_instructor => <Icon name={icons.life_buoy}/>
      :ashore => <Icon name={icons.anchor}/>
    }
    {placing.label}
  </span>
}
