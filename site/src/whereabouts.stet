// Whether one child is on the water, for their parents.
import icons { Icon }
import locale
import ../../src/sailors { Sailor }
import ./alerts

pub view Whereabouts(sailor: Sailor) {
  if sailor.afloat is some(trip) {
    company = trip.escort.map(escort => Text("with {escort.name}")) else "alone"
    <p class="whereabouts is-afloat">
      <Icon name={icons.waves}/>"Afloat since {alerts.launch_time(trip)}, {company}"
    </p>
  }
  if sailor.landed_at is some(at) {
    landed = if sailor.afloat is none { "Landed" } else { "Landed from an earlier trip" }
    <p class="whereabouts"><Icon name={icons.anchor}/>"{landed} at {locale.moment_time(at)}"</p>
  }
}
