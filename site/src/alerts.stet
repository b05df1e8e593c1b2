// The children afloat who need attention, and why.
import icons { Icon }
import locale
import ../../share/afloat { Alert }
import ../../share/shown_trip { Afloat }
import ../../share/wind { in_knots }
import ../../src/sailors { Sailor }
import ./whose

// Children who share a reason share a box, so that closing the water doesn't fill a phone's screen.
data Group { key reason: Text, alert: Alert, names: List<Text> }

pub view Alerts(sailors: List<Sailor>, namesakes: List<List<Text>> = []) {
  live groups = groups_of(sailors, namesakes)

  if not @groups.is_empty() {
    <div class="alerts">
      for group in @groups {
        <div class="alert trip-alert {tone(group.alert)}" role="alert">
          <Icon name={icons.triangle_alert}/>
          <div>
            <strong>"{group.alert.title}: {locale.list(group.names)}"</strong>
            <p>{group.reason}</p>
          </div>
        </div>
      }
    </div>
  }
}

// Those who have to be brought in come first.
fn groups_of(sailors: [Sailor], namesakes: [List<Text>]) -> List<Group> {
  var groups = Map<Text, Group>()
  for sailor in sailors {
    alert = sailor.afloat?.alert else continue
    reason = reason_for(alert, sailor)
    groups.get_or_insert(reason, Group { reason, alert, names: [] }).names
      .push(whose.child_of(sailor).name_in_alert(namesakes))
  }

  groups.values().sorted_by(group => Int(group.alert))
}

pub fn tone(alert: Alert) -> Literal {
  if alert is :needs_instructor { "warning" } else { "danger" }
}

fn reason_for(alert: Alert, sailor: Sailor) -> Text {
  wind = sailor.verdict.map(verdict => in_knots(verdict.wind)) else ""
  match alert {
    :launched_before_today => "Launched before today."
    :water_closed => "The water is closed."
    :unplaced => "Not placed in today's wind."
    :over_limit => "The wind of {wind} is over the parent's limit of {in_knots(sailor.limit)}."
    :needs_instructor => "Not cleared to sail alone in {wind}."
  }
}

pub fn launch_time(trip: Afloat) -> Text {
  if trip.alert is some(:launched_before_today) {
    locale.date_time(trip.launched_at)
  } else {
    locale.moment_time(trip.launched_at)
  }
}
