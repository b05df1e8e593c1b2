// The children afloat who need attention, and why.
import icons { Icon }
import locale
import ../../share/afloat { Alert }
import ../../share/wind { in_knots }
import ../../src/sailors { Afloat, Overview, Sailor }
import ./ticks { Whose }

// Those who have to be brought in come first.
pub view Alerts(overview: Overview) {
  live alerted = overview.sailors.filter(sailor => sailor.afloat?.alert is not none)

  if not @alerted.is_empty() {
    <div class="alerts">
      for sailor in @alerted.sorted_by(it => it.afloat?.alert is some(:needs_instructor)) {
        <AlertBox sailor={sailor}><Whose sailor={sailor} overview={overview}/></AlertBox>
      }
    </div>
  }
}

pub view AlertBox(sailor: Sailor, children: view()) {
  if sailor.afloat is some(trip) and trip.alert is some(alert) {
    <div class="alert trip-alert {tone(alert)}" role="alert">
      <Icon name={icons.triangle_alert}/>
      <div>
        <strong>"{alert.title}: {sailor.name}"</strong>
        <p>"{reason(alert, sailor)} {company(trip)}."</p>
        children()
      </div>
    </div>
  }
}

pub fn tone(alert: Alert) -> Literal {
  if alert is :needs_instructor { "warning" } else { "danger" }
}

fn reason(alert: Alert, sailor: Sailor) -> Text {
  wind = sailor.verdict.map(verdict => in_knots(verdict.wind)) else ""
  match alert {
    :launched_before_today => "Launched before today."
    :water_closed => "The water is closed."
    :unplaced => "Not placed in today's wind."
    :over_limit => "The wind of {wind} is over the parent's limit of {in_knots(sailor.limit)}."
    :needs_instructor => "Not cleared to sail alone in {wind}."
  }
}

fn company(trip: Afloat) -> Text { trip.escort.map(it => Text("With {it.name}")) else "Alone" }

pub fn launch_time(trip: Afloat) -> Text {
  if trip.alert is some(:launched_before_today) {
    locale.date_time(trip.launched_at)
  } else {
    locale.moment_time(trip.launched_at)
  }
}
