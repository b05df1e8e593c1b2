// Today's wind, at the top of everyone's first screen.
import calls { Seen }
import icons { Icon }
import locale
import widgets/relative_time { RelativeTime }
import ../../share/wind { force_of, in_knots }
import ../../src/readings { Day, ShownReading }
import ./midnight

// `children` goes beside the wind, and is where instructors get their form.
pub view WindBanner(today: Day, children: view()) {
  live has_ended = midnight.has_ended(today)

  <div class="wind-banner">
    <div class="wind-now">
      if not @has_ended {
        <p class="date"><Icon name={icons.wind}/>{locale.date(today.date, :full)}</p>
      }
      if today.readings.first() is some(latest) {
        <p class="knots">{in_knots(latest.wind)}</p>
        <p class="force">"{force_of(latest.wind).label()}. {force_of(latest.wind).water}"</p>
        <small>
          "Entered by {latest.entered_by}, " <RelativeTime at={latest.at} is_past={true}/>
        </small>
        if today.readings.size > 1 {
          <small class="earlier">"Earlier: {history(today.readings[1..])}"</small>
        }
      } else if @has_ended {
        <p class="no-wind">"Today's wind hasn't reached this screen"</p>
        <p>"It clears nobody to sail until it's up to date again."</p>
      } else {
        <p class="no-wind">"Today's wind hasn't been entered yet"</p>
        <p>"Nobody is cleared to sail until it is."</p>
      }
    </div>
    children()
  </div>
}

const readings_shown = 4

fn history(earlier: [ShownReading]) -> Text {
  recent = earlier[..min(earlier.size, readings_shown)]
  recent.map(reading => "{in_knots(reading.wind)} at {locale.moment_time(reading.at)}").join(", ")
}

pub view WindForm(today: Day) {
  live latest: ShownReading? = today.readings.first()

  <form
    class="wind-form"
    key={1}
    on.submit={
      // allow(unchecked-edit): The wind is meant to keep changing while this screen is open.
      await Server.readings.enter(Seen.of(@latest), form)
      form.reset()
    }
  >
    <div>
      <label>
        "Wind now"
        <span class="input">
          <input name="wind" aria-label="Wind now" inputmode="numeric" autocomplete="off" required/>
          <span>"knots"</span>
        </span>
      </label>
    </div>
    <button class="primary">"Enter wind"</button>
  </form>
}
