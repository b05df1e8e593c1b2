// The trips that are waiting to be logged or dismissed. This is also where a child who was landed
// by mistake is put back.
import icons { Icon }
import locale
import widgets/dialog
import widgets/toasts
import ../../share/one_day
import ../../share/shown_trip { ShownLanding, WaitingTrip }
import ../../src/landed
import ../../src/put_back
import ../../src/sailors { Overview }
import ./ticks { Tick, TickBar }
import ./trips_form { TripLabel, TripsDialog }

// A tick is for one landing, so it doesn't carry over to the trip's next.
pub view LandedList(overview: Overview) {
  live sent = Server.landed.waiting()
  live waiting = @sent else []
  var ticked: List<ShownLanding> = []
  live chosen = @waiting.filter(trip => @ticked.has(trip.landing()))

  // The form keeps the trips that it was opened for, even if a colleague logs one meanwhile.
  var logging: List<WaitingTrip> = []

  fn start_logging() {
    one_day.check_trips(@chosen.map(trip => trip.day))
    @logging = @chosen
  }

  fn dismiss() {
    trips = @chosen
    if await dialog.confirm(
      "Dismiss {trips.size.with_noun("trip", "trips")}?",
      detail: "No outing will be logged for {locale.list(trips.map(trip => trip.name))}.",
      accept: "Dismiss without logging",
      is_destructive: true,
    ) {
      await Server.landed.dismiss(trips.map(trip => trip.key))
    }
  }

  fn put_back() {
    trips = @chosen
    await Server.put_back.still_afloat(trips.map(trip => trip.landing()))
    toasts.show("Put {ticks.briefly(trips.map(trip => trip.name))} back afloat.", kind: :success)
  }

  if not @waiting.is_empty() {
    <div class="landed">
      <article class="trip-list">
        <h2>
          <Icon name={icons.notebook_pen}/>"{@waiting.size.with_noun("trip", "trips")} to log"
        </h2>
        <Tick
          aria-label="Tick all trips"
          checked={@chosen.size == @waiting.size}
          on.change={@ticked = if checked { @waiting.map(trip => trip.landing()) } else { [] }}
        >
          "All"
        </Tick>
        <ul>
          for trip in @waiting {
            <li>
              <Tick
                checked={@ticked.has(trip.landing())}
                on.change={ticks.set(edit @ticked, [trip.landing()], checked)}
              >
                <TripLabel trip={trip} landed_at={trip.landed_at} overview={overview}/>
              </Tick>
            </li>
          }
        </ul>
      </article>
      <TickBar names={@chosen.map(trip => trip.name)} on.clear={@ticked = []}>
        <button class="primary" on.click={start_logging()}>"Log trips"</button>
        <button on.click={await dismiss()}>"Dismiss trips"</button>
        <button on.click={await put_back()}>"Still afloat"</button>
      </TickBar>
    </div>
  }
  if not @logging.is_empty() {
    <TripsDialog trips={@logging} waiting={@waiting} overview={overview} on.close={@logging = []}/>
  }
}
