// The trips that are waiting to be logged or dismissed.
import icons { Icon }
import locale
import widgets/dialog
import ../../src/landed { WaitingTrip }
import ../../src/sailors { Overview }
import ../../src/trips { TripKey }
import ./ticks { Tick, TickBar }
import ./trips_form { TripLabel, TripsDialog }

pub view LandedList(overview: Overview) {
  live sent = Server.landed.waiting()
  live waiting = @sent else []
  var ticked: List<TripKey> = []
  live chosen = @waiting.filter(trip => @ticked.has(trip.key))

  // The form keeps the trips that it was opened for, even if a colleague logs one meanwhile.
  var logging: List<WaitingTrip> = []

  fn dismiss() {
    trips = @chosen
    if await dialog.confirm(
      "Dismiss {trips.size.with_noun("trip", "trips")}?",
      detail: "No outing will be logged for {locale.list(trips.map(trip => trip.name))}.",
      accept: "Dismiss without logging",
      is_destructive: true,
    ) {
      await Server.landed.dismiss(trips.map(trip => trip.key))
    }
  }

  if not @waiting.is_empty() {
    <div class="landed">
      <article class="trip-list">
        <h2>
          <Icon name={icons.notebook_pen}/>"{@waiting.size.with_noun("trip", "trips")} to log"
        </h2>
        <Tick
          aria-label="Tick all trips"
          checked={@chosen.size == @waiting.size}
          on.change={@ticked = if checked { @waiting.map(trip => trip.key) } else { [] }}
        >
          "All"
        </Tick>
        <ul>
          for trip in @waiting {
            <li>
              <Tick
                checked={@ticked.has(trip.key)}
                on.change={ticks.set(edit @ticked, [trip.key], checked)}
              >
                <TripLabel trip={trip} overview={overview}/>
              </Tick>
            </li>
          }
        </ul>
      </article>
      <TickBar names={@chosen.map(trip => trip.name)} on.clear={@ticked = []}>
        <button class="primary" on.click={@logging = @chosen}>"Log trips"</button>
        <button on.click={await dismiss()}>"Dismiss trips"</button>
      </TickBar>
    </div>
  }
  if not @logging.is_empty() {
    <TripsDialog trips={@logging} waiting={@waiting} overview={overview} on.close={@logging = []}/>
  }
}
