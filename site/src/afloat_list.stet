// Everyone who is on the water, by escort. This is where they're landed.
import icons { Icon }
import widgets/toasts
import ../../share/shown_trip { Afloat, Escort, Stint }
import ../../src/sailors { Overview, Sailor }
import ../../src/trips
import ./alerts
import ./escort_menu { EscortMenu }
import ./ticks { Tick, TickBar }
import ./whose { Whose }

data Row { key key: Stint, sailor: Sailor, trip: Afloat }

fn row_of(sailor: Sailor) -> Row? {
  trip = try sailor.afloat
  Row { key: trip.stint(sailor.id), sailor, trip }
}

// Those who have no escort come first.
fn escorts_of(rows: [Row]) -> List<Escort?> {
  by_id = Map.of(rows, row => (row.trip.escort?.id else "", row.trip.escort))
  by_id.values().sorted_by(escort => escort?.name else "")
}

// A tick is for one stint, so it doesn't come back when the child is put back or launched again.
pub view AfloatList(overview: Overview) {
  var ticked: List<Stint> = []
  live rows = overview.sailors.filter_map(sailor => row_of(sailor))
  live chosen = @rows.filter(row => @ticked.has(row.key))

  fn land() {
    shown = @chosen
    ended = await Server.trips.land(shown.map(row => row.key))
    (landed, missed) =
      (shown.filter(row => ended.has(row.key)), shown.filter(row => not ended.has(row.key)))
    if not landed.is_empty() { toasts.show("Landed {names_of(landed)}.", kind: :success) }
    if not missed.is_empty() {
      text = "Someone had already landed {names_of(missed)}. Check whether they're afloat again."
      toasts.show(text, kind: :warning, duration: 15s)
    }
  }

  fn hand_to(escort: Text) {
    shown = @chosen
    await Server.trips.set_escort(shown.map(row => row.trip.escorted(row.sailor.id)), escort)
    ticks.set(edit @ticked, shown.map(row => row.key), false)
  }

  <div class="afloat">
    <article class="trip-list">
      <h2><Icon name={icons.waves}/>"{@rows.size} afloat"</h2>
      <div class="groups">
        for escort in escorts_of(@rows) key escort?.id else "" {
          <Group
            escort={escort}
            rows={@rows.filter(row => row.trip.escort?.id == escort?.id)}
            overview={overview}
            ticked={edit @ticked}
          />
        }
      </div>
    </article>
    <TickBar names={@chosen.map(row => row.sailor.name)} on.clear={@ticked = []}>
      <button class="primary" on.click={await land()}>"Land"</button>
      <EscortMenu title="Give an escort" on.pick={await hand_to(value)}/>
    </TickBar>
  </div>
}

fn names_of(rows: [Row]) -> Text { ticks.briefly(rows.map(row => row.sailor.name)) }

view Group(escort: Escort?, rows: List<Row>, overview: Overview, edit ticked: List<Stint>) {
  live title = escort.map(it => Text("With {it.name}")) else "Alone"

  <div class="group">
    <Tick
      aria-label="Tick all: {@title}"
      checked={rows.all(row => @ticked.has(row.key))}
      on.change={ticks.set(edit @ticked, rows.map(row => row.key), checked)}
    >
      <h3>"{@title} · {rows.size}"</h3>
    </Tick>
    <ul>
      for row in rows {
        <li>
          <Tick
            aria-label="Afloat: {row.sailor.name}"
            checked={@ticked.has(row.key)}
            on.change={ticks.set(edit @ticked, [row.key], checked)}
          >
            <span class="about">
              <strong>{row.sailor.name}</strong>
              <small class="muted">"{row.trip.boat} · since {alerts.launch_time(row.trip)}"</small>
              <Whose sailor={row.sailor} overview={overview}/>
              if row.trip.alert is some(alert) {
                <span class="badge {alerts.tone(alert)}">{alert.title}</span>
              }
            </span>
          </Tick>
        </li>
      }
    </ul>
  </div>
}
