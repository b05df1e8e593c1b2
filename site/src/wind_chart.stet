// A scale of winds for one boat type. It's colored by how the child would be placed in each wind,
// and has their outings above it.
import ../../share/placing { Placing, decide }
import ../../share/report { Outcome, Report }
import ../../share/wind { Knots, in_knots, max_knots }
import ../../src/sailors { Profile }

// The winds from `from` to `to` all give one placing.
data Band { key placing: Placing, from: Int, to: Int }

fn bands(outings: [Report], boat: Str, limit: Knots) -> List<Band> {
  var found = List<Band>()
  for wind in 0..=max_knots {
    placing = decide(outings, boat, limit, wind).placing
    if found.last()?.placing == placing {
      found[found.size - 1].to = wind
    } else {
      found.push(Band { placing, from: wind, to: wind })
    }
  }

  found
}

fn Band.winds(self) -> Text {
  if @from == @to { return in_knots(@from) }
  if @to == max_knots { "{in_knots(@from)} or more" } else { "{@from} to {in_knots(@to)}" }
}

// The scale ends a little past the strongest wind that it has to show.
fn top_of_scale(winds: [Knots]) -> Int { ((winds.max() else 0) + 4).clamp(22, max_knots) }

// One chart for the child's own boat type, and one for each other type that they've sailed.
pub view WindCharts(profile: Profile) {
  live current = profile.sailor.enrollment.current_boat()
  live others =
    Set.of(profile.logbook.map(entry => entry.report.boat).filter(boat => boat != @current))

  if @current is not none or @others.size > 0 {
    <section class="charts">
      <header>
        <h2>"In any wind"</h2>
        <small class="row muted">
          for outcome in Outcome.all key outcome {
            <span class="key"><span class="dot {outcome.name}"></span>{outcome.label}</span>
          }
        </small>
      </header>
      if @current is some(boat) {
        <h3>{boat}</h3>
        <WindChart profile={profile} boat={boat} limit={profile.sailor.limit}/>
      }
      for boat in @others {
        <details>
          <summary>"If they sailed the {boat}"</summary>
          <WindChart profile={profile} boat={boat} limit={profile.sailor.limit}/>
        </details>
      }
    </section>
  }
}

pub view WindChart(profile: Profile, boat: Text, limit: Knots) {
  live outings = profile.logbook.map(entry => entry.report).filter(outing => outing.boat == boat)
  live todays_wind = profile.today.readings.first()?.wind
  live top = top_of_scale(@outings.map(outing => outing.wind) + [limit, @todays_wind else 0])
  live all_bands = bands(@outings, boat, limit)

  <figure class="wind-chart">
    // The caption and the logbook say the same in words.
    <div class="scale" aria-hidden="true">
      for band in @all_bands {
        for wind in band.from..=min(band.to, @top) {
          <Knot
            wind={wind}
            placing={band.placing}
            outings={@outings}
            is_today={@todays_wind == wind}
          />
        }
      }
    </div>
    <figcaption>
      for band in @all_bands {
        <span class="key placed-{band.placing.name}">
          <span class="swatch"></span>
          "{band.placing.clearance}: {band.winds()}"
        </span>
      }
    </figcaption>
  </figure>
}

view Knot(wind: Int, placing: Placing, outings: List<Report>, is_today: Bool) {
  <div class="knot placed-{placing.name}" class.today={is_today}>
    for outcome in Outcome.all key outcome {
      count = outings.count(outing => outing.wind == wind and outing.outcome == outcome)
      if count > 0 {
        <span class="dot {outcome.name}" title="{outcome.label} in {in_knots(wind)}">
          if count > 1 { "{count}" }
        </span>
      }
    }
    <span class="bar"></span>
    <span class="tick">
      if wind % 5 == 0 { "{wind}" }
    </span>
    if is_today { <span class="marker">"Today"</span> }
  </div>
}
