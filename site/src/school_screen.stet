// Where an admin lists the boat types and chooses the time zone.
import editing { Draft }
import text_search
import widgets/combobox
import widgets/toasts
import ../../src/school
import ./layout { Shell }

view SchoolScreen() at "/school" in Shell {
  live settings = await Server.school.settings()

  <title>"School"</title>
  <main class="flow narrow">
    <h1>"School"</h1>
    <BoatTypes boats={@settings.boats}/>
    <TimeZone saved={@settings.time_zone}/>
  </main>
}

view BoatTypes(boats: List<Text>) {
  <article class="card stack">
    <hgroup>
      <h2>"Boat types"</h2>
      <p>"Experience in one type doesn't count for another."</p>
    </hgroup>
    if boats.is_empty() {
      <p class="empty">"Add a boat type, so that children can be enrolled."</p>
    }
    <ul class="list">
      for boat in boats {
        <li>
          <div class="boat">{boat}</div>
          <button
            class="ghost small"
            aria-label="Remove {boat}"
            on.click={await Server.school.remove_boat(boat)}
          >
            "Remove"
          </button>
        </li>
      }
    </ul>
    <form
      class="row"
      on.submit={
        await Server.school.add_boat(form)
        form.reset()
      }
    >
      <div>
        <input name="boat" aria-label="New boat type" placeholder="Optimist, Topper…" required/>
      </div>
      <button class="primary">"Add"</button>
    </form>
  </article>
}

fn zone_option(name: Str) -> combobox.Option {
  combobox.Option { value: name, label: name.replace("_", " ") }
}

view TimeZone(saved: Text?) {
  var draft = Draft.of(saved)
  var search = ""
  live zones = Server.school.time_zones()
  live matches = (@zones else [])
    .map(name => zone_option(name))
    .filter(option => text_search.contains(option.label, @search))

  <form
    class="card"
    edits={edit @draft}
    key={1}
    on.submit={
      await Server.school.set_time_zone(form)
      toasts.show("The time zone has been saved.", kind: :success)
    }
  >
    <hgroup>
      <h2>"Time zone"</h2>
      <p>
        "Each day's wind stops counting at midnight, {zone_option(saved else "UTC").label} time."
      </p>
    </hgroup>
    <combobox.SelectField
      value={edit @draft}
      aria-label="The school's time zone"
      placeholder="Type a city, such as London"
      required
      options={@matches[..min(@matches.size, 50)]}
      saved={saved.map(name => zone_option(name))}
      on.search={@search = value}
    />
    <footer><button>"Save time zone"</button></footer>
  </form>
}
