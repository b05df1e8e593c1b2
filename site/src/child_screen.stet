// Everything about one child, for their parents and for instructors.
import ../../src/sailors
import ./layout { Shell }
import ./limit_card { LimitCard }

view ChildScreen(id: Text) at "/children/{id}" in Shell {
  live profile = await Server.sailors.profile(id)
  live sailor = @profile.sailor

  <title>{@sailor.name}</title>
  <main class="flow">
    <header>
      <hgroup>
        <h1>{@sailor.name}</h1>
      </hgroup>
    </header>
    <div class="columns">
      <LimitCard sailor={@sailor}/>
    </div>
  </main>
}
