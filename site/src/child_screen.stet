// Everything about one child, for their parents and for instructors.
import ../../src/account
import ../../src/sailors
import ./boat_menu { BoatMenu }
import ./layout { Shell }
import ./limit_card { LimitCard }

view ChildScreen(id: Text) at "/children/{id}" in Shell {
  live profile = await Server.sailors.profile(id)
  live is_staff = await Server.account.is_staff()
  live sailor = @profile.sailor

  <title>{@sailor.name}</title>
  <main class="flow">
    <header>
      <hgroup>
        <h1>{@sailor.name}</h1>
        <p>{@sailor.enrollment.label()}</p>
      </hgroup>
      if @is_staff { <BoatMenu sailor={@sailor}/> }
    </header>
    <div class="columns">
      <LimitCard sailor={@sailor}/>
    </div>
  </main>
}
