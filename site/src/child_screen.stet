// Everything about one child, for their parents and for instructors.
import icons { Icon }
import ../../src/account
import ../../src/sailors
import ./boat_menu { BoatMenu }
import ./layout { Shell }
import ./limit_card { LimitCard }
import ./logbook { Logbook }
import ./outing_forms { LogDialog }

view ChildScreen(id: Text) at "/children/{id}" in Shell {
  live profile = await Server.sailors.profile(id)
  live is_staff = await Server.account.is_staff()
  live sailor = @profile.sailor
  var is_logging = false

  <title>{@sailor.name}</title>
  <main class="flow">
    <header>
      <hgroup>
        <h1>{@sailor.name}</h1>
        <p>{@sailor.enrollment.label()}</p>
      </hgroup>
      if @is_staff {
        <BoatMenu sailor={@sailor}/>
        <button class="primary" on.click={@is_logging = true}>
          <Icon name={icons.notebook_pen}/>"Log outing"
        </button>
      }
    </header>
    <div class="columns">
      <LimitCard sailor={@sailor}/>
    </div>
    <Logbook profile={@profile}/>
    if @is_logging {
      <LogDialog child_id={id} on.close={@is_logging = false}/>
    }
  </main>
}
