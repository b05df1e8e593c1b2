// Everything about one child, for their parents and for instructors.
import icons { Icon }
import ../../share/wind { in_knots }
import ../../src/account
import ../../src/sailors
import ./alerts { Alerts }
import ./boat_menu { BoatMenu }
import ./closure { ClosedNotice }
import ./family_settings { FamilySettings }
import ./layout { Shell }
import ./limit_card { LimitCard }
import ./logbook { Logbook }
import ./midnight
import ./outing_forms { LogDialog }
import ./verdict { TodaysVerdict }
import ./whereabouts { Whereabouts }
import ./wind_chart { WindCharts }

view ChildScreen(id: Text) at "/children/{id}" in Shell {
  live sent = await Server.sailors.profile(id)
  live is_staff = await Server.account.is_staff()
  live profile = midnight.current_profile(@sent)
  live sailor = @profile.sailor
  var is_logging = false

  <title>{@sailor.name}</title>
  <main class="flow">
    if @sailor.is_mine {
      <a class="back" href="/family"><Icon name={icons.arrow_left}/>"Your children"</a>
    }
    <header>
      <hgroup>
        <h1>{@sailor.name}</h1>
        <p>{@sailor.enrollment.label()}</p>
      </hgroup>
      if @is_staff {
        <BoatMenu sailor={@sailor}/>
        <button class="primary" on.click={@is_logging = true}>
          <Icon name={icons.notebook_pen}/>"Log outing"
        </button>
      }
    </header>
    <Alerts sailors={[@sailor]}/>
    <ClosedNotice today={@profile.today}/>
    <div class="columns">
      <article class="card stack">
        <h2 class="eyebrow">
          <Icon name={icons.wind}/>
          if @profile.today.readings.first() is some(latest) {
            "Today, in {in_knots(latest.wind)}"
          } else {
            "Today"
          }
        </h2>
        <Whereabouts sailor={@sailor}/>
        <TodaysVerdict sailor={@sailor}/>
      </article>
      <LimitCard profile={@profile}/>
    </div>
    <WindCharts profile={@profile}/>
    <Logbook profile={@profile} may_change={@is_staff}/>
    <FamilySettings sailor={@sailor}/>
    if @is_logging {
      <LogDialog child_id={id} on.close={@is_logging = false}/>
    }
  </main>
}
