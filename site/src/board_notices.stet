// What the board asks instructors to deal with.
import icons { Icon }
import ../../share/namesake
import ../../src/account
import ../../src/sailors { Overview, Sailor }
import ../../src/school
import ./boat_menu { BoatMenu }

pub view SetUpNotice() {
  live settings = Server.school.settings()
  live is_admin = Server.account.is_admin()

  if @settings is some(settings)
      and missing_settings(not settings.boats.is_empty(), settings.time_zone is not none)
        is some(missing) {
    <p class="alert primary">
      <Icon name={icons.info}/>
      if @is_admin == true {
        <a href="/school">"Set the school's {missing}"</a>
      } else {
        <span>"Ask an admin to set the school's {missing}."</span>
      }
    </p>
  }
}

table missing_settings(has_boats: Bool, has_time_zone: Bool) -> Str? {
  false | false => "boat types and time zone"
  false | true  => "boat types"
  true  | false => "time zone"
  true  | true  => none
}

pub view NewChildren(overview: Overview) {
  live waiting = overview.sailors.filter(sailor => sailor.enrollment is :waiting)

  if not @waiting.is_empty() {
    <section class="new-children">
      <hgroup>
        <h2>"Waiting to be enrolled"</h2>
        <p>"Anyone can register a child, so check that you know the parent's address."</p>
      </hgroup>
      <ul class="list">
        for sailor in @waiting {
          <li>
            <div>
              <a href="/children/{sailor.id}">{sailor.name}</a>
              <small>{parents_of(sailor).join(", ")}</small>
              <Namesakes others={namesakes_of(sailor, overview)}/>
            </div>
            <BoatMenu sailor={sailor}/>
          </li>
        }
      </ul>
    </section>
  }
}

const namesakes_shown = 3

// A new child may be a copy of another, with a higher limit. Anyone can register a namesake, and
// listing them all under each other would slow the board.
view Namesakes(others: List<Sailor>) {
  var shows_all = false
  live count = if @shows_all { others.size } else { min(others.size, namesakes_shown) }

  for other in others[..@count] { <Namesake other={other}/> }
  if @count < others.size {
    <button class="link" on.click={@shows_all = true}>
      "Show {others.size - @count} more of that name"
    </button>
  }
}

view Namesake(other: Sailor) {
  <small class="namesake">
    <Icon name={icons.triangle_alert}/>
    {namesake.whose(parents_of(other), other.enrollment)}
  </small>
}

// Those who are waiting come last, since a copy is likelier to be of a child whom the school knows.
fn namesakes_of(sailor: Sailor, overview: Overview) -> List<Sailor> {
  group = Set.of(overview.namesakes.first_where(ids => ids.has(sailor.id)) else return [])
  others = overview.sailors.filter(other => other.id != sailor.id and group.has(other.id))
  others.sorted_by(other => other.enrollment is :waiting)
}

fn parents_of(sailor: Sailor) -> List<Text> {
  sailor.parents.map(parent => "{parent.name} ({parent.email})")
}
