// What the board asks instructors to deal with.
import icons { Icon }
import ../../src/account
import ../../src/sailors { Overview }
import ../../src/school
import ./boat_menu { BoatMenu }
import ./whose { Namesakes }

pub view SetUpNotice() {
  live settings = Server.school.settings()
  live is_admin = Server.account.is_admin()

  if @settings is some(settings)
      and missing_settings(not settings.boats.is_empty(), settings.time_zone is not none)
        is some(missing) {
    <p class="alert primary">
      <Icon name={icons.info}/>
      if @is_admin == true {
        <a href="/school">"Set the school's {missing}"</a>
      } else {
        <span>"Ask an admin to set the school's {missing}."</span>
      }
    </p>
  }
}

table missing_settings(has_boats: Bool, has_time_zone: Bool) -> Str? {
  false | false => "boat types and time zone"
  false | true  => "boat types"
  true  | false => "time zone"
  true  | true  => none
}

pub view NewChildren(overview: Overview) {
  live waiting = overview.sailors.filter(sailor => sailor.enrollment is :waiting)

  if not @waiting.is_empty() {
    <section class="new-children">
      <hgroup>
        <h2>"Waiting to be enrolled"</h2>
        <p>"Anyone can register a child, so check that you know the parent's address."</p>
      </hgroup>
      <ul class="list">
        for sailor in @waiting {
          <li>
            <div>
              <a href="/children/{sailor.id}">{sailor.name}</a>
              <small>{whose.child_of(sailor).parents_with_addresses().join(", ")}</small>
              <Namesakes sailor={sailor} overview={overview}/>
            </div>
            <BoatMenu sailor={sailor}/>
          </li>
        }
      </ul>
    </section>
  }
}
