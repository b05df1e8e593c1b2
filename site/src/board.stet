// The instructors' first screen, which lists who is afloat, and then who sails alone, who sails
// with an instructor and who stays ashore.
import icons { Icon }
import widgets/toasts
import ../../share/placing { Placing }
import ../../share/wind { in_knots }
import ../../src/sailors { Overview, Sailor }
import ../../src/trips
import ./afloat_list { AfloatList }
import ./alerts { Alerts }
import ./board_notices { NewChildren, SetUpNotice }
import ./closure { CloseButton, ClosedNotice }
import ./escort_menu { EscortMenu }
import ./invitations { Invitations }
import ./landed_list { LandedList }
import ./outing_forms { LogDialog }
import ./placing_label { PlacingLabel }
import ./ticks { Tick, TickBar }
import ./whose { Whose }
import ./wind_banner { WindBanner, WindForm }

pub view Board(overview: Overview) {
  live enrolled = overview.sailors.count(sailor => sailor.enrollment is :enrolled(_))

  // The dialog is here and not in the child's row, which a new wind may move to another list.
  var logging_for: Text? = none

  <title>"Today"</title>
  <main class="flow">
    <h1 class="sr-only">"Today"</h1>
    <Alerts sailors={overview.sailors} namesakes={overview.namesakes}/>
    <ClosedNotice today={overview.today} may_reopen={true}/>
    <SetUpNotice/>
    <WindBanner today={overview.today}>
      <WindForm today={overview.today}/>
    </WindBanner>
    <CloseButton today={overview.today}/>
    if @enrolled > 0 { <AfloatList overview={overview}/> }
    <LandedList overview={overview}/>
    if @enrolled == 0 {
      <p class="empty">
        "Nobody is enrolled yet. Parents register their children, and you then enroll them here."
      </p>
    } else if overview.today.readings.is_empty() {
      <p class="empty">"Enter the wind to place {@enrolled.with_noun("child", "children")}."</p>
    } else {
      <Placings overview={overview} on.log={@logging_for = value}/>
    }
    <Invitations/>
    <NewChildren overview={overview}/>
    if @logging_for is some(id) {
      <LogDialog child_id={id} on.close={@logging_for = none}/>
    }
  </main>
}

// A tick stays when its child is placed anew, so that the launch is refused and doesn't go without
// them.
view Placings(overview: Overview, on.log: Text) {
  var ticked: List<Text> = []
  live chosen = overview.sailors.filter(sailor => @ticked.has(sailor.id))

  fn launch(escort: Text?) {
    (ids, names) = (@chosen.map(sailor => sailor.id), @chosen.map(sailor => sailor.name))
    await Server.trips.launch(ids, escort)
    ticks.set(edit @ticked, ids, false)
    toasts.show("Launched {ticks.briefly(names)}.", kind: :success)
  }

  <div class="placings">
    <div class="board">
      for placing in Placing.all key placing {
        <PlacingList
          placing={placing}
          overview={overview}
          ticked={edit @ticked}
          on.log={on.log(value)}
        />
      }
    </div>
    <TickBar names={@chosen.map(sailor => sailor.name)} on.clear={@ticked = []}>
      <button class="primary" on.click={await launch(none)}>"Launch alone"</button>
      <EscortMenu title="Launch with" on.pick={await launch(value)}/>
    </TickBar>
  </div>
}

view PlacingList(placing: Placing, overview: Overview, edit ticked: List<Text>, on.log: Text) {
  live placed = overview.sailors.filter(sailor => sailor.verdict?.placing == placing)

  <article class="placing-list placed-{placing.name}">
    <h2><PlacingLabel placing={placing}/> <span class="count">"{@placed.size}"</span></h2>
    if @placed.is_empty() { <p class="muted nobody">"Nobody, in this wind."</p> }
    <ul>
      for sailor in @placed {
        <BoardRow
          sailor={sailor}
          overview={overview}
          is_ticked={@ticked.has(sailor.id)}
          on.tick={ticks.set(edit @ticked, [sailor.id], value)}
          on.log={on.log(sailor.id)}
        />
      }
    </ul>
  </article>
}

view BoardRow(sailor: Sailor, overview: Overview, is_ticked: Bool, on.tick: Bool, on.log) {
  <li>
    <Tick
      aria-label="Launch {sailor.name}"
      checked={is_ticked}
      disabled={sailor.afloat is not none and not is_ticked}
      on.change={on.tick(checked)}
    />
    <div class="about">
      <a href="/children/{sailor.id}">{sailor.name}</a>
      <small class="muted">"{sailor.enrollment.label()} · {short_reason(sailor)}"</small>
      <Whose sailor={sailor} overview={overview}/>
      <div class="flags">
        if sailor.afloat is not none { <span class="badge primary">"Afloat"</span> }
        if sailor.latest_outing?.report.day == overview.today.date {
          <span class="badge">"Logged today"</span>
        }
      </div>
    </div>
    <button class="ghost" aria-label="Log an outing for {sailor.name}" on.click={on.log()}>
      <Icon name={icons.notebook_pen}/>
      "Log"
    </button>
  </li>
}

fn short_reason(sailor: Sailor) -> Text {
  verdict = sailor.verdict else return ""
  match verdict.placing {
    :alone => "cleared up to {in_knots(sailor.cleared_up_to else verdict.wind)}"
    :with_instructor =>
      "{verdict.outings_missing.with_noun("unaided outing", "unaided outings")} to go"
    :ashore => "parent's limit is {in_knots(sailor.limit)}"
  }
}
