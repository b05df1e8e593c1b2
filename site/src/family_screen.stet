// A parent's own children.
import avatar { Avatar }
import icons { Icon }
import locale
import ../../share/report { LogEntry }
import ../../share/wind { in_knots }
import ../../src/sailors { Overview, Sailor }
import ./alerts { Alerts }
import ./closure { ClosedNotice }
import ./invitations { Invitations }
import ./layout { Shell }
import ./midnight
import ./verdict { TodaysVerdict }
import ./whereabouts { Whereabouts }
import ./wind_banner { WindBanner }

view FamilyScreen() at "/family" in Shell {
  live sent = await Server.sailors.overview()
  live overview = midnight.current_overview(@sent)

  <Family overview={@overview}/>
}

pub view Family(overview: Overview) {
  live mine = overview.sailors.filter(sailor => sailor.is_mine)

  <title>"Your children"</title>
  <main class="flow">
    <header>
      <h1>"Your children"</h1>
      <a class="button" class.primary={@mine.is_empty()} href="/register">
        <Icon name={icons.plus}/>
        "Register a child"
      </a>
    </header>
    <Alerts sailors={@mine}/>
    <ClosedNotice today={overview.today}/>
    <Invitations/>
    <WindBanner today={overview.today}/>
    if @mine.is_empty() {
      <p class="empty">
        "Register your child and choose the strongest wind that you'll allow. You'll then see here whether they sail each day, and why."
      </p>
    }
    <div class="children">
      for sailor in @mine { <ChildCard sailor={sailor}/> }
    </div>
  </main>
}

view ChildCard(sailor: Sailor) {
  <article class="card stack child-card">
    <header class="row">
      <Avatar name={sailor.name}/>
      <div>
        <h2>{sailor.name}</h2>
        <small class="muted">"{sailor.enrollment.label()} · limit {in_knots(sailor.limit)}"</small>
      </div>
    </header>
    <Whereabouts sailor={sailor}/>
    <TodaysVerdict sailor={sailor}/>
    if sailor.latest_outing is some(entry) { <LatestReport entry={entry}/> }
    <a class="button" href="/children/{sailor.id}" aria-label="Logbook and limit for {sailor.name}">
      "Logbook and limit"
      <Icon name={icons.arrow_right}/>
    </a>
  </article>
}

view LatestReport(entry: LogEntry) {
  <div class="latest">
    <small class="muted">
      "Latest report · {locale.date(entry.report.day)} · {entry.logged_by}"
    </small>
    <strong>{entry.report.summary()}</strong>
    if not entry.report.note.is_blank() { <p class="note">{entry.report.note}</p> }
  </div>
}
