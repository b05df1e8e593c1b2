// A parent's own children.
import avatar { Avatar }
import icons { Icon }
import ../../share/wind { in_knots }
import ../../src/sailors { Overview, Sailor }
import ./layout { Shell }

view FamilyScreen() at "/family" in Shell {
  live overview = await Server.sailors.overview()

  <Family overview={@overview}/>
}

pub view Family(overview: Overview) {
  live mine = overview.sailors.filter(sailor => sailor.is_mine)

  <title>"Your children"</title>
  <main class="flow">
    <header>
      <h1>"Your children"</h1>
      <a class="button" class.primary={@mine.is_empty()} href="/register">
        <Icon name={icons.plus}/>
        "Register a child"
      </a>
    </header>
    if @mine.is_empty() {
      <p class="empty">
        "Register your child and choose the strongest wind that you'll allow. You'll then see here whether they sail each day, and why."
      </p>
    }
    <div class="columns">
      for sailor in @mine { <ChildCard sailor={sailor}/> }
    </div>
  </main>
}

view ChildCard(sailor: Sailor) {
  <article class="card stack child-card">
    <header class="row">
      <Avatar name={sailor.name}/>
      <h2><a href="/children/{sailor.id}">{sailor.name}</a></h2>
    </header>
    <p class="muted">"Limit {in_knots(sailor.limit)}"</p>
  </article>
}
