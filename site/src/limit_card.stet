// A child's wind limit, and the form in which a parent changes theirs.
import editing { Draft }
import icons { Icon }
import locale
import widgets/dialog
import widgets/toasts
import ../../share/wind { Knots, force_of, in_knots, max_knots }
import ../../src/children
import ../../src/sailors { ParentLimit, Profile }
import ./wind_chart { WindChart }
import ./wind_field { WindField }

pub view LimitCard(profile: Profile) {
  live sailor = profile.sailor

  <article class="card stack limit-card">
    <h2 class="eyebrow"><Icon name={icons.shield_check}/>"Parent's limit"</h2>
    <div>
      <p class="figure">{in_knots(@sailor.limit)}</p>
      <p class="muted">{force_of(@sailor.limit).label()}</p>
    </div>
    <ul class="list">
      for i, parent in @sailor.parents key i { <LimitRow profile={profile} parent={parent}/> }
    </ul>
    <small class="muted">"The limit overrides any experience, and staff can't change it."</small>
  </article>
}

view LimitRow(profile: Profile, parent: ParentLimit) {
  var is_editing = false

  <li>
    <div>
      <span>
        if parent.is_me { "You allow " } else { "{parent.name} allows " }
        {in_knots(parent.limit)}
      </span>
      <small>"Since {locale.date_time(parent.set_at)}"</small>
    </div>
    if parent.is_me {
      <button on.click={@is_editing = true}>"Change limit"</button>
    }
    if @is_editing {
      <LimitDialog profile={profile} limit={parent.limit} on.close={@is_editing = false}/>
    }
  </li>
}

view LimitDialog(profile: Profile, limit: Knots, on.close) {
  live sailor = profile.sailor
  var draft = Draft.of(limit)

  // The other parent's limit applies whatever is typed here.
  live others_limit = @sailor.parents.first_where(parent => not parent.is_me)?.limit else max_knots
  live previewed_limit = min(@draft.value() else limit, @others_limit)

  <dialog.Dialog aria-label="Change your limit" on.close={on.close()}>
    <form
      edits={edit @draft}
      key={@sailor.id}
      on.submit={
        await Server.children.set_limit(@sailor.id, form)
        toasts.show("Your limit has been saved.", kind: :success)
        await on.close()
      }
    >
      <h2>"Your limit for {@sailor.name}"</h2>
      <WindField label="Strongest wind you allow" knots={edit @draft} autofocus/>
      if @sailor.enrollment is :enrolled(boat) {
        <WindChart profile={profile} boat={boat} limit={@previewed_limit}/>
        <small class="muted">
          "It applies at once. If your child may be on the water, call the school too."
        </small>
      }
      <footer>
        <button type="button" on.click={on.close()}>"Cancel"</button>
        <button class="primary">"Save limit"</button>
      </footer>
    </form>
  </dialog.Dialog>
}
