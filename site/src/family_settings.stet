// Who a child's parents are. Instructors can only read this.
import avatar { Avatar }
import calls
import icons { Icon }
import router
import widgets/dialog
import ../../src/parents { Second }
import ../../src/sailors { Sailor }
import ./child_details { ChildDetails }

pub view FamilySettings(sailor: Sailor) {
  live is_first_parent = sailor.parents.first()?.is_me == true

  <section class="family">
    <header>
      <h2>"Family"</h2>
      if @is_first_parent { <ChildDetails sailor={sailor}/> }
    </header>
    <ul class="list">
      for i, parent in sailor.parents key i {
        <li>
          <Avatar name={parent.name}/>
          <div>{parent.name} <small>{parent.email}</small></div>
          if i > 0 and parent.is_me { <RemoveButton sailor={sailor} removal={:leave}/> }
        </li>
      }
      if sailor.parents.size == 1 and sailor.second_address is some(address) {
        <li>
          <div>
            {address} <small>
              "Invited. Ask them to sign in here with that address, and accept."
            </small>
          </div>
          if sailor.is_mine { <RemoveButton sailor={sailor} removal={:withdraw}/> }
        </li>
      }
    </ul>
    if @is_first_parent and sailor.second_address is none { <InviteForm sailor={sailor}/> }
  </section>
}

view InviteForm(sailor: Sailor) {
  <p class="muted">
    "A second parent can read the reports and set a limit of their own. The lower limit applies."
  </p>
  <p class="alert warning">
    <Icon name={icons.triangle_alert}/>
    "Check the address. Once the invitation is accepted, you can't undo it: only they can leave."
  </p>
  <form class="row" key={sailor.id} on.submit={await Server.parents.invite(sailor.id, form)}>
    <div>
      <input
        name="address"
        type="email"
        aria-label="Second parent's email"
        placeholder="Their email"
        required
        autocomplete="off"
      />
    </div>
    <button>"Invite"</button>
  </form>
}

table Removal | verb: Str  | question: Str                   | detail: Str {
  withdraw    | "Withdraw" | "Withdraw the invitation?"      | "They'll no longer be able to accept it."
  leave       | "Leave"    | "Stop being the second parent?" | "You'll stop seeing this child, and your limit will no longer apply."
}

view RemoveButton(sailor: Sailor, removal: Removal) {
  live decision = calls.deciding_on(Second {
    address: sailor.second_address,
    limit: sailor.parents.get(1)?.limit,
  })

  <button
    class="ghost"
    on.click={
      if await dialog.confirm(
        removal.question,
        detail: removal.detail,
        accept: "Yes",
        is_destructive: true,
      ) {
        await Server.parents.remove_second(sailor.id, @decision.seen)
        if removal is :leave { router.push("/family") }
      }
    }
  >
    {removal.verb}
  </button>
}
