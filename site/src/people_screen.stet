// The staff's list of accounts. For anyone else the query is refused, and they get the error page.
import icons { Icon }
import extra/data_table { DataTable, column }
import widgets/menus
import widgets/toasts
import ../../src/account
import ../../src/people { Person }
import ../../src/roles { Role }
import ./layout { Field, Shell }

view PeopleScreen() at "/people" in Shell {
  live everyone = await Server.people.list()
  live is_admin = await Server.account.is_admin()
  live columns = [
    column("name", "Name"),
    column("email", "Email", cell_class: "whole-line"),
    column("role", "Role", filter: true, cell_class: "card-top"),
    data_table.actions_column("Changes"),
  ]
  live table = data_table.table(@everyone, person => person.id, @columns, default_sort: "name")

  <title>"People"</title>
  <main class="flow">
    <h1>"People"</h1>
    <DataTable table={@table} label="People">
      view cell(person, field) {
        <PersonCell person={person} field={field} is_admin={@is_admin}/>
      }
    </DataTable>
    <InviteForm is_admin={@is_admin}/>
  </main>
}

view PersonCell(person: Person, field: Str, is_admin: Bool) {
  match field {
    "name" => "{person.name}"
    "email" => "{person.email}"
    "role" => {
      <span class="badge" class.primary={person.role is not :parent}>
        {person.role.name}
        if person.is_invited { ", invited" }
        if person.is_disabled { ", disabled" }
      </span>
    }
    else => if person.may_change { <PersonMenu person={person} is_admin={is_admin}/> }
  }
}

view PersonMenu(person: Person, is_admin: Bool) {
  <menus.Menu class="ghost icon" aria-label="Change {person.email}">
    view label() { <Icon name={icons.ellipsis}/> }
    for role in Role.all.filter(it => is_admin and it != person.role) key role {
      <menus.MenuItem on.click={await Server.people.set_role(person.id, role)}>
        "Make {role.name}"
      </menus.MenuItem>
    }
    <menus.MenuItem on.click={await Server.people.set_disabled(person.id, not person.is_disabled)}>
      if person.is_disabled { "Enable" } else { "Disable" }
    </menus.MenuItem>
    if person.is_invited {
      <menus.MenuItem on.click={await Server.people.withdraw(person.id)}>
        "Withdraw invitation"
      </menus.MenuItem>
    }
  </menus.Menu>
}

view InviteForm(is_admin: Bool) {
  <section>
    <h2>"Invite someone"</h2>
    <form
      on.submit={
        await Server.people.invite(form)
        toasts.show("The invitation is on its way.", kind: :success)
        form.reset()
      }
    >
      <Field label="Their name" name="name" required autocomplete="off"/>
      <Field label="Their email" name="email" type="email" required autocomplete="off"/>
      <label>
        "Their role"
        <select name="role">
          for role in Role.all.filter(it => is_admin or it is :parent) key role {
            <option value={role}>{role.name}</option>
          }
        </select>
      </label>
      if is_admin {
        <p class="muted">"An admin can demote or disable any other admin, including you."</p>
      }
      <button class="primary">"Invite"</button>
    </form>
  </section>
}
