// What the screens share.
import avatar { Avatar }
import icons { Icon }
import router
import widgets/dialog
import widgets/menus
import widgets/toasts
import ../../src/account
import ./sign_in { SignInAgain }
import ./status_notices { StatusNotices }

// Goes around every screen, including the sign-in form.
pub view Layout(children: view()) {
  <title>"Cleared for This Wind"</title>
  if Server.session_ended { <SignInAgain/> }

  // An invisible screen keeps its typing and its scroll position.
  <div class.signed-out={Server.session_ended}>
    children()
    <dialog.ConfirmDialog/>
    <toasts.ToastList/>
  </div>

  // The last title wins, and the screen's may be private.
  if Server.session_ended { <title>"Sign in again"</title> }
}

// Goes around the screens that a visitor may open.
pub view VisitorLayout(children: view()) in Layout { <main class="flow narrow">children()</main> }

// Goes around the screens that need an account.
pub view Shell(children: view()) in Layout {
  live name = await Server.account.my_name()
  live is_staff = await Server.account.is_staff()
  live is_admin = await Server.account.is_admin()

  // A new wind or a lowered limit has to reach every open screen.
  task live { await Server.follow_changes() }

  <div class="shell">
    <header>
      <a class="brand" href="/"><Icon name={icons.sailboat}/>"Cleared for This Wind"</a>
      if @is_staff { <StaffNav is_admin={@is_admin}/> }
      <AccountMenu name={@name}/>
    </header>
    children()
  </div>
  <StatusNotices/>
}

view StaffNav(is_admin: Bool) {
  <nav>
    <NavLink section="" href="/"><Icon name={icons.wind}/>"Today"</NavLink>
    <NavLink section="children" href="/children">
      <Icon name={icons.clipboard_list}/>"Sailors"
    </NavLink>
    <NavLink section="people" href="/people"><Icon name={icons.users}/>"People"</NavLink>
    if is_admin {
      <NavLink section="school" href="/school"><Icon name={icons.settings}/>"School"</NavLink>
    }
  </nav>
}

view NavLink(section: Str, children: view(), ...a) {
  <a aria-current={if (router.segments().first() else "") == section { "page" }} ...>
    children()
  </a>
}

view AccountMenu(name: Str) {
  <menus.Menu class="ghost end" aria-label="Account menu">
    view label() {
      <Avatar name={name}/>
      <span class="wide-only">{name}</span>
    }
    <menus.MenuLink href="/family">"Your children"</menus.MenuLink>
    <menus.MenuLink href="/account">"Your account"</menus.MenuLink>
    <menus.MenuItem on.click={Server.sign_out("/")}>"Sign out"</menus.MenuItem>
  </menus.Menu>
}

// An input and its label. If what's typed is refused, Stet puts the reason after the label, inside
// the div.
pub view Field(label: Str, ...input) {<div><label>{label} <input .../></label></div>}
