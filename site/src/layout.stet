// The frames that go around the screens.
import avatar { Avatar }
import icons { Icon }
import router
import widgets/dialog
import widgets/menus
import widgets/toasts
import widgets/tooltips
import ../../src/account { Profile }
import ./sign_in { SignInAgain }

// Goes around every screen, including the sign-in form.
pub view Layout(children: view()) {
  <title>"Family Nights at the Box"</title>
  if Server.session_ended { <SignInAgain/> }

  // An invisible screen keeps its typing and its scroll position.
  <div class.signed-out={Server.session_ended}>children()</div>

  // The last title wins, and the screen's may be private.
  if Server.session_ended { <title>"Sign in again"</title> }
}

// Goes around the forms that need no account.
pub view Narrow(children: view()) in Layout { <main class="flow narrow">children()</main> }

// Goes around the screens that need an account.
pub view Shell(children: view()) in Layout {
  live profile = await Server.account.profile()

  task live { await Server.follow_changes() }

  <div class="shell">
    <header class="dark">
      <a class="brand" href="/"><Stick/>"Family Nights"</a>
      <nav>
        <NavLink section="" href="/"><Icon name={icons.car}/>"Our week"</NavLink>
        <NavLink section="household" href="/household">
          <Icon name={icons.house}/>"Household"
        </NavLink>
        if @profile.coached.first() is some(team) {
          <NavLink section="coach" href="/coach/{team.id}">
            <Icon name={icons.clipboard_list}/>"Coach"
          </NavLink>
        }
        <NavLink section="floor" href="/floor"><Icon name={icons.calendar_days}/>"Floor"</NavLink>
        if @profile.is_scheduler {
          <NavLink section="teams" href="/teams"><Icon name={icons.shirt}/>"Teams"</NavLink>
        }
      </nav>
      <div class="row"><AccountMenu profile={@profile}/></div>
    </header>
    <main class="flow">children()</main>
  </div>
  <dialog.ConfirmDialog/>
  <toasts.ToastList/>
  <tooltips.Tooltips/>
}

// `section` is the first part of the addresses at which this link is the current one.
view NavLink(section: Str, children: view(), ...a) {
  <a aria-current={if (router.segments().first() else "") == section { "page" }} ...>
    children()
  </a>
}

view AccountMenu(profile: Profile) {
  <menus.Menu aria-label="Account menu" class="ghost">
    view label() {
      <Avatar class="light" name={profile.name}/>
      <span class="wide-only">{profile.name}</span>
    }
    <menus.MenuLink href="/account">"Your account"</menus.MenuLink>
    if profile.is_scheduler { <menus.MenuLink href="/people">"People"</menus.MenuLink> }
    <menus.MenuItem on.click={Server.sign_out("/")}>"Sign out"</menus.MenuItem>
  </menus.Menu>
}

// The app's mark, a wooden lacrosse stick and a ball.
pub view Stick() {
  <svg class="stick" viewBox="0 0 32 32" aria-hidden="true">
    <path d="M3 29 L20 5 C23 1 30 5 28 11" stroke-width="2.4"/>
    <path d="M28 11 L11 18 M26 5 L14 15 M20 6 L24 12.5 M17 10 L19.5 14.5" stroke-width="1.1"/>
    <circle cx="24" cy="23" r="2.6"/>
  </svg>
}

// An input and its label. If what's typed is refused, Stet puts the reason after the label, inside
// the div.
pub view Field(label: Str, ...input) {<div><label>{label} <input .../></label></div>}

// The buttons at the end of a dialog's form.
pub view SaveOrCancel(save: Str = "Save", on.cancel) {
  <footer>
    <button type="button" on.click={on.cancel()}>"Cancel"</button>
    <button class="primary">{save}</button>
  </footer>
}
