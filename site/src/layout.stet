// What the screens share.
import avatar { Avatar }
import icons { Icon }
import router
import widgets/dialog
import widgets/menus
import widgets/toasts
import ../../src/account
import ../../src/roles { Role }
import ./sign_in { SignInAgain }

// Goes around every screen.
pub view Layout(children: view()) {
  <title>"Opposite Slots"</title>
  if Server.session_ended { <SignInAgain/> }

  // An invisible screen keeps its typing and its scroll position.
  <div class.signed-out={Server.session_ended}>
    children()
    <dialog.ConfirmDialog/>
    <toasts.ToastList/>
  </div>

  // The last title wins, and the screen's may be private.
  if Server.session_ended { <title>"Sign in again"</title> }
}

// Goes around the screens that need an account.
pub view Shell(children: view()) in Layout {
  live me = await Server.account.me()

  task live { await Server.follow_changes() }

  <div class="shell">
    <header>
      <Brand/>
      <nav>
        <a href="/" aria-current={current_if("rotors")}><Icon name={icons.fan}/>"Rotors"</a>
        <a href="/blades" aria-current={current_if("blades")}>
          <Icon name={icons.weight}/>"Blades"
        </a>
        <a href="/history" aria-current={current_if("history")}>
          <Icon name={icons.history}/>"History"
        </a>
        if @me.allowed.has(:administer) {
          <a href="/people" aria-current={current_if("people")}>
            <Icon name={icons.users}/>"People"
          </a>
        }
      </nav>
      <menus.Menu aria-label="Your account" class="ghost account-menu">
        view label() {
          <Avatar name={@me.name}/>
          <span class="wide-only">{@me.name} <small>{role_label(@me.role)}</small></span>
        }
        <menus.MenuLink href="/account">"Change password"</menus.MenuLink>
        <menus.MenuItem on.click={Server.sign_out("/")}>"Sign out"</menus.MenuItem>
      </menus.Menu>
    </header>
    <main class="flow">children()</main>
  </div>
}

fn current_if(section: Str) -> Literal? {
  if (router.segments().first() else "rotors") == section { "page" } else { none }
}

// Goes around the screens for getting in.
pub view Doorway(children: view()) in Layout { <Porch>children()</Porch> }

pub view Porch(children: view()) {
  <main class="flow narrow porch">
    <Brand/>
    children()
  </main>
}

view Brand() {
  <a class="brand" href="/"><Icon name={icons.fan}/>"Opposite Slots"</a>
}

// An input and its label. If what's typed is refused, Stet puts the reason after the label, inside
// the div.
pub view Field(label: Str, hint: Str = "", ...input) {
  <div>
    <label>{label} <input .../></label>
    if not hint.is_empty() { <small class="muted">{hint}</small> }
  </div>
}

// The buttons at the end of a form that's in a dialog.
pub view FormButtons(submit: Str, on.cancel) {
  <footer>
    <button type="button" on.click={on.cancel()}>"Cancel"</button>
    <button class="primary">{submit}</button>
  </footer>
}

pub table role_label(role: Role) -> Str {
  :waiting    => "Waiting"
  :technician => "Technician"
  :engineer   => "Engineer"
  :admin      => "Admin"
}
