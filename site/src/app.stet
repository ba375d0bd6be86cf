// The page. Each screen is a view with an address, in one of the files that's imported here.
import calls { CallError }
import site
import ./layout { Layout, Porch }
import ./account_screen
import ./blade_screen
import ./blades_screen
import ./history_screen
import ./people_screen
import ./reset_screens
import ./rotor_screen
import ./rotors_screen
import ./sign_in { SignInForm }

const config = site.Config {}

// This takes a screen's place if there's no such address, or if a query that the screen awaits is
// refused.
view ErrorPage(error: CallError) at else in Layout {
  <Porch>
    // If a session has just ended, the layout is already offering a sign-in.
    if error.kind is :signed_out and not Server.session_ended {
      <p class="muted">"Weighed fan blades, paired across a rotor and approved for test."</p>
      <SignInForm/>
    } else if error.code == "waiting" {
      <WaitingRoom/>
    } else {
      <h1>{error.message}</h1>
      <a href="/">"Go to the rotors"</a>
    }
  </Porch>
}

view WaitingRoom() {
  task live { await Server.follow_changes() }

  <div class="card stack">
    <h1>"You're on the list"</h1>
    <p>"Ask your team's admin to let you in. This page will open as soon as they do."</p>
    <button on.click={Server.sign_out("/")}>"Sign out"</button>
  </div>
}
