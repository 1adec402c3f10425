// The page. Each screen is a view with an address, in one of the files that's imported here.
import calls { CallError }
import router
import site
import ../../src/account
import ./account_screen
import ./building_screen
import ./buildings_screen
import ./dispatch_screens
import ./history_screen
import ./layout { Layout, Lobby }
import ./people_screen
import ./reset_screens
import ./settings_screen
import ./shell { Shell }
import ./sign_in { SignInForm }
import ./watch_screen

const config = site.Config {}

// Sends each person on to the screen where they work.
view Home() at "/" in Shell {
  live me = await Server.account.me()

  task go_to_work {
    router.replace(if @me.role is :manager { "/buildings" } else { "/dispatch" })
  }

  <p class="muted">"One moment…"</p>
}

// This takes a screen's place if there's no such address, or if a query that the screen awaits is
// refused.
view ErrorPage(error: CallError) at else in Layout {
  <Lobby>
    // If a session has just ended, the layout is already offering a sign-in.
    if error.kind is :signed_out and not Server.session_ended {
      <SignInForm/>
    } else {
      <div class="card stack">
        <h1>{error.message}</h1>
        <a href="/">"Go to your first screen"</a>
      </div>
    }
  </Lobby>
}
