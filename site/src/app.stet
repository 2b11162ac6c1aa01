// The page. Each screen is a view with an address. To add one, write it in a file of its own and
// import that file here.
import calls { CallError }
import router
import site
import ../../src/account
import ./account_screen
import ./bidder_screen
import ./bidders_screen
import ./layout { Lobby, Shell }
import ./plane_screen
import ./planes_screen
import ./question_screens
import ./record_screen
import ./reset_screens
import ./room_screens
import ./sheet_screen
import ./sign_in { SignInForm }
import ./team_screen

// The page's settings, which an ordinary app leaves as they are.
const config = site.Config {}

view Start() at "/" in Shell {
  live me = await Server.account.me()

  task go_home {
    if @me.is_on_team { router.replace("/planes") } else { router.replace("/room") }
  }
}

// This takes a screen's place if there's no such address, or if a query that the screen awaits is
// refused.
view ErrorPage(error: CallError) at else in Lobby {
  // If a session has just ended, the layout is already offering a sign-in.
  if error.kind is :signed_out and not Server.session_ended {
    <main class="gate"><SignInForm/></main>
  } else {
    <h1>{error.message}</h1>
    <a href="/">"Go to the start"</a>
  }
}
