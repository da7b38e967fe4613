// The page. Each screen is a view with an address. Their files are imported here.
import calls { CallError }
import site
import ./layout { Branded, Entrance }
import ./account_screen
import ./board_screen
import ./cab_screen
import ./dock_screen
import ./home_screen
import ./people_screen
import ./plan_screens
import ./reset_screens
import ./run_screen
import ./sign_in { SignInForm }
import ./stores_screen

// The page's settings, which an ordinary app leaves as they are.
const config = site.Config {}

// This takes a screen's place if there's no such address, or if a query that the screen awaits is
// refused.
view ErrorPage(error: CallError) at else in Entrance {
  // If a session has just ended, the layout is already offering a sign-in.
  if error.kind is :signed_out and not Server.session_ended {
    // A refusal is drawn in the layouts of the screen that was refused, and not in Entrance.
    <Branded><SignInForm/></Branded>
  } else {
    <h1>{error.message}</h1>
    <a href="/">"Go to your first screen"</a>
  }
}
