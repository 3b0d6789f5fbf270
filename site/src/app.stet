// The page. Each screen is a view with an address, in one of the files that's imported here.
import calls { CallError }
import site
import ./layout { Entrance, Shell }
import ./account_screen
import ./claims_screen
import ./cycle_screen
import ./people_screen
import ./reset_screens
import ./review_screen
import ./school_screen
import ./session_screen
import ./sign_in { SignInForm }
import ./timetable_screen
import ./topics_screen

const config = site.Config {}

view Home() at "/" in Shell { <h1>"Theory lessons"</h1> }

// This takes a screen's place if there's no such address, or if a query that the screen awaits is
// refused.
view ErrorPage(error: CallError) at else in Entrance {
  // If a session has just ended, the layout is already offering a sign-in.
  if error.kind is :signed_out and not Server.session_ended {
    <SignInForm/>
  } else {
    <h1>{error.message}</h1>
    <a href="/">"Go to the start"</a>
  }
}
