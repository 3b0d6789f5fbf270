// The page. Each screen is a view with an address, in one of the files that's imported here.
import calls { CallError }
import router
import site
import ../../src/account
import ./layout { Layout, Shell }
import ./account_screen
import ./claims_screen
import ./classes_screen
import ./cycle_screen
import ./people_screen
import ./plan_screen
import ./reset_screens
import ./review_screen
import ./school_screen
import ./session_screen
import ./students_screens
import ./substitute_screen
import ./timetable_screen
import ./topics_screen
import ./welcome { Welcome }

const config = site.Config {}

// Sends each person on to the screen that they need most.
view Home() at "/" in Shell {
  live me = await Server.account.me()

  task move_on {
    router.replace(if @me.role is :student { "/plan" } else { "/review" })
  }

  <p class="sr-only">"Opening…"</p>
}

// This takes a screen's place if there's no such address, or if a query that the screen awaits is
// refused.
view ErrorPage(error: CallError) at else in Layout {
  // If a session has just ended, the layout is already offering a sign-in.
  if error.kind is :signed_out and not Server.session_ended {
    <Welcome/>
  } else {
    <main class="flow narrow">
      <h1>{error.message}</h1>
      <a href="/">"Go to the start"</a>
    </main>
  }
}
