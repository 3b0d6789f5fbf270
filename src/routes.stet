// The server's routes.
import server/backend
import server/http
import ./account
import ./account_mail
import ./availability
import ./chores
import ./claims
import ./classes
import ./cycle
import ./enrollments
import ./people
import ./progress
import ./reset
import ./reviews
import ./school
import ./sessions
import ./state { database }
import ./students
import ./substitutes
import ./timetable
import ./topics
import ./week

// To keep one user from filling the server, add `calls_per_tenant` (`stet doc OVERLOAD`).
pub fn config() -> http.Config {
  http.Config {
    logged_params: ["id"],  // The log shows each mutation's id, so it mustn't be a secret.
  }
}

// A file's add_routes serves its queries and mutations.
pub fn add(edit router: backend.Router) {
  account.add_routes(edit router)
  availability.add_routes(edit router)
  chores.add_routes(edit router)
  claims.add_routes(edit router)
  classes.add_routes(edit router)
  cycle.add_routes(edit router)
  enrollments.add_routes(edit router)
  people.add_routes(edit router)
  progress.add_routes(edit router)
  reset.add_routes(edit router)
  reviews.add_routes(edit router)
  school.add_routes(edit router)
  sessions.add_routes(edit router)
  students.add_routes(edit router)
  timetable.add_routes(edit router)
  topics.add_routes(edit router)
  week.add_routes(edit router)

  // Confirming a substitute sends back each session that was shown, for up to three years.
  router.with(http.Options { max_body: 16 << 20 }, group => substitutes.add_routes(edit group))
  backend.add_sign_out(edit router, database)
  router.background(() => account_mail.send_codes(database))
  router.background(() => account_mail.send_links(database))
}

// Says who sent each request.
pub fn identify(request: backend.Credentials) -> backend.Identity {
  backend.identify(request, database.members())
}
