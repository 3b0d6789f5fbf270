// Who may see and do what. Queries and mutations ask these functions, and don't test the user
// themselves. Everyone who is signed in may read the topics and the timetable.
import calls
import server/backend { Staff, User }
import ./roles { Role }

pub fn check_is_office(staff: Staff) {
  claim succeeds == (staff.role >= Role.office.rank())

  if staff.role < Role.office.rank() { fail calls.forbidden("Only the office can do that.") }
}

pub fn may_schedule(user: User) -> Bool { user.role >= Role.office.rank() }
