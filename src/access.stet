// Who may see and do what. Queries and mutations ask these functions, and don't test the user
// themselves. Everyone who is signed in may read the topics and the timetable.
import calls
import server/backend { Staff, User }
import server/private_rows { Reader }
import ./promises { saved_availability, saved_claim, saved_classes }
import ./records { Attendance, Availability, Session }
import ./roles { Role }
import ./state { State }

pub fn check_is_office(staff: Staff) {
  claim succeeds == (staff.role >= Role.office.rank())

  if staff.role < Role.office.rank() { fail calls.forbidden("Only the office can do that.") }
}

pub fn may_schedule(user: User) -> Bool { user.role >= Role.office.rank() }

// Returns why this user may not claim the session, or none if they may.
pub fn claim_refusal(user: User, session: Session) -> Str? {
  if user.role >= Role.instructor.rank() { return "Only students claim sessions." }
  if session.instructor_id == user.id { "You taught that session." } else { none }
}

pub fn taught(staff: Staff, session: Session) -> Bool { session.instructor_id == staff.id }

pub fn check_may_decide(user_id: Str, session: Session, student_id: Str) {
  claim succeeds == (session.instructor_id == user_id and student_id != user_id)

  if session.instructor_id != user_id {
    fail calls.forbidden("Only the instructor who taught a session can decide its claims.")
  }

  if student_id == user_id { fail calls.forbidden("You can't decide your own claim.") }
}

// ## A student's records

// The right to read one student's records. Only this module can make one, and main.stet claims that
// nothing else can look inside those rows.
pub check StudentFile { reader: Reader }

pub fn own_file(user: User) -> StudentFile {
  claim result.student_id() == user.id

  StudentFile { reader: private_rows.read_as(user.id) }
}

// The staff may read every student's file. Only the server can make a `Staff`, for such a caller.
pub fn file_of(_staff: Staff, student_id: Str) -> StudentFile {
  claim result.student_id() == student_id

  StudentFile { reader: private_rows.read_as(student_id) }
}

pub fn StudentFile.student_id(self) -> Str { @reader.owner }

pub fn StudentFile.attendance(self, db: State, session_id: Str) -> Attendance? {
  stored = try db.claims.get((@student_id(), session_id))
  stored.read(@reader)
}

pub fn StudentFile.past_return(self, db: State, session_id: Str) -> Text? {
  stored = try db.past_returns.get((@student_id(), session_id))
  stored.read(@reader)?.reason else panic("a student owns the row that's under their id")
}

// Each comes with its session's id.
pub fn StudentFile.attendances(self, db: State) -> List<(Text, Attendance)> {
  claim every (id, attendance) in result { saved_claim(db, @student_id(), id) == attendance }
  claim every id: Text {
    if saved_claim(db, @student_id(), id) is some(attendance) { result.has((id, attendance)) }
  }

  keys = db.claims.all().under(@student_id()).keys()
  keys.filter_map(((_, session_id)) => (session_id, try @attendance(db, session_id)))
}

pub fn StudentFile.availability(self, db: State) -> Availability {
  claim saved_availability(db, @student_id()) == result

  stored = db.availability.get(@student_id()) else return Availability {}
  stored.read(@reader) else panic("a student owns the row that's under their id")
}

pub fn StudentFile.class_ids(self, db: State) -> List<Text> {
  claim saved_classes(db, @student_id()) == result

  stored = db.enrollments.get(@student_id()) else return []
  stored.read(@reader)?.class_ids else panic("a student owns the row that's under their id")
}

pub fn StudentFile.lacks_class(self, db: State) -> Bool {
  claim result == promises.lacks_class(db, @student_id())

  db.classes.size() > 0 and @class_ids(db).is_empty()
}
