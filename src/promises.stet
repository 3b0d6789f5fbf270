// What a student's progress has to be, in terms of the saved rows. Nothing here is ever run. The
// claims in progress.stet and students.stet compare the code with it.
import server/private_rows
import ./records { Attendance }
import ./state { State }

pub spec fn saved_claim(db: State, student_id: Str, session_id: Str) -> Attendance? {
  stored = try db.claims.row((student_id, session_id))
  stored.read(private_rows.read_as(student_id))
}

pub spec fn has_completed(db: State, student_id: Str, topic_id: Str) -> Bool {
  any id: Text {
    db.sessions.row(id) is some(session)
      and saved_claim(db, student_id, id) is some(attendance)
      and session.topic_id == topic_id
      and attendance.verdict == :accepted
      and attendance.missed + session.minimum <= session.span.length
  }
}

pub spec fn is_required(db: State, topic_id: Str) -> Bool {
  db.topics.row(topic_id) is some(topic) and topic.is_required
}

pub spec fn is_missing(db: State, student_id: Str, topic_id: Str) -> Bool {
  is_required(db, topic_id) and not has_completed(db, student_id, topic_id)
}
