// The small school that most scenes share. A scene starts on Monday, March 1, 2027, at 09:00.
import calls { Edit, Seen }
import server/scenarios { TestClient }
import ../share/timing { span }
import ./account { signed_in }
import ./claims { ClaimDetails, ShownClaim }
import ./people { invited }
import ./sessions { add_session, seen_session }
import ./topics { add_topic }
import ./reviews

// Every session lasts 90 minutes, and every topic counts from 80.
pub data Classroom {
  office: TestClient,
  ivo: TestClient,
  ivo_id: Text,
  signs: Text,
  speed: Text,
  held: Text,  // Ivo's session on signs, last Thursday.
}

pub fn classroom() -> Classroom {
  (office, (ivo, ivo_id)) = (signed_in("admin"), invited("ivo", :instructor))
  (signs, speed) = (add_topic(office, "Signs"), add_topic(office, "Speed"))
  held = add_session(office, signs, ivo_id, span("2027-02-25"))
  Classroom { office, ivo, ivo_id, signs, speed, held }
}

// Adds one of Ivo's sessions.
pub fn Classroom.teach(self, topic_id: Str, date: Str, start: Str = "18:00") -> Text {
  add_session(@office, topic_id, @ivo_id, span(date, start))
}

pub fn hand_in(student: TestClient, session_id: Str, missed: Int = 0, note: Str = "") {
  details = ClaimDetails { missed, note }
  student.send(Server.claims.hand_in(seen_session(student, session_id), details))
}

pub fn own_claim(student: TestClient, session_id: Str) -> ShownClaim {
  copy (student.send(Server.claims.mine()).first_where(it => it.session.id == session_id)
    else never)
}

pub fn accept(instructor: TestClient, student: TestClient, session_id: Str) {
  instructor.send(Server.reviews.accept(Seen.of(own_claim(student, session_id))))
}

pub fn send_back(instructor: TestClient, student: TestClient, session_id: Str, reason: Str) {
  instructor.send(Server.reviews.send_back(Seen.of(own_claim(student, session_id)), reason))
}

pub fn change_claim(student: TestClient, session_id: Str, details: ClaimDetails) {
  was = own_claim(student, session_id)
  edited = Edit.of(was.details, details)
  _ = student.send(Server.claims.change(session_id, Seen.of(was.verdict), edited))
}

pub fn withdraw(student: TestClient, session_id: Str) {
  student.send(Server.claims.withdraw(session_id, Seen.of(own_claim(student, session_id).details)))
}
