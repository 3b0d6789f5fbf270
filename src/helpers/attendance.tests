// Test helpers for a student's claims, and for the finish that they lead to.
import calls { Edit, Seen }
import server/scenarios { TestClient }
import ../../share/timing { day }
import ../claims { ClaimDetails, ShownClaim }
import ../progress
import ../reviews
import ./scheduling { seen_session }

pub fn hand_in(student: TestClient, session_id: Str, missed: Int = 0, note: Str = "") {
  details = ClaimDetails { missed, note }
  student.send(Server.claims.hand_in(seen_session(student, session_id), details))
}

pub fn own_claim(student: TestClient, session_id: Str) -> ShownClaim {
  copy (student.send(Server.claims.mine()).first_where(it => it.session.id == session_id)
    else never)
}

pub fn accept(instructor: TestClient, student: TestClient, session_id: Str) {
  instructor.send(Server.reviews.accept(Seen.of(own_claim(student, session_id))))
}

pub fn send_back(instructor: TestClient, student: TestClient, session_id: Str, reason: Str) {
  instructor.send(Server.reviews.send_back(Seen.of(own_claim(student, session_id)), reason))
}

pub fn change_claim(student: TestClient, session_id: Str, details: ClaimDetails) {
  was = own_claim(student, session_id)
  edited = Edit.of(was.details, details)
  _ = student.send(Server.claims.change(session_id, Seen.of(was.verdict), edited))
}

pub fn withdraw(student: TestClient, session_id: Str) {
  student.send(Server.claims.withdraw(session_id, Seen.of(own_claim(student, session_id).details)))
}

pub fn finishes_on(student: TestClient, date: Str) -> Bool {
  student.send(Server.progress.mine()).finish == :on(day(date))
}
