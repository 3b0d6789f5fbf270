// A school whose timetable comes from the cycle, for scenes that `play_in_january`.
import zone
import server/scenarios { TestClient }
import ../share/timing { day }
import ./account { signed_in }
import ./cycle { clear_from_today, fill }
import ./people { invited }
import ./progress
import ./sessions { ShownSession }
import ./timetable
import ./topics { add_topic }
import ./week { add_evening }

// Ivo teaches on Mondays at 18:00, for 90 minutes. A is on Jan 11 and Feb 1, B on Jan 18 and Feb 8,
// and C on Jan 25 and Feb 15. Each counts from 80 minutes.
pub data Mondays { office: TestClient, ivo: TestClient, ivo_id: Text, a: Text, b: Text }

pub fn mondays() -> Mondays {
  (office, (ivo, ivo_id)) = (signed_in("admin"), invited("ivo", :instructor))
  (a, b, _) = (add_topic(office, "A"), add_topic(office, "B"), add_topic(office, "C"))
  add_evening(office, 1, ivo_id)
  _ = fill_six_weeks(office, a)
  Mondays { office, ivo, ivo_id, a, b }
}

pub fn fill_six_weeks(office: TestClient, topic_id: Str) -> Int {
  fill(office, "2027-01-11", "2027-02-21", topic_id)
}

pub fn refill(office: TestClient, topic_id: Str) {
  _ = clear_from_today(office)
  _ = fill_six_weeks(office, topic_id)
}

pub fn shown_on(viewer: TestClient, date: Str) -> ShownSession {
  month = viewer.send(Server.timetable.month(day(date).year_month()))
  copy (month.sessions.first_where(it => it.span.day == day(date)) else panic("there's none"))
}

// As in "C on Jan 25".
pub fn name_of(session: ShownSession) -> Text {
  "{session.title} on {zone.format("%b %-d", session.span.day.at(session.span.start))}"
}

pub fn finishes_on(student: TestClient, date: Str) -> Bool {
  student.send(Server.progress.mine()).finish == :on(day(date))
}
