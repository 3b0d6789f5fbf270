// Test helpers for the timetable.
import calls { Edit, Seen }
import zone
import server/scenarios { TestClient }
import ../../share/timing { clock, day, Span, Weekday }
import ../cycle { Stretch }
import ../school { Settings }
import ../sessions { SessionDetails, ShownSession }
import ../timetable
import ../week { SlotDetails }

pub fn set_zone(office: TestClient, zone: Str) {
  saved = office.send(Server.school.settings())
  _ = office.send(Server.school.update(Edit.of(saved, Settings { ..saved, zone })))
}

// ## Single sessions

pub fn add_session(office: TestClient, topic_id: Str, instructor_id: Str, time_of: Span) -> Text {
  office.send(Server.sessions.add(SessionDetails { topic_id, instructor_id, span: time_of }))
}

pub fn seen_session(viewer: TestClient, id: Str) -> Seen<ShownSession> {
  Seen.of(viewer.send(Server.timetable.session(id)).session)
}

pub fn shown_on(viewer: TestClient, date: Str) -> ShownSession {
  month = viewer.send(Server.timetable.month(day(date).year_month()))
  copy (month.sessions.first_where(it => it.span.day == day(date)) else panic("there's none"))
}

// As in "C on Jan 25".
pub fn name_of(session: ShownSession) -> Text {
  "{session.title} on {zone.format("%b %-d", session.span.day.at(session.span.start))}"
}

pub fn cancel(office: TestClient, id: Str) {
  office.send(Server.sessions.set_canceled(seen_session(office, id), true))
}

pub fn restore(office: TestClient, id: Str) {
  office.send(Server.sessions.set_canceled(seen_session(office, id), false))
}

pub fn move_session(office: TestClient, id: Str, to: Span) {
  was = office.send(Server.timetable.session(id)).editable else never
  _ = office.send(Server.sessions.update(id, Edit.of(was, SessionDetails { ..was, span: to })))
}

// ## The usual week and the cycles

pub fn add_weekly_time(
  office: TestClient,
  weekday: Weekday,
  instructor_id: Str,
  start: Str = "18:00",
  class_id: Text? = none,
) {
  details = SlotDetails { weekday, start: clock(start), length: 90, instructor_id, class_id }
  office.send(Server.week.add_slot(details))
}

pub fn fill(
  office: TestClient,
  first: Str,
  last: Str,
  topic_id: Str,
  class_id: Text? = none,
) -> Int {
  stretch = Stretch { first_day: day(first), last_day: day(last), topic_id, class_id }
  office.send(Server.cycle.extend(stretch, Seen.of(office.send(Server.cycle.preview(stretch)))))
}

pub fn clear_from_today(office: TestClient, class_id: Text? = none) -> Int {
  outlook = office.send(Server.cycle.outlook(class_id))
  office.send(Server.cycle.clear(Seen.of(outlook.upcoming), outlook.today))
}

pub fn fill_six_weeks(office: TestClient, topic_id: Str, class_id: Text? = none) -> Int {
  fill(office, "2027-01-11", "2027-02-21", topic_id, class_id: class_id)
}

pub fn refill(office: TestClient, topic_id: Str) {
  _ = clear_from_today(office)
  _ = fill_six_weeks(office, topic_id)
}
