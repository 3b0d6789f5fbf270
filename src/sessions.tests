import calls { Seen }
import server/scenarios { TestClient }
import ../share/timing { span }
import ./account { joined, signed_in }
import ./main { play }
import ./people { invited }
import ./topics { add_topic }

with scenarios

pub fn add_session(office: TestClient, topic_id: Str, instructor_id: Str, time_of: Span) -> Text {
  office.send(Server.sessions.add(SessionDetails { topic_id, instructor_id, span: time_of }))
}

test "a session is refused if it overlaps, is too short or is years away" {
  play(() => {
    (office, (_, ivo)) = (signed_in("admin"), invited("ivo", :instructor))
    signs = add_topic(office, "Signs")
    _ = add_session(office, signs, ivo, span("2027-03-02"))
    expect add_session(office, signs, ivo, span("2027-03-02", "19:29")) fails e
      and e.message == "That overlaps the session on Mar 2 at 18:00."
    expect add_session(office, signs, ivo, span("2027-03-03", "18:00", 79)) fails e
      and e.message == "That topic counts from 80 minutes, so the session is too short."
    for date in ["2026-02-27", "2029-03-03", "9999-12-31"] {
      expect add_session(office, signs, ivo, span(date)) fails e
        and e.message == "Choose a date in the past year or the next two."
    }

    _ = add_session(office, signs, ivo, span("2027-03-02", "19:30", 80))
  })
}

test "only the office schedules, and only for someone who teaches here" {
  play(() => {
    (office, (ivo, ivo_id)) = (signed_in("admin"), invited("ivo", :instructor))
    (signs, (_, bo_id)) = (add_topic(office, "Signs"), invited("bo"))
    for other in [joined("ann"), copy ivo] {
      expect add_session(other, signs, ivo_id, span("2027-03-02")) fails e and e.kind is :forbidden
    }

    office.send(Server.people.set_disabled(ivo_id, true))
    for id in [bo_id, ivo_id] {
      expect add_session(office, signs, id, span("2027-03-02")) fails e
        and e.message.ends_with("isn't one of the school's instructors.")
    }

    expect office.send(Server.sessions.choices()).instructors.map(it => it.name) == ["Office"]
  })
}

test "a topic that has a session can't be removed" {
  play(() => {
    (office, (_, ivo)) = (signed_in("admin"), invited("ivo", :instructor))
    signs = add_topic(office, "Signs")
    _ = add_session(office, signs, ivo, span("2027-03-02"))
    seen = Seen.of(copy office.send(Server.topics.list())[0].details)
    expect office.send(Server.topics.remove(signs, seen)) fails e
      and e.message.starts_with("That topic is in the timetable")
  })
}
