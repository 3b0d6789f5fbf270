import calls { Seen }
import test_tabs { css }
import server/scenarios { TestClient, wait }
import ../share/timing { span }
import ./helpers/accounts { invited, joined, signed_in }
import ./helpers/curriculum { add_topic, edit_topic, set_topic_minimum }
import ./helpers/scheduling { add_session, cancel, move_session, restore, seen_session }
import ./main { play, play_in_january }
import ./people
import ./schools/three_instructors { three_instructors }
import ./timetable

with scenarios

test "a session is refused if it overlaps, is too short or is years away" {
  play(() => {
    (office, (_, ivo)) = (signed_in("admin"), invited("ivo", :instructor))
    signs = add_topic(office, "Signs")
    _ = add_session(office, signs, ivo, span("2027-03-02"))
    expect add_session(office, signs, ivo, span("2027-03-02", "19:29")) fails e
      and e.message == "That overlaps the session on Mar 2 at 18:00."
    expect add_session(office, signs, ivo, span("2027-03-03", "18:00", 79)) fails e
      and e.message == "That topic counts from 80 minutes, so the session is too short."
    for date in ["2026-02-27", "2029-03-03", "9999-12-31"] {
      expect add_session(office, signs, ivo, span(date)) fails e
        and e.message == "Choose a date in the past year or the next two."
    }

    _ = add_session(office, signs, ivo, span("2027-03-02", "19:30", 80))
  })
}

test "only the office schedules, and only for someone who teaches here" {
  play(() => {
    (office, (ivo, ivo_id)) = (signed_in("admin"), invited("ivo", :instructor))
    (signs, (_, bo_id)) = (add_topic(office, "Signs"), invited("bo"))
    for other in [joined("ann"), copy ivo] {
      expect add_session(other, signs, ivo_id, span("2027-03-02")) fails e and e.kind is :forbidden
    }

    office.send(Server.people.set_disabled(ivo_id, true))
    for id in [bo_id, ivo_id] {
      expect add_session(office, signs, id, span("2027-03-02")) fails e
        and e.message.ends_with("isn't one of the school's instructors.")
    }

    expect office.send(Server.sessions.choices(none)).instructors.map(it => it.name)
      == ["Office (admin@example.com)"]
  })
}

test "a topic that has a session can't be removed" {
  play(() => {
    (office, (_, ivo)) = (signed_in("admin"), invited("ivo", :instructor))
    signs = add_topic(office, "Signs")
    _ = add_session(office, signs, ivo, span("2027-03-02"))
    seen = Seen.of(copy office.send(Server.topics.list())[0].details)
    expect office.send(Server.topics.remove(signs, seen)) fails e
      and e.message.starts_with("That topic is in the timetable")
  })
}

test "the office moves, cancels and restores a session, and a student sees it" with test_tabs {
  play(() => {
    (office, (ivo, ivo_id)) = (signed_in("admin"), invited("ivo", :instructor))
    id = add_session(office, add_topic(office, "Signs"), ivo_id, span("2027-03-02"))
    desk = office.open_tab("/sessions/{id}")
    desk.click("Edit")
    desk.type("Date", "2027-03-04")
    desk.type("Minutes", "100")
    desk.click("Save")
    desk.click("Cancel session")
    desk.click("Cancel it")

    ann = joined("ann")
    tab = ann.open_tab("/sessions/{id}")
    expect tab.is_visible("Thursday, March 4, 2027") and tab.is_visible("This session is canceled.")
    expect tab.texts(css(".stats dd")) == ["6:00 PM", "100 min", "80 min", "ivo"]
    expect not tab.is_visible("Restore session")
    was = office.send(Server.timetable.session(id)).editable else never
    for other in [ann, ivo] {
      expect other.send(Server.sessions.update(id, Edit.of(was, was))) fails e
        and e.kind is :forbidden
      expect other.send(Server.sessions.set_canceled(seen_session(other, id), false)) fails e
        and e.kind is :forbidden
    }

    desk.click("Restore session")
    expect not seen_session(office, id).value.is_canceled
  })
}

test "a canceled session frees its time, and can't be restored once that's taken" {
  play(() => {
    (office, (_, ivo)) = (signed_in("admin"), invited("ivo", :instructor))
    signs = add_topic(office, "Signs")
    first = add_session(office, signs, ivo, span("2027-03-02"))
    cancel(office, first)
    _ = add_session(office, signs, ivo, span("2027-03-02", "19:00"))
    expect restore(office, first) fails e
      and e.message == "That overlaps the session on Mar 2 at 19:00."
  })
}

test "a new minimum reaches only the sessions to come, and has to fit in them" {
  play(() => {
    (office, (_, ivo)) = (signed_in("admin"), invited("ivo", :instructor))
    signs = add_topic(office, "Signs")
    ids = [span("2027-02-26"), span("2027-03-01", "08:30"), span("2027-03-02")].map(
      when_held => add_session(office, signs, ivo, when_held)
    )
    set_topic_minimum(office, signs, 85)
    expect set_topic_minimum(office, signs, 91) fails e
      and e.message == "The session on Mar 2 at 18:00 lasts only 90 minutes."
    expect ids.map(id => seen_session(office, id).value.minimum) == [80, 80, 85]
  })
}

test "a past session keeps its minimum until it's put off, or put on another topic" {
  play_in_january(() => {
    school = three_instructors()
    office = school.office
    id = add_session(office, school.a, school.ivo_id, span("2027-01-04"))
    set_topic_minimum(office, school.a, 85)
    for (date, minimum) in [("2027-01-05", 80), ("2027-01-12", 85), ("2027-01-04", 85)] {
      move_session(office, id, span(date))
      expect seen_session(office, id).value.minimum == minimum
    }

    was = office.send(Server.timetable.session(id)).editable else never
    on_b = SessionDetails { ..was, topic_id: school.b }
    _ = office.send(Server.sessions.update(id, Edit.of(was, on_b)))
    expect seen_session(office, id).value.minimum == 80
  })
}

test "a canceled session that's held after all has the minimum that applied on its day" {
  play(() => {
    (office, (_, ivo)) = (signed_in("admin"), invited("ivo", :instructor))
    signs = add_topic(office, "Signs")
    (long, short) = (
      add_session(office, signs, ivo, span("2027-03-02", "18:00", 120)),
      add_session(office, signs, ivo, span("2027-03-02", "10:00", 90)),
    )
    for id in [copy long, copy short] { cancel(office, id) }
    set_topic_minimum(office, signs, 110)
    wait(48h)
    set_topic_minimum(office, signs, 60)

    restore(office, long)
    expect seen_session(office, long).value.minimum == 110
    expect restore(office, short) fails e
      and e.message == "That topic counts from 110 minutes, so the session is too short."
  })
}

type Event = nothing | left | demoted | topic_made_extra | minimum_changed

test "whatever has happened since, the Edit form changes only what's typed" with test_tabs {
  (event, date) = (each(Event.all), each("2027-02-25", "2027-03-04"))
  play(() => {
    (office, (_, ivo)) = (signed_in("admin"), invited("ivo", :instructor))
    signs = add_topic(office, "Signs")
    id = add_session(office, signs, ivo, span(date))
    match event {
      :nothing => {}
      :left => office.send(Server.people.set_disabled(ivo, true))
      :demoted => office.send(Server.people.set_role(ivo, :student))
      :topic_made_extra => edit_topic(office, signs, topic => { topic.is_required = false })
      :minimum_changed => set_topic_minimum(office, signs, 60)
    }

    shown = seen_session(office, id).value
    desk = office.open_tab("/sessions/{id}")
    desk.click("Edit")
    expect desk.value("Instructor") == ivo and desk.value("Topic") == signs
    desk.type("Minutes", "100")
    desk.click("Save")
    expect seen_session(office, id).value
      == ShownSession { ..shown, span: span(date, "18:00", 100) }
  })
}

test "the office corrects a session whose instructor has left, and it stays theirs" with test_tabs {
  play(() => {
    (office, (_, ivo)) = (signed_in("admin"), invited("ivo", :instructor))
    id = add_session(office, add_topic(office, "Signs"), ivo, span("2027-02-25"))
    office.send(Server.people.set_disabled(ivo, true))
    desk = office.open_tab("/sessions/{id}")
    desk.click("Edit")
    desk.type("Minutes", "100")
    desk.click("Save")
    expect desk.texts(css(".stats dd")) == ["6:00 PM", "100 min", "80 min", "ivo"]
  })
}
