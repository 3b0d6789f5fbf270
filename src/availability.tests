import test_tabs { css }
import server/scenarios { kill, start, TestClient, wait }
import ../share/timing { span }
import ./helpers/accounts { joined, signed_in }
import ./helpers/attendance { finishes_on }
import ./helpers/scheduling {
  add_session, add_weekly_time, cancel, move_session, name_of, refill, set_zone, shown_on,
}
import ./main { play_in_january, play_on_older_store }
import ./progress
import ./schools/mondays { mondays }
import ./topics
import ./week

with scenarios

fn set_skipped_on(student: TestClient, date: Str, is_skipped: Bool = true) {
  student.send(Server.availability.set_skipped(shown_on(student, date).id, is_skipped))
}

fn skipped(student: TestClient) -> List<Text> {
  student.send(Server.progress.mine()).skipped.map(name_of)
}

test "a skip outlasts clearing and filling again, until it's put back" {
  play_in_january(() => {
    (school, ann, bo) = (mondays(), joined("ann"), joined("bo"))
    set_skipped_on(ann, "2027-01-25")
    refill(school.office, school.a)
    expect finishes_on(ann, "2027-02-15") and skipped(ann) == ["C on Jan 25"]
    expect finishes_on(bo, "2027-01-25") and skipped(bo).is_empty()

    set_skipped_on(ann, "2027-01-25", false)
    expect finishes_on(ann, "2027-01-25") and skipped(ann).is_empty()
  })
}

test "a skip keeps out whichever topic is then taught at its time" {
  play_in_january(() => {
    (school, ann) = (mondays(), joined("ann"))
    set_skipped_on(ann, "2027-01-25")
    refill(school.office, school.b)
    picks = ann.send(Server.progress.mine()).topics.filter_map(it => it.pick?.session)
    expect picks.map(name_of) == ["A on Feb 15", "B on Jan 11", "C on Jan 18"]
    expect skipped(ann) == ["A on Jan 25"]
  })
}

test "a skip keeps out a session that overlaps it, and not one that only touches it" {
  play_in_january(() => {
    (school, ann) = (mondays(), joined("ann"))
    set_skipped_on(ann, "2027-01-25")
    for (start_time, finish, listed) in [("19:00", "2027-02-15", 1), ("19:30", "2027-01-25", 0)] {
      slots = school.office.send(Server.week.slots())
      school.office.send(Server.week.remove_slot(slots[0].id))
      add_weekly_time(school.office, 1, school.ivo_id, start_time)
      refill(school.office, school.a)
      expect finishes_on(ann, finish) and skipped(ann).size == listed
    }
  })
}

test "a skip stays at its time when the session is moved away and back" {
  play_in_january(() => {
    (office, ann) = (mondays().office, joined("ann"))
    id = shown_on(ann, "2027-01-25").id
    set_skipped_on(ann, "2027-01-25")
    move_session(office, id, span("2027-01-27"))
    expect finishes_on(ann, "2027-01-27") and skipped(ann).is_empty()
    move_session(office, id, span("2027-01-25"))
    expect finishes_on(ann, "2027-02-15") and skipped(ann) == ["C on Jan 25"]
  })
}

test "putting a session back drops every skip that overlaps it, and no other" with test_tabs {
  play_in_january(() => {
    (school, ann) = (mondays(), joined("ann"))
    for start_time in ["15:00", "16:30", "18:00"] {
      id = add_session(school.office, school.a, school.ivo_id, span("2027-01-12", start_time))
      ann.send(Server.availability.set_skipped(id, true))
      cancel(school.office, id)
    }

    for start_time in ["14:00", "17:00"] {
      _ = add_session(school.office, school.b, school.ivo_id, span("2027-01-12", start_time))
    }

    _ = add_session(school.office, school.a, school.ivo_id, span("2027-01-12", "19:00"))
    tab = ann.open_tab("/plan")
    expect tab.texts(css(".skipped strong")) == ["B", "B", "A"]
    ann.send(Server.availability.set_skipped(ann.send(Server.progress.mine()).skipped[1].id, false))
    tab.reload()
    expect tab.texts(css(".skipped small")) == ["Tue, Jan 12 at 2:00 PM"]
  })
}

test "a student is told if the session that they put back has been cleared meanwhile" {
  play_in_january(() => {
    (school, ann) = (mondays(), joined("ann"))
    on_screen = shown_on(ann, "2027-01-25").id
    set_skipped_on(ann, "2027-01-25")
    refill(school.office, school.a)
    expect ann.send(Server.availability.set_skipped(on_screen, false)) fails e
      and e.message == "That session is no longer in the timetable."
    expect skipped(ann) == ["C on Jan 25"]
  })
}

test "a skip that has ended holds again if the school's clocks go back" {
  play_in_january(() => {
    (office, ann) = (mondays().office, joined("ann"))
    set_zone(office, "Pacific/Kiritimati")
    set_skipped_on(ann, "2027-01-11")
    wait(68h)  // It's Tuesday at 19:00 there, and Monday at 17:00 in the other zone.
    set_skipped_on(ann, "2027-01-18")
    set_zone(office, "Etc/GMT+12")
    expect skipped(ann) == ["A on Jan 11", "B on Jan 18"]
  })
}

// The last release that kept skips by a session's id saved these files in a scene. The school is
// `mondays()`, Ann has skipped Jan 25 and unticked Sunday, and Bo has done nothing.
const skips_by_id = embed "../test/skips_by_id/"

test "a skip that an earlier release saved carries over, for its session's time" {
  play_on_older_store(skips_by_id, () => {
    (office, ann) = (signed_in("admin"), signed_in("ann"))
    expect finishes_on(ann, "2027-02-15") and skipped(ann) == ["C on Jan 25"]
    expect ann.send(Server.progress.mine()).weekdays == [1, 2, 3, 4, 5, 6]

    refill(office, office.send(Server.topics.list())[0].id)
    expect finishes_on(ann, "2027-02-15") and skipped(ann) == ["C on Jan 25"]
    expect finishes_on(signed_in("bo"), "2027-01-25")

    set_skipped_on(ann, "2027-01-25", false)
    kill()
    start([])
    expect finishes_on(ann, "2027-01-25")
  })
}
