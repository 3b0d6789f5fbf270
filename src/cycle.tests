import test_tabs { css }
import server/scenarios { TestClient, wait }
import ../share/timing { at, clock, day, span }
import ./helpers/accounts { enrolled, invited, joined, signed_in }
import ./helpers/attendance { finishes_on }
import ./helpers/curriculum { add_topic, set_topic_minimum }
import ./helpers/scheduling {
  add_session, add_weekly_time, cancel, clear_from_today, fill, fill_six_weeks, name_of, restore,
  shown_on,
}
import ./main { play, play_in_january }
import ./people
import ./records { Slot, Topic }
import ./schools/mondays { mondays }
import ./schools/three_instructors { three_instructors }
import ./timetable

with scenarios

// A school that teaches three topics on Ivo's Tuesdays and Thursdays, and has one extra topic.
data Setting { office: TestClient, ivo: Text, signs: Text, speed: Text }

fn set_up() -> Setting {
  (office, (_, ivo)) = (signed_in("admin"), invited("ivo", :instructor))
  signs = add_topic(office, "Signs")
  _ = add_topic(office, "First aid", is_required: false)
  speed = add_topic(office, "Speed")
  _ = add_topic(office, "Parking")
  for weekday in [4, 2] { add_weekly_time(office, weekday, ivo) }
  Setting { office, ivo, signs, speed }
}

// Goes up to the first Thursday.
fn fill_as_suggested(office: TestClient) {
  suggested = office.send(Server.cycle.outlook(none)).suggested else never
  _ = fill(office, "{suggested.first_day}", "2027-03-04", suggested.topic_id)
}

fn march(viewer: TestClient) -> List<Text> {
  viewer.send(Server.timetable.month(none)).sessions.map(it => "{it.span.day.day} {it.title}")
}

test "the required topics repeat over the week's times, from the one that's chosen" {
  play(() => {
    Setting { office, speed, .. } = set_up()
    expect fill(office, "2027-03-02", "2027-03-16", speed) == 5
    expect march(office) == ["2 Speed", "4 Parking", "9 Signs", "11 Speed", "16 Parking"]
  })
}

test "a time that's taken is passed over, and the cycle goes on from its own last session" {
  play(() => {
    Setting { office, ivo, signs, speed } = set_up()
    for date in ["2027-03-04", "2027-03-27"] {
      _ = add_session(office, signs, ivo, span(date, "19:00"))
    }

    expect fill(office, "2027-03-01", "2027-03-14", speed) == 3
    expect march(office) == ["2 Speed", "4 Signs", "9 Parking", "11 Signs", "27 Signs"]
    expect office.send(Server.cycle.outlook(none)).suggested
      == Stretch { first_day: day("2027-03-12"), last_day: day("2027-09-09"), topic_id: speed }
  })
}

test "a stretch that can't be filled says why, and adds nothing" {
  play(() => {
    Setting { office, ivo, signs, speed } = set_up()
    refusals = [
      ("2027-03-09", "2027-03-08", "The last day is before the first."),
      ("2027-03-05", "2027-03-08", "The usual week has no free time on those days."),
      ("2027-03-01", "2028-03-01", "Fill up to a year at a time."),
      ("2027-03-01", "9999-12-31", "Choose a date in the past year or the next two."),
    ]
    for (first, last, why) in refusals {
      expect fill(office, first, last, signs) fails e and e.message == why
    }

    set_topic_minimum(office, speed, 91)
    expect fill(office, "2027-03-01", "2027-03-31", signs) fails e
      and e.message
        == "Speed counts from 91 minutes, but the session on Mar 4 at 18:00 would last 90."
    office.send(Server.people.set_disabled(ivo, true))
    expect fill(office, "2027-03-01", "2027-03-02", signs) fails e
      and e.message
        == "ivo no longer teaches here, but has Tuesdays at 18:00. Replace that time in the usual week."
    expect march(office).is_empty()
  })
}

test "nothing is added if the preview is out of date" {
  play(() => {
    Setting { office, ivo, signs, .. } = set_up()
    stretch = Stretch { first_day: day("2027-03-01"), last_day: day("2027-03-31"), topic_id: signs }
    seen = Seen.of(office.send(Server.cycle.preview(stretch)))
    add_weekly_time(office, 5, ivo)
    expect office.send(Server.cycle.extend(stretch, seen)) fails e and e.code == "changed_elsewhere"
  })
}

test "clearing leaves what has begun, what comes before the date and what was added by hand" {
  play(() => {
    Setting { office, ivo, signs, .. } = set_up()
    _ = fill(office, "2027-03-01", "2027-03-14", signs)
    _ = add_session(office, signs, ivo, span("2027-03-27"))
    wait(33h)
    for (first_day, left) in [("2027-03-09", 3), ("2027-03-01", 2)] {
      seen = Seen.of(office.send(Server.cycle.outlook(none)).upcoming)
      _ = office.send(Server.cycle.clear(seen, day(first_day)))
      expect march(office).size == left
    }

    expect march(office) == ["2 Signs", "27 Signs"]
  })
}

test "a cancellation outlasts clearing and filling again, until it's restored" {
  play_in_january(() => {
    (school, ann) = (mondays(), joined("ann"))
    (office, holiday) = (school.office, shown_on(ann, "2027-01-25").id)
    cancel(office, holiday)
    expect clear_from_today(office) == 5
    cleared = office.send(Server.cycle.outlook(none))
    expect cleared.upcoming == Upcoming { count: 0, last_day: none }
    expect cleared.suggested?.first_day == day("2027-01-09")
      and cleared.suggested?.topic_id == school.a

    expect fill_six_weeks(office, school.a) == 5
    expect ["01-11", "01-18", "02-01", "02-08", "02-15"].map(
      it => name_of(shown_on(ann, "2027-{it}"))
    ) == ["A on Jan 11", "B on Jan 18", "C on Feb 1", "A on Feb 8", "B on Feb 15"]
    expect shown_on(ann, "2027-01-25").is_canceled and finishes_on(ann, "2027-02-01")

    restore(office, holiday)
    expect finishes_on(ann, "2027-01-25")
  })
}

test "a fill from today doesn't invent a session at a time that has passed" with test_tabs {
  play(() => {
    office = set_up().office
    wait(35h)  // It's Tuesday at 20:00.
    tab = office.open_tab("/setup/cycle")
    expect tab.value("First day") == "2027-03-02"
    tab.type("Last day", "2027-03-09")
    expect tab.texts(css(".planned small"))
      == ["Thu, Mar 4 at 6:00 PM · ivo", "Tue, Mar 9 at 6:00 PM · ivo"]
    tab.click("Add 2 sessions")
    expect march(office) == ["4 Signs", "9 Speed"]
  })
}

test "a fill of the past is warned of, outlasts a clearing, and can be claimed" with test_tabs {
  play_in_january(() => {
    school = three_instructors()
    tab = school.office.open_tab("/setup/cycle")
    tab.type("First day", "2027-01-02")
    tab.type("Last day", "2027-01-13")
    tab.type("Begin with", school.a)
    expect tab.is_visible("This starts in the past, so students can claim those sessions at once.")
    expect tab.texts(css(".planned :is(strong, small)"))
      == ["A", "Mon, Jan 4 at 6:00 PM · ivo", "B", "Wed, Jan 6 at 6:00 PM · jo"]
    tab.click("Add 2 sessions")

    tab.type("Clear from", "2027-01-01")
    tab.click("Clear sessions")
    tab.click("Remove")
    expect tab.is_visible("Removed 8 sessions.")

    ann = enrolled(school.office, "ann", [copy school.car]).0
    expect ann.open_tab("/claims").texts(css(".unclaimed strong")) == ["B", "A"]
    expect ann.open_tab("/plan").texts(css(".finish")) == ["No date yet"]
  })
}

test "clearing and filling again in the middle of a day keeps that evening's session" {
  play(() => {
    Setting { office, ivo, signs, .. } = set_up()
    add_weekly_time(office, 2, ivo, "10:00")
    _ = fill(office, "2027-03-01", "2027-03-04", signs)
    wait(27h)  // It's Tuesday at noon.
    seen = Seen.of(office.send(Server.cycle.outlook(none)).upcoming)
    _ = office.send(Server.cycle.clear(seen, day("2027-03-02")))
    fill_as_suggested(office)
    expect march(office) == ["2 Signs", "2 Speed", "4 Parking"]
  })
}

// Two lessons are on Tuesday, at 10:00 and 18:00, and one is on Thursday. The hours count from the
// start of the scene, and fall before, at and after each of Tuesday's.
test "at any hour, the suggested fill takes just the times to come, and undoes a clearing" {
  (filled_at, cleared_after) = (each(0, 24, 25, 27, 33, 35), each(0, 1, 3, 9, 25))
  play(() => {
    Setting { office, ivo, .. } = set_up()
    add_weekly_time(office, 2, ivo, "10:00")
    wait(1h * filled_at)
    fill_as_suggested(office)
    to_come = [(25, (2, 10)), (33, (2, 18)), (81, (4, 18))].filter(it => it.0 > filled_at)
    filled = office.send(Server.timetable.month(none)).sessions
    expect filled.map(it => (Int(it.span.day.day), Int(it.span.start.hour)))
      == to_come.map(it => it.1)

    titles = march(office)
    wait(1h * cleared_after)
    _ = clear_from_today(office)
    fill_as_suggested(office)
    expect march(office) == titles
  })
}

test "the office previews a stretch, fills it, and clears some of it" with test_tabs {
  play(() => {
    Setting { office, speed, .. } = set_up()
    tab = office.open_tab("/setup/cycle")
    expect tab.is_visible("Add 52 sessions") and not tab.has_text(css("main"), "the same weekday")
    tab.type("Last day", "2027-02-01")
    expect tab.is_visible("The last day is before the first.")
    tab.type("Last day", "2027-03-09")
    tab.type("Begin with", speed)
    expect tab.texts(css(".planned strong")) == ["Speed", "Parking", "Signs"]
    expect tab.texts(css(".planned small"))[1] == "Thu, Mar 4 at 6:00 PM · ivo"
    tab.click("Add 3 sessions")
    expect tab.is_visible("The cycle has 3 sessions to come, until Mar 9, 2027.")
    expect tab.value("First day") == "2027-03-10" and tab.value("Begin with") == speed

    tab.type("Clear from", "2027-03-04")
    tab.click("Clear sessions")
    tab.click("Remove")
    expect tab.is_visible("Removed 2 sessions.") and march(office) == ["2 Speed"]
  })
}

test "the office is warned if each topic would always fall on one weekday" with test_tabs {
  play(() => {
    office = set_up().office
    _ = add_topic(office, "Overtaking")
    expect office.open_tab("/setup/cycle")
      .has_text(css(".alert"), "With 4 topics and 2 times a week")
  })
}

test "the cycle doesn't overlap itself, even if the usual week were to" {
  var db = State {}
  db.topics.put("signs", Topic { title: "Signs", minimum: 80, is_required: true, position: 1 })
  for start in ["18:00", "19:29", "19:30"] {
    db.slots.put(start, Slot { weekday: 2, start: clock(start), length: 90, instructor_id: "ivo" })
  }

  tuesday = day("2027-03-02")
  stretch = Stretch { first_day: tuesday, last_day: tuesday, topic_id: "signs" }
  expect lay_out(db, stretch, at("2027-03-01", "09:00")).map(it => it.span.start)
    == [clock("18:00"), clock("19:30")]
}
