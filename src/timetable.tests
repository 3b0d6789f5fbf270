import test_tabs { css }
import server/scenarios { anonymous, wait }
import ../share/timing { day, span }
import ./helpers/accounts { invited, joined, signed_in }
import ./helpers/attendance { hand_in }
import ./helpers/curriculum { add_topic }
import ./helpers/scheduling { add_session, set_zone }
import ./main { play, play_in_january }
import ./schools/classroom { classroom }
import ./schools/three_instructors { three_instructors }

with scenarios

test "the office adds a session, and a student finds it under its date" with test_tabs {
  play(() => {
    (office, (_, ivo)) = (signed_in("admin"), invited("ivo", :instructor))
    (signs, speed) = (add_topic(office, "Signs"), add_topic(office, "Speed"))
    for date in ["2027-03-31", "2027-04-30", "2027-05-01"] {
      _ = add_session(office, signs, ivo, span(date))
    }

    desk = office.open_tab("/timetable")
    desk.click("Add a session")
    desk.type("Topic", speed)
    desk.type("Instructor", ivo)
    desk.type("Date", "2027-04-01")
    desk.type("Starts at", "23:00")
    desk.click("Save")
    expect desk.has_text(css("form"), "A session has to end by midnight.")
    desk.type("Starts at", "09:30")
    desk.click("Save")
    expect desk.is_visible("April 2027")

    tab = joined("ann").open_tab("/timetable")
    expect tab.texts(css(".entry strong")) == ["1. Signs"] and not tab.is_visible("Add a session")
    tab.click("Next month")
    expect tab.texts(css(".entry strong")) == ["2. Speed", "1. Signs"]
    expect tab.texts(css(".entry small")) == ["9:30 AM · ivo", "6:00 PM · ivo"]
    expect tab.texts(css(".day:not(.free) .date.wide-only")) == ["1", "30"]

    // April 1 is a Thursday, so it comes after seven headings and three blank days.
    expect tab.texts(css(".calendar > :nth-child(11) .entry strong")) == ["2. Speed"]
    tab.visit("/timetable?month=2027-06")
    expect tab.is_visible("No sessions are scheduled this month.")
  })
}

test "a student's calendar marks their plan and their claims, and nobody else's" with test_tabs {
  play(() => {
    (room, ann) = (classroom(), joined("ann"))
    hand_in(ann, room.teach(room.signs, "2027-03-01", "07:00"))
    for date in ["2027-03-02", "2027-03-03"] { _ = room.teach(room.speed, date) }
    tab = ann.open_tab("/timetable")
    expect tab.texts(css(".day:has(.in-plan) .date.wide-only")) == ["2"]
    expect tab.texts(css(".verdict")) == ["Waiting"]
    expect joined("bo").open_tab("/timetable").count(css(".verdict")) == 0
    expect room.ivo.open_tab("/timetable").count(css(".in-plan")) == 0
  })
}

test "a class's label in the calendar is smaller than the session's title" with test_tabs {
  play_in_january(() => {
    tab = three_instructors().office.open_tab("/timetable")
    for width in [390, 1200] {
      tab.resize(width, 800)
      title = tab.bounding_boxes(css(".entry strong"))[0]
      labels = tab.bounding_boxes(css(".entry .badge"))
      expect labels.size == 3 and labels.all(it => it.height < title.height)
    }
  })
}

test "today is the day at the school, and not in UTC" {
  play(() => {
    office = signed_in("admin")
    set_zone(office, "Pacific/Auckland")
    expect office.send(Server.timetable.month(none)).today == day("2027-03-01")
    wait(2h)
    expect office.send(Server.timetable.month(none)).today == day("2027-03-02")
  })
}

test "a visitor can't read the timetable" {
  play(() => {
    expect anonymous().send(Server.timetable.month(none)) fails e and e.kind is :signed_out
  })
}
