import test_tabs { css }
import server/scenarios
import ../share/timing { span }
import ./helpers/accounts { invited, joined, set_fate, signed_in }
import ./helpers/attendance { hand_in }
import ./helpers/curriculum { add_class, add_topic }
import ./helpers/scheduling { add_session, add_weekly_time, cancel, clear_from_today }
import ./main { play, play_in_january }
import ./schools/classroom { classroom }
import ./schools/three_instructors { three_instructors }

with scenarios, test_tabs

test "a new school's office is told where to start, and an instructor isn't" {
  play(() => {
    expect signed_in("admin").open_tab("/").texts(css(".chores a"))
      == ["Name the school", "List the topics", "Set the usual week"]
    ivo = invited("ivo", :instructor).0
    expect not ivo.open_tab("/").is_visible("For the office")
    expect ivo.send(Server.chores.list()) fails e and e.kind is :forbidden
  })
}

test "the office is told when the timetable runs short, or an instructor has left" {
  play(() => {
    room = classroom()
    _ = ["02", "03"].map(date => room.teach(room.signs, "2027-03-{date}"))
    speed = ["04", "05"].map(date => room.teach(room.speed, "2027-03-{date}"))
    expect room.office.send(Server.chores.list()).is_empty()

    cancel(room.office, speed[1])
    room.office.send(Server.people.set_disabled(room.ivo_id, true))
    expect room.office.open_tab("/").texts(css(".chores small")) == [
      "Fewer than two sessions are to come for 1 topic.",
      "ivo no longer teaches here, but has Signs on Mar 2.",
    ]
  })
}

test "\"Fill the timetable\" opens a class's cycle, unless the main one teaches a short topic" {
  play_in_january(() => {
    school = three_instructors()
    _ = clear_from_today(school.office, class_id: school.motorcycle)
    tab = school.office.open_tab("/")
    tab.click("Fill the timetable")
    expect tab.value("Cycle to fill or clear") == school.motorcycle
    expect tab.texts(css(".planned strong")).first() == "M"

    _ = clear_from_today(school.office)
    tab.click("Claims")
    tab.click("Fill the timetable")
    expect tab.value("Cycle to fill or clear") == ""
    expect tab.texts(css(".planned strong")).first() == "A"
  })
}

// Motorcycle comes first and has a time, but none of its topics is short.
test "of several classes, the cycle to fill is the first that teaches a short topic" {
  play_in_january(() => {
    school = three_instructors()
    office = school.office
    (truck, bus) = (add_class(office, "Truck"), add_class(office, "Bus"))
    _ = add_topic(office, "Passengers", class_ids: [copy bus])
    add_weekly_time(office, 2, school.jo_id, class_id: bus)
    expect office.send(Server.chores.list()) == [:fill_timetable(1, bus)]

    _ = add_topic(office, "Loads", class_ids: [copy truck])
    expect office.send(Server.chores.list()) == [:fill_timetable(2, none)]
    add_weekly_time(office, 4, school.jo_id, class_id: truck)
    expect office.send(Server.chores.list()) == [:fill_timetable(2, truck)]
  })
}

test "the notices come in a fixed order, and only one asks for another instructor" {
  play_in_january(() => {
    school = three_instructors()
    office = school.office
    hand_in(joined("ann"), add_session(office, school.a, school.ivo_id, span("2027-01-04")))
    _ = clear_from_today(office, class_id: school.motorcycle)
    for id in [copy school.ivo_id, copy school.jo_id] { set_fate(office, id, :disabled) }
    expect office.open_tab("/").texts(css(".chores a, .chores small")) == [
      "Fill the timetable",
      "Fewer than two sessions are to come for 1 topic.",
      "Set students' classes",
      "There's no class yet for 1 student.",
      "Find another instructor",
      "ivo no longer teaches here, but has A on Jan 11.",
      "Replace weekly times",
      "ivo (ivo@example.com) no longer teaches here, but has 2 weekly times.",
      "Replace weekly times",
      "jo (jo@example.com) no longer teaches here, but has 1 weekly time.",
      "See to claims that can't be decided",
      "ivo (ivo@example.com) no longer teaches here, but has 1 claim waiting.",
    ]
  })
}
