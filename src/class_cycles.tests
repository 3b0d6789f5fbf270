// A class's own cycle, beside the main one.
import test_tabs { css }
import server/scenarios { TestClient, wait }
import ../share/timing { day }
import ./availability
import ./chores
import ./cycle
import ./helpers/accounts { enrolled }
import ./helpers/attendance { finishes_on }
import ./helpers/curriculum { add_class, add_topic, remove_class, set_topic_classes }
import ./helpers/scheduling {
  add_weekly_time, cancel, clear_from_today, fill, fill_six_weeks, name_of, shown_on,
}
import ./main { play_in_january }
import ./progress
import ./schools/licenses { Licenses, licenses }
import ./timetable
import ./week

with scenarios

// Keeps Saturdays at 10:00 for Motorcycle, and clears the main cycle.
fn keep_saturdays(school: Licenses) {
  add_weekly_time(school.office, 6, school.ivo_id, "10:00", class_id: school.motorcycle)
  expect clear_from_today(school.office) == 10
}

fn fill_both(school: Licenses) {
  keep_saturdays(school)
  expect fill_six_weeks(school.office, school.a) == 6
  expect fill_six_weeks(school.office, school.m, class_id: school.motorcycle) == 6
}

// The topics that are taught on this weekday in January and February.
fn taught_on(viewer: TestClient, weekday: Int) -> Text {
  ["2027-01-01", "2027-02-01"]
    .flat_map(date => viewer.send(Server.timetable.month(day(date).year_month())).sessions)
    .filter(it => it.span.day.weekday() == weekday)
    .map(it => if it.is_canceled { "-" } else { it.title })
    .join(" ")
}

fn remove_saturdays(office: TestClient) {
  office.send(Server.week.remove_slot(office.send(Server.week.slots())[1].id))
}

test "each cycle lays its own topics over its own times, and has its own suggestion" {
  play_in_january(() => {
    school = licenses()
    (office, motorcycle) = (school.office, school.motorcycle)
    keep_saturdays(school)
    not_its_own = "Choose the topic to begin with."
    expect fill_six_weeks(office, school.m) fails e and e.message == not_its_own
    expect fill_six_weeks(office, school.a, class_id: motorcycle) fails e
      and e.message == not_its_own
    expect fill_six_weeks(office, school.c, class_id: school.car) fails e
      and e.message == "The usual week has no free time on those days."
    _ = fill_six_weeks(office, school.a)
    expect office.send(Server.chores.list()) == [:fill_timetable(2, motorcycle)]
    _ = fill_six_weeks(office, school.m, class_id: motorcycle)
    expect taught_on(office, 1) == "A B C A B C" and taught_on(office, 6) == "M N M N M N"

    (main, own) =
      (office.send(Server.cycle.outlook(none)), office.send(Server.cycle.outlook(motorcycle)))
    expect main.suggested?.first_day == day("2027-02-16") and main.suggested?.topic_id == school.a
    expect own.suggested?.first_day == day("2027-02-21") and own.suggested?.topic_id == school.m

    bo = enrolled(school.office, "bo", [motorcycle]).0
    expect finishes_on(bo, "2027-01-23")
    bo.send(Server.availability.set_weekday(6, false))
    sent = bo.send(Server.progress.mine())
    expect sent.finish is :unknown
    expect sent.shortcuts.map(it => (Int(it.weekday), it.finish)) == [(6, :on(day("2027-01-23")))]
  })
}

test "a class's cycle is cleared alone, passes over a cancellation, and outlasts its weekly time" {
  play_in_january(() => {
    school = licenses()
    (office, motorcycle) = (school.office, school.motorcycle)
    ann = enrolled(office, "ann", [copy school.car]).0
    bo = enrolled(office, "bo", [copy motorcycle]).0
    fill_both(school)
    cancel(office, shown_on(office, "2027-01-23").id)
    expect finishes_on(bo, "2027-02-06") and finishes_on(ann, "2027-01-25")

    expect clear_from_today(office, class_id: motorcycle) == 5
    expect office.send(Server.cycle.outlook(none)).upcoming.count == 6
    expect finishes_on(ann, "2027-01-25")

    expect fill_six_weeks(office, school.m, class_id: motorcycle) == 5
    expect taught_on(office, 6) == "M - N M N M"
    expect finishes_on(bo, "2027-01-30") and finishes_on(ann, "2027-01-25")

    remove_saturdays(office)
    expect office.send(Server.cycle.outlook(none)).topics.size == 5
    expect clear_from_today(office, class_id: motorcycle) == 5
    expect taught_on(office, 1) == "A B C A B C" and taught_on(office, 6) == "-"
  })
}

test "a topic for two classes is in both cycles, and a plan uses either" {
  play_in_january(() => {
    school = licenses()
    both = [copy school.car, copy school.motorcycle]
    set_topic_classes(school.office, school.n, both)
    fill_both(school)
    expect taught_on(school.office, 1) == "A B C N A B"
    expect taught_on(school.office, 6) == "M N M N M N"

    ann = enrolled(school.office, "ann", [copy school.car]).0
    picks = ann.send(Server.progress.mine()).topics.filter_map(it => it.pick?.session).map(name_of)
    expect picks.has("N on Jan 23") and finishes_on(ann, "2027-01-25")
    ann.send(Server.availability.set_weekday(6, false))
    expect finishes_on(ann, "2027-02-01")
    cy = enrolled(school.office, "cy", both).0
    expect cy.send(Server.progress.mine()).topics.map(it => it.title) == ["A", "B", "C", "M", "N"]
  })
}

test "a class stays while it has a weekly time, or its cycle has any session" {
  left = each("none", "canceled", "past")
  play_in_january(() => {
    school = licenses()
    (office, truck) = (school.office, add_class(school.office, "Truck"))
    expect remove_class(office, school.motorcycle) fails e and e.kind is :invalid
    add_weekly_time(office, 6, school.ivo_id, "10:00", class_id: truck)
    expect remove_class(office, truck) fails e
      and e.message == "A weekly time is kept for that class, so it stays."

    loads = add_topic(office, "Loads", class_ids: [copy truck])
    _ = fill(office, "2027-01-09", "2027-01-09", loads, class_id: truck)
    remove_saturdays(office)
    set_topic_classes(office, loads, [])
    if left == "canceled" { cancel(office, shown_on(office, "2027-01-09").id) }
    if left == "past" { wait(3h) }
    _ = clear_from_today(office, class_id: truck)
    if left != "none" {
      expect remove_class(office, truck) fails e
        and e.message == "That class's cycle has sessions in the timetable, so it stays."
      return
    }

    remove_class(office, truck)
    expect add_weekly_time(office, 6, school.ivo_id, class_id: truck) fails e
      and e.kind is :not_found
  })
}

test "the office keeps a time for a class, and fills and clears that cycle" with test_tabs {
  play_in_january(() => {
    school = licenses()
    tab = school.office.open_tab("/setup/cycle")
    tab.type("Cycle to fill or clear", school.motorcycle)
    expect tab.has_text(css(".empty"), "Without such a time, the main cycle teaches its topics.")
    tab.click("Add a time")
    for (field, value) in [
      ("Weekday", "6"),
      ("Starts at", "10:00"),
      ("Instructor", school.ivo_id[..]),
      ("Kept for", school.motorcycle[..]),
    ] {
      tab.type(field, value)
    }

    tab.click("Save")
    expect tab.is_visible("Kept for Motorcycle")

    // Two topics over the week's two days would be warned of, but only one day is this cycle's.
    expect tab.count(css(".alert")) == 0
    tab.type("Last day", "2027-01-23")
    expect tab.texts(css(".planned strong")) == ["M", "N", "M"]
    tab.click("Add 3 sessions")
    expect tab.is_visible("The Motorcycle cycle has 3 sessions to come, until Jan 23, 2027.")

    tab.type("Cycle to fill or clear", "")
    expect tab.is_visible("The main cycle has 10 sessions to come, until Mar 15, 2027.")
    expect tab.value("First day") == "2027-03-16" and tab.value("Begin with") == school.a

    tab.type("Cycle to fill or clear", school.motorcycle)
    tab.click("Remove Saturdays at 10:00 AM")
    tab.click("Clear sessions")
    tab.click("Remove")
    expect tab.is_visible("Removed 3 sessions.")
    expect school.office.send(Server.cycle.outlook(none)).upcoming.count == 10
  })
}
