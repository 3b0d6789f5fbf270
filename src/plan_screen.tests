// What the plan screen shows, against answers that were worked out by hand.
import test_tabs { BrowserTab, css }
import server/scenarios { TestClient, wait }
import ./helpers/accounts { joined }
import ./helpers/attendance { accept, hand_in, send_back }
import ./helpers/curriculum { add_topic }
import ./main { play }
import ./schools/classroom { Classroom, classroom }

with scenarios, test_tabs

// Signs is on Tue 2 and Thu 11, Speed on Thu 4 and Tue 16, and Parking on Tue 9 and Tue 30.
fn march() -> Classroom {
  room = classroom()
  parking = add_topic(room.office, "Parking")
  for date in ["02", "11"] { _ = room.teach(room.signs, "2027-03-{date}") }
  for date in ["04", "16"] { _ = room.teach(room.speed, "2027-03-{date}") }
  for date in ["09", "30"] { _ = room.teach(parking, "2027-03-{date}") }
  room
}

fn banner(tab: BrowserTab) -> List<Text> { tab.texts(css(".finish, .detail, .hope")) }

test "a new student sees their finish, each session, and what skipping it would cost" {
  play(() => {
    _ = march()
    tab = joined("ann").open_tab("/")
    expect banner(tab) == ["Tuesday, March 9, 2027", "That's in 8 days, with 3 topics to go."]
    expect tab.texts(css(".route .titled small")) == [
      "Tue, Mar 2 at 6:00 PM · ivo",
      "Thu, Mar 4 at 6:00 PM · ivo",
      "Tue, Mar 9 at 6:00 PM · ivo",
    ]
    expect tab.texts(css(".route .badge"))
      == ["2 days later if skipped", "7 days later if skipped", "21 days later if skipped"]
    expect tab.texts(css(".cost small"))
      == ["Next chance: Thu, Mar 11", "Next chance: Tue, Mar 16", "Next chance: Tue, Mar 30"]
    expect tab.texts(css("svg .total")) == ["0/3"]
  })
}

test "a skip moves the finish by just the delay that was shown" {
  play(() => {
    _ = march()
    tab = joined("ann").open_tab("/plan")
    tab.click("Skip Speed on Mar 4")
    expect banner(tab)[0] == "Tuesday, March 16, 2027"
    expect tab.texts(css(".route strong")) == ["Signs", "Parking", "Speed"]
    expect tab.texts(css(".route .badge"))
      == ["No delay if skipped", "14 days later if skipped", "Last chance"]

    tab.click("Skip Speed on Mar 16")
    expect banner(tab) == ["No date yet", "No suitable session is scheduled for 1 missing topic."]
    expect tab.texts(css(".route strong")) == ["Speed", "Signs", "Parking"]
    expect tab.texts(css(".route .badge")) == ["No suitable session"]

    expect tab.texts(css(".skipped small")) == ["Thu, Mar 4 at 6:00 PM", "Tue, Mar 16 at 6:00 PM"]
    tab.click("Put back Speed on Mar 4")
    expect banner(tab)[0] == "Tuesday, March 9, 2027" and tab.count(css(".skipped li")) == 1
  })
}

test "unticking a weekday moves the plan, which says what that day would gain" {
  play(() => {
    _ = march()
    tab = joined("ann").open_tab("/plan")
    expect tab.count(css(".shortcut")) == 0
    tab.click("Thursday")
    expect banner(tab)[0] == "Tuesday, March 16, 2027"
    expect tab.texts(css(".shortcut")) == ["With Thursdays too: Tue, Mar 9, 7 days sooner"]

    tab.click("Thursday")
    tab.click("Tuesday")
    tab.reload()
    expect tab.is_checked("Thursday") and not tab.is_checked("Tuesday")
    expect banner(tab)[0] == "No date yet" and tab.is_visible("It's on offer only on Tuesdays.")
    expect tab.texts(css(".shortcut")) == ["With Tuesdays too: Tue, Mar 9"]
  })
}

test "a tick shows at once, and goes back if it can't be saved" {
  play(() => {
    _ = march()
    tab = joined("ann").open_tab("/plan")
    tab.set_network(:offline)
    tab.click("Thursday")
    expect not tab.is_checked("Thursday")
    wait(1m)
    expect tab.is_checked("Thursday") and tab.has_text(css("body"), "The server can't be reached")
  })
}

test "a returned claim is pointed out until another covers its topic" {
  play(() => {
    (room, ann) = (classroom(), joined("ann"))
    hand_in(ann, room.held)
    send_back(room.ivo, ann, room.held, "You weren't there")
    tab = ann.open_tab("/plan")
    expect tab.texts(css(".alert")) == ["You have 1 returned claim. Read why"]
    hand_in(ann, room.teach(room.signs, "2027-02-26"))
    tab.reload()
    expect tab.count(css(".alert")) == 0
  })
}

test "a student is asked about a missing topic that was taught in the last two days" {
  play(() => {
    room = classroom()
    for date in ["2027-02-26", "2027-02-27", "2027-02-28"] { _ = room.teach(room.speed, date) }
    tab = joined("ann").open_tab("/plan")
    tab.click("Sunday")
    expect tab.texts(css(".reminder > span")) == ["Were you at Speed on Sat, Feb 27?"]
    tab.click("I was there: Speed on Feb 27")
    tab.click("Hand in")
    tab.click("Sunday")
    expect tab.texts(css(".stop.waiting")) == ["2"] and tab.count(css(".reminder")) == 0
  })
}

test "the roundabout and the lists follow a student's claims to the end" {
  play(() => {
    (room, ann) = (classroom(), joined("ann"))
    speed = room.teach(room.speed, "2027-03-02")
    _ = room.teach(room.signs, "2027-03-04")
    hand_in(ann, room.held)
    tab = ann.open_tab("/plan")
    expect banner(tab) == [
      "Thursday, March 4, 2027",
      "That's in 3 days, with 2 topics to go.",
      "If the waiting claims are accepted: Tue, Mar 2",
    ]
    expect tab.texts(css(".stop.waiting")) == ["1"] and tab.texts(css(".stop.missing")) == ["2"]
    expect tab.attribute(css(".stop.missing"), "transform") == "translate(0.0 82.0)"
    expect tab.is_visible("Not needed if the waiting claim is accepted")

    accept(room.ivo, ann, room.held)
    tab.reload()
    expect banner(tab) == ["Tuesday, March 2, 2027", "That's tomorrow, with 1 topic to go."]
    expect tab.texts(css(".ticked li")) == ["1. Signs"] and tab.texts(css("svg .total")) == ["1/2"]
    expect tab.texts(css(".stop.completed")) == ["1"]
      and tab.texts(css(".route strong")) == ["Speed"]

    tab.close()
    wait(35h)
    hand_in(ann, speed)
    later = ann.open_tab("/plan")
    expect banner(later)[2] == "If the waiting claims are accepted: theory complete"
    accept(room.ivo, ann, speed)
    later.reload()
    expect banner(later) == ["Theory complete", "Every required topic has counted."]
  })
}

test "a student of a school that has no topics isn't told that they're done" {
  play(() => {
    tab = joined("ann").open_tab("/plan")
    expect tab.has_text(css(".empty"), "The school hasn't listed its topics yet.")
    expect banner(tab).is_empty()
  })
}
