import test_tabs { css }
import server/scenarios { wait }
import ../share/timing { span }
import ./helpers/accounts { invited, joined }
import ./helpers/attendance { accept, change_claim, hand_in, own_claim, send_back, withdraw }
import ./helpers/curriculum { set_topic_minimum }
import ./helpers/scheduling { add_session, cancel, restore, seen_session, set_zone }
import ./main { play, play_in_january }
import ./progress
import ./reviews
import ./schools/classroom { classroom }
import ./schools/mondays { mondays }
import ./sessions { SessionDetails }
import ./timetable

with scenarios

test "a student hands in, changes and withdraws a claim, and has only one for a session" {
  play(() => {
    (held, ann) = (classroom().held, joined("ann"))
    hand_in(ann, held, 5, "The bus was late")
    expect hand_in(ann, held) fails e and e.message == "You've already claimed that session."

    corrected = ClaimDetails { missed: 8, note: "" }
    change_claim(ann, held, corrected)
    expect ann.send(Server.claims.mine()).map(it => it.details) == [corrected]
    withdraw(ann, held)
    expect ann.send(Server.claims.mine()).is_empty()
  })
}

test "a session can be claimed only once it has ended by the school's clock" {
  play(() => {
    (room, ann) = (classroom(), joined("ann"))
    set_zone(room.office, "Europe/Berlin")
    under_way = room.teach(room.signs, "2027-03-01", "09:00")
    expect hand_in(ann, under_way) fails e
      and e.message == "You can claim a session once it has ended."
    wait(30m)
    hand_in(ann, under_way)
  })
}

test "a claim is refused for a canceled session, from the staff, or with nothing attended" {
  play(() => {
    (room, ann) = (classroom(), joined("ann"))
    expect hand_in(ann, room.held, 90) fails e
      and e.message == "The whole session lasted 90 minutes."
    for staff in [copy room.ivo, copy room.office] {
      expect hand_in(staff, room.held) fails e and e.message == "Only students claim sessions."
    }

    cancel(room.office, room.held)
    expect hand_in(ann, room.held) fails e and e.message == "That session was canceled."
  })
}

test "a student can't see or withdraw another's claim" {
  play(() => {
    (held, ann, bo) = (classroom().held, joined("ann"), joined("bo"))
    hand_in(ann, held)
    expect bo.send(Server.claims.mine()).is_empty()
    expect bo.send(Server.claims.withdraw(held, Seen.of(own_claim(ann, held).details))) fails e
      and e.kind is :not_found
  })
}

test "a session's topic can't be swapped under a claim, before or after it's handed in" {
  play(() => {
    (room, ann) = (classroom(), joined("ann"))
    as_ann_saw_it = seen_session(ann, room.held)
    was = room.office.send(Server.timetable.session(room.held)).editable else never
    swapped = SessionDetails { ..was, topic_id: room.speed }
    _ = room.office.send(Server.sessions.update(room.held, Edit.of(was, swapped)))
    late_claim = Server.claims.hand_in(as_ann_saw_it, ClaimDetails { missed: 0, note: "" })
    expect ann.send(late_claim) fails e and e.code == "changed_elsewhere"

    hand_in(ann, room.held)
    why = "Students have claimed that session, so it can't be changed."
    expect room.office.send(Server.sessions.update(room.held, Edit.of(swapped, was))) fails e
      and e.message == why
    expect cancel(room.office, room.held) fails e and e.message == why
    expect room.office.send(Server.timetable.session(room.held)).editable is none
  })
}

test "a session can be canceled once all of its claims are returned, and restored" {
  play_in_january(() => {
    (school, ann, bo, (_, una)) =
      (mondays(), joined("ann"), joined("bo"), invited("una", :instructor))
    (office, ivo) = (school.office, school.ivo)
    id = add_session(office, school.a, school.ivo_id, span("2027-01-07"))
    was = office.send(Server.timetable.session(id)).editable else never
    for student in [copy ann, copy bo] { hand_in(student, id) }
    why = "Students have claimed that session, so it can't be changed."
    send_back(ivo, ann, id, "It wasn't held")
    expect cancel(office, id) fails e and e.message == why

    send_back(ivo, bo, id, "It wasn't held")
    on_screen = own_claim(ann, id)
    replace_ivo =
      Server.sessions.update(id, Edit.of(was, SessionDetails { ..was, instructor_id: una }))
    expect office.send(replace_ivo) fails e and e.message == why
    cancel(office, id)
    expect office.send(replace_ivo) fails e and e.message == why

    canceled = "That session was canceled."
    for student in [copy ann, copy bo] {
      expect change_claim(student, id, on_screen.details) fails e and e.message == canceled
      expect student.send(Server.progress.mine()).returned == 0
    }

    for shown in [on_screen, own_claim(ann, id)] {
      expect ivo.send(Server.reviews.accept(Seen.of(shown))) fails e and e.message == canceled
      expect ivo.send(Server.reviews.accept_all(Seen.of([copy shown]))) fails e
        and e.message == canceled
    }

    withdraw(bo, id)
    restore(office, id)
    expect ann.send(Server.progress.mine()).returned == 1
    change_claim(ann, id, own_claim(ann, id).details)
    accept(ivo, ann, id)
    expect ann.send(Server.progress.mine()).topics[0].standing is :completed
  })
}

test "a claimed session is restored with its minimum, even if the clocks have gone back" {
  play(() => {
    (room, ann) = (classroom(), joined("ann"))
    id = room.teach(room.signs, "2027-03-01", "07:00")
    hand_in(ann, id)
    send_back(room.ivo, ann, id, "It wasn't held")
    cancel(room.office, id)
    set_zone(room.office, "America/New_York")
    set_topic_minimum(room.office, room.signs, 85)
    restore(room.office, id)
    expect seen_session(ann, id).value.minimum == 80
  })
}

// ## Through the page

test "the office cancels a session that was never held, and its returned claim says so"
    with test_tabs {
  play(() => {
    (room, (ann, ann_id), bo) = (classroom(), invited("ann"), joined("bo"))
    id = room.teach(room.speed, "2027-02-28")
    hand_in(ann, id)
    desk = room.office.open_tab("/sessions/{id}")
    expect not desk.is_visible("Cancel session")
    send_back(room.ivo, ann, id, "It wasn't held")
    expect bo.open_tab("/plan").count(css(".reminder")) == 1
    desk.reload()
    expect not desk.is_visible("Edit")
    desk.click("Cancel session")
    desk.click("Cancel it")
    for student in [copy ann, bo] { expect student.open_tab("/plan").count(css(".alert")) == 0 }

    tab = ann.open_tab("/claims")
    for screen in [
      copy tab,
      room.ivo.open_tab("/sessions/{id}"),
      room.ivo.open_tab("/students/{ann_id}"),
    ] {
      expect screen.texts(css(".remark")) == ["ivo: “It wasn't held”", "The session was canceled."]
      expect screen.texts(css(".verdict")) == ["Returned"]
      expect screen.texts(css(".decision button")).all(it => it == "Withdraw")
    }

    expect tab.is_visible("Withdraw Speed on Feb 28")
    desk.click("Restore session")
    tab.reload()
    expect tab.is_visible("Change Speed on Feb 28") and tab.count(css(".remark")) == 1
  })
}

test "a student is offered the recent sessions, and is warned of a visit that's too short"
    with test_tabs {
  play(() => {
    (room, ann) = (classroom(), joined("ann"))
    for date in ["2027-02-14", "2027-02-15", "2027-03-01"] { _ = room.teach(room.speed, date) }
    cancel(room.office, room.teach(room.speed, "2027-02-26"))
    tab = ann.open_tab("/claims")
    expect tab.is_visible("You haven't handed in any claims yet.")
    expect tab.texts(css(".unclaimed small"))
      == ["Thu, Feb 25 at 6:00 PM · ivo", "Mon, Feb 15 at 6:00 PM · ivo"]

    tab.click("I was there: Signs on Feb 25")
    tab.type("Minutes missed", "10")
    expect tab.is_visible("80 minutes is enough. The minimum is 80.")
    tab.type("Minutes missed", "90")
    tab.click("Hand in")
    expect tab.is_visible("The whole session lasted 90 minutes.")
    tab.type("Minutes missed", "11")
    expect tab.has_text(css("dialog"), "79 minutes is below the minimum of 80")
    tab.click("Hand in")
    expect tab.texts(css(".unclaimed strong")) == ["Speed"]
    expect tab.texts(css(".claims .minutes")) == ["79 of 90 min, 1 too few"]
    expect tab.attribute(css(".filled"), "style") == "width: 87%;"
    expect tab.attribute(css(".mark"), "style") == "left: 88%;"
    expect tab.texts(css(".verdict")) == ["Waiting"]

    accept(room.ivo, ann, room.held)
    tab.reload()
    expect tab.texts(css(".verdict")) == ["Accepted, too short"]
    expect not tab.is_visible("Change Signs on Feb 25")
  })
}

test "a student reads why a claim was returned, hands it in again, and withdraws it"
    with test_tabs {
  play(() => {
    (room, ann) = (classroom(), joined("ann"))
    tab = ann.open_tab("/sessions/{room.held}")
    tab.click("I was there: Signs on Feb 25")
    tab.click("Hand in")
    send_back(room.ivo, ann, room.held, "Were you in the back row?")
    wait(15s)
    expect tab.is_visible("ivo: “Were you in the back row?”") and tab.is_visible("Returned")

    tab.click("Change Signs on Feb 25")
    tab.click("Hand in again")
    expect tab.texts(css(".verdict")) == ["Waiting"] and tab.is_visible("90 of 90 min")
    tab.click("Withdraw Signs on Feb 25")
    tab.click("Withdraw it")
    expect ann.send(Server.claims.mine()).is_empty()

    tab.visit("/sessions/{room.teach(room.speed, "2027-03-02")}")
    expect tab.is_visible("You can claim a session once it has ended.")
  })
}

test "on a phone, the minutes bars are equally long whatever is beside them" with test_tabs {
  play(() => {
    (room, ann) = (classroom(), joined("ann"))
    ids = ["20", "21", "22", "23"].map(date => room.teach(room.signs, "2027-02-{date}"))
    for index, id in ids {
      hand_in(ann, id, if index == 0 { 45 } else { 0 })
    }

    for id in ids[..2] { accept(room.ivo, ann, id) }
    send_back(room.ivo, ann, ids[2], "I didn't see you")
    record = "/students/{own_claim(ann, ids[0]).student_id}"
    for tab in [ann.open_tab("/claims"), room.ivo.open_tab(record)] {
      for width in [320, 390, 700] {
        tab.resize(width, 800)
        lengths = tab.bounding_boxes(css(".bar")).map(it => it.width)
        expect lengths.size == 4 and lengths.all(it => it == lengths[0] and it >= 100.0)
        expect not tab.overflows_horizontally(css("main"))
      }
    }
  })
}
