import test_tabs { css }
import server/scenarios
import ./availability
import ./helpers/accounts { invited, joined }
import ./helpers/attendance { accept, hand_in }
import ./main { play }
import ./reviews
import ./schools/classroom { classroom }

with scenarios

test "an instructor sees each student's progress, and opens one's record" with test_tabs {
  play(() => {
    room = classroom()
    (cy, ann, bo) = (joined("cy"), joined("ann"), joined("bo"))
    room.office.send(Server.people.set_disabled(invited("gone").1, true))
    room.office.send(Server.people.invite("Not yet", "not-yet@example.com", :student))
    earlier = room.teach(room.speed, "2027-02-23")
    _ = (room.teach(room.speed, "2027-03-02"), room.teach(room.signs, "2027-03-04"))
    for (student, id) in [
      (copy ann, copy room.held),
      (copy ann, copy earlier),
      (copy bo, copy earlier),
    ] {
      hand_in(student, id)
      accept(room.ivo, student, id)
    }

    hand_in(bo, room.held, 3)
    cy.send(Server.availability.set_weekday(2, false))

    tab = room.ivo.open_tab("/students")
    expect tab.texts(css("tbody td")) == [
      "ann ann@example.com", "2 of 2", "Complete", "–", "Feb 25, 2027",
      "bo bo@example.com", "1 of 2", "On the way", "Mar 4, 2027", "Feb 23, 2027",
      "cy cy@example.com", "0 of 2", "No date", "–", "–",
    ]

    tab.click("bo")
    expect tab.texts(css(".finish")) == ["Thursday, March 4, 2027"]
    expect tab.texts(css(".claims .minutes")) == ["87 of 90 min", "90 of 90 min"]
    expect tab.texts(css(".verdict")) == ["Waiting", "Accepted"]
    expect tab.is_disabled("Monday") and not tab.is_visible("Skip Signs on Mar 4")
  })
}

test "a student can't read the list of students, a record or a session's claims" with test_tabs {
  play(() => {
    (held, (ann, ann_id), bo) = (classroom().held, invited("ann"), joined("bo"))
    hand_in(ann, held)
    expect bo.send(Server.students.list()) fails e and e.kind is :forbidden
    expect bo.send(Server.students.one(ann_id)) fails e and e.kind is :forbidden
    expect bo.send(Server.reviews.register(held)) fails e and e.kind is :forbidden
    expect not bo.open_tab("/sessions/{held}").has_text(css("main"), "ann")
  })
}
