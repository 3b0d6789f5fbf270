import test_tabs { css }
import server/scenarios
import ../share/timing { span }
import ./availability
import ./helpers/accounts { enrolled, invited, joined }
import ./helpers/attendance { accept, hand_in }
import ./helpers/scheduling { add_session }
import ./main { play, play_in_january }
import ./reviews
import ./schools/classroom { classroom }
import ./schools/three_instructors { three_instructors }

with scenarios

test "an instructor sees each student's progress, and opens one's record" with test_tabs {
  play(() => {
    room = classroom()
    (cy, ann, bo) = (joined("cy"), joined("ann"), joined("bo"))
    room.office.send(Server.people.set_disabled(invited("gone").1, true))
    room.office.send(Server.people.invite("Not yet", "not-yet@example.com", :student))
    earlier = room.teach(room.speed, "2027-02-23")
    _ = (room.teach(room.speed, "2027-03-02"), room.teach(room.signs, "2027-03-04"))
    for (student, id) in [
      (copy ann, copy room.held),
      (copy ann, copy earlier),
      (copy bo, copy earlier),
    ] {
      hand_in(student, id)
      accept(room.ivo, student, id)
    }

    hand_in(bo, room.held, 3)
    cy.send(Server.availability.set_weekday(2, false))

    tab = room.ivo.open_tab("/students")
    expect tab.texts(css("tbody td")) == [
      "ann ann@example.com", "2 of 2", "Complete", "–", "Feb 25, 2027",
      "bo bo@example.com", "1 of 2", "On the way", "Mar 4, 2027", "Feb 23, 2027",
      "cy cy@example.com", "0 of 2", "No date", "–", "–",
    ]

    tab.click("bo")
    expect tab.texts(css(".finish")) == ["Thursday, March 4, 2027"]
    expect tab.texts(css(".claims .minutes")) == ["87 of 90 min", "90 of 90 min"]
    expect tab.texts(css(".verdict")) == ["Waiting", "Accepted"]
    expect tab.is_disabled("Monday") and not tab.is_visible("Skip Signs on Mar 4")
  })
}

test "a disabled student leaves the list, and their claim can still be accepted" with test_tabs {
  play_in_january(() => {
    school = three_instructors()
    (ann, ann_id) = enrolled(school.office, "ann", [copy school.car])
    hand_in(ann, add_session(school.office, school.a, school.ivo_id, span("2027-01-04")))
    school.kim.send(Server.people.set_disabled(ann_id, true))
    expect school.kim.open_tab("/students").count(css(".row-link")) == 0

    school.ivo.open_tab("/review").click("Accept ann (ann@example.com), A on Jan 4")
    school.kim.send(Server.people.set_disabled(ann_id, false))
    expect school.kim.open_tab("/students").texts(css("tbody td"))
      == ["ann ann@example.com", "Car", "1 of 2", "On the way", "Jan 13, 2027", "Jan 4, 2027"]
  })
}

test "a student who has no date doesn't cost the next one in the list theirs" with test_tabs {
  play_in_january(() => {
    school = three_instructors()
    students = ["ann", "bo"].map(name => enrolled(school.office, name, [copy school.car]).0)
    tab = students[0].open_tab("/plan")
    for weekday in ["Monday", "Wednesday"] { tab.click(weekday) }
    expect tab.texts(css(".finish, .detail"))
      == ["No date yet", "No suitable session is scheduled for 2 missing topics."]
    expect tab.texts(css(".route :is(strong, small)"))
      == ["A", "It's on offer only on Mondays.", "B", "It's on offer only on Wednesdays."]
    expect tab.count(css(".shortcut")) == 0
    expect school.ivo.open_tab("/students").texts(css(".row-link, td > .badge"))
      == ["ann", "No date", "bo", "On the way"]

    tab.click("Monday")
    expect tab.texts(css(".shortcut")) == ["With Wednesdays too: Wed, Jan 13"]
  })
}

test "a student can't read the list of students, a record or a session's claims" with test_tabs {
  play(() => {
    (held, (ann, ann_id), bo) = (classroom().held, invited("ann"), joined("bo"))
    hand_in(ann, held)
    expect bo.send(Server.students.list()) fails e and e.kind is :forbidden
    expect bo.send(Server.students.one(ann_id)) fails e and e.kind is :forbidden
    expect bo.send(Server.reviews.register(held)) fails e and e.kind is :forbidden
    expect not bo.open_tab("/sessions/{held}").has_text(css("main"), "ann")
  })
}
