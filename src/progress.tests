import server/scenarios { TestClient, wait }
import ../share/timing { day }
import ./availability
import ./helpers/accounts { joined }
import ./helpers/attendance { accept, hand_in, send_back }
import ./helpers/curriculum { add_topic, set_topic_minimum }
import ./helpers/scheduling { cancel }
import ./main { play }
import ./schools/classroom { classroom }

with scenarios

fn progress(student: TestClient) -> Progress { student.send(Server.progress.mine()) }

fn standings(student: TestClient) -> List<Standing> {
  progress(student).topics.map(it => it.standing)
}

test "a topic is completed while its claim is accepted, and at no other time" {
  play(() => {
    (room, ann) = (classroom(), joined("ann"))
    _ = add_topic(room.office, "First aid", is_required: false)
    _ = (room.teach(room.speed, "2027-03-02"), room.teach(room.signs, "2027-03-04"))
    expect standings(ann) == [:missing, :missing]

    hand_in(ann, room.held, 10)
    expect standings(ann) == [:waiting, :missing]
    expect progress(ann).finish == :on(day("2027-03-04"))
    expect progress(ann).finish_if_accepted == :on(day("2027-03-02"))

    accept(room.ivo, ann, room.held)
    expect standings(ann) == [:completed, :missing] and progress(ann).topics[0].pick is none
    expect progress(ann).finish == :on(day("2027-03-02"))
    expect standings(joined("bo")) == [:missing, :missing]

    send_back(room.ivo, ann, room.held, "I mixed you up")
    expect standings(ann) == [:missing, :missing]
  })
}

test "two accepted visits that are each too short complete nothing" {
  play(() => {
    (room, ann) = (classroom(), joined("ann"))
    for id in [copy room.held, room.teach(room.signs, "2027-02-26")] {
      hand_in(ann, id, 11)
      expect standings(ann)[0] == :missing
      accept(room.ivo, ann, id)
    }

    expect standings(ann)[0] == :missing
  })
}

test "a change to the minimum neither takes a topic away nor gives one" {
  play(() => {
    (room, ann, bo) = (classroom(), joined("ann"), joined("bo"))
    for (student, missed) in [(copy ann, 10), (copy bo, 11)] {
      hand_in(student, room.held, missed)
      accept(room.ivo, student, room.held)
    }

    set_topic_minimum(room.office, room.signs, each(90, 45))
    expect standings(ann)[0] == :completed and standings(bo)[0] == :missing
  })
}

test "the plan moves on when a session is canceled, is skipped or begins" {
  play(() => {
    (room, ann) = (classroom(), joined("ann"))
    ids = ["01", "02", "03", "04"].map(date => room.teach(room.speed, "2027-03-{date}"))
    cancel(room.office, ids[1])
    ann.send(Server.availability.set_skipped(ids[2], true))
    expect progress(ann).topics[1].pick?.session.id == ids[0]
    wait(9h)
    expect progress(ann).topics[1].pick?.session.id == ids[3]
    expect ann.send(Server.availability.set_skipped(ids[0], true)) fails e
      and e.message == "That session has already begun."
    ann.send(Server.availability.set_skipped(ids[2], false))
    expect progress(ann).topics[1].pick?.session.id == ids[2]
  })
}

test "a weekday that's ticked twice is ticked once, and only for that student" {
  play(() => {
    (ann, bo) = (joined("ann"), joined("bo"))
    for (weekday, can_come) in [
      (1, true), (1, false), (3, false), (3, false), (3, true), (7, false),
    ] {
      ann.send(Server.availability.set_weekday(weekday, can_come))
    }

    expect progress(ann).weekdays == [2, 3, 4, 5, 6] and progress(bo).weekdays.size == 7
  })
}
