import server/scenarios { wait }
import ./account { joined }
import ./classroom { classroom, hand_in, own_claim }
import ./main { play }
import ./school { set_zone }
import ./sessions { cancel, seen_session, SessionDetails }
import ./timetable

with scenarios

test "a student hands in, changes and withdraws a claim, and has only one for a session" {
  play(() => {
    (held, ann) = (classroom().held, joined("ann"))
    hand_in(ann, held, 5, "The bus was late")
    expect hand_in(ann, held) fails e and e.message == "You've already claimed that session."

    corrected = ClaimDetails { missed: 8, note: "" }
    _ = ann.send(Server.claims.change(held, Edit.of(own_claim(ann, held).details, corrected)))
    expect ann.send(Server.claims.mine()).map(it => it.details) == [corrected]
    ann.send(Server.claims.withdraw(Seen.of(own_claim(ann, held))))
    expect ann.send(Server.claims.mine()).is_empty()
  })
}

test "a session can be claimed only once it has ended by the school's clock" {
  play(() => {
    (room, ann) = (classroom(), joined("ann"))
    set_zone(room.office, "Europe/Berlin")
    under_way = room.teach(room.signs, "2027-03-01", "09:00")
    expect hand_in(ann, under_way) fails e
      and e.message == "You can claim a session once it has ended."
    wait(30m)
    hand_in(ann, under_way)
  })
}

test "a claim is refused for a canceled session, from the staff, or with nothing attended" {
  play(() => {
    (room, ann) = (classroom(), joined("ann"))
    expect hand_in(ann, room.held, 90) fails e
      and e.message == "The whole session lasted 90 minutes."
    for staff in [copy room.ivo, copy room.office] {
      expect hand_in(staff, room.held) fails e and e.message == "Only students claim sessions."
    }

    cancel(room.office, room.held)
    expect hand_in(ann, room.held) fails e and e.message == "That session was canceled."
  })
}

test "a student can't see or withdraw another's claim" {
  play(() => {
    (held, ann, bo) = (classroom().held, joined("ann"), joined("bo"))
    hand_in(ann, held)
    expect bo.send(Server.claims.mine()).is_empty()
    expect bo.send(Server.claims.withdraw(Seen.of(own_claim(ann, held)))) fails e
      and e.kind is :not_found
  })
}

test "a session's topic can't be swapped under a claim, before or after it's handed in" {
  play(() => {
    (room, ann) = (classroom(), joined("ann"))
    as_ann_saw_it = seen_session(ann, room.held)
    was = room.office.send(Server.timetable.session(room.held)).editable else never
    swapped = SessionDetails { ..was, topic_id: room.speed }
    _ = room.office.send(Server.sessions.update(room.held, Edit.of(was, swapped)))
    late_claim = Server.claims.hand_in(as_ann_saw_it, ClaimDetails { missed: 0, note: "" })
    expect ann.send(late_claim) fails e and e.code == "changed_elsewhere"

    hand_in(ann, room.held)
    why = "Students have claimed that session, so it can't be changed."
    expect room.office.send(Server.sessions.update(room.held, Edit.of(swapped, was))) fails e
      and e.message == why
    expect cancel(room.office, room.held) fails e and e.message == why
    expect room.office.send(Server.timetable.session(room.held)).editable is none
  })
}
