// What happens between people who act at once, and when the network or the server fails.
import calls { Edit, Seen }
import tasks
import test_tabs { css }
import server/scenarios { kill, start, wait }
import ../share/timing { day, span }
import ./availability
import ./claims { ClaimDetails }
import ./classes { ListedClass }
import ./cycle { Stretch }
import ./enrollments
import ./helpers/accounts { invited, joined, signed_in }
import ./helpers/attendance { accept, hand_in, own_claim, send_back }
import ./helpers/curriculum { add_class }
import ./helpers/scheduling { add_weekly_time, seen_session }
import ./helpers/substituting { shown_for, standing_in }
import ./main { play, play_in_january }
import ./progress
import ./reviews
import ./schools/classroom { classroom }
import ./schools/three_instructors { kim_for_ivo, three_instructors }
import ./sessions { SessionDetails }
import ./students
import ./substitutes { Substitution }
import ./timetable

with scenarios

test "if a student lowers their minutes as the instructor accepts, just one of them succeeds" {
  play(() => {
    (room, ann) = (classroom(), joined("ann"))
    hand_in(ann, room.held, 40)
    seen = own_claim(ann, room.held)
    fewer = Edit.of(seen.details, ClaimDetails { missed: 0, note: "" })
    simulate(only: [], () => {
      replies = tasks.map_index(2, i => {
        if i == 0 {
          return room.ivo.post_call(Server.reviews.accept(Seen.of(seen)))
        }

        ann.post_call(Server.claims.change(room.held, Seen.of(seen.verdict), fewer))
      })

      expect replies.count(reply => reply.status() == 200) == 1
    })

    saved = own_claim(ann, room.held)
    expect (saved.verdict is :accepted) == (saved.details.missed == 40)
  })
}

test "if a session is canceled as it's claimed, it ends up canceled or claimed, and never both" {
  play(() => {
    (room, ann) = (classroom(), joined("ann"))
    seen = seen_session(ann, room.held)
    simulate(only: [], () => {
      _ = tasks.map_index(2, i => {
        if i == 0 {
          return room.office.post_call(Server.sessions.set_canceled(seen, true))
        }

        ann.post_call(Server.claims.hand_in(seen, ClaimDetails { missed: 0, note: "" }))
      })
    })

    expect seen_session(ann, room.held).value.is_canceled
      == ann.send(Server.claims.mine()).is_empty()
  })
}

test "if a session is canceled as its returned claim is revived, just one of them succeeds" {
  is_accepting = each(false, true)
  play(() => {
    (room, ann) = (classroom(), joined("ann"))
    hand_in(ann, room.held)
    send_back(room.ivo, ann, room.held, "It wasn't held")
    seen = own_claim(ann, room.held)
    simulate(only: [], () => {
      replies = tasks.map_index(2, i => {
        if i == 0 {
          return room.office.post_call(Server.sessions.set_canceled(Seen.of(seen.session), true))
        }

        if is_accepting {
          return room.ivo.post_call(Server.reviews.accept(Seen.of(seen)))
        }

        unchanged = Edit.of(seen.details, seen.details)
        ann.post_call(Server.claims.change(room.held, Seen.of(seen.verdict), unchanged))
      })

      expect replies.map(reply => reply.status()).sorted() is [200, 400 | 403]
    })

    saved = own_claim(ann, room.held)
    expect saved.session.is_canceled == (saved.verdict is :returned(_))
  })
}

test "of several who schedule the same evening at once, one succeeds" {
  play(() => {
    room = classroom()
    add_weekly_time(room.office, 2, room.ivo_id)
    tuesday = day("2027-03-02")
    stretch = Stretch { first_day: tuesday, last_day: tuesday, topic_id: room.signs }
    preview = Seen.of(room.office.send(Server.cycle.preview(stretch)))
    by_hand = SessionDetails {
      topic_id: room.speed,
      instructor_id: room.ivo_id,
      span: span("2027-03-02", "19:00"),
    }

    simulate(only: [], () => {
      replies = tasks.map_index(4, i => {
        if i < 2 {
          return room.office.post_call(Server.cycle.extend(stretch, preview))
        }

        room.office.post_call(Server.sessions.add(by_hand))
      })

      expect replies.map(reply => reply.status()).sorted() == [200, 400, 400, 400]
    })

    expect room.office.send(Server.timetable.month(none)).sessions.size == 1
  })
}

test "of two substitutes who are named at once, one gets all of the sessions" {
  play_in_january(() => {
    school = three_instructors()
    asked = [
      kim_for_ivo(school),
      Substitution { ..kim_for_ivo(school), substitute_id: school.jo_id },
    ]
    seen = Seen.of(shown_for(school.office, asked[0]))
    simulate(only: [], () => {
      replies = tasks.map_index(
        2,
        i => school.office.post_call(Server.substitutes.hand_over(asked[i], seen)),
      )
      expect replies.map(reply => reply.status()).sorted() == [200, 400]
    })

    names = seen.value.map(it => seen_session(school.office, it.id).value.instructor).join(" ")
    expect names is "kim kim kim kim" | "jo jo jo jo"
  })
}

test "if a session is claimed as a substitute is named, just one of them succeeds" {
  play(() => {
    (room, ann, (_, kim)) = (classroom(), joined("ann"), invited("kim", :instructor))
    to_come = room.teach(room.speed, "2027-03-02")
    asked = standing_in(kim, room.ivo_id, "2027-02-25", none)
    (both, held) =
      (Seen.of(shown_for(room.office, asked, has_taught: true)), seen_session(ann, room.held))
    simulate(only: [], () => {
      replies = tasks.map_index(2, i => {
        if i == 0 {
          return room.office.post_call(Server.substitutes.hand_over(asked, both, has_taught: true))
        }

        ann.post_call(Server.claims.hand_in(held, ClaimDetails { missed: 0, note: "" }))
      })

      expect replies.map(reply => reply.status()).sorted() == [200, 400]
    })

    teacher = if ann.send(Server.claims.mine()).is_empty() { "kim" } else { "ivo" }
    for id in [copy room.held, to_come] { expect seen_session(ann, id).value.instructor == teacher }
  })
}

test "weekdays that are unticked at once, as on two devices, are all saved" {
  play(() => {
    ann = joined("ann")
    simulate(only: [], () => {
      _ = tasks.map_index(3, i => ann.post_call(Server.availability.set_weekday(i + 1, false)))
    })

    expect ann.send(Server.progress.mine()).weekdays == [4, 5, 6, 7]
  })
}

test "of several who give a student a class or remove it at once, nobody's choice is lost" {
  play(() => {
    (office, (_, ann)) = (signed_in("admin"), invited("ann"))
    (car, motorcycle) = (add_class(office, "Car"), add_class(office, "Motorcycle"))
    simulate(only: [], () => {
      are_done = tasks
        .map_index(3, i => match i {
          0 => office.post_call(Server.enrollments.give([copy ann], car))
          1 => office.post_call(Server.enrollments.set(ann, Edit.of([], [copy motorcycle])))
          else =>
            office.post_call(Server.classes.remove(Seen.of(ListedClass { id: car, name: "Car" })))
        })
        .map(reply => reply.status() == 200)

      // Ann gets Car only if that came first, and then both of the others are refused.
      expect are_done[1] == are_done[2]
    })

    has_car = office.send(Server.classes.list()).size == 2
    expect office.send(Server.students.one(ann)).class_ids
      == [if has_car { car } else { motorcycle }]
  })
}

test "a claim is handed in once, with no error, whatever the network does" with test_tabs {
  play(() => {
    (_, ann) = (classroom(), joined("ann"))
    tab = ann.open_tab("/claims")
    tab.click("I was there: Signs on Feb 25")
    tab.set_network(each(:lost_request(1), :lost_reply(1), :repeat(5s)))
    tab.click("Hand in")
    wait(45s)
    expect tab.texts(css(".verdict")) == ["Waiting"] and tab.count(css("dialog")) == 0
    expect not tab.has_text(css("body"), "already claimed")
  })
}

test "a student who edits a claim while it's being accepted is told so" with test_tabs {
  play(() => {
    (room, ann) = (classroom(), joined("ann"))
    hand_in(ann, room.held, 40)
    tab = ann.open_tab("/claims")
    tab.click("Change Signs on Feb 25")
    tab.type("Minutes missed", "0")
    accept(room.ivo, ann, room.held)
    wait(15s)
    tab.click("Hand in again")
    expect tab.has_text(css("dialog"), "That claim has been accepted.")
    expect own_claim(ann, room.held).details.missed == 40
  })
}

test "a student who edits a claim while it's being returned gets to read why" with test_tabs {
  play(() => {
    (room, ann) = (classroom(), joined("ann"))
    hand_in(ann, room.held)
    tab = ann.open_tab("/claims")
    tab.click("Change Signs on Feb 25")
    tab.type("Note for the instructor (optional)", "I sat at the back")
    send_back(room.ivo, ann, room.held, "You missed 45")
    wait(15s)
    tab.click("Hand in again")
    expect own_claim(ann, room.held).verdict == :returned("You missed 45")
    expect tab.has_text(css("dialog"), "You missed 45")

    tab.click("Hand in again")
    saved = own_claim(ann, room.held)
    expect saved.verdict is :waiting and saved.details.note == "I sat at the back"
  })
}

type Decision = accept | send_back

// The student's page hears of the decision in time, or else their save is already on its way.
test "a save from a form that was opened earlier never undoes a decision" with test_tabs {
  (was_returned, decision, is_in_flight) =
    (each(false, true), each(Decision.all), each(false, true))
  play(() => {
    (room, ann) = (classroom(), joined("ann"))
    hand_in(ann, room.held, 40)
    if was_returned { send_back(room.ivo, ann, room.held, "Which row?") }
    tab = ann.open_tab("/claims")
    tab.click("Change Signs on Feb 25")
    tab.type("Minutes missed", "0")
    if is_in_flight {
      tab.set_network(:late_request(5s))
      tab.click("Hand in again")
    }

    match decision {
      :accept => accept(room.ivo, ann, room.held)
      :send_back => send_back(room.ivo, ann, room.held, "You missed 45")
    }

    decided = own_claim(ann, room.held)
    expect decided.details.missed == 40
    wait(15s)
    if not is_in_flight { tab.click("Hand in again") }
    expect own_claim(ann, room.held) == decided and tab.value("Minutes missed") == "0"
  })
}

test "an acceptance survives a crash or a failing disk, and can be sent again" {
  play(() => {
    (room, ann) = (classroom(), joined("ann"))
    hand_in(ann, room.held)
    accepting = Server.reviews.accept(Seen.of(own_claim(ann, room.held)))
    same_call = room.ivo.with_header("idempotency-key", "first-acceptance")
    _ = simulate(() => same_call.post_call(accepting))
    same_call.send(accepting)
    kill()
    start([])
    expect ann.send(Server.progress.mine()).topics[0].standing is :completed
  })
}

test "a crash or a failing disk leaves a substitute with all of the sessions or none" {
  play_in_january(() => {
    school = three_instructors()
    asked = kim_for_ivo(school)
    naming = Server.substitutes.hand_over(asked, Seen.of(shown_for(school.office, asked)))
    same_call = school.office.with_header("idempotency-key", "first-substitute")
    _ = simulate(() => same_call.post_call(naming))
    kill()
    start([])
    all_four = "M on Jan 16, A on Jan 18, M on Jan 23, A on Jan 25"
    expect school.taught_by("kim") == "" or school.taught_by("kim") == all_four
    expect same_call.send(naming) == 4 and school.taught_by("kim") == all_four
  })
}
