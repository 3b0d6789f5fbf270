import calls { Edit, Seen }
import server/access_test { Customer }
import server/scenarios { anonymous, TestClient }
import server/two_worlds
import ../share/timing { day, span }
import ./account
import ./availability
import ./claims
import ./enrollments
import ./helpers/accounts { invited, joined, signed_in }
import ./helpers/attendance { accept, change_claim, hand_in, own_claim, send_back, withdraw }
import ./helpers/curriculum { add_class, add_topic, set_classes }
import ./helpers/scheduling { add_session, add_weekly_time, move_session }
import ./main { play }
import ./people
import ./reviews
import ./schools/classroom { classroom }
import ./topics

// This fails if a user can see or change what's another's, or use what's only for staff. It finds
// each export by itself. What the app is meant to share is listed here.
test "each route keeps users apart" with scenarios {
  set_time_limit(5m)
  access_test.run(play_with_a_topic, set_up_users, [
    :shared("/_calls/account/join"),
    :shared("/_calls/reset/*"),
    :shared("/_calls/timetable/*"),

    // Any student may claim, look up or skip any of the school's sessions, for themselves.
    :shared_input("/_calls/claims/hand_in", "id"),
    :shared_input("/_calls/claims/hand_in", "instructor"),
    :shared_input("/_calls/claims/hand_in", "day"),
    :shared_input("/_calls/availability/set_skipped", "session_id"),
    :shared_input("/_calls/claims/status", "session_id"),

    // This lists the school's sessions. Tests below show that it depends on no other student.
    :shared_reply("/_calls/claims/unclaimed"),
  ])
}

// The test above lets a `:shared` route send anything. This one plays a scene twice, changing only
// a secret, and fails if any route then sends an outsider something different.
test "only staff can tell what a member's email address is" with scenarios {
  set_time_limit(5m)
  two_worlds.run(play, worlds => {
    (admin, (bo, _)) = (signed_in("admin"), invited("bo"))
    _ = worlds.secretly_either(
      owner: admin,
      outsiders: [bo, anonymous()],
      () => admin.post_call(Server.people.invite("Ann", "ann@example.com", :student)),
      () => admin.post_call(Server.people.invite("Ann", "amy@example.com", :student)),
    )
  })
}

test "nothing that a student reads or does tells them of another's records" with scenarios {
  set_time_limit(5m)
  two_worlds.run(play, worlds => {
    (room, ann, bo) = (classroom(), joined("ann"), joined("bo"))
    to_come = room.teach(room.speed, "2027-03-02")
    _ = worlds.secretly(owner: ann, outsiders: [bo, anonymous()], () => {
      hand_in(ann, room.held, 5, "My train was late")
      accept(room.ivo, ann, room.held)
      ann.send(Server.availability.set_skipped(to_come, true))
      ann.post_call(Server.availability.set_weekday(2, false))
    })

    hand_in(bo, room.held)
    withdraw(bo, room.held)
  })
}

// Bo has a class and Cy has none. Ann's are compared with her having none, and with her having
// others.
test "a student can't tell which classes another has" with scenarios {
  set_time_limit(5m)
  had_car = each(false, true)
  two_worlds.run(play, worlds => {
    (room, (_, ann_id), (bo, bo_id), cy) =
      (classroom(), invited("ann"), invited("bo"), joined("cy"))
    (office, car) = (room.office, add_class(room.office, "Car"))
    motorcycle = add_class(office, "Motorcycle")
    for id in [copy car, copy motorcycle] {
      topic = add_topic(office, if id == car { "Towing" } else { "Helmets" }, class_ids: [copy id])
      for date in ["2027-02-26", "2027-03-02"] {
        _ = room.teach(topic, date, if id == car { "10:00" } else { "12:00" })
      }
    }

    set_classes(office, bo_id, [car])
    had: List<Text> = if had_car { [copy car] } else { [] }
    if had_car { set_classes(office, ann_id, had) }
    _ = worlds.secretly(owner: office, outsiders: [bo, cy, anonymous()], () => {
      office.post_call(Server.enrollments.set(ann_id, Edit.of(had, [copy motorcycle])))
    })
  })
}

type Stage = unclaimed | waiting | accepted | returned | waiting_again | withdrawn

fn reach(stage: Stage, instructor: TestClient, student: TestClient, session_id: Str) {
  if stage is not :unclaimed { hand_in(student, session_id, 5, "My train was late") }
  if stage is :accepted { accept(instructor, student, session_id) }
  if stage is :returned | :waiting_again | :withdrawn {
    send_back(instructor, student, session_id, "I didn't see you")
  }

  if stage is :waiting_again {
    change_claim(student, session_id, own_claim(student, session_id).details)
  }

  if stage is :withdrawn { withdraw(student, session_id) }
}

// A leak may be of just one kind of claim, and may show only beside one of the viewer's own. So
// there's a session for each pair of Ann's stage and Bo's. Cy has no records at all.
test "a student can't tell of another's claims, whatever has become of them" with scenarios {
  set_time_limit(10m)
  keep_claims_apart([:waiting, :accepted, :returned], [:unclaimed, :waiting, :accepted, :returned])
}

test "a student can't tell that another's claim was returned before" with scenarios {
  set_time_limit(10m)
  keep_claims_apart([:waiting_again, :withdrawn], [:unclaimed, :waiting, :waiting_again])
}

fn keep_claims_apart(her_stages: [Stage], his_stages: [Stage]) {
  two_worlds.run(play, worlds => {
    (room, ann, bo, cy) = (classroom(), joined("ann"), joined("bo"), joined("cy"))
    _ = (room.teach(room.speed, "2027-03-02"), room.teach(room.signs, "2027-03-03"))
    var pairs = List<(Text, Stage, Stage)>()
    for hers in her_stages {
      for place, his in his_stages {
        // Bo completes only one topic, so that he has a plan.
        topic = if his is :accepted { room.signs } else { room.speed }
        pairs.push((room.teach(topic, "2027-02-2{Int(hers)}", "1{2 * place}:00"), hers, his))
      }
    }

    _ = worlds.secretly(owner: ann, outsiders: [bo, cy], () => {
      for (id, hers, _) in pairs { reach(hers, room.ivo, ann, id) }
      ann.post_call(Server.claims.mine())
    })

    for (id, _, his) in pairs {
      hand_in(bo, id)
      change_claim(bo, id, own_claim(bo, id).details)
      withdraw(bo, id)
      reach(his, room.ivo, bo, id)
    }

    _ = bo.send(Server.account.rename(Edit.of("bo", "ann")))
  })
}

// List what a lower role may use after `except`, so that a route that's added later is refused too.
const only_for_office = """
  /_calls/people/* except /_calls/people/list /_calls/people/invite /_calls/people/withdraw
  /_calls/people/set_disabled
  """

const set_up_routes = "/_calls/chores/* /_calls/classes/* /_calls/cycle/* /_calls/enrollments/* /_calls/school/* /_calls/sessions/* /_calls/substitutes/* /_calls/topics/* /_calls/week/*"

// The topics belong to the school, so both students have the same one.
fn play_with_a_topic(scene: fn()) {
  play(() => {
    _ = add_topic(signed_in("admin"), "Signs")
    scene()
  })
}

// This is called for each of two students, on one server. If the test can't make an export work, it
// prints a line to add here, and a release waits for that.
fn set_up_users(name: Str) -> Customer {
  (student, signed_out, office) = (joined(name), joined("old-{name}"), signed_in("admin"))
  expect signed_out.post("/_calls/sign_out", "").status() == 204
  ((teacher, teacher_id), (leaver, leaver_id)) =
    (invited("teacher-{name}", :instructor), invited("left-{name}", :instructor))

  // Each student has a day of their own, so that the sessions don't overlap.
  date = if name == access_test.names[0] { "2027-02-24" } else { "2027-02-25" }
  topic = office.send(Server.topics.list())[0].id
  claimed = ["08:00", "10:00", "12:00", "14:00"].map(
    start => add_session(office, topic, teacher_id, span(date, start))
  )
  for id in claimed + [add_session(office, topic, leaver_id, span(date))] {
    hand_in(student, id, 5, "From {name}")
  }

  move_session(
    office,
    add_session(office, topic, teacher_id, span(date, "20:00")),
    span(date, "21:00"),
  )
  add_weekly_time(office, day(date).weekday(), teacher_id)
  change_claim(student, claimed[3], own_claim(student, claimed[3]).details)
  (first, second, third) =
    (own_claim(student, claimed[0]), own_claim(student, claimed[1]), own_claim(student, claimed[2]))
  teacher.send(Server.reviews.accept(Seen.of(first)))
  teacher.send(Server.reviews.send_back(Seen.of(second), "For {name}"))
  teacher.send(Server.reviews.accept_all(Seen.of([third])))

  Customer {
    people: [student],
    staff: [copy office, copy teacher],  // They may see every student's records.
    staff_only: ["/_calls/people/*", "/_calls/reviews/*", "/_calls/students/*"]
      + set_up_routes.split(' ').list().map(it => Text(it)),
    refused: [
      (signed_out, "/_calls/account/me"),
      (copy teacher, only_for_office),
      (teacher, set_up_routes),
    ],
    leavers: [(leaver, office.new_call(Server.people.set_disabled(leaver_id, true)))],
  }
}
