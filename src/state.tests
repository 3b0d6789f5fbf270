// These tests break each rule in `State.rules` on purpose. The mutations never do, so nothing else
// would notice if a rule were weakened or removed.

import ../share/timing { clock, day, span }
import ./records { Verdict }

// Ivo teaches a session on signs, on the evening of March 1, and has taught one already. For that
// one, Ann's claim is waiting, Di's is accepted and Ed's was returned. Another session is just
// beginning, and one was canceled. Di's skips are as an earlier release saved them, and she has the
// only class.
fn sample_state() -> State {
  var db = State {}
  db.topics.put("signs", Topic { title: "Signs", minimum: 80, is_required: true, position: 1 })
  db.sessions.put("monday", session_at(span("2027-03-01")))
  db.sessions.put("held", session_at(span("2027-02-25")))
  db.sessions.put("under way", session_at(span("2027-03-01", "09:00")))
  db.sessions.put("canceled", Session { ..session_at(span("2027-02-26")), is_canceled: true })
  db.availability.put("di", Private("di", Availability {
    weekdays: [1],
    skipped_ids: ["monday", "gone", "canceled", "under way"],
  }))

  db.classes.put("motorcycle", LicenseClass { name: "Motorcycle" })
  enroll(edit db, "di", ["motorcycle"])
  put_claim(edit db, "ann", "held")
  put_claim(edit db, "di", "held", verdict: :accepted)
  put_claim(edit db, "ed", "held", verdict: :returned("You weren't there"))
  db
}

const morning = day("2027-03-01").at(clock("09:00"))

fn put_claim(
  edit db: State,
  student_id: Str,
  session_id: Str,
  missed: Int = 5,
  verdict: Verdict = :waiting,
) {
  attendance = Attendance { missed, note: "", handed_in: morning, verdict }
  remember_return(edit db, student_id, session_id)
  if verdict is not :waiting { db.past_returns.remove((student_id, session_id)) }
  db.claims.put((student_id, session_id), Private(student_id, attendance))
}

fn withdraw_claim(edit db: State, student_id: Str, session_id: Str) {
  remember_return(edit db, student_id, session_id)
  db.claims.remove((student_id, session_id))
}

fn remember_return(edit db: State, student_id: Str, session_id: Str) {
  if opened(db.claims.get((student_id, session_id)))?.verdict is some(:returned(reason)) {
    db.past_returns.put((student_id, session_id), Private(student_id, PastReturn { reason }))
  }
}

fn session_at(span_of: Span) -> Session {
  Session { topic_id: "signs", instructor_id: "ivo", span: span_of, minimum: 80 }
}

fn office_may(make_edit: fn(edit State)) -> Bool {
  is_allowed("olga", Role.office.rank(), make_edit)
}

// Returns whether the rules let `user_id` make this edit.
fn is_allowed(user_id: Str, role: Int = 0, make_edit: fn(edit State)) -> Bool {
  is_allowed_in(sample_state(), user_id, role, make_edit)
}

fn is_allowed_in(before: State, user_id: Str, role: Int, make_edit: fn(edit State)) -> Bool {
  var after = copy before, tx = saved_state.fake_tx(user_id, morning, role)
  make_edit(edit after)
  saved_state.run_rules(before, after, edit tx)
  tx.broken_rule is none  // It's an Error, whose text() is the rule's message, or else its name.
}

test "only staff can set someone else's name" {
  expect is_allowed("ann", current => current.names.put("ann", "Ann"))
  expect not is_allowed("bo", current => current.names.put("ann", "Ann"))
  expect is_allowed("bo", Role.instructor.rank(), current => current.names.put("ann", "Ann"))
}

test "only the office changes the school's set-up" {
  topic = Topic { title: "Signals", minimum: 80, is_required: true, position: 1 }
  role = each(Role.all)
  expect is_allowed("bo", role.rank(), db => db.topics.put("signs", topic)) == (role is :office)
  expect is_allowed("bo", role.rank(), db => { db.school.zone = "Asia/Tokyo" }) == (role is :office)
  expect is_allowed("ivo", role.rank(), db => db.sessions.remove("monday")) == (role is :office)
  slot = Slot { weekday: 1, start: clock("18:00"), length: 90, instructor_id: "ivo" }
  expect is_allowed("ivo", role.rank(), db => db.slots.put("mondays", slot)) == (role is :office)
  truck = LicenseClass { name: "Truck" }
  expect is_allowed("ivo", role.rank(), db => db.classes.put("truck", truck)) == (role is :office)
}

test "no two sessions overlap" {
  during = session_at(span("2027-03-01", "19:29"))
  expect not office_may(db => db.sessions.put("other", during))
  expect office_may(db => db.sessions.put("other", Session { ..during, is_canceled: true }))
  expect office_may(db => db.sessions.put("monday", during))
  expect not office_may(db => db.sessions.put(each("canceled", "under way"), during))
  expect office_may(db => db.sessions.put("other", session_at(span("2027-03-01", "19:30"))))
  expect not office_may(db => {
    for id in ["first", "second"] { db.sessions.put(id, session_at(span("2027-03-02"))) }
  })
}

test "a canceled session isn't removed, even if it's still to come" {
  var before = sample_state()
  is_canceled = each(false, true)
  _ = before.sessions.update("monday", it => { it.is_canceled = is_canceled })
  expect is_allowed_in(before, "olga", Role.office.rank(), db => db.sessions.remove("monday"))
    != is_canceled
}

test "the cycle puts no session over a canceled one, though the office may by hand" {
  (start, is_in_cycle) = (each("16:30", "16:31", "18:00", "19:29", "19:30"), each(false, true))
  added = Session { ..session_at(span("2027-02-26", start)), is_in_cycle }
  expect office_may(db => db.sessions.put("other", added))
    == (not is_in_cycle or start is "16:30" | "19:30")
}

test "a session's topic exists" {
  expect not office_may(db => db.topics.remove("signs"))
  expect not office_may(db => {
    db.sessions.put("other", Session { ..session_at(span("2027-03-02")), topic_id: "speed" })
  })
}

test "a topic's classes exist" {
  var before = sample_state()
  before.classes.put("car", LicenseClass { name: "Car" })
  (class_id, rank) = (each("car", "gone"), Role.office.rank())
  towing = Topic {
    title: "Towing",
    minimum: 80,
    is_required: true,
    position: 2,
    class_ids: [class_id],
  }

  expect is_allowed_in(before, "olga", rank, db => db.topics.put("towing", towing))
    == (class_id == "car")

  before.topics.put("towing", towing)
  expect is_allowed_in(before, "olga", rank, db => db.classes.remove("car")) == (class_id != "car")
}

test "the class of a weekly time or a cycle exists" {
  var before = sample_state()
  before.classes.put("car", LicenseClass { name: "Car" })
  (class_id, is_time, rank) = (each("car", "gone"), each(false, true), Role.office.rank())
  var after = copy before
  if is_time {
    slot = Slot { weekday: 6, start: clock("10:00"), length: 90, instructor_id: "ivo", class_id }
    after.slots.put("saturdays", slot)
  } else {
    added = Session {
      ..session_at(span("2027-03-06")),
      is_in_cycle: true,
      cycle_class_id: class_id,
    }

    after.sessions.put("saturday", added)
  }

  expect is_allowed_in(before, "olga", rank, db => { db = copy after }) == (class_id == "car")
  expect is_allowed_in(after, "olga", rank, db => db.classes.remove("car")) == (class_id != "car")
}

test "a session stays in the cycle that added it" {
  var before = sample_state()
  was = Session {
    ..session_at(span("2027-03-06")),
    is_in_cycle: true,
    cycle_class_id: "motorcycle",
  }

  before.sessions.put("saturday", was)
  for (changed, is_kept) in [
    (Session { ..was, span: span("2027-03-07") }, true),
    (Session { ..was, cycle_class_id: none }, false),
    (Session { ..was, is_in_cycle: false }, false),
  ] {
    expect is_allowed_in(
      before,
      "olga",
      Role.office.rank(),
      db => db.sessions.put("saturday", changed),
    ) == is_kept
  }
}

fn enroll(edit db: State, student_id: Str, class_ids: List<Text>) {
  db.enrollments.put(student_id, Private(student_id, Enrollment { class_ids }))
}

test "only the office changes a student's classes" {
  (user_id, role) = (each("ann", "di", "ivo"), each(Role.all))
  expect is_allowed(user_id, role.rank(), db => enroll(edit db, "ann", ["motorcycle"]))
    == (role is :office)
  expect is_allowed(user_id, role.rank(), db => db.enrollments.remove("di")) == (role is :office)
}

test "changing a student's classes touches no claim, even one that the caller could decide" {
  is_enrolling = each(false, true)
  expect is_allowed("ivo", Role.office.rank(), db => {
    if is_enrolling { enroll(edit db, "ann", ["motorcycle"]) }
    put_claim(edit db, "ann", "held", verdict: :accepted)
  }) != is_enrolling
}

test "a student's classes exist" {
  expect not office_may(db => enroll(edit db, "ann", ["motorcycle", "gone"]))
  expect not office_may(db => db.classes.remove("motorcycle"))
  expect office_may(db => {
    enroll(edit db, "di", [])
    db.classes.remove("motorcycle")
  })
}

test "only its student hands in, changes or withdraws a claim" {
  expect is_allowed("bo", db => put_claim(edit db, "bo", "held"))
  expect is_allowed("ann", db => put_claim(edit db, "ann", "held", missed: 0))
  expect is_allowed("ann", db => db.claims.remove(("ann", "held")))

  (other, rank) = (each("bo", "ivo"), each(Role.all).rank())
  expect not is_allowed(other, rank, db => put_claim(edit db, "cy", "held"))
  expect not is_allowed(other, rank, db => put_claim(edit db, "ann", "held", missed: 0))
  expect not is_allowed(other, rank, db => db.claims.remove(("ann", "held")))
}

test "only its student hands a returned claim in again" {
  expect is_allowed("ed", db => put_claim(edit db, "ed", "held"))

  // This leaves the minutes, the note and the time alone, and only wipes the decision.
  (other, rank) = (each("bo", "ivo"), each(Role.all).rank())
  expect not is_allowed(other, rank, db => put_claim(edit db, "ed", "held"))
}

test "a return is remembered until the next decision" {
  key: ClaimKey = ("ed", "held")
  (is_withdrawn, kept) =
    (each(false, true), each(some("You weren't there"), some("Well done"), none))
  var after = sample_state()
  if is_withdrawn {
    withdraw_claim(edit after, "ed", "held")
  } else {
    put_claim(edit after, "ed", "held")
  }

  before = copy after
  match kept {
    some(reason) => after.past_returns.put(key, Private("ed", PastReturn { reason }))
    none => after.past_returns.remove(key)
  }

  is_kept = kept == "You weren't there"
  expect is_allowed("ed", db => { db = copy after }) == is_kept
  expect is_allowed_in(before, each("ed", "ivo"), each(Role.all).rank(), db => { db = copy after })
    == is_kept
}

test "only a decision ends a claim's mark, and nothing else gives it one" {
  var before = sample_state()
  put_claim(edit before, "ed", "held")
  is_left = each(false, true)
  expect is_allowed_in(before, "ivo", Role.instructor.rank(), db => {
    put_claim(edit db, "ed", "held", verdict: :accepted)
    if is_left { db.past_returns = copy before.past_returns }
  }) != is_left

  made_up = Private("ann", PastReturn { reason: "Late" })
  expect not is_allowed(
    each("ann", "ivo"),
    each(Role.all).rank(),
    db => db.past_returns.put(("ann", "held"), made_up),
  )
}

test "nobody but its instructor rewords why a claim was returned" {
  (user_id, rank) = (each("ed", "bo", "ivo"), each(Role.all).rank())
  expect is_allowed(user_id, rank, db => put_claim(edit db, "ed", "held", 5, :returned("Sorry")))
    == (user_id == "ivo" and rank != Role.student.rank())
}

test "a claim is for a session that was held and has ended" {
  expect not is_allowed("ann", db => put_claim(edit db, "ann", each("monday", "unknown")))
  expect not is_allowed("ann", db => put_claim(edit db, "ann", each("canceled", "under way")))
}

test "a claim has at least one minute attended" {
  (student_id, missed) = (each("ann", "bo", "ed"), each(0, 89, 90, 200))
  expect is_allowed(student_id, db => put_claim(edit db, student_id, "held", missed))
    == (missed < 90)
}

test "nobody claims a session that they taught, even once they're a student" {
  expect not is_allowed("ivo", each(Role.all).rank(), db => put_claim(edit db, "ivo", "held"))
}

test "only students claim sessions" {
  role = each(Role.all)
  expect is_allowed("bo", role.rank(), db => put_claim(edit db, "bo", "held")) == (role is :student)
}

test "a session that has claims keeps its topic, time, minimum and instructor" {
  expect not office_may(db => db.sessions.remove("held"))
  expect not office_may(db => {
    _ = db.sessions.update("held", it => { it.instructor_id = "olga" })
  })

  expect not office_may(db => {
    _ = db.sessions.update("held", it => { it.minimum = 90 })
  })
}

test "a session is canceled only if its claims were all returned, and nothing else changes" {
  (verdict, is_canceled) = (each(Verdict.waiting, :accepted, :returned("No")), each(false, true))
  var before = sample_state()
  before.topics.put("speed", Topic { title: "Speed", minimum: 80, is_required: true, position: 2 })
  was = Session { ..session_at(span("2027-02-25")), is_canceled: not is_canceled }
  before.sessions.put("held", was)
  for student_id in ["ann", "di"] {
    put_claim(edit before, student_id, "held", verdict: :returned("No"))
  }

  if is_canceled { put_claim(edit before, "di", "held", verdict: verdict) }

  (rank, toggled) = (Role.office.rank(), Session { ..was, is_canceled })
  expect is_allowed_in(before, "olga", rank, db => db.sessions.put("held", toggled))
    == (not is_canceled or verdict is :returned(_))
  for changed in [
    Session { ..toggled, instructor_id: "olga" },
    Session { ..toggled, topic_id: "speed" },
    Session { ..toggled, span: span("2027-02-24") },
  ] {
    expect not is_allowed_in(before, "olga", rank, db => db.sessions.put("held", changed))
  }
}

test "a returned claim for a canceled session can be withdrawn, and not handed in or accepted" {
  var before = sample_state()
  is_canceled = each(false, true)
  _ = before.sessions.update("canceled", it => { it.is_canceled = is_canceled })
  put_claim(edit before, "ed", "canceled", verdict: :returned("It wasn't held"))
  expect is_allowed_in(before, "ed", 0, db => withdraw_claim(edit db, "ed", "canceled"))
  expect is_allowed_in(before, "ed", 0, db => put_claim(edit db, "ed", "canceled")) != is_canceled
  expect is_allowed_in(before, "ivo", Role.instructor.rank(), db => {
    put_claim(edit db, "ed", "canceled", verdict: :accepted)
  }) != is_canceled
}

test "a session that has begun keeps its minimum, even with no claims" {
  (id, minimum) = (each("monday", "under way", "canceled"), each(70, 90))
  is_changed = office_may(db => {
    _ = db.topics.update("signs", it => { it.minimum = minimum })
    for other in ["monday", id] {
      _ = db.sessions.update(other, it => { it.minimum = minimum })
    }
  })

  expect is_changed == (id == "monday")

  // Or else it could be replaced by a copy that has the new minimum.
  expect office_may(db => db.sessions.remove(id)) == (id == "monday")
}

test "a session takes a new minimum if it's put on another topic, or is put off" {
  put_off = Session { ..session_at(span("2027-03-02")), minimum: 70 }
  expect office_may(db => {
    _ = db.topics.update("signs", it => { it.minimum = 70 })
    _ = db.sessions.update("monday", it => { it.minimum = 70 })
    db.sessions.put("under way", put_off)
  })

  expect office_may(db => {
    db.topics.put("speed", Topic { title: "Speed", minimum: 70, is_required: true, position: 2 })
    _ = db.sessions.update("under way", it => { (it.topic_id, it.minimum) = ("speed", 70) })
  })
}

test "a session is only given its topic's minimum" {
  (id, minimum) = (each("monday", "new"), each(1, 80, 90))
  session = Session { ..session_at(span("2027-03-02")), minimum }
  expect office_may(db => db.sessions.put(id, session)) == (minimum == 80)
  expect not office_may(db => {
    db.topics.put("speed", Topic { title: "Speed", minimum: 70, is_required: true, position: 2 })
    _ = db.sessions.update("monday", it => { it.topic_id = "speed" })
  })
}

test "a new minimum reaches every session to come, canceled or not" {
  (is_canceled, minimum) = (each(false, true), each(70, 80))
  is_changed = office_may(db => {
    _ = db.topics.update("signs", it => { it.minimum = 70 })
    _ = db.sessions.update("monday", it => {
      (it.is_canceled, it.minimum) = (is_canceled, minimum)
    })
  })

  expect is_changed == (minimum == 70)
}

test "only the instructor who taught a session decides its claims" {
  verdict = each(Verdict.accepted, :returned("Late"))
  (other, rank) = (each("ann", "una"), each(Role.all).rank())
  expect is_allowed("ivo", rank, db => put_claim(edit db, "ann", "held", verdict: verdict))
    == (rank != Role.student.rank())
  expect not is_allowed(other, rank, db => put_claim(edit db, "ann", "held", verdict: verdict))
  expect not is_allowed("ivo", rank, db => put_claim(edit db, "ivo", "held", verdict: verdict))
  expect not is_allowed("ivo", rank, db => put_claim(edit db, "ann", "held", 0, verdict))
}

test "a student can't change or withdraw an accepted claim" {
  expect not is_allowed("di", db => put_claim(edit db, "di", "held", missed: 0))
  expect not is_allowed("di", db => put_claim(edit db, "di", "held", 0, :accepted))
  expect not is_allowed("di", db => db.claims.remove(("di", "held")))
}

test "only a student says when they can come" {
  (user_id, rank) = (each("ann", "olga"), each(Role.all).rank())
  never_free = Private("ann", Availability { weekdays: [] })
  expect is_allowed(user_id, rank, db => db.availability.put("ann", never_free))
    == (user_id == "ann")
}

test "a start carries a student's skips over, and can't change what they say" {
  times = [span("2027-03-01"), span("2027-02-26"), span("2027-03-01", "09:00")]
  carried = Availability { weekdays: [1], skips: times }
  var started = sample_state()
  for _ in 0..2 {
    started.carry_over_skips()
    expect opened(started.availability.get("di")) == carried
  }

  expect is_allowed("", db => db.carry_over_skips())
  other = each(
    Availability { ..carried, weekdays: [2] },
    Availability { ..carried, skips: [] },
    Availability { ..carried, skips: times + [span("2027-03-02")] },
  )
  expect not is_allowed("", db => db.availability.put("di", Private("di", other)))
  expect not is_allowed("", db => db.availability.remove("di"))
}

test "a private row belongs to the student in its key" {
  owner = each("ann", "bo", "ivo")
  waiting = Attendance { missed: 5, note: "", handed_in: morning, verdict: :waiting }
  accepted = Attendance { ..waiting, verdict: :accepted }
  key: ClaimKey = ("ann", "held")
  for (user_id, attendance) in [("ann", copy waiting), ("bo", copy waiting), ("ivo", accepted)] {
    role = if user_id == "ivo" { Role.instructor } else { :student }
    expect is_allowed(user_id, role.rank(), db => db.claims.put(key, Private(owner, attendance)))
      == (owner == "ann")
  }

  expect is_allowed("ed", db => {
    withdraw_claim(edit db, "ed", "held")
    past = PastReturn { reason: "You weren't there" }
    db.past_returns.put(("ed", "held"), Private(if owner == "ann" { "ed" } else { owner }, past))
  }) == (owner == "ann")

  expect is_allowed("ann", db => db.availability.put("ann", Private(owner, Availability {})))
    == (owner == "ann")
  expect office_may(db => db.enrollments.put("ann", Private(owner, Enrollment { class_ids: [] })))
    == (owner == "ann")
}
