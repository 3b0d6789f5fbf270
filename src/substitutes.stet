// The office gives an absent instructor's sessions to a substitute, for several days in one step.
import calls { CallError, Seen }
import time
import server/backend { Now, Staff, Tx }
import server/members { Members }
import ../share/affected { Affected }
import ../share/timing { WallTime }
import ./access
import ./planner { Finish }
import ./promises
import ./records { Session }
import ./roles
import ./sessions { Choice, ShownSession }
import ./state { database, State }

// Both days are included. With no last day, it runs to the timetable's end.
pub data Substitution {
  absent_id: Text,
  substitute_id: Text,
  first_day: time.Date,
  last_day: time.Date?,
}

// What the form offers. Someone who has left can still be the absent one, while they have sessions.
pub data Candidates { today: time.Date, absent: List<Choice>, substitutes: List<Choice> }

export query candidates(staff: Staff, now: Now) -> Candidates {
  access.check_is_office(staff)
  (db, everyone) = (database.state(), database.members().list().items)
  scheduled = Set.of(db.sessions.all().map(row => row.value().instructor_id))
  Candidates {
    today: db.school.wall_time(now).day,
    absent: sessions.as_choices(
      db,
      everyone.filter(it => roles.can_teach(it) or scheduled.has(it.id)),
    ),
    substitutes: sessions.as_choices(db, everyone.filter(roles.can_teach)),
  }
}

pub type Preview = ready(Affected<ShownSession>) | refused(Text)

export query preview(staff: Staff, now: Now, substitution: Substitution) -> Preview {
  access.check_is_office(staff)
  (db, accounts) = (database.state(), database.members())
  wall_time = db.school.wall_time(now)
  affected = sort_out(db, accounts, substitution, wall_time) catch CallError(refusal) {
    return :refused(refusal.message)
  }

  :ready(Affected {
    to_come: all_shown(db, affected.to_come),
    begun: all_shown(db, affected.begun),
    claimed: all_shown(db, affected.claimed),
  })
}

// Whether this is one of the absent instructor's sessions on those days, and has no claim.
spec fn is_due(db: State, substitution: Substitution, id: Str) -> Bool {
  session = db.sessions.row(id) else return false
  day = session.span.day.day_number()
  session.instructor_id == substitution.absent_id
    and substitution.first_day.day_number() <= day
    and (if substitution.last_day is some(last) { day <= last.day_number() })
    and not db.is_claimed(id)
}

spec fn has_begun(db: State, id: Str, now: Moment) -> Bool {
  db.sessions.row(id) is some(session) and session.span.has_begun(db.school.wall_time(now))
}

// Returns how many sessions changed. With `has_taught`, the office says that the substitute taught
// those that have begun.
export mutation hand_over(
  staff: Staff,
  edit db: State,
  edit tx: Tx,
  now: Now,
  substitution: Substitution,
  seen: Seen<List<ShownSession>>,
  has_taught: Bool = false,
) -> Int {
  claim if succeeds {
    staff.role >= roles.Role.office.rank() and result == seen.value.size
  }

  claim if succeeds {
    every id: Text {
      (is_due(old db, substitution, id) and (has_taught or not has_begun(old db, id, now)))
        == any shown in seen.value { shown.id == id }
    }
  }

  // Each session that was shown gets the substitute, and no other changes.
  claim if succeeds {
    every id: Text {
      if any shown in seen.value { shown.id == id } {
        db.sessions.row(id)?.instructor_id == substitution.substitute_id
      } else {
        db.sessions.row(id) == (old db).sessions.row(id)
      }
    }
  }

  claim only_instructors_differ(old db, db)

  // Nobody is put down for a session that someone else taught.
  claim every id: Text {
    if has_begun(old db, id, now) and not has_taught {
      db.sessions.row(id) == (old db).sessions.row(id)
    }
  }

  access.check_is_office(staff)
  wall_time = db.school.wall_time(now)
  changing = sort_out(db, tx.members, substitution, wall_time).changing(has_taught)
  seen.check_unchanged(all_shown(db, changing))
  if changing.is_empty() { fail calls.invalid("Each of those sessions has begun.") }
  for done, (id, session) in changing {
    invariant only_instructors_differ(old db, db)
    invariant every i in 0..done {
      db.sessions.row(changing[i].0)?.instructor_id == substitution.substitute_id
    }

    invariant every other: Text {
      (any row in changing { row.0 == other })
        or identical(db.sessions.row(other), (old db).sessions.row(other))
    }

    db.sessions.put(id, Session { ..session, instructor_id: substitution.substitute_id })
  }

  changing.size
}

// The refusals that don't depend on the tick all belong here, so that the preview gives them too.
fn sort_out(
  db: State,
  accounts: Members,
  substitution: Substitution,
  now: WallTime,
) -> Affected<(Text, Session)> {
  claim if succeeds {
    every (id, session) in result.to_come {
      db.sessions.row(id) == session
        and is_due(db, substitution, id)
        and not session.span.has_begun(now)
    }
  }

  claim if succeeds {
    every (id, session) in result.begun {
      db.sessions.row(id) == session
        and is_due(db, substitution, id)
        and session.span.has_begun(now)
    }
  }

  claim if succeeds {
    every id: Text {
      if is_due(db, substitution, id) and db.sessions.row(id) is some(session) {
        result.to_come.has((id, session)) or result.begun.has((id, session))
      }
    }
  }

  check_choices(db, accounts, substitution, now)
  missed = missed_by_absent(db, substitution)
  if missed.is_empty() {
    fail calls.invalid("That instructor has no session on those days.")
  }

  var affected = Affected<(Text, Session)> {}
  for done, (id, session) in missed {
    invariant every row in missed[..done] {
      db.is_claimed(row.0) or affected.to_come.has(row) or affected.begun.has(row)
    }

    if db.is_claimed(id) {
      affected.claimed.push((id, session))
    } else if session.span.has_begun(now) {
      affected.begun.push((id, session))
    } else {
      affected.to_come.push((id, session))
    }
  }

  if affected.to_come.is_empty() and affected.begun.is_empty() {
    fail calls.invalid("Students have claimed each of those sessions, so they can't be changed.")
  }

  affected
}

fn check_choices(db: State, accounts: Members, substitution: Substitution, now: WallTime) {
  Substitution { absent_id, substitute_id, first_day, last_day } = substitution
  if substitute_id == absent_id { fail calls.invalid("Choose someone else as the substitute.") }
  sessions.check_can_teach(db, accounts, substitute_id)
  sessions.check_is_near(first_day, now)
  if last_day is some(last) {
    sessions.check_is_near(last, now)
    if last < first_day { fail calls.invalid("The last day is before the first.") }
  }
}

fn missed_by_absent(db: State, substitution: Substitution) -> List<(Text, Session)> {
  Substitution { absent_id, first_day, last_day, .. } = substitution
  db.sessions_from(first_day).filter(
    ((_, it)) => it.instructor_id == absent_id and it.span.day <= (last_day else it.span.day)
  )
}

fn all_shown(db: State, rows: [(Text, Session)]) -> List<ShownSession> {
  rows.map(((id, session)) => sessions.shown(db, id, session))
}

// ## What it means for a student

spec fn only_instructors_differ(before: State, after: State) -> Bool {
  identical(after, State { ..before, sessions: after.sessions }) and every id: Text {
    match (before.sessions.row(id), after.sessions.row(id)) {
      (some(was), some(session)) => session
        == Session { ..was, instructor_id: session.instructor_id }
      (none, none) => true
      else => false
    }
  }
}

// These are the promises that a student's progress is proved to keep, so what they're sent stays.
pub proof fn plans_stay(before: State, after: State, student_id: Str, now: WallTime) {
  require only_instructors_differ(before, after)
  claim every topic_id: Text {
    promises.has_completed(after, student_id, topic_id)
      == promises.has_completed(before, student_id, topic_id)
  }

  claim every id: Text {
    promises.is_kept_out(after, student_id, now, id)
      == promises.is_kept_out(before, student_id, now, id)
  }

  claim every topic_id: Text, id: Text {
    promises.is_next(after, student_id, now, topic_id, id)
      == promises.is_next(before, student_id, now, topic_id, id)
  }

  claim every class_ids: List<Text>, finish: Finish {
    promises.is_earliest(after, student_id, class_ids, now, finish)
      == promises.is_earliest(before, student_id, class_ids, now, finish)
  }
}
