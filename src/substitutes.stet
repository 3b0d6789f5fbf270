// The office gives an absent instructor's sessions to a substitute, for several days in one step.
import calls { CallError, Seen }
import time
import server/backend { Now, Staff, Tx }
import server/members { Members }
import ../share/timing { WallTime }
import ./access
import ./records { Session }
import ./roles
import ./sessions { Choice, ShownSession }
import ./state { database, State }

// Both days are included. With no last day, it runs to the timetable's end.
pub data Substitution {
  absent_id: Text,
  substitute_id: Text,
  first_day: time.Date,
  last_day: time.Date?,
}

// What the form offers. Someone who has left can still be the absent one, while they have sessions.
pub data Candidates { today: time.Date, absent: List<Choice>, substitutes: List<Choice> }

export query candidates(staff: Staff, now: Now) -> Candidates {
  access.check_is_office(staff)
  (db, everyone) = (database.state(), database.members().list().items)
  scheduled = Set.of(db.sessions.all().map(row => row.value().instructor_id))
  Candidates {
    today: db.school.wall_time(now).day,
    absent: sessions.as_choices(
      db,
      everyone.filter(it => roles.can_teach(it) or scheduled.has(it.id)),
    ),
    substitutes: sessions.as_choices(db, everyone.filter(roles.can_teach)),
  }
}

// The sessions that would change and those that stay because they have claims, each in the order
// that they start, or else why it can't be done.
pub type Preview = ready(changing: List<ShownSession>, claimed: List<ShownSession>) | refused(Text)

export query preview(staff: Staff, now: Now, substitution: Substitution) -> Preview {
  access.check_is_office(staff)
  db = database.state()
  changing = to_hand_over(
    db,
    database.members(),
    substitution,
    db.school.wall_time(now),
  ) catch CallError(refusal) {
    return :refused(refusal.message)
  }

  claimed = missed_by_absent(db, substitution).filter(((id, _)) => db.is_claimed(id))
  :ready(all_shown(db, changing), all_shown(db, claimed))
}

// Returns how many sessions changed.
export mutation hand_over(
  staff: Staff,
  edit db: State,
  edit tx: Tx,
  now: Now,
  substitution: Substitution,
  seen: Seen<List<ShownSession>>,
) -> Int {
  access.check_is_office(staff)
  changing = to_hand_over(db, tx.members, substitution, db.school.wall_time(now))
  seen.check_unchanged(all_shown(db, changing))
  for (id, session) in changing {
    db.sessions.put(id, Session { ..session, instructor_id: substitution.substitute_id })
  }

  changing.size
}

// A session that has claims keeps its instructor, who is the one to decide them.
fn to_hand_over(
  db: State,
  accounts: Members,
  substitution: Substitution,
  now: WallTime,
) -> List<(Text, Session)> {
  Substitution { absent_id, substitute_id, first_day, last_day } = substitution
  if substitute_id == absent_id { fail calls.invalid("Choose someone else as the substitute.") }
  sessions.check_can_teach(db, accounts, substitute_id)
  sessions.check_is_near(first_day, now)
  if last_day is some(last) {
    sessions.check_is_near(last, now)
    if last < first_day { fail calls.invalid("The last day is before the first.") }
  }

  missed = missed_by_absent(db, substitution)
  if missed.is_empty() {
    fail calls.invalid("That instructor has no session on those days.")
  }

  unclaimed = missed.filter(((id, _)) => not db.is_claimed(id))
  if unclaimed.is_empty() {
    fail calls.invalid("Students have claimed each of those sessions, so they can't be changed.")
  }

  unclaimed
}

fn missed_by_absent(db: State, substitution: Substitution) -> List<(Text, Session)> {
  Substitution { absent_id, first_day, last_day, .. } = substitution
  db.sessions_from(first_day).filter(
    ((_, it)) => it.instructor_id == absent_id and it.span.day <= (last_day else it.span.day)
  )
}

fn all_shown(db: State, rows: [(Text, Session)]) -> List<ShownSession> {
  rows.map(((id, session)) => sessions.shown(db, id, session))
}
