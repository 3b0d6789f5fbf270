// A student's own claims, which they hand in, change and withdraw.
import calls { Edit, Seen }
import server/backend { Now, User }
import server/members { Members }
import server/private_rows { Private }
import ../share/timing { WallTime }
import ./access
import ./account
import ./records { Attendance, Missed, Note, PastReturn, Session, Verdict }
import ./roles
import ./sessions { ShownSession }
import ./state { database, State }
import ./topics

pub data ClaimDetails { missed: Missed, note: Note }

fn details_of(attendance: Attendance) -> ClaimDetails {
  ClaimDetails { missed: attendance.missed, note: attendance.note }
}

// The page passes this back when an instructor decides on it, so it has all that a decision rests
// on.
pub data ShownClaim {
  student_id: Text,
  student: Text,
  session: ShownSession,
  details: ClaimDetails,
  verdict: Verdict,
  handed_in: Moment,
  returned_before: Text?,  // It's waiting again, and this is why it was last returned.
  is_stuck: Bool,  // It's waiting for an instructor who is disabled or no longer on the staff.
}

pub fn shown(
  db: State,
  accounts: Members,
  file: access.StudentFile,
  session_id: Str,
  attendance: Attendance,
) -> ShownClaim {
  session = db.sessions.get(session_id) else panic("a session that has claims isn't removed")
  ShownClaim {
    student_id: file.student_id(),
    student: account.name_of(db, file.student_id()),
    session: sessions.shown(db, session_id, session),
    details: details_of(attendance),
    verdict: attendance.verdict,
    handed_in: attendance.handed_in,
    returned_before: file.past_return(db, session_id),
    is_stuck: attendance.verdict is :waiting
      and not roles.teaches_here(accounts, session.instructor_id),
  }
}

// The latest session comes first.
pub fn listed(db: State, accounts: Members, file: access.StudentFile) -> List<ShownClaim> {
  file.attendances(db)
    .map(((session_id, attendance)) => shown(db, accounts, file, session_id, attendance))
    .sorted_by(it => -it.session.span.starts())
}

export query mine(user: User) -> List<ShownClaim> {
  listed(database.state(), database.members(), access.own_file(user))
}

const recent_days = 14

// The sessions of the last two weeks that the user could claim and hasn't, latest first. One who
// has a class isn't asked about those that are only for others.
export query unclaimed(user: User, db: State, now: Now) -> List<ShownSession> {
  (wall_time, own) = (db.school.wall_time(now), access.own_file(user).class_ids(db))
  sessions.lately_held(db, wall_time, recent_days)
    .filter(((id, it)) => refusal(user, it, wall_time) is none and not db.claims.has((user.id, id)))
    .filter(((_, it)) => own.is_empty() or not topics.find(db, it.topic_id).is_only_for_others(own))
    .map(((id, session)) => sessions.shown(db, id, session))
}

pub type OwnStatus = claimed(ShownClaim) | open | closed(Text)

// The user's claim for one session, or else whether they could hand one in.
export query status(user: User, now: Now, session_id: Text) -> OwnStatus {
  (db, file) = (database.state(), access.own_file(user))
  if file.attendance(db, session_id) is some(attendance) {
    return :claimed(shown(db, database.members(), file, session_id, attendance))
  }

  session = sessions.find(db, session_id)
  if refusal(user, session, db.school.wall_time(now)) is some(why) { :closed(why) } else { :open }
}

// Returns why this user can't claim the session, or none if they can.
fn refusal(user: User, session: Session, now: WallTime) -> Str? {
  if access.claim_refusal(user, session) is some(why) { return why }
  if session.is_canceled { return "That session was canceled." }
  if not session.span.has_ended(now) { return "You can claim a session once it has ended." }
  none
}

// If the office has changed the session since the student saw it, this is refused.
export mutation hand_in(
  user: User,
  edit db: State,
  now: Now,
  seen: Seen<ShownSession>,
  details: ClaimDetails,
) {
  session_id = seen.value.id
  session = sessions.find(db, session_id)
  if refusal(user, session, db.school.wall_time(now)) is some(why) { fail calls.forbidden(why) }
  if db.claims.has((user.id, session_id)) {
    fail calls.invalid("You've already claimed that session.")
  }

  seen.check_unchanged(sessions.shown(db, session_id, session))
  db.claims.put((user.id, session_id), Private(user.id, waiting(session, details, now)))
}

// A claim that was returned goes back to its instructor, even if nothing in it has changed. That
// takes the reason off the student's screens, so it's refused unless they've seen it.
export mutation change(
  user: User,
  edit db: State,
  now: Now,
  session_id: Text,
  verdict: Seen<Verdict>,
  edited: Edit<ClaimDetails>,
) -> ClaimDetails {
  (saved, session) = (open_claim(db, user, session_id), sessions.find(db, session_id))
  sessions.check_was_held(session)
  verdict.check_unchanged(saved.verdict)
  details = edited.over(details_of(saved))
  attendance = waiting(session, details, now)
  remember_return(edit db, user, session_id, saved)
  db.claims.put((user.id, session_id), Private(user.id, attendance))
  details
}

export mutation withdraw(user: User, edit db: State, session_id: Text, seen: Seen<ClaimDetails>) {
  saved = open_claim(db, user, session_id)
  seen.check_unchanged(details_of(saved))
  remember_return(edit db, user, session_id, saved)
  db.claims.remove((user.id, session_id))
}

// For a claim that's about to lose its verdict.
fn remember_return(edit db: State, user: User, session_id: Str, saved: Attendance) {
  if saved.verdict is :returned(reason) {
    db.past_returns.put((user.id, session_id), Private(user.id, PastReturn { reason }))
  }
}

fn waiting(session: Session, details: ClaimDetails, now: Moment) -> Attendance {
  length = session.span.length
  if details.missed >= length {
    fail calls.invalid("The whole session lasted {length} minutes.", field: "missed")
  }

  Attendance { missed: details.missed, note: details.note, handed_in: now, verdict: :waiting }
}

// Returns the user's own claim, if they may still change it.
fn open_claim(db: State, user: User, session_id: Str) -> Attendance {
  saved = access.own_file(user).attendance(db, session_id)
    else fail calls.not_found("You have no claim for that session.")
  if saved.verdict is :accepted {
    fail calls.forbidden(
      "That claim has been accepted. To change it, ask your instructor to return it."
    )
  }

  saved
}
