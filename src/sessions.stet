// Single sessions. Everyone may see them, and only the office schedules them.
import calls { Edit, Seen }
import time
import zone
import server/backend { Now, Staff, Tx }
import server/members { Member, Members }
import ../share/timing { Minutes, Span, WallTime }
import ./access
import ./account
import ./classes
import ./records { Session }
import ./roles
import ./state { database, State }
import ./topics

// A session as it's shown. It has nothing about who attended.
pub data ShownSession {
  key id: Text,
  topic_number: Int?,
  title: Text,
  class_names: List<Text>,  // Those of its topic.
  instructor: Text,
  span: Span,
  minimum: Int,
  is_canceled: Bool,
}

pub fn shown(db: State, id: Str, session: Session) -> ShownSession {
  topic = db.topics.get(session.topic_id) else panic("a topic that has sessions isn't removed")
  ShownSession {
    id,
    topic_number: topics.number_of(db, topic),
    title: topic.title,
    class_names: classes.names_of(db, topic.class_ids),
    instructor: account.name_of(db, session.instructor_id),
    span: session.span,
    minimum: session.minimum,
    is_canceled: session.is_canceled,
  }
}

pub fn find(db: State, id: Str) -> Session {
  db.sessions.get(id) else fail calls.not_found("That session is no longer in the timetable.")
}

// For a claim that's about to be handed in again or accepted.
pub fn check_was_held(session: Session) {
  if session.is_canceled { fail calls.forbidden("That session was canceled.") }
}

// The sessions that were held in the last so many days and have ended, latest first.
pub fn lately_held(db: State, now: WallTime, days: Int) -> List<(Text, Session)> {
  found = db.sessions_between(now.day.plus_days(-days) else now.day, now.day)
  found.filter(((_, it)) => not it.is_canceled and it.span.has_ended(now)).reversed()
}

// ## Scheduling

const claimed = "Students have claimed that session, so it can't be changed."

pub data SessionDetails { topic_id: Text, instructor_id: Text, span: Span }

pub fn details_of(session: Session) -> SessionDetails {
  SessionDetails {
    topic_id: session.topic_id,
    instructor_id: session.instructor_id,
    span: session.span,
  }
}

pub data Choice { key id: Text, name: Text }
pub data Choices { topics: List<Choice>, instructors: List<Choice> }

// What a form for a session offers. A session may keep an instructor who no longer teaches here, so
// the form that edits one passes them as `current`.
export query choices(staff: Staff, current: Text?) -> Choices {
  access.check_is_office(staff)
  db = database.state()
  teaching = database.members().list().items.filter(it => roles.can_teach(it) or it.id == current)
  Choices {
    topics: topics.in_order(db).map(topic => Choice { id: topic.id, name: topic.details.title }),
    instructors: as_choices(db, teaching),
  }
}

// These have email addresses, so they're only for the staff.
pub fn as_choices(db: State, people: [Member]) -> List<Choice> {
  people
    .map(member => Choice {
      id: member.id,
      name: "{account.name_of(db, member.id)} ({member.name})",
    })
    .sorted_by(choice => choice.name[..])
}

// The date may have passed, so that a school can enter what it taught before it used the app.
export mutation add(
  staff: Staff,
  edit db: State,
  edit tx: Tx,
  now: Now,
  details: SessionDetails,
) -> Text {
  access.check_is_office(staff)
  SessionDetails { topic_id, instructor_id, span } = details
  check_can_teach(db, tx.members, instructor_id)
  wall_time = db.school.wall_time(now)
  check_is_near(span.day, wall_time)
  minimum = topics.find(db, topic_id).minimum
  check_is_long_enough(span, minimum)
  id = tx.new_id()
  check_is_free(db, id, span, wall_time)
  db.sessions.insert(id, Session { topic_id, instructor_id, span, minimum })
  id
}

export mutation update(
  staff: Staff,
  edit db: State,
  edit tx: Tx,
  now: Now,
  id: Text,
  change: Edit<SessionDetails>,
) -> SessionDetails {
  access.check_is_office(staff)
  if db.is_claimed(id) { fail calls.invalid(claimed) }
  (saved, wall_time) = (find(db, id), db.school.wall_time(now))
  details = change.over(details_of(saved))
  SessionDetails { topic_id, instructor_id, span } = details
  if instructor_id != saved.instructor_id { check_can_teach(db, tx.members, instructor_id) }
  if span.day != saved.span.day { check_is_near(span.day, wall_time) }
  minimum = minimum_for(db, id, saved, details, wall_time)
  check_is_long_enough(span, minimum)
  check_is_free(db, id, span, wall_time)
  db.sessions.put(id, Session { ..saved, topic_id, instructor_id, span, minimum })
  details
}

// A canceled session stays in the timetable, so that students can see what became of it. Claims
// that were returned stay with it.
export mutation set_canceled(
  staff: Staff,
  edit db: State,
  now: Now,
  seen: Seen<ShownSession>,
  is_canceled: Bool,
) {
  access.check_is_office(staff)
  id = seen.value.id
  if db.has_standing_claim(id) { fail calls.invalid(claimed) }
  saved = find(db, id)
  seen.check_unchanged(shown(db, id, saved))
  if is_canceled {
    db.sessions.put(id, Session { ..saved, is_canceled })
    return
  }

  // One that an earlier release canceled may have missed a new minimum.
  wall_time = db.school.wall_time(now)
  minimum = minimum_for(db, id, saved, details_of(saved), wall_time)
  check_is_long_enough(saved.span, minimum)
  check_is_free(db, id, saved.span, wall_time)
  db.sessions.put(id, Session { ..saved, is_canceled, minimum })
}

// ## Minimums

// A session follows its topic's minimum until it has begun or been claimed, and then keeps the one
// that it has. One that's to come has claims only if the school's clocks have gone back.
fn keeps_minimum(db: State, id: Str, span: Span, now: WallTime) -> Bool {
  span.has_begun(now) or db.is_claimed(id)
}

// The minimum that a saved session has once it's given these details. That goes by its new time,
// and one that's put on another topic always takes that topic's.
fn minimum_for(
  db: State,
  id: Str,
  saved: Session,
  details: SessionDetails,
  now: WallTime,
) -> Minutes {
  is_kept = details.topic_id == saved.topic_id and keeps_minimum(db, id, details.span, now)
  if is_kept { saved.minimum } else { topics.find(db, details.topic_id).minimum }
}

// Gives a topic's new minimum to its sessions that are still to come. A canceled one takes it even
// if it's too short, and then can't be restored.
pub fn set_minimum(edit db: State, topic_id: Str, minimum: Minutes, now: WallTime) {
  ids = db.sessions.all_with_key(it => it.topic, topic_id).keys()
  for done, id in ids {
    invariant if (old db).has_no_overlap() { db.has_no_overlap() }

    // Only this topic's sessions change, and none of those that are done is left behind.
    invariant every other: Text {
      db.sessions.row(other)?.topic_id == (old db).sessions.row(other)?.topic_id
        and (ids.has(other) or identical(db.sessions.row(other), (old db).sessions.row(other)))
    }

    invariant every i in 0..done {
      if db.sessions.row(ids[i]) is some(it) {
        it.minimum == minimum or it.span.has_begun(now) or db.is_claimed(ids[i])
      }
    }

    session = db.sessions.get(id) else continue
    if keeps_minimum(db, id, session.span, now) { continue }
    if session.span.length < minimum and not session.is_canceled {
      message = "The session on {when(session.span, now)} lasts only {session.span.length} minutes."
      fail calls.invalid(message, field: "minimum")
    }

    db.sessions.put(id, Session { ..session, minimum })
  }
}

// ## Refusals

pub fn check_can_teach(db: State, accounts: Members, id: Str) {
  member = accounts.get(id) else fail calls.invalid("Choose one of the instructors.")
  if not roles.can_teach(member) {
    fail calls.invalid("{account.name_of(db, id)} isn't one of the school's instructors.")
  }
}

// A date that's further off is probably a slip in typing the year.
pub fn check_is_near(day: time.Date, now: WallTime) {
  if not (-366 <= time.days_between(now.day, day) <= 731) {
    fail calls.invalid("Choose a date in the past year or the next two.")
  }
}

fn check_is_long_enough(span: Span, minimum: Int) {
  if span.length < minimum {
    fail calls.invalid("That topic counts from {minimum} minutes, so the session is too short.")
  }
}

fn check_is_free(db: State, id: Str, span: Span, now: WallTime) {
  if db.clash(id, span) is some(other) {
    fail calls.invalid("That overlaps the session on {when(other.span, now)}.")
  }
}

// Names a session's time in a refusal.
pub fn when(span: Span, now: WallTime) -> Text {
  start = span.day.at(span.start)
  if span.day.year == now.day.year { return zone.format("%b %-d at %H:%M", start) }
  zone.format("%b %-d, %Y at %H:%M", start)
}
