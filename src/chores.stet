// What the office has to see to, for every student to get a finish date and a decision.
import server/backend { Now, Staff }
import ./access
import ./account
import ./cycle
import ./people
import ./records { Session }
import ./roles
import ./sessions { ShownSession }
import ./state { database, State }
import ./topics { ListedTopic }

pub type Chore =
  | check_zone
  | add_topics
  | add_week
  // So many topics have under two sessions to come, and this is the cycle to fill.
  | fill_timetable(topic_count: Int, class_id: Text?)
  | set_classes(student_count: Int)                               // So many students have none.
  | replace_instructor(instructor_id: Text, first: ShownSession)  // They no longer teach here.
  | replace_times(Leaver)                                         // They have so many weekly times.
  | free_claims(Leaver)                                           // So many claims wait for them.

// An instructor who no longer teaches here, and how many of something they've left behind.
pub data Leaver { instructor: Text, email: Text, count: Int }

// The page shows them in this order.
export query list(staff: Staff, now: Now) -> List<Chore> {
  access.check_is_office(staff)
  db = database.state()
  (wall_time, required) = (db.school.wall_time(now), topics.required(db))
  to_come = db.sessions_from(wall_time.day)
    .filter(((_, it)) => not it.is_canceled and not it.span.has_begun(wall_time))

  first_steps(db, required, to_come)
    + short_timetable(db, required, to_come)
    + students_without_class(db, staff)
    + session_without_instructor(db, to_come)
    + times_without_instructor(db, staff)
    + claims_without_instructor(db, staff)
}

// ## Setting up

fn first_steps(db: State, required: [ListedTopic], to_come: [(Text, Session)]) -> List<Chore> {
  var chores = List<Chore>()
  if db.sessions.size() == 0 and db.school.zone == "UTC" { chores.push(:check_zone) }
  if required.is_empty() { chores.push(:add_topics) }
  if db.slots.size() == 0 and to_come.is_empty() { chores.push(:add_week) }
  chores
}

// A plan needs one session for each topic, and a second to say what skipping the first would cost.
fn short_timetable(db: State, required: [ListedTopic], to_come: [(Text, Session)]) -> List<Chore> {
  scarce =
    required.map(topic => topic.id).filter(id => to_come.count(((_, it)) => it.topic_id == id) < 2)
  if scarce.is_empty() { [] } else { [:fill_timetable(scarce.size, cycle.to_fill(db, scarce))] }
}

fn students_without_class(db: State, staff: Staff) -> List<Chore> {
  count = database.members()
    .list().items
    .count(it => roles.learns_here(it) and access.file_of(staff, it.id).lacks_class(db))
  if count == 0 { [] } else { [:set_classes(count)] }
}

// ## Instructors who have left

// This is for just the first such session, whoever else has left.
fn session_without_instructor(db: State, to_come: [(Text, Session)]) -> List<Chore> {
  (id, session) = to_come.first_where(((_, it)) => has_left(it.instructor_id)) else return []
  [:replace_instructor(session.instructor_id, sessions.shown(db, id, session))]
}

fn times_without_instructor(db: State, staff: Staff) -> List<Chore> {
  instructor_ids = db.slots.all().values().map(slot => slot.instructor_id)
  leavers_among(db, staff, instructor_ids).map(leaver => :replace_times(leaver))
}

fn claims_without_instructor(db: State, staff: Staff) -> List<Chore> {
  instructor_ids = db.claims.all_by(it => it.waiting).keys().map(((_, session_id)) => {
    db.sessions.get(session_id)?.instructor_id else panic("a session that has claims isn't removed")
  })

  leavers_among(db, staff, instructor_ids).map(leaver => :free_claims(leaver))
}

// Each is counted as often as their id is listed, and they're in the order of their first mention.
fn leavers_among(db: State, staff: Staff, instructor_ids: [Text]) -> List<Leaver> {
  var counts = Map<Text, Int>(), leavers = List<Leaver>()
  for id in instructor_ids { counts.get_or_insert(id, 0) += 1 }
  for id, count in counts {
    if not has_left(id) { continue }
    (instructor, email) = (account.name_of(db, id), people.email_of(staff, id))
    leavers.push(Leaver { instructor, email, count })
  }

  leavers
}

fn has_left(id: Str) -> Bool { not roles.teaches_here(database.members(), id) }
