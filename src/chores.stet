// What the office has to see to, for every student to get a finish date and a decision.
import server/backend { Now, Staff }
import ./access
import ./account
import ./cycle
import ./people
import ./roles
import ./sessions { ShownSession }
import ./state { database, State }
import ./topics

pub type Chore =
  | check_zone
  | add_topics
  | add_week
  // So many topics have under two sessions to come, and this is the cycle to fill.
  | fill_timetable(topic_count: Int, class_id: Text?)
  | set_classes(student_count: Int)                               // So many students have none.
  | replace_instructor(instructor_id: Text, first: ShownSession)  // They no longer teach here.
  | replace_times(Vacant)
  | free_claims(Stuck)

// An instructor who no longer teaches here has so many times in the usual week.
pub data Vacant { instructor: Text, email: Text, times: Int }

// So many claims are waiting for an instructor who no longer teaches here.
pub data Stuck { instructor: Text, email: Text, waiting: Int }

export query list(staff: Staff, now: Now) -> List<Chore> {
  access.check_is_office(staff)
  db = database.state()
  (wall_time, required) = (db.school.wall_time(now), topics.required(db))
  to_come = db.sessions_from(wall_time.day)
    .filter(((_, it)) => not it.is_canceled and not it.span.has_begun(wall_time))

  // A plan needs one session for each topic, and a second to say what skipping the first would
  // cost.
  scarce =
    required.map(topic => topic.id).filter(id => to_come.count(((_, it)) => it.topic_id == id) < 2)

  classless = database.members()
    .list().items
    .count(it => roles.learns_here(it) and access.file_of(staff, it.id).lacks_class(db))

  var chores = List<Chore>()
  if db.sessions.size() == 0 and db.school.zone == "UTC" { chores.push(:check_zone) }
  if required.is_empty() { chores.push(:add_topics) }
  if db.slots.size() == 0 and to_come.is_empty() { chores.push(:add_week) }
  if not scarce.is_empty() {
    chores.push(:fill_timetable(scarce.size, cycle.to_fill(db, scarce)))
  }

  if classless > 0 { chores.push(:set_classes(classless)) }
  if to_come.first_where(((_, it)) => not teaches_here(it.instructor_id)) is some((id, session)) {
    chores.push(:replace_instructor(session.instructor_id, sessions.shown(db, id, session)))
  }

  slots = db.slots.all().values()
  for id in Set.of(slots.map(slot => slot.instructor_id)) {
    if teaches_here(id) { continue }
    vacant = Vacant {
      instructor: account.name_of(db, id),
      email: people.email_of(staff, id),
      times: slots.count(slot => slot.instructor_id == id),
    }

    chores.push(:replace_times(vacant))
  }

  for id, waiting in waiting_by_instructor(db) {
    if teaches_here(id) { continue }
    stuck = Stuck {
      instructor: account.name_of(db, id),
      email: people.email_of(staff, id),
      waiting,
    }

    chores.push(:free_claims(stuck))
  }

  chores
}

fn waiting_by_instructor(db: State) -> Map<Text, Int> {
  var counts = Map<Text, Int>()
  for (_, session_id) in db.claims.all_by(it => it.waiting).keys() {
    session = db.sessions.get(session_id) else panic("a session that has claims isn't removed")
    counts.get_or_insert(session.instructor_id, 0) += 1
  }

  counts
}

fn teaches_here(id: Str) -> Bool { roles.teaches_here(database.members(), id) }
