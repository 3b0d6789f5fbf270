// What the office has to see to, for every student to get a finish date.
import server/backend { Now, Staff }
import ./access
import ./roles
import ./sessions { ShownSession }
import ./state { database }
import ./topics

pub type Chore =
  | check_zone
  | add_topics
  | add_week
  | fill_timetable(topic_count: Int)         // So many topics have under two sessions to come.
  | replace_instructor(first: ShownSession)  // Its instructor no longer teaches here.

export query list(staff: Staff, now: Now) -> List<Chore> {
  access.check_is_office(staff)
  db = database.state()
  (wall_time, required) = (db.school.wall_time(now), topics.required(db))
  to_come = db.sessions_from(wall_time.day)
    .filter(((_, it)) => not it.is_canceled and not it.span.has_begun(wall_time))

  // A plan needs one session for each topic, and a second to say what skipping the first would
  // cost.
  scarce = required.count(topic => to_come.count(((_, it)) => it.topic_id == topic.id) < 2)

  var chores = List<Chore>()
  if db.sessions.size() == 0 and db.school.zone == "UTC" { chores.push(:check_zone) }
  if required.is_empty() { chores.push(:add_topics) }
  if db.slots.size() == 0 and to_come.is_empty() { chores.push(:add_week) }
  if scarce > 0 { chores.push(:fill_timetable(scarce)) }
  if to_come.first_where(((_, it)) => not teaches_here(it.instructor_id)) is some((id, session)) {
    chores.push(:replace_instructor(sessions.shown(db, id, session)))
  }

  chores
}

fn teaches_here(id: Str) -> Bool {
  database.members().get(id) is some(member) and roles.can_teach(member)
}
