// A student says when they can come. Each call sends the new value, and not a toggle, so one from a
// screen that's out of date still does what the student meant.
import calls
import server/backend { Now, User }
import server/private_rows { Private }
import ../share/timing { Weekday }
import ./access
import ./sessions
import ./state { State }

export mutation set_weekday(user: User, edit db: State, weekday: Weekday, can_come: Bool) {
  var availability = access.own_file(user).availability(db)
  availability.weekdays.retain(other => other != weekday)
  if can_come { availability.weekdays.push(weekday) }
  availability.weekdays.sort()
  db.availability.put(user.id, Private(user.id, availability))
}

export mutation set_skipped(
  user: User,
  edit db: State,
  now: Now,
  session_id: Text,
  is_skipped: Bool,
) {
  wall_time = db.school.wall_time(now)
  if is_skipped and sessions.find(db, session_id).span.has_begun(wall_time) {
    fail calls.invalid("That session has already begun.")
  }

  // Skips of sessions that are over or gone are dropped here, so that the list doesn't grow.
  var availability = access.own_file(user).availability(db)
  availability.skipped.retain(id => {
    id != session_id
      and db.sessions.get(id) is some(session)
      and not session.span.has_begun(wall_time)
  })

  if is_skipped { availability.skipped.push(session_id) }
  db.availability.put(user.id, Private(user.id, availability))
}
