// A student says when they can come. Each call sends the new value, and not a toggle, so one from a
// screen that's out of date still does what the student meant.
import calls
import server/backend { Now, User }
import server/private_rows { Private }
import ../share/timing { Span, WallTime, Weekday }
import ./access
import ./promises { has_skip }
import ./sessions
import ./state { State }

export mutation set_weekday(user: User, edit db: State, weekday: Weekday, can_come: Bool) {
  claim every skip: Span {
    has_skip(db, user.id, skip) == has_skip(old db, user.id, skip)
  }

  var availability = access.own_file(user).availability(db)
  availability.weekdays.retain(other => other != weekday)
  if can_come { availability.weekdays.push(weekday) }
  availability.weekdays.sort()
  db.availability.put(user.id, Private(user.id, availability))
}

// A skip is for the time that the session has now. Putting one back drops every skip in its way.
export mutation set_skipped(
  user: User,
  edit db: State,
  now: Now,
  session_id: Text,
  is_skipped: Bool,
) {
  // Apart from those that are long past, no other skip comes or goes.
  claim if succeeds {
    every skip: Span {
      if db.sessions.row(session_id) is some(session)
          and not is_long_past(skip, db.school.wall_time(now)) {
        has_skip(db, user.id, skip)
          == if is_skipped {
            has_skip(old db, user.id, skip) or skip == session.span
          } else {
            has_skip(old db, user.id, skip) and not skip.overlaps(session.span)
          }
      }
    }
  }

  (span, wall_time) = (sessions.find(db, session_id).span, db.school.wall_time(now))
  if is_skipped and span.has_begun(wall_time) {
    fail calls.invalid("That session has already begun.")
  }

  var availability = access.own_file(user).availability(db)
  availability.skips = changed_skips(availability.skips, span, is_skipped, wall_time)
  db.availability.put(user.id, Private(user.id, availability))
}

fn changed_skips(skips: [Span], span: Span, is_skipped: Bool, now: WallTime) -> List<Span> {
  claim every skip: Span {
    if not is_long_past(skip, now) {
      result.has(skip)
        == if is_skipped {
          skips.has(skip) or skip == span
        } else {
          skips.has(skip) and not skip.overlaps(span)
        }
    }
  }

  var kept = skips.filter(skip => not is_long_past(skip, now))
  if not is_skipped { return kept.filter(skip => not skip.overlaps(span)) }
  if not kept.has(span) { kept.push(span) }
  kept
}

// Such a skip is dropped, so that the list doesn't grow. One that has only just ended may matter
// again, since a new time zone can put the school's clocks back by up to 26 hours.
fn is_long_past(skip: Span, now: WallTime) -> Bool {
  claim if result { skip.has_ended(now) }

  skip.ends() + 26 * 60 <= now.minute()
}
