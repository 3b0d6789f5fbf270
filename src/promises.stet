// What a student's progress has to be, in terms of the saved rows. Nothing here is ever run. The
// claims in progress.stet and students.stet compare the code with it.
import server/private_rows
import ../share/timing { Span, WallTime }
import ./planner { Finish }
import ./records { Attendance, Availability, Verdict }
import ./state { State }

pub spec fn saved_claim(db: State, student_id: Str, session_id: Str) -> Attendance? {
  stored = try db.claims.row((student_id, session_id))
  stored.read(private_rows.read_as(student_id))
}

pub spec fn saved_availability(db: State, student_id: Str) -> Availability? {
  stored = db.availability.row(student_id) else return Availability {}
  stored.read(private_rows.read_as(student_id))
}

pub spec fn saved_classes(db: State, student_id: Str) -> List<Text>? {
  stored = db.enrollments.row(student_id) else return some([])
  stored.read(private_rows.read_as(student_id))?.class_ids
}

pub spec fn lacks_class(db: State, student_id: Str) -> Bool {
  (any id: Text { db.classes.row(id) is not none })
    and saved_classes(db, student_id) is some(own)
    and own.is_empty()
}

pub spec fn has_skip(db: State, student_id: Str, skip: Span) -> Bool {
  saved_availability(db, student_id) is some(availability) and availability.skips.has(skip)
}

// ## Topics

// The verdict on the student's claim for this session, if that's a long enough visit on the topic.
spec fn full_visit(db: State, student_id: Str, topic_id: Str, session_id: Str) -> Verdict? {
  session = try db.sessions.row(session_id)
  attendance = try saved_claim(db, student_id, session_id)
  is_full = attendance.missed + session.minimum <= session.span.length
  if session.topic_id == topic_id and is_full { attendance.verdict } else { none }
}

pub spec fn has_completed(db: State, student_id: Str, topic_id: Str) -> Bool {
  any id: Text { full_visit(db, student_id, topic_id, id) is some(:accepted) }
}

// The same, if every claim that's waiting were accepted.
pub spec fn would_complete(db: State, student_id: Str, topic_id: Str) -> Bool {
  any id: Text {
    full_visit(db, student_id, topic_id, id) is some(:accepted | :waiting)
  }
}

pub spec fn is_required(db: State, topic_id: Str) -> Bool {
  db.topics.row(topic_id) is some(topic) and topic.is_required
}

// Whether the topic is for everyone, or for one of these classes.
pub spec fn is_needed(db: State, class_ids: [Text], topic_id: Str) -> Bool {
  db.topics.row(topic_id) is some(topic)
    and topic.is_required
    and (topic.class_ids.is_empty() or any id in class_ids { topic.class_ids.has(id) })
}

pub spec fn is_missing(db: State, student_id: Str, class_ids: [Text], topic_id: Str) -> Bool {
  is_needed(db, class_ids, topic_id) and not has_completed(db, student_id, topic_id)
}

// ## Sessions and the finish

pub spec fn can_attend(db: State, student_id: Str, now: WallTime, session_id: Str) -> Bool {
  db.sessions.row(session_id) is some(session)
    and saved_availability(db, student_id) is some(availability)
    and not session.is_canceled
    and now.minute() < session.span.starts()
    and (any weekday in availability.weekdays { weekday == session.span.day.weekday() })
    and (every skip in availability.skips { not skip.overlaps(session.span) })
}

// Whether this is a session to come, not canceled, that one of the student's skips keeps out.
pub spec fn is_kept_out(db: State, student_id: Str, now: WallTime, session_id: Str) -> Bool {
  db.sessions.row(session_id) is some(session)
    and saved_availability(db, student_id) is some(availability)
    and not session.is_canceled
    and now.minute() < session.span.starts()
    and (any skip in availability.skips { skip.overlaps(session.span) })
}

pub spec fn can_learn(db: State, student_id: Str, now: WallTime, topic_id: Str) -> Bool {
  any id: Text {
    db.sessions.row(id) is some(session)
      and session.topic_id == topic_id
      and can_attend(db, student_id, now, id)
  }
}

pub spec fn can_learn_by(
  db: State,
  student_id: Str,
  now: WallTime,
  topic_id: Str,
  day_number: Int,
) -> Bool {
  any id: Text {
    db.sessions.row(id) is some(session)
      and session.topic_id == topic_id
      and can_attend(db, student_id, now, id)
      and session.span.day.day_number() <= day_number
  }
}

// Whether this is the first session on the topic that the student can attend.
pub spec fn is_next(
  db: State,
  student_id: Str,
  now: WallTime,
  topic_id: Str,
  session_id: Str,
) -> Bool {
  next = db.sessions.row(session_id) else return false
  is_first = every id: Text {
    if db.sessions.row(id) is some(other)
        and other.topic_id == topic_id
        and can_attend(db, student_id, now, id) {
      next.span.starts() <= other.span.starts()
    }
  }

  next.topic_id == topic_id and can_attend(db, student_id, now, session_id) and is_first
}

// Whether this is the student's finish for just the topics that these classes need.
pub spec fn is_earliest(
  db: State,
  student_id: Str,
  class_ids: [Text],
  now: WallTime,
  finish: Finish,
) -> Bool {
  match finish {
    :done | :awaits_class => (finish is :awaits_class) == lacks_class(db, student_id)
      and every id: Text { not is_missing(db, student_id, class_ids, id) }
    :unknown => any id: Text {
      is_missing(db, student_id, class_ids, id) and not can_learn(db, student_id, now, id)
    }
    :on(day) => {
      is_enough = every id: Text {
        if is_missing(db, student_id, class_ids, id) {
          can_learn_by(db, student_id, now, id, day.day_number())
        }
      }

      is_no_sooner = any id: Text {
        is_missing(db, student_id, class_ids, id)
          and not can_learn_by(db, student_id, now, id, day.day_number() - 1)
      }

      is_enough and is_no_sooner
    }
  }
}
