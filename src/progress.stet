// Puts a student's records and the timetable through credit.stet and planner.stet, and words the
// answer for the page.
import time
import server/backend { Now, User }
import server/members { Members }
import server/saved_state
import ../share/timing { every_weekday, Span, WallTime, Weekday }
import ./access { StudentFile }
import ./claims
import ./classes
import ./credit { Visit }
import ./planner { Finish, Offer, Prospects }
import ./promises
import ./roles
import ./sessions { ShownSession }
import ./state { database, State }
import ./topics { ListedTopic }

part progress/specs

// A missing topic is `waiting` if a claim that's waiting would complete it.
pub type Standing = completed | waiting | missing

// `instead` is the session after it, and `delay` is the days by which skipping it moves the finish.
pub data Pick { session: ShownSession, instead: Span?, delay: Int? }

pub data TopicProgress {
  key id: Text,
  number: Int?,
  title: Text,
  standing: Standing,
  is_stuck: Bool,                 // It's waiting, but only on claims that nobody can decide.
  pick: Pick?,                    // None for a completed topic, and for one that no session suits.
  other_weekdays: List<Weekday>,  // If none suits, the weekdays that would give it one.
}

// What the finish would be if the student could come on one more weekday.
pub data Shortcut { weekday: Weekday, finish: Finish }

// The finish for the topics for everyone and those of one class, which are `topic_count` in all.
pub data ClassProgress { key id: Text, name: Text, topic_count: Int, finish: Finish }

pub data Progress {
  today: time.Date,
  classes: List<ClassProgress>,
  // The school has classes and the student has none, so this isn't the whole plan.
  lacks_class: Bool,
  topics: List<TopicProgress>,  // Those that the student needs, in the list's order.
  finish: Finish,
  finish_if_accepted: Finish,
  weekdays: List<Weekday>,
  shortcuts: List<Shortcut>,
  skipped: List<ShownSession>,  // The sessions to come that a skip keeps out.
  returned: Int,  // The returned claims that can be corrected, for topics that still need one.
  stuck: List<ShownSession>,  // The session of each waiting claim that nobody can decide.
}

export query mine(user: User, now: Now) -> Progress {
  claim succeeds and any saved_state.Database<State>.state(_) returned db {
    is_right(db, user.id, db.school.wall_time(now), result)
  }

  db = database.state()
  of(db, database.members(), access.own_file(user), db.school.wall_time(now))
}

pub fn of(db: State, accounts: Members, file: StudentFile, now: WallTime) -> Progress {
  claim is_right(db, file.student_id(), now, result)

  (student_id, class_ids) = (file.student_id(), file.class_ids(db))
  (visits, timetable) = (visits_in(db, file), offers(db, now))
  prospects = prospects_of(db, file, timetable, now)
  course = course_for(db, student_id, visits, prospects, class_ids)
  missing = missing_from(course, visits, accounts)
  Progress {
    today: now.day,
    classes: class_ids.map(id => {
      own = course_for(db, student_id, visits, prospects, [id])
      ClassProgress {
        id,
        name: classes.name_of(db, id),
        topic_count: own.needed.size,
        finish: own.finish,
      }
    }),
    lacks_class: prospects.lacks_class,
    topics: topics.required_among(db, course.needed)
      .map(topic => topic_progress(db, prospects, topic, missing)),
    finish: course.finish,
    finish_if_accepted: prospects.finish(missing.if_accepted),
    weekdays: prospects.availability.weekdays,
    shortcuts: shortcuts(prospects, missing.today),
    skipped: skipped_sessions(db, prospects),
    returned: visits.count(
      it => it.verdict is :returned(_)
        and not it.is_canceled
        and missing.if_accepted.has(it.topic_id)
    ),
    stuck: claims.listed(db, accounts, file).filter(it => it.is_stuck).map(it => it.session),
  }
}

// ## From the needed topics to a finish

// The ids of the topics that some classes need and of those that a student is missing, and when
// they could have them all.
pub data Course { needed: List<Text>, missing: List<Text>, finish: Finish }

// A student's own finish comes from here, and so do each class's and those in the staff's list.
pub fn course_for(
  db: State,
  student_id: Str,
  visits: [Visit],
  prospects: Prospects,
  class_ids: [Text],
) -> Course {
  proved require are_prospects(db, student_id, prospects)
  proved require every topic_id: Text {
    credit.has_credit(topic_id, visits) == promises.has_completed(db, student_id, topic_id)
  }

  claim every id: Text {
    result.needed.has(id) == promises.is_needed(db, class_ids, id)
  }

  claim every id: Text {
    result.missing.has(id) == promises.is_missing(db, student_id, class_ids, id)
  }

  claim promises.is_earliest(db, student_id, class_ids, prospects.now, result.finish)

  needed = topics.needed_by(db, class_ids)
  missing = credit.missing(needed, visits)
  finish = prospects.finish(missing)
  proof finish_is_earliest(db, student_id, class_ids, prospects, missing, finish)
  Course { needed, missing, finish }
}

pub fn visits_in(db: State, file: StudentFile) -> List<Visit> {
  claim every id: Text {
    credit.would_have_credit(id, result) == promises.would_complete(db, file.student_id(), id)
  }

  claim every topic_id: Text {
    credit.has_credit(topic_id, result) == promises.has_completed(db, file.student_id(), topic_id)
  }

  file.attendances(db).map(((session_id, attendance)) => {
    session = db.sessions.get(session_id) else panic("a session that has claims isn't removed")
    Visit {
      topic_id: session.topic_id,
      length: session.span.length,
      minimum: session.minimum,
      missed: attendance.missed,
      verdict: attendance.verdict,
      is_canceled: session.is_canceled,
      instructor_id: session.instructor_id,
    }
  })
}

pub fn offers(db: State, now: WallTime) -> List<Offer> {
  claim are_offers(db, now, result)

  db.sessions_from(now.day).map(((id, session)) => {
    Offer { id, topic_id: session.topic_id, span: session.span, is_canceled: session.is_canceled }
  })
}

pub fn prospects_of(db: State, file: StudentFile, timetable: [Offer], now: WallTime) -> Prospects {
  from timetable

  proved require are_offers(db, now, timetable)
  claim result.now == now and are_prospects(db, file.student_id(), result)

  Prospects {
    offers: timetable,
    availability: file.availability(db),
    now,
    lacks_class: file.lacks_class(db),
  }
}

// ## The rest of a plan

// The ids of the topics that a student is missing, and of those that they still would be.
data Missing {
  today: List<Text>,
  if_accepted: List<Text>,  // If every waiting claim were accepted.
  if_decided: List<Text>,   // If just those that someone can decide were.
}

fn missing_from(course: Course, visits: [Visit], accounts: Members) -> Missing {
  decidable = visits.filter(visit => roles.teaches_here(accounts, visit.instructor_id))
  Missing {
    today: course.missing,
    if_accepted: credit.missing(course.needed, credit.if_accepted(visits)),
    if_decided: credit.missing(course.missing, credit.if_accepted(decidable)),
  }
}

fn topic_progress(
  db: State,
  prospects: Prospects,
  topic: ListedTopic,
  missing: Missing,
) -> TopicProgress {
  claim result.id == topic.id and (result.standing is :completed) != missing.today.has(topic.id)
  claim (result.standing is :missing)
    == (missing.today.has(topic.id) and missing.if_accepted.has(topic.id))
  claim every student_id: Text {
    if missing.today.has(topic.id) and are_prospects(db, student_id, prospects) {
      is_right_pick(db, student_id, prospects.now, topic.id, result.pick)
    }
  }

  var progress = TopicProgress {
    id: topic.id,
    number: topic.number,
    title: topic.details.title,
    standing: :completed,
    is_stuck: false,
    pick: none,
    other_weekdays: [],
  }

  if not missing.today.has(topic.id) { return progress }
  progress.standing = if missing.if_accepted.has(topic.id) { :missing } else { :waiting }
  progress.is_stuck = progress.standing is :waiting and missing.if_decided.has(topic.id)
  progress.pick = pick(db, prospects, topic.id, missing.today)
  if progress.pick is none {
    progress.other_weekdays =
      every_weekday.filter(it => prospects.also_on(it).next_session(topic.id) is not none)
  }

  progress
}

fn pick(db: State, prospects: Prospects, topic_id: Str, missing: [Text]) -> Pick? {
  claim every student_id: Text {
    if are_prospects(db, student_id, prospects) {
      is_right_pick(db, student_id, prospects.now, topic_id, result)
    }
  }

  next = try prospects.next_session(topic_id)
  Pick {
    session: shown_offer(db, next),
    instead: prospects.skipping(next.span).next_session(topic_id)?.span,
    delay: prospects.skip_delay(missing, next.span),
  }
}

// One more weekday can't make the finish later, so any that changes it is worth a mention.
fn shortcuts(prospects: Prospects, missing: [Text]) -> List<Shortcut> {
  planned = prospects.finish(missing)
  every_weekday
    .map(weekday => Shortcut { weekday, finish: prospects.also_on(weekday).finish(missing) })
    .filter(shortcut => shortcut.finish != planned)
}

fn skipped_sessions(db: State, prospects: Prospects) -> List<ShownSession> {
  claim every student_id: Text {
    if are_prospects(db, student_id, prospects) {
      are_right_skips(db, student_id, prospects.now, result)
    }
  }

  prospects.offers
    .filter(offer => prospects.is_skipped(offer))
    .filter(offer => not offer.is_canceled and not offer.span.has_begun(prospects.now))
    .map(offer => shown_offer(db, offer))
}

fn shown_offer(db: State, offer: Offer) -> ShownSession {
  sessions.shown(db, offer.id, db.sessions.get(offer.id) else panic("it came from this table"))
}
