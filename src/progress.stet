// Puts a student's records and the timetable through credit.stet and planner.stet, and words the
// answer for the page.
import time
import server/backend { Now, User }
import server/members { Members }
import server/saved_state
import ../share/timing { every_weekday, Span, WallTime, Weekday }
import ./access { StudentFile }
import ./claims
import ./classes
import ./credit { Visit }
import ./planner { Finish, Offer, Prospects }
import ./promises
import ./roles
import ./sessions { ShownSession }
import ./state { database, State }
import ./topics { ListedTopic }

part progress/specs

// A missing topic is `waiting` if a claim that's waiting would complete it.
pub type Standing = completed | waiting | missing

// `instead` is the session after it, and `delay` is the days by which skipping it moves the finish.
pub data Pick { session: ShownSession, instead: Span?, delay: Int? }

pub data TopicProgress {
  key id: Text,
  number: Int?,
  title: Text,
  standing: Standing,
  is_stuck: Bool,                 // It's waiting, but only on claims that nobody can decide.
  pick: Pick?,                    // None for a completed topic, and for one that no session suits.
  other_weekdays: List<Weekday>,  // If none suits, the weekdays that would give it one.
}

// What the finish would be if the student could come on one more weekday.
pub data Shortcut { weekday: Weekday, finish: Finish }

// The finish for the topics for everyone and those of one class, which are `topic_count` in all.
pub data ClassProgress { key id: Text, name: Text, topic_count: Int, finish: Finish }

pub data Progress {
  today: time.Date,
  classes: List<ClassProgress>,
  // The school has classes and the student has none, so this isn't the whole plan.
  lacks_class: Bool,
  topics: List<TopicProgress>,  // Those that the student needs, in the list's order.
  finish: Finish,
  finish_if_accepted: Finish,
  weekdays: List<Weekday>,
  shortcuts: List<Shortcut>,
  skipped: List<ShownSession>,  // The sessions to come that a skip keeps out.
  returned: Int,  // The returned claims that can be corrected, for topics that still need one.
  stuck: List<ShownSession>,  // The session of each waiting claim that nobody can decide.
}

export query mine(user: User, now: Now) -> Progress {
  claim succeeds and any saved_state.Database<State>.state(_) returned db {
    is_right(db, user.id, db.school.wall_time(now), result)
  }

  db = database.state()
  of(db, database.members(), access.own_file(user), db.school.wall_time(now))
}

pub fn of(db: State, accounts: Members, file: StudentFile, now: WallTime) -> Progress {
  claim is_right(db, file.student_id(), now, result)

  (class_ids, visits) = (file.class_ids(db), visits_in(db, file))
  ids = topics.needed_by(db, class_ids)
  needed = topics.required_among(db, ids)
  missing = credit.missing(ids, visits)
  missing_if_accepted = credit.missing(ids, credit.if_accepted(visits))

  // What would still be missing if the claims that someone can decide were accepted.
  decidable = visits.filter(visit => roles.teaches_here(accounts, visit.instructor_id))
  missing_if_decided = credit.missing(missing, credit.if_accepted(decidable))

  prospects = Prospects {
    offers: offers(db, now),
    availability: file.availability(db),
    now,
    lacks_class: file.lacks_class(db),
  }

  finish = prospects.finish(missing)
  proof finish_is_earliest(db, file.student_id(), class_ids, prospects, missing, finish)
  Progress {
    today: now.day,
    classes: class_ids.map(id => class_progress(db, file.student_id(), prospects, visits, id)),
    lacks_class: prospects.lacks_class,
    topics: needed.map(
      topic => topic_progress(
        db, prospects, topic, missing, missing_if_accepted, missing_if_decided,
      )
    ),
    finish,
    finish_if_accepted: prospects.finish(missing_if_accepted),
    weekdays: prospects.availability.weekdays,
    shortcuts: shortcuts(prospects, missing),
    skipped: skipped_sessions(db, prospects),
    returned: visits.count(
      it => it.verdict is :returned(_)
        and not it.is_canceled
        and missing_if_accepted.has(it.topic_id)
    ),
    stuck: claims.listed(db, accounts, file).filter(it => it.is_stuck).map(it => it.session),
  }
}

pub fn visits_in(db: State, file: StudentFile) -> List<Visit> {
  claim every id: Text {
    credit.would_have_credit(id, result) == promises.would_complete(db, file.student_id(), id)
  }

  claim every topic_id: Text {
    credit.has_credit(topic_id, result) == promises.has_completed(db, file.student_id(), topic_id)
  }

  file.attendances(db).map(((session_id, attendance)) => {
    session = db.sessions.get(session_id) else panic("a session that has claims isn't removed")
    Visit {
      topic_id: session.topic_id,
      length: session.span.length,
      minimum: session.minimum,
      missed: attendance.missed,
      verdict: attendance.verdict,
      is_canceled: session.is_canceled,
      instructor_id: session.instructor_id,
    }
  })
}

pub fn offers(db: State, now: WallTime) -> List<Offer> {
  claim are_offers(db, now, result)

  db.sessions_from(now.day).map(((id, session)) => {
    Offer { id, topic_id: session.topic_id, span: session.span, is_canceled: session.is_canceled }
  })
}

fn class_progress(
  db: State,
  student_id: Str,
  prospects: Prospects,
  visits: [Visit],
  id: Text,
) -> ClassProgress {
  proved require are_prospects(db, student_id, prospects)
  proved require every topic_id: Text {
    credit.has_credit(topic_id, visits) == promises.has_completed(db, student_id, topic_id)
  }

  claim result.id == id and promises.is_earliest(db, student_id, [id], prospects.now, result.finish)

  needed = topics.needed_by(db, [id])
  missing = credit.missing(needed, visits)
  finish = prospects.finish(missing)
  proof finish_is_earliest(db, student_id, [id], prospects, missing, finish)
  ClassProgress { id, name: classes.name_of(db, id), topic_count: needed.size, finish }
}

fn topic_progress(
  db: State,
  prospects: Prospects,
  topic: ListedTopic,
  missing: [Text],
  missing_if_accepted: [Text],
  missing_if_decided: [Text],
) -> TopicProgress {
  claim result.id == topic.id and (result.standing is :completed) != missing.has(topic.id)
  claim (result.standing is :missing)
    == (missing.has(topic.id) and missing_if_accepted.has(topic.id))
  claim every student_id: Text {
    if missing.has(topic.id) and are_prospects(db, student_id, prospects) {
      is_right_pick(db, student_id, prospects.now, topic.id, result.pick)
    }
  }

  var progress = TopicProgress {
    id: topic.id,
    number: topic.number,
    title: topic.details.title,
    standing: :completed,
    is_stuck: false,
    pick: none,
    other_weekdays: [],
  }

  if not missing.has(topic.id) { return progress }
  progress.standing = if missing_if_accepted.has(topic.id) { :missing } else { :waiting }
  progress.is_stuck = progress.standing is :waiting and missing_if_decided.has(topic.id)
  progress.pick = pick(db, prospects, topic.id, missing)
  if progress.pick is none {
    progress.other_weekdays =
      every_weekday.filter(it => prospects.also_on(it).next_session(topic.id) is not none)
  }

  progress
}

fn pick(db: State, prospects: Prospects, topic_id: Str, missing: [Text]) -> Pick? {
  claim every student_id: Text {
    if are_prospects(db, student_id, prospects) {
      is_right_pick(db, student_id, prospects.now, topic_id, result)
    }
  }

  next = try prospects.next_session(topic_id)
  Pick {
    session: shown_offer(db, next),
    instead: prospects.skipping(next.span).next_session(topic_id)?.span,
    delay: prospects.skip_delay(missing, next.span),
  }
}

// One more weekday can't make the finish later, so any that changes it is worth a mention.
fn shortcuts(prospects: Prospects, missing: [Text]) -> List<Shortcut> {
  planned = prospects.finish(missing)
  every_weekday
    .map(weekday => Shortcut { weekday, finish: prospects.also_on(weekday).finish(missing) })
    .filter(shortcut => shortcut.finish != planned)
}

fn skipped_sessions(db: State, prospects: Prospects) -> List<ShownSession> {
  claim every student_id: Text {
    if are_prospects(db, student_id, prospects) {
      are_right_skips(db, student_id, prospects.now, result)
    }
  }

  prospects.offers
    .filter(offer => prospects.is_skipped(offer))
    .filter(offer => not offer.is_canceled and not offer.span.has_begun(prospects.now))
    .map(offer => shown_offer(db, offer))
}

fn shown_offer(db: State, offer: Offer) -> ShownSession {
  sessions.shown(db, offer.id, db.sessions.get(offer.id) else panic("it came from this table"))
}
