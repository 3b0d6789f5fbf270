// Puts a student's records and the timetable through credit.stet and planner.stet, and words the
// answer for the page.
import time
import server/backend { Now, User }
import ../share/timing { every_weekday, Span, WallTime, Weekday }
import ./access { StudentFile }
import ./credit { Visit }
import ./planner { Finish, Offer, Prospects }
import ./promises
import ./sessions { ShownSession }
import ./state { State }
import ./topics { ListedTopic }

// A missing topic is `waiting` if a claim that's waiting would complete it.
pub type Standing = completed | waiting | missing

// `instead` is the session after it, and `delay` is the days by which skipping it moves the finish.
pub data Pick { session: ShownSession, instead: Span?, delay: Int? }

pub data TopicProgress {
  key id: Text,
  number: Int?,
  title: Text,
  standing: Standing,
  pick: Pick?,                    // None for a completed topic, and for one that no session suits.
  other_weekdays: List<Weekday>,  // If none suits, the weekdays that would give it one.
}

// What the finish would be if the student could come on one more weekday.
pub data Shortcut { weekday: Weekday, finish: Finish }

pub data Progress {
  today: time.Date,
  topics: List<TopicProgress>,  // The required ones, in the order of the cycle.
  finish: Finish,
  finish_if_accepted: Finish,
  weekdays: List<Weekday>,
  shortcuts: List<Shortcut>,
  skipped: List<ShownSession>,
  returned: Int,  // The claims that were returned, for topics that still need one.
}

export query mine(user: User, db: State, now: Now) -> Progress {
  of(db, access.own_file(user), db.school.wall_time(now))
}

pub fn of(db: State, file: StudentFile, now: WallTime) -> Progress {
  claim every topic in result.topics {
    (topic.standing is :completed) == promises.has_completed(db, file.student_id(), topic.id)
  }

  (required, visits) = (topics.required(db), visits_in(db, file))
  ids = required.map(topic => topic.id)
  missing = credit.missing(ids, visits)
  missing_if_accepted = credit.missing(ids, credit.if_accepted(visits))
  prospects = Prospects { offers: offers(db, now), availability: file.availability(db), now }
  Progress {
    today: now.day,
    topics: required.map(
      topic => topic_progress(db, prospects, topic, missing, missing_if_accepted)
    ),
    finish: prospects.finish(missing),
    finish_if_accepted: prospects.finish(missing_if_accepted),
    weekdays: prospects.availability.weekdays,
    shortcuts: shortcuts(prospects, missing),
    skipped: skipped_sessions(db, prospects),
    returned: visits.count(
      it => it.verdict is :returned(_) and missing_if_accepted.has(it.topic_id)
    ),
  }
}

pub fn visits_in(db: State, file: StudentFile) -> List<Visit> {
  claim every topic_id: Text {
    credit.has_credit(topic_id, result) == promises.has_completed(db, file.student_id(), topic_id)
  }

  file.attendances(db).map(((session_id, attendance)) => {
    session = db.sessions.get(session_id) else panic("a session that has claims isn't removed")
    Visit {
      topic_id: session.topic_id,
      length: session.span.length,
      minimum: session.minimum,
      missed: attendance.missed,
      verdict: attendance.verdict,
    }
  })
}

pub fn offers(db: State, now: WallTime) -> List<Offer> {
  claim every offer in result {
    db.sessions.row(offer.id) is some(session)
      and (offer.topic_id, offer.span, offer.is_canceled)
        == (session.topic_id, session.span, session.is_canceled)
  }

  claim every id: Text {
    if db.sessions.row(id) is some(session) and now.minute() < session.span.starts() {
      any offer in result { offer.id == id }
    }
  }

  db.sessions_from(now.day).map(((id, session)) => {
    Offer { id, topic_id: session.topic_id, span: session.span, is_canceled: session.is_canceled }
  })
}

fn topic_progress(
  db: State,
  prospects: Prospects,
  topic: ListedTopic,
  missing: [Text],
  missing_if_accepted: [Text],
) -> TopicProgress {
  var progress = TopicProgress {
    id: topic.id,
    number: topic.number,
    title: topic.details.title,
    standing: :completed,
    pick: none,
    other_weekdays: [],
  }

  if not missing.has(topic.id) { return progress }
  progress.standing = if missing_if_accepted.has(topic.id) { :missing } else { :waiting }
  progress.pick = pick(db, prospects, topic.id, missing)
  if progress.pick is none {
    progress.other_weekdays =
      every_weekday.filter(it => prospects.also_on(it).next_session(topic.id) is not none)
  }

  progress
}

fn pick(db: State, prospects: Prospects, topic_id: Str, missing: [Text]) -> Pick? {
  next = try prospects.next_session(topic_id)
  Pick {
    session: shown_offer(db, next),
    instead: prospects.skipping(next.id).next_session(topic_id)?.span,
    delay: prospects.skip_delay(missing, next.id),
  }
}

// One more weekday can't make the finish later, so any that changes it is worth a mention.
fn shortcuts(prospects: Prospects, missing: [Text]) -> List<Shortcut> {
  planned = prospects.finish(missing)
  every_weekday
    .map(weekday => Shortcut { weekday, finish: prospects.also_on(weekday).finish(missing) })
    .filter(shortcut => shortcut.finish != planned)
}

fn skipped_sessions(db: State, prospects: Prospects) -> List<ShownSession> {
  prospects.offers
    .filter(offer => prospects.availability.skipped.has(offer.id))
    .filter(offer => not offer.is_canceled and not offer.span.has_begun(prospects.now))
    .map(offer => shown_offer(db, offer))
}

fn shown_offer(db: State, offer: Offer) -> ShownSession {
  sessions.shown(db, offer.id, db.sessions.get(offer.id) else panic("it came from this table"))
}
