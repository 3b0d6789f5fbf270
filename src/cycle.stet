// Fills the timetable by laying a cycle of topics over the usual week. A `class_id` names a class's
// cycle, which has the times that are kept for that class. None names the main one, which has the
// rest.
import calls { CallError, Seen }
import time
import zone
import server/backend { Now, Staff, Tx }
import server/members { Members }
import ../share/timing { Span, WallTime }
import ./access
import ./account
import ./classes
import ./records { Session, Slot, Topic }
import ./roles
import ./sessions { ShownSession }
import ./state { database, State }
import ./topics { ListedTopic }
import ./week

// The days to fill, the topic to begin with, and the cycle.
pub data Stretch {
  first_day: time.Date,
  last_day: time.Date,
  topic_id: Text,
  class_id: Text? = none,
}

const longest_stretch = 366
const usual_stretch = 26 * 7

spec fn is_kept(db: State, class_id: Str) -> Bool {
  any id: Text { db.slots.row(id) is some(slot) and slot.class_id == class_id }
}

spec fn teaches(db: State, class_id: Text?, topic_id: Str) -> Bool {
  topic = db.topics.row(topic_id) else return false
  topic.is_required and match class_id {
    some(id) => topic.class_ids.has(id)
    none => topic.class_ids.is_empty() or any id in topic.class_ids { not is_kept(db, id) }
  }
}

// The topics that a cycle teaches, in the list's order.
fn topics_of(db: State, class_id: Text?) -> List<ListedTopic> {
  claim every id: Text {
    (any topic in result { topic.id == id }) == teaches(db, class_id, id)
  }

  claim every topic in result { db.topics.row(topic.id)?.minimum == topic.details.minimum }

  topics.required(db).filter(topic => {
    own = topic.details.class_ids
    if class_id is some(id) { return own.has(id) }
    own.is_empty() or own.any(id => not db.has_time_for(id))
  })
}

// No required topic falls between the cycles. If the main one leaves it out, then each of its
// classes has a time, and a cycle that teaches it.
pub proof fn no_topic_is_left_out(db: State, topic_id: Str, topic: Topic) {
  require db.topics.row(topic_id) == topic and topic.is_required
  claim teaches(db, none, topic_id)
    or (not topic.class_ids.is_empty()
      and every id in topic.class_ids { is_kept(db, id) and teaches(db, id, topic_id) })
}

// The cycle to fill when these topics run short. That's the main one if it teaches any of them, and
// otherwise that of the first class which has a time and teaches one.
pub fn to_fill(db: State, topic_ids: [Text]) -> Text? {
  claim if any id in topic_ids { teaches(db, none, id) } { result is none }
  claim if result is some(class_id) {
    is_kept(db, class_id) and any id in topic_ids { teaches(db, class_id, id) }
  }

  if topics_of(db, none).any(topic => topic_ids.has(topic.id)) { return none }
  classes.in_order(db)
    .first_where(one => {
      db.has_time_for(one.id) and topics_of(db, one.id).any(topic => topic_ids.has(topic.id))
    })?.id
}

// ## Where a cycle has got to

// The cycle's sessions that haven't begun and aren't canceled, and the day of the last.
pub data Upcoming { count: Int, last_day: time.Date?, class_id: Text? = none }

// `suggested` goes on from where the cycle stops. It's none while that has no topics.
pub data Outlook {
  today: time.Date,
  upcoming: Upcoming,
  topics: List<ListedTopic>,
  suggested: Stretch?,
}

export query outlook(staff: Staff, db: State, now: Now, class_id: Text?) -> Outlook {
  access.check_is_office(staff)
  if class_id is some(id) { _ = classes.find(db, id) }
  wall_time = db.school.wall_time(now)
  Outlook {
    today: wall_time.day,
    upcoming: upcoming(db, class_id, wall_time),
    topics: topics_of(db, class_id),
    suggested: suggestion(db, class_id, wall_time),
  }
}

fn sessions_to_come(db: State, class_id: Text?, now: WallTime) -> List<(Text, Session)> {
  claim every (id, session) in result {
    db.sessions.row(id) == session and not session.span.has_begun(now) and not session.is_canceled
  }

  claim every (_, session) in result { session.is_in_cycle and session.cycle_class_id == class_id }

  db.sessions_from(now.day)
    .filter(((_, it)) => carries_the_cycle(it, class_id) and not it.span.has_begun(now))
}

fn carries_the_cycle(session: Session, class_id: Text?) -> Bool {
  session.is_in_cycle and session.cycle_class_id == class_id and not session.is_canceled
}

fn upcoming(db: State, class_id: Text?, now: WallTime) -> Upcoming {
  found = sessions_to_come(db, class_id, now)
  Upcoming {
    count: found.size,
    last_day: found.last().map(((_, session)) => session.span.day),
    class_id,
  }
}

fn suggestion(db: State, class_id: Text?, now: WallTime) -> Stretch? {
  cycle = topics_of(db, class_id)
  var first_day = now.day, topic = try cycle.first()
  taught = db.sessions.all().values().filter(it => carries_the_cycle(it, class_id))
  if taught.max_by(it => it.span.starts()) is some(last) {
    if not last.span.has_begun(now) { first_day = try last.span.day.plus_days(1) }
    reached = (try db.topics.get(last.topic_id)).position
    topic = cycle.first_where(it => (db.topics.get(it.id)?.position else 0) > reached) else topic
  }

  Stretch {
    first_day,
    last_day: try first_day.plus_days(usual_stretch - 1),
    topic_id: topic.id,
    class_id,
  }
}

// ## Adding sessions

// The sessions that a stretch would add, which have no ids yet, or else why it can't be filled.
pub type Preview = ready(List<ShownSession>) | refused(Text)

export query preview(staff: Staff, now: Now, stretch: Stretch) -> Preview {
  access.check_is_office(staff)
  (db, accounts) = (database.state(), database.members())
  laid_out = to_add(db, accounts, stretch, db.school.wall_time(now)) catch CallError(refusal) {
    return :refused(refusal.message)
  }

  preview_of(db, laid_out)
}

fn preview_of(db: State, laid_out: [Session]) -> Preview {
  :ready(laid_out.map(session => sessions.shown(db, "", session)))
}

export mutation extend(
  staff: Staff,
  edit db: State,
  edit tx: Tx,
  now: Now,
  stretch: Stretch,
  seen: Seen<Preview>,
) -> Int {
  access.check_is_office(staff)
  laid_out = to_add(db, tx.members, stretch, db.school.wall_time(now))
  seen.check_unchanged(preview_of(db, laid_out))
  for done, session in laid_out {
    invariant every i in done..laid_out.size { db.is_free(none, laid_out[i].span) }
    invariant if (old db).has_no_overlap() { db.has_no_overlap() }

    db.sessions.insert(tx.new_id(), session)
  }

  laid_out.size
}

// A fill's refusals all belong here or in `lay_out`, so that its preview gives them too.
fn to_add(db: State, accounts: Members, stretch: Stretch, now: WallTime) -> List<Session> {
  claim if succeeds {
    every session in result { roles.teaches_here(accounts, session.instructor_id) }
  }

  laid_out = lay_out(db, stretch, now)
  if laid_out.first_where(it => not roles.teaches_here(accounts, it.instructor_id))
      is some(vacant) {
    name = account.name_of(db, vacant.instructor_id)
    weekly = zone.format("%As at %H:%M", vacant.span.day.at(vacant.span.start))
    fail calls.invalid(
      "{name} no longer teaches here, but has {weekly}. Replace that time in the usual week."
    )
  }

  laid_out
}

spec fn come_one_after_another(laid_out: [Session]) -> Bool {
  every j, later in laid_out {
    every i in 0..j { laid_out[i].span.ends() <= later.span.starts() }
  }
}

spec fn may_be_added(db: State, session: Session) -> Bool {
  not session.is_canceled
    and db.is_free(none, session.span)
    and not db.is_called_off(session.span)
    and db.topics.row(session.topic_id)?.minimum == session.minimum
}

// It's marked as that cycle's, is on one of its topics, and is at one of its times.
spec fn belongs_to(db: State, class_id: Text?, session: Session) -> Bool {
  is_at_own_time = any id: Text {
    db.slots.row(id) is some(slot)
      and slot.class_id == class_id
      and slot.weekday == session.span.day.weekday()
      and slot.start == session.span.start
  }

  session.is_in_cycle
    and session.cycle_class_id == class_id
    and teaches(db, class_id, session.topic_id)
    and is_at_own_time
}

// A time that's taken or called off is passed over, and its topic goes to the next one. So is one
// that has begun, if the stretch starts today.
fn lay_out(db: State, stretch: Stretch, now: WallTime) -> List<Session> {
  claim if succeeds { come_one_after_another(result) }
  claim if succeeds {
    every session in result { may_be_added(db, session) }
  }

  claim if succeeds {
    every session in result { belongs_to(db, stretch.class_id, session) }
  }

  // Only a stretch that starts in the past, which the page warns of, adds to what has been taught.
  claim if succeeds and stretch.first_day.day_number() >= now.day.day_number() {
    every session in result { now.minute() < session.span.starts() }
  }

  check_days(stretch, now)
  (cycle, slots) = (topics_of(db, stretch.class_id), week.in_order(db))
  start = cycle.find_where(topic => topic.id == stretch.topic_id)
    else fail calls.invalid("Choose the topic to begin with.")
  starts_from_now = time.days_between(now.day, stretch.first_day) >= 0
  var laid_out = List<Session>()
  for day in stretch.first_day.through(stretch.last_day) {
    invariant come_one_after_another(laid_out)
    invariant every session in laid_out { may_be_added(db, session) }
    invariant every session in laid_out { belongs_to(db, stretch.class_id, session) }

    for (_, slot) in slots {
      invariant come_one_after_another(laid_out)
      invariant every session in laid_out { may_be_added(db, session) }
      invariant every session in laid_out { belongs_to(db, stretch.class_id, session) }

      if slot.weekday != day.weekday() or slot.class_id != stretch.class_id { continue }
      span = slot.on(day)
      if starts_from_now and span.has_begun(now) { continue }
      if db.clash(none, span) is not none or db.is_called_off(span) { continue }
      if laid_out.last() is some(last) and span.starts() < last.span.ends() { continue }
      topic = cycle[(start + laid_out.size) % cycle.size]
      laid_out.push(session_on(topic, span, slot, now))
    }
  }

  if laid_out.is_empty() {
    fail calls.invalid("The usual week has no free time on those days.")
  }

  laid_out
}

fn check_days(stretch: Stretch, now: WallTime) {
  sessions.check_is_near(stretch.first_day, now)
  sessions.check_is_near(stretch.last_day, now)
  days = time.days_between(stretch.first_day, stretch.last_day) + 1
  if days < 1 { fail calls.invalid("The last day is before the first.") }
  if days > longest_stretch { fail calls.invalid("Fill up to a year at a time.") }
}

fn session_on(topic: ListedTopic, span: Span, slot: Slot, now: WallTime) -> Session {
  minimum = topic.details.minimum
  if span.length < minimum {
    fail calls.invalid(
      "{topic.details.title} counts from {minimum} minutes, but the session on {sessions.when(span, now)} would last {span.length}."
    )
  }

  Session {
    topic_id: topic.id,
    instructor_id: slot.instructor_id,
    span,
    minimum,
    is_in_cycle: true,
    cycle_class_id: slot.class_id,
  }
}

// ## Removing sessions

// For when the usual week or the topics have changed. Sessions that were canceled, or added by hand
// or by another cycle, stay.
export mutation clear(
  staff: Staff,
  edit db: State,
  now: Now,
  seen: Seen<Upcoming>,
  first_day: time.Date,
) -> Int {
  claim every id: Text {
    if (old db).sessions.row(id) is some(it)
        and (not it.is_in_cycle or it.cycle_class_id != seen.value.class_id) {
      db.sessions.row(id) == it
    }
  }

  access.check_is_office(staff)
  (class_id, wall_time) = (seen.value.class_id, db.school.wall_time(now))
  seen.check_unchanged(upcoming(db, class_id, wall_time))
  cleared = sessions_to_come(db, class_id, wall_time).filter(((_, it)) => it.span.day >= first_day)
  count_before = db.sessions.size()
  for (id, _) in cleared {
    invariant if (old db).has_no_overlap() { db.has_no_overlap() }

    // A session to come has claims only if the school's time zone has been moved back.
    if not db.is_claimed(id) { db.sessions.remove(id) }
  }

  count_before - db.sessions.size()
}
