// What the server saves, and the rules that it follows. Rows are held in memory, and each change is
// synced to a log on disk before the reply is sent.
import time
import server/members
import server/private_rows { Private }
import server/saved_state
import server/store
import ../share/timing { Span }
import ./records {
  Attendance, Availability, Enrollment, LicenseClass, PastReturn, School, Session, Slot, Topic,
  UserName,
}
import ./roles { Role }

part state/lookups, state/older_skips

pub type State {
  pub school: School = School {},

  // By user id. Only the staff are shown email addresses too.
  pub names: store.Table<Text, UserName> = store.Table(),

  // These four are by id.
  pub classes: store.Table<Text, LicenseClass> = store.Table(),
  pub topics: store.Table<Text, Topic> = store.Table(),
  pub slots: store.Table<Text, Slot> = store.Table(),
  pub sessions: store.Table<Text, Session, store.InMemory, SessionIndexes> = store.Table(),

  // By student, who owns the row. One who has none can come on any day.
  pub availability: store.Table<Text, Private<Availability>> = store.Table(),

  // By student, who owns the row. One who has none has no class.
  pub enrollments: store.Table<Text, Private<Enrollment>> = store.Table(),

  // By student and session, so nobody has two claims for one session. The student owns the row.
  pub claims: store.Table<ClaimKey, Private<Attendance>, store.InMemory, ClaimIndexes> =
    store.Table(),

  // By student and session too. A row lasts until that claim is next decided. It isn't part of the
  // claim, since it outlasts a withdrawal and mustn't keep the session from being changed.
  pub past_returns: store.Table<ClaimKey, Private<PastReturn>> = store.Table(),
}

pub State is store.Tables

pub type ClaimKey = (Text, Text)

// All are by the session's id. A claim is standing unless it has been returned.
pub data ClaimIndexes {
  session: store.Index<Text>,
  waiting: store.Index<Text>,
  standing: store.Index<Text>,
}

pub ClaimIndexes is store.Indexes<ClaimKey, Private<Attendance>> {
  fn add_keys(edit self, key: ClaimKey, stored: Private<Attendance>) {
    @session.add(key.1)
    if stored.read_for_index(@waiting).verdict is :waiting { @waiting.add(key.1) }
    if stored.read_for_index(@standing).verdict is not :returned(_) { @standing.add(key.1) }
  }
}

// `day` goes by the day's number, since a proof can't follow a range of dates through an index.
pub data SessionIndexes { day: store.Index<Int>, topic: store.Index<Text> }

pub SessionIndexes is store.Indexes<Text, Session> {
  fn add_keys(edit self, _id: Text, session: Session) {
    @day.add(session.span.day.day_number())
    @topic.add(session.topic_id)
  }
}

pub const database = saved_state.Database<State>.new()

// Users sign in with an email address that they've shown is theirs. Their session is in a cookie.
pub const store_options: saved_state.Options = saved_state.Options {
  members: members.Options {
    token_transport: :cookie,
    names: :confirmed_emails,
    // So that someone who leaves the office can be removed by another who is in it.
    top_role: Role.office.rank(),
  },
}

pub State is saved_state.Stored {
  keeps_members = true
  keeps_jobs = true
  staff_role = Role.instructor.rank()  // The lowest rank for an export that takes `Staff`.

  // This runs after every change, whichever mutation, job or sign-up made it. If a rule is broken,
  // nothing is saved. Each rule begins with what it says, and the `proved require` after it has it
  // proved too. Keep the `all_changes` calls here, since in a helper they'd fail the proofs of the
  // mutations that loop.
  fn rules(before: State, after: State, edit tx: saved_state.Tx) {
    State {
      school,
      names,
      classes,
      topics,
      slots,
      sessions,
      availability,
      enrollments,
      claims,
      past_returns,
    } = after

    (is_staff, is_office) = (tx.role >= Role.instructor.rank(), tx.role >= Role.office.rank())

    // ## Names and the school's set-up

    tx.guard_rule(
      "only staff can set someone else's name",
      is_staff or names.all_changes(before.names, (member_id, _, _) => member_id == tx.user_id),
    )

    only_office_sets_up = tx.keeps_rule(
      "only the office changes the school's set-up",
      is_office
        or (school == before.school
          and classes.all_changes(before.classes, (_, _, _) => false)
          and topics.all_changes(before.topics, (_, _, _) => false)
          and slots.all_changes(before.slots, (_, _, _) => false)
          and sessions.all_changes(before.sessions, (_, _, _) => false)),
    )
    proved require only_office_sets_up

    // ## A student's classes

    are_enrollments_unchanged = enrollments.all_changes(before.enrollments, (_, _, _) => false)
    only_office_enrolls = tx.keeps_rule(
      "only the office changes a student's classes",
      are_enrollments_unchanged or is_office,
    )
    proved require only_office_enrolls

    enrolling_touches_no_claim = tx.keeps_rule(
      "changing a student's classes touches no claim",
      are_enrollments_unchanged or claims.all_changes(before.claims, (_, _, _) => false),
    )
    proved require enrolling_touches_no_claim

    // This isn't among the invariants, since they can't look inside a student's row.
    tx.guard_rule(
      "a student's classes exist",
      enrollments.all_changes(before.enrollments, (_, _, new_row) => {
        enrolled_in(new_row).all(id => classes.has(id))
      })
        and classes.all_changes(before.classes, (id, _, _) => {
          classes.has(id) or not enrollments.all().values().any(row => enrolled_in(row).has(id))
        }),
    )

    // ## A student's weekdays and skips

    // Carrying their skips over says nothing new.
    only_student_sets_days = tx.keeps_rule(
      "only a student says when they can come",
      availability.all_changes(before.availability, (student_id, old_row, new_row) => {
        student_id == tx.user_id
          or (opened(old_row) is some(was) and opened(new_row) == before.carried_over(was))
      }),
    )
    proved require only_student_sets_days

    // ## Handing in a claim

    // Anyone else can only give a verdict, which `only_teacher_decides` keeps for the instructor.
    only_own_claims = tx.keeps_rule(
      "only its student hands in, changes or withdraws a claim",
      claims.all_changes(before.claims, ((student_id, _), old_row, new_row) => {
        student_id == tx.user_id
          or (statement(old_row) == statement(new_row) and is_decided(new_row))
      }),
    )
    proved require only_own_claims

    staff_do_not_claim = tx.keeps_rule(
      "only students claim sessions",
      not is_staff or claims.all_changes(before.claims, (_, old_row, _) => old_row is not none),
    )
    proved require staff_do_not_claim

    is_not_self_taught = tx.keeps_rule(
      "nobody claims a session that they taught",
      claims.all_changes(before.claims, ((student_id, session_id), old_row, _) => {
        old_row is not none or sessions.get(session_id)?.instructor_id != student_id
      }),
    )
    proved require is_not_self_taught

    session_was_held = tx.keeps_rule(
      "a claim is for a session that was held and has ended",
      claims.all_changes(before.claims, ((_, session_id), old_row, new_row) => {
        if old_row is not none or new_row is none { return true }
        session = sessions.get(session_id) else return false
        not session.is_canceled and session.span.has_ended(school.wall_time(tx.now))
      }),
    )
    proved require session_was_held

    minutes_fit = tx.keeps_rule(
      "a claim has at least one minute attended",
      claims.all_changes(before.claims, ((_, session_id), old_row, new_row) => {
        (missed, _, _) = statement(new_row) else return true
        statement(old_row) == statement(new_row)
          or (sessions.get(session_id) is some(session) and missed < session.span.length)
      }),
    )
    proved require minutes_fit

    // ## Deciding a claim

    only_teacher_decides = tx.keeps_rule(
      "only the instructor who taught a session decides its claims",
      claims.all_changes(before.claims, ((student_id, session_id), old_row, new_row) => {
        has_taught = before.sessions.get(session_id)?.instructor_id == tx.user_id
        not is_decision(old_row, new_row) or (has_taught and is_staff and student_id != tx.user_id)
      }),
    )
    proved require only_teacher_decides

    return_is_remembered = tx.keeps_rule(
      "a return is remembered until the next decision",
      claims.all_changes(before.claims, (key, _, _) => has_right_past_return(before, after, key))
        and past_returns.all_changes(before.past_returns, (key, _, _) => {
          has_right_past_return(before, after, key)
        }),
    )
    proved require return_is_remembered

    // ## What's fixed about a session

    // No two sessions overlap. The guard for that is in `invariants`, which a start runs too.
    if not tx.skips_proof {
      proved require if before.has_no_overlap() { after.has_no_overlap() }
    }

    claims_fix_the_terms = tx.keeps_rule(
      "a session that has claims is only canceled or restored",
      sessions.all_changes(before.sessions, (id, old_row, new_row) => {
        old_row is none or not after.is_claimed(id) or terms(old_row) == terms(new_row)
      }),
    )
    proved require claims_fix_the_terms

    stays_in_cycle = tx.keeps_rule(
      "a session stays in the cycle that added it",
      sessions.all_changes(before.sessions, (_, old_row, new_row) => {
        (some(was), some(session)) = (old_row, new_row) else return true
        session.is_in_cycle == was.is_in_cycle and session.cycle_class_id == was.cycle_class_id
      }),
    )
    proved require stays_in_cycle

    // ## Canceled sessions

    canceled_is_not_attended = tx.keeps_rule(
      "a canceled session has no waiting or accepted claim",
      claims.all_changes(before.claims, ((_, session_id), _, new_row) => {
        not is_standing(new_row) or sessions.get(session_id)?.is_canceled != true
      })
        and sessions.all_changes(before.sessions, (id, old_row, new_row) => {
          is_canceling = new_row?.is_canceled == true and old_row?.is_canceled != true
          not is_canceling or not after.has_standing_claim(id)
        }),
    )
    proved require canceled_is_not_attended

    // So that stays true of all the rows, and not just those that changed.
    if not tx.skips_proof {
      proved require if before.canceled_have_no_standing_claim() {
        after.canceled_have_no_standing_claim()
      }
    }

    canceled_is_not_removed = tx.keeps_rule(
      "a canceled session isn't removed",
      sessions.all_changes(before.sessions, (_, old_row, new_row) => {
        old_row?.is_canceled != true or new_row is not none
      }),
    )
    proved require canceled_is_not_removed

    // The office may still put one there by hand.
    canceled_is_not_filled_over = tx.keeps_rule(
      "the cycle puts no session over a canceled one",
      sessions.all_changes(before.sessions, (_, old_row, new_row) => {
        (none, some(added)) = (old_row, new_row) else return true
        not added.is_in_cycle or not before.is_called_off(added.span)
      }),
    )
    proved require canceled_is_not_filled_over

    // ## Minimums

    // A session takes a new minimum only if it's put on another topic, or moved to a time to come.
    begun_keeps_minimum = tx.keeps_rule(
      "a session that has begun stays, and keeps its minimum",
      sessions.all_changes(before.sessions, (_, old_row, new_row) => {
        was = old_row else return true
        now = school.wall_time(tx.now)
        session = new_row else return not was.span.has_begun(now)
        session.minimum == was.minimum
          or session.topic_id != was.topic_id
          or not session.span.has_begun(now)
      }),
    )
    proved require begun_keeps_minimum

    minimum_comes_from_topic = tx.keeps_rule(
      "a session is only given its topic's minimum",
      sessions.all_changes(before.sessions, (_, old_row, new_row) => {
        session = new_row else return true
        (old_row?.topic_id == session.topic_id and old_row?.minimum == session.minimum)
          or topics.get(session.topic_id)?.minimum == session.minimum
      }),
    )
    proved require minimum_comes_from_topic

    // That includes a canceled one, which may yet be held. A session to come has claims only if the
    // school's clocks have gone back.
    new_minimum_reaches_all = tx.keeps_rule(
      "a new minimum reaches every session to come",
      topics.all_changes(before.topics, (topic_id, old_row, new_row) => {
        (some(was), some(topic)) = (old_row, new_row) else return true
        if topic.minimum == was.minimum { return true }
        now = school.wall_time(tx.now)
        sessions.all_with_key(it => it.topic, topic_id).to_list().all(((id, session)) => {
          session.minimum == topic.minimum or session.span.has_begun(now) or after.is_claimed(id)
        })
      }),
    )
    proved require new_minimum_reaches_all
  }

  // These hold for all of the rows, and a new release tests them before it starts.
  fn invariants(before: State, after: State, edit checks: saved_state.Checks) {
    State {
      classes,
      topics,
      slots,
      sessions,
      availability,
      enrollments,
      claims,
      past_returns,
      ..,
    } = after

    // Otherwise a student couldn't read their own row, and its owner could.
    owned_by_student = claims.all_changes(before.claims, ((student_id, _), _, new_row) => {
      new_row is none or new_row?.owner == student_id
    })
      and past_returns.all_changes(before.past_returns, ((student_id, _), _, new_row) => {
        new_row is none or new_row?.owner == student_id
      })
      and availability.all_changes(before.availability, (student_id, _, new_row) => {
        new_row is none or new_row?.owner == student_id
      })
      and enrollments.all_changes(before.enrollments, (student_id, _, new_row) => {
        new_row is none or new_row?.owner == student_id
      })

    kept_owned =
      checks.keeps_rule("a private row belongs to the student in its key", owned_by_student)
    proved require kept_owned

    no_overlap = sessions.all_changes(before.sessions, (id, _, changed) => {
      session = changed else return true
      session.is_canceled or after.clash(id, session.span) is none
    })

    checks.guard_rule("no two sessions overlap", no_overlap)

    topic_exists = sessions.all_new_values(before.sessions, it => it.topic_id, id => topics.has(id))
      and topics.all_changes(before.topics, (id, _, _) => {
        topics.has(id) or sessions.count_by(it => it.topic, id) == 0
      })

    checks.guard_rule("a session's topic exists", topic_exists)

    class_exists = topics.all_new_values(
      before.topics,
      it => it.class_ids,
      ids => ids.all(id => classes.has(id)),
    )
      and classes.all_changes(before.classes, (id, _, _) => {
        classes.has(id) or not after.has_topic_for(id)
      })

    checks.guard_rule("a topic's classes exist", class_exists)

    cycle_exists = slots.all_new_values(before.slots, it => it.class_id, id => after.is_cycle(id))
      and sessions.all_new_values(
        before.sessions,
        it => it.cycle_class_id,
        id => after.is_cycle(id),
      )
      and classes.all_changes(before.classes, (id, _, _) => {
        classes.has(id) or not (after.has_time_for(id) or after.has_cycle_session_for(id))
      })

    checks.guard_rule("the class of a weekly time or a cycle exists", cycle_exists)
  }
}

// All of a session but whether it's canceled.
fn terms(row: Session?) -> (Text, Text, Span, Int, Bool, Text?)? {
  Session { topic_id, instructor_id, span, minimum, is_in_cycle, cycle_class_id, is_canceled: _ } =
    try row
  (topic_id, instructor_id, span, minimum, is_in_cycle, cycle_class_id)
}

fn enrolled_in(stored: Private<Enrollment>?) -> List<Text> { opened(stored)?.class_ids else [] }

// ## What the rules see in a claim

spec fn State.canceled_have_no_standing_claim(self) -> Bool {
  every key: ClaimKey {
    @sessions.row(key.1)?.is_canceled != true or not is_standing(@claims.row(key))
  }
}

pub proof fn new_state_has_no_standing_claim() { claim State {}.canceled_have_no_standing_claim() }

// Any change to an accepted claim counts as a decision, so its student can't make one.
fn is_decision(old_row: Private<Attendance>?, new_row: Private<Attendance>?) -> Bool {
  opened(old_row)?.verdict == :accepted or is_decided(new_row)
}

pub fn is_decided(stored: Private<Attendance>?) -> Bool {
  (opened(stored)?.verdict else :waiting) != :waiting
}

// While a claim is decided, its verdict has any reason. Otherwise `past_returns` has to.
fn has_right_past_return(before: State, after: State, key: ClaimKey) -> Bool {
  kept = opened(after.past_returns.get(key))
  if is_decided(after.claims.get(key)) { return kept is none }
  if opened(before.claims.get(key))?.verdict is some(:returned(reason)) {
    return kept?.reason == reason
  }

  kept == opened(before.past_returns.get(key))
}

// Whether there's a claim that's waiting or accepted.
fn is_standing(stored: Private<Attendance>?) -> Bool {
  opened(stored)?.verdict is some(:waiting | :accepted)
}

// What the student said, and when.
pub fn statement(stored: Private<Attendance>?) -> (Int, Text, Moment)? {
  Attendance { missed, note, handed_in, .. } = try opened(stored)
  (missed, note, handed_in)
}

// Looks inside anyone's row. A query that called this would break the claim in main.stet.
fn opened<T: Copy>(stored: Private<T>?) -> T? {
  row = try stored
  row.read(private_rows.read_as(row.owner))
}
