// The instructor's side of claims. Only the one who taught a session accepts or returns its claims.
import calls { Seen }
import server/backend { Now, Staff, Tx }
import server/private_rows { Private }
import ./access
import ./claims { ShownClaim }
import ./people
import ./promises
import ./records { Attendance, Reason, Verdict }
import ./sessions { ShownSession }
import ./state { ClaimKey, database, is_decided, State, statement }

// The claims for one session, in the order of the students' names.
pub data Register {
  session: ShownSession,
  claims: List<ShownClaim>,
  emails: Map<Text, Text>,  // By student id.
  may_decide: Bool,
}

export query register(staff: Staff, session_id: Text) -> Register {
  db = database.state()
  register_of(db, staff, session_id, claims_for(db, staff, session_id))
}

fn claims_for(db: State, staff: Staff, session_id: Str) -> List<ShownClaim> {
  keys = db.claims.all_with_key(it => it.session, session_id).keys()
  keys.filter_map(((student_id, _)) => {
    file = access.file_of(staff, student_id)
    claims.shown(db, database.members(), file, session_id, try file.attendance(db, session_id))
  })
}

fn register_of(db: State, staff: Staff, session_id: Str, listed: [ShownClaim]) -> Register {
  session = sessions.find(db, session_id)
  Register {
    session: sessions.shown(db, session_id, session),
    claims: listed.sorted_by(it => it.student.lower_ascii()),
    emails: Map.of(listed, it => (it.student_id, people.email_of(staff, it.student_id))),
    may_decide: access.taught(staff, session),
  }
}

// The caller's sessions that have claims waiting, oldest first, with just those claims.
export query inbox(staff: Staff) -> List<Register> {
  db = database.state()
  var registers = List<Register>()
  for session_id in Set.of(waiting_for(db, staff)) {
    waiting = claims_for(db, staff, session_id).filter(it => it.verdict is :waiting)
    registers.push(register_of(db, staff, session_id, waiting))
  }

  registers.sorted_by(it => it.session.span.starts())
}

export query waiting_count(staff: Staff, db: State) -> Int { waiting_for(db, staff).size }

// A session's id for each claim that's waiting for this instructor.
fn waiting_for(db: State, staff: Staff) -> List<Text> {
  session_ids = db.claims.all_by(it => it.waiting).keys().map(key => key.1)
  session_ids.filter(id => db.sessions.get(id) is some(session) and access.taught(staff, session))
}

pub data Taught { session: ShownSession, accepted: Int, returned: Int, waiting: Int }

const recent_days = 28

// What the caller has taught in the last four weeks, latest first.
export query recent(staff: Staff, now: Now) -> List<Taught> {
  db = database.state()
  own = sessions.lately_held(db, db.school.wall_time(now), recent_days)
    .filter(((_, session)) => access.taught(staff, session))
  own.map(((id, session)) => {
    found = claims_for(db, staff, id)
    Taught {
      session: sessions.shown(db, id, session),
      accepted: found.count(it => it.verdict is :accepted),
      returned: found.count(it => it.verdict is :returned(_)),
      waiting: found.count(it => it.verdict is :waiting),
    }
  })
}

export mutation accept(staff: Staff, edit db: State, edit tx: Tx, seen: Seen<ShownClaim>) {
  decide(edit db, tx, staff, seen, :accepted)
}

// The claim stands returned, or did until its student handed it in again.
spec fn was_returned(db: State, key: ClaimKey) -> Bool {
  promises.saved_claim(db, key.0, key.1)?.verdict is some(:returned(_))
    or db.past_returns.row(key) is not none
}

// If any one of them has changed or been returned, none is accepted. A mutation that fails saves
// nothing, so that also undoes those that came earlier in the list.
export mutation accept_all(
  staff: Staff,
  edit db: State,
  edit tx: Tx,
  seen: Seen<List<ShownClaim>>,
) {
  claim if succeeds {
    every key: ClaimKey {
      if was_returned(old db, key) { identical(db.claims.row(key), (old db).claims.row(key)) }
    }
  }

  for one in seen.value {
    // As the rules ask, what each student said stays, and a claim is either decided or left alone.
    invariant every key: ClaimKey {
      statement(db.claims.row(key)) == statement((old db).claims.row(key))
    }

    invariant every key: ClaimKey {
      (is_decided(db.claims.row(key)) and db.past_returns.row(key) is none)
        or (identical(db.claims.row(key), (old db).claims.row(key))
          and identical(db.past_returns.row(key), (old db).past_returns.row(key)))
    }

    // This comes first, since it makes sure that `one` is what was saved.
    saved = to_decide(db, tx, staff, Seen.of(one), :accepted)
    if one.verdict is :returned(_) or one.returned_before is not none {
      fail calls.invalid("A claim that has been returned can only be accepted by itself.")
    }

    save_verdict(edit db, one, saved, :accepted)
  }
}

// This also takes back an acceptance that was a mistake.
export mutation send_back(
  staff: Staff,
  edit db: State,
  edit tx: Tx,
  seen: Seen<ShownClaim>,
  reason: Reason,
) {
  decide(edit db, tx, staff, seen, :returned(reason))
}

fn decide(edit db: State, tx: Tx, staff: Staff, seen: Seen<ShownClaim>, verdict: Verdict) {
  saved = to_decide(db, tx, staff, seen, verdict)
  save_verdict(edit db, seen.value, saved, verdict)
}

// Returns the saved claim, if it's as it was seen and the caller may give it this verdict.
fn to_decide(
  db: State,
  tx: Tx,
  staff: Staff,
  seen: Seen<ShownClaim>,
  verdict: Verdict,
) -> Attendance {
  (student_id, session_id) = (seen.value.student_id, seen.value.session.id)
  session = sessions.find(db, session_id)
  access.check_may_decide(tx.user_id, session, student_id)
  if verdict is not :returned(_) { sessions.check_was_held(session) }
  file = access.file_of(staff, student_id)
  saved =
    file.attendance(db, session_id) else fail calls.not_found("That claim has been withdrawn.")
  seen.check_unchanged(claims.shown(db, tx.members, file, session_id, saved))
  saved
}

// Any decision ends the mark of an earlier return.
fn save_verdict(edit db: State, shown: ShownClaim, saved: Attendance, verdict: Verdict) {
  key: ClaimKey = (shown.student_id, shown.session.id)
  db.claims.put(key, Private(shown.student_id, Attendance { ..saved, verdict }))
  db.past_returns.remove(key)
}
