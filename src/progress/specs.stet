// What progress.stet claims, in terms of promises.stet, and the lemmas that prove it. Nothing here
// is ever run.
part of progress

// ## What a student has to be sent

// It has the earliest finishes, and just the student's topics, each as the saved rows have it.
spec fn is_right(db: State, student_id: Str, now: WallTime, sent: Progress) -> Bool {
  class_ids = promises.saved_classes(db, student_id) else return false
  has_all = every id: Text {
    if promises.is_needed(db, class_ids, id) {
      any topic in sent.topics { topic.id == id }
    }
  }

  are_right = every topic in sent.topics {
    promises.is_needed(db, class_ids, topic.id)
      and (topic.standing is :completed) == promises.has_completed(db, student_id, topic.id)
      and (topic.standing is :missing) != promises.would_complete(db, student_id, topic.id)
      and (topic.standing is :completed or is_right_pick(db, student_id, now, topic.id, topic.pick))
  }

  are_classes_right = sent.classes.size == class_ids.size and every i, one in sent.classes {
    one.id == class_ids[i] and promises.is_earliest(db, student_id, [one.id], now, one.finish)
  }

  would_be_done = not promises.lacks_class(db, student_id) and every id: Text {
    if promises.is_needed(db, class_ids, id) { promises.would_complete(db, student_id, id) }
  }

  promises.is_earliest(db, student_id, class_ids, now, sent.finish)
    and (sent.finish_if_accepted is :done) == would_be_done
    and are_classes_right
    and sent.lacks_class == promises.lacks_class(db, student_id)
    and has_all
    and are_right
    and are_right_skips(db, student_id, now, sent.skipped)
}

spec fn are_right_skips(db: State, student_id: Str, now: WallTime, sent: [ShownSession]) -> Bool {
  every id: Text {
    (any session in sent { session.id == id }) == promises.is_kept_out(db, student_id, now, id)
  }
}

spec fn is_right_pick(
  db: State,
  student_id: Str,
  now: WallTime,
  topic_id: Str,
  sent: Pick?,
) -> Bool {
  picked = sent else return not promises.can_learn(db, student_id, now, topic_id)
  promises.is_next(db, student_id, now, topic_id, picked.session.id)
}

// ## From the planner's claims to the saved rows

// Each offer is a saved session, and no session to come is left out.
pub spec fn are_offers(db: State, now: WallTime, listed: [Offer]) -> Bool {
  are_saved = every offer in listed {
    db.sessions.row(offer.id) is some(session)
      and offer.topic_id == session.topic_id
      and offer.span == session.span
      and offer.is_canceled == session.is_canceled
  }

  are_all = every id: Text {
    if db.sessions.row(id) is some(session) and now.minute() < session.span.starts() {
      any offer in listed { offer.id == id }
    }
  }

  are_saved and are_all
}

spec fn are_prospects(db: State, student_id: Str, prospects: Prospects) -> Bool {
  are_offers(db, prospects.now, prospects.offers)
    and promises.saved_availability(db, student_id) == prospects.availability
    and promises.lacks_class(db, student_id) == prospects.lacks_class
}

proof fn reach_is_the_same(
  db: State,
  student_id: Str,
  prospects: Prospects,
  topic_id: Str,
  day_number: Int,
) {
  require are_prospects(db, student_id, prospects)
  claim planner.is_out_of_reach(prospects, topic_id)
    != promises.can_learn(db, student_id, prospects.now, topic_id)
  claim planner.can_learn_by(prospects, topic_id, day_number)
    == promises.can_learn_by(db, student_id, prospects.now, topic_id, day_number)
}

proof fn finish_is_earliest(
  db: State,
  student_id: Str,
  class_ids: [Text],
  prospects: Prospects,
  missing: [Text],
  finish: Finish,
) {
  require are_prospects(db, student_id, prospects)
  require every id: Text {
    missing.has(id) == promises.is_missing(db, student_id, class_ids, id)
  }

  require finish == prospects.finish(missing)
  claim promises.is_earliest(db, student_id, class_ids, prospects.now, finish)

  last = if finish is :on(day) { Int(day.day_number()) } else { 0 }
  prove every id: Text {
    planner.is_out_of_reach(prospects, id) != promises.can_learn(db, student_id, prospects.now, id)
      and planner.can_learn_by(prospects, id, last)
        == promises.can_learn_by(db, student_id, prospects.now, id, last)
      and planner.can_learn_by(prospects, id, last - 1)
        == promises.can_learn_by(db, student_id, prospects.now, id, last - 1)
  } by {
    reach_is_the_same(db, student_id, prospects, id, last)
    reach_is_the_same(db, student_id, prospects, id, last - 1)
  }
}
