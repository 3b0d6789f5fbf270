// Questions about the saved rows, which the rules, the queries and the mutations share.
part of state

// ## A session's claims

pub fn State.is_claimed(self, session_id: Str) -> Bool {
  @claims.count_by(it => it.session, session_id) > 0
}

pub fn State.has_standing_claim(self, session_id: Str) -> Bool {
  @claims.count_by(it => it.standing, session_id) > 0
}

// ## Classes

pub fn State.has_topic_for(self, class_id: Str) -> Bool {
  @topics.all().values().any(topic => topic.class_ids.has(class_id))
}

pub fn State.has_time_for(self, class_id: Str) -> Bool {
  claim result == any id: Text { @slots.row(id) is some(slot) and slot.class_id == class_id }

  @slots.all().values().any(slot => slot.class_id == class_id)
}

pub fn State.has_cycle_session_for(self, class_id: Str) -> Bool {
  @sessions.all().values().any(session => session.cycle_class_id == class_id)
}

// None stands for the main cycle.
fn State.is_cycle(self, class_id: Text?) -> Bool { @classes.has(class_id else return true) }

// ## The timetable

// The sessions on these days and those between, with their ids, in the order that they start.
pub fn State.sessions_between(self, first: time.Date, last: time.Date) -> List<(Text, Session)> {
  days = @sessions.all_by(it => it.day).from(first.day_number()).through(last.day_number())
  by_start(days.to_list())
}

pub fn State.sessions_from(self, first: time.Date) -> List<(Text, Session)> {
  claim every (id, session) in result { @sessions.row(id) == session }
  claim every (_, session) in result { session.span.day.day_number() >= first.day_number() }
  claim every id: Text {
    if @sessions.row(id) is some(session) and session.span.day.day_number() >= first.day_number() {
      result.has((id, session))
    }
  }

  rows = @sessions.all_by(it => it.day).from(first.day_number()).to_list()
  prove every (_, session) in rows { session.span.day.day_number() >= first.day_number() }
  by_start(rows)
}

fn by_start(rows: [(Text, Session)]) -> List<(Text, Session)> {
  claim is_permutation(result, rows)

  rows.sorted_by(((_, session)) => session.span.starts())
}

// No session but the one with this id takes place during `span`.
pub spec fn State.is_free(self, id: Str?, span: Span) -> Bool {
  every other_id: Text {
    if @sessions.row(other_id) is some(other) and other_id != id and not other.is_canceled {
      not other.span.overlaps(span)
    }
  }
}

pub spec fn State.has_no_overlap(self) -> Bool {
  every id: Text {
    if @sessions.row(id) is some(session) and not session.is_canceled { @is_free(id, session.span) }
  }
}

pub proof fn new_state_has_no_overlap() { claim State {}.has_no_overlap() }

// Returns a session, other than the one with this id, that takes place during `span`. Sessions end
// by midnight, so only one on the same day can.
pub fn State.clash(self, id: Str?, span: Span) -> Session? {
  claim (result is none) == @is_free(id, span)

  for row in @sessions.all_with_key(it => it.day, span.day.day_number()) {
    other = row.value()
    if row.key() != id and not other.is_canceled and other.span.overlaps(span) { return other }
  }

  none
}

// Whether the office has called off a session during `span`, as for a holiday.
pub fn State.is_called_off(self, span: Span) -> Bool {
  claim result == any id: Text {
    @sessions.row(id) is some(session) and session.is_canceled and session.span.overlaps(span)
  }

  that_day = @sessions.all_with_key(it => it.day, span.day.day_number()).values()
  that_day.any(session => session.is_canceled and session.span.overlaps(span))
}
