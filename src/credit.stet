// Which topics a student has completed.
import ../share/minutes
import ../share/timing { Minutes }
import ./records { Missed, Verdict }

// One claim, with what matters about its session.
pub data Visit {
  topic_id: Text,
  length: Minutes,
  minimum: Minutes,
  missed: Missed,
  verdict: Verdict,
  is_canceled: Bool,
  instructor_id: Text,
}

// The brief's rule, for the claims to compare the code with.
pub spec fn has_credit(topic_id: Str, visits: [Visit]) -> Bool {
  any visit in visits {
    visit.topic_id == topic_id
      and visit.verdict == :accepted
      and visit.missed + visit.minimum <= visit.length
  }
}

// A claim that's waiting may yet count. One that was returned, or is too short, won't.
pub spec fn would_have_credit(topic_id: Str, visits: [Visit]) -> Bool {
  any visit in visits {
    visit.topic_id == topic_id
      and visit.verdict is not :returned(_)
      and visit.missed + visit.minimum <= visit.length
  }
}

pub fn Visit.completes(self, topic_id: Str) -> Bool {
  @topic_id == topic_id and @verdict is :accepted and minutes.is_enough(@length - @missed, @minimum)
}

// The required topics that no single visit completes, in their order.
pub fn missing(required: [Text], visits: [Visit]) -> List<Text> {
  claim result == required.filter(topic_id => not has_credit(topic_id, visits))

  required.filter(topic_id => not visits.any(visit => visit.completes(topic_id)))
}

// The same visits as they'd be if every claim that's waiting were accepted.
pub fn if_accepted(visits: [Visit]) -> List<Visit> {
  claim every topic_id: Text {
    has_credit(topic_id, result) == would_have_credit(topic_id, visits)
  }

  visits.map(visit => if visit.verdict is :waiting {
    Visit { ..visit, verdict: :accepted }
  } else {
    visit
  })
}

// ## What must never happen

// However many visits a student has, one more that's too short changes nothing.
pub proof fn partial_visits_never_add_up(topic_id: Str, visits: [Visit], partial: Visit) {
  require partial.length - partial.missed < partial.minimum
  claim has_credit(topic_id, visits + [partial]) == has_credit(topic_id, visits)
}

// Attending a completed topic again doesn't stand in for another, or undo anything.
pub proof fn a_topic_counts_once(topic_id: Str, visits: [Visit], again: Visit) {
  require has_credit(again.topic_id, visits)
  claim has_credit(topic_id, visits + [again]) == has_credit(topic_id, visits)
}
