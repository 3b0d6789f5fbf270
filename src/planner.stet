// Finds the earliest day on which a student could finish. No two sessions overlap, so a student can
// go to the first one that suits them for every missing topic, and is done after the last of those.
import time
import ../share/timing { Span, WallTime, Weekday }
import ./records { Availability }

pub data Offer { id: Text, topic_id: Text, span: Span, is_canceled: Bool }

// All that a plan is made from. The offers may be in any order. They're borrowed, so that the
// staff's list doesn't copy the timetable for each student.
pub data Prospects {
  offers: [Offer],
  availability: Availability,
  now: WallTime,
  lacks_class: Bool = false,  // The school has classes, and the student has none.
}

// It's `unknown` if some missing topic has no session that suits the student. One who lacks a class
// is never `done`, and `awaits_class` once nothing is missing.
pub type Finish = done | awaits_class | on(time.Date) | unknown

// ## The rules, for the claims to compare the code with

pub spec fn can_attend(prospects: Prospects, offer: Offer) -> Bool {
  not offer.is_canceled
    and prospects.now.minute() < offer.span.starts()
    and (any weekday in prospects.availability.weekdays { weekday == offer.span.day.weekday() })
    and (every skip in prospects.availability.skips { not skip.overlaps(offer.span) })
}

pub spec fn can_learn_by(prospects: Prospects, topic_id: Str, day_number: Int) -> Bool {
  any offer in prospects.offers {
    offer.topic_id == topic_id
      and can_attend(prospects, offer)
      and offer.span.day.day_number() <= day_number
  }
}

pub spec fn is_out_of_reach(prospects: Prospects, topic_id: Str) -> Bool {
  every offer in prospects.offers {
    offer.topic_id != topic_id or not can_attend(prospects, offer)
  }
}

// ## The plan

fn Prospects.suits(self, offer: Offer) -> Bool {
  not offer.is_canceled
    and not offer.span.has_begun(@now)
    and @availability.weekdays.has(offer.span.day.weekday())
    and not @is_skipped(offer)
}

// Only a skip on the same day can overlap, and comparing the days first is several times faster.
pub fn Prospects.is_skipped(self, offer: Offer) -> Bool {
  claim result == any skip in @availability.skips { skip.overlaps(offer.span) }

  @availability.skips.any(skip => skip.day == offer.span.day and skip.overlaps(offer.span))
}

// The first session on this topic that the student can attend.
pub fn Prospects.next_session(self, topic_id: Str) -> Offer? {
  claim (result is none) == is_out_of_reach(self, topic_id)
  claim if result is some(next) {
    @offers.has(next) and next.topic_id == topic_id and can_attend(self, next)
  }

  claim every other in @offers {
    if result is some(next) and other.topic_id == topic_id and can_attend(self, other) {
      next.span.starts() <= other.span.starts()
    }
  }

  suitable = @offers.filter(offer => offer.topic_id == topic_id and @suits(offer))
  suitable.min_by(offer => offer.span.starts())
}

pub fn Prospects.finish(self, missing: [Text]) -> Finish {
  claim (result is :done) == (missing.is_empty() and not @lacks_class)
  claim (result is :awaits_class) == (missing.is_empty() and @lacks_class)
  claim (result is :unknown) == (any topic_id in missing { is_out_of_reach(self, topic_id) })

  // Every topic can be learned by that day, and one of them can't be by the day before.
  claim if result is :on(day) {
    (every topic_id in missing { can_learn_by(self, topic_id, day.day_number()) })
      and (any topic_id in missing { not can_learn_by(self, topic_id, day.day_number() - 1) })
  }

  var latest: time.Date? = none
  for topic_id in missing {
    day = (@next_session(topic_id) else return :unknown).span.day
    if latest is some(so_far) and day.day_number() <= so_far.day_number() { continue }
    latest = day
  }

  if latest is some(day) { return :on(day) }
  if @lacks_class { :awaits_class } else { :done }
}

// ## What would change it

pub fn Prospects.also_on(self, weekday: Weekday) -> Prospects {
  // It ticks that weekday and no other, and changes nothing else.
  claim result.offers == @offers and result.now == @now and result.lacks_class == @lacks_class
  claim result.availability.skips == @availability.skips
  claim every other: Weekday {
    result.availability.weekdays.has(other)
      == (other == weekday or @availability.weekdays.has(other))
  }

  var changed = copy self
  changed.availability.weekdays.push(weekday)
  changed
}

pub fn Prospects.skipping(self, skip: Span) -> Prospects {
  // The claims below go through this, so it has its own: it rules out that time, and no other.
  claim result.offers == @offers
  claim every offer in @offers {
    can_attend(result, offer) == (can_attend(self, offer) and not skip.overlaps(offer.span))
  }

  var changed = copy self
  changed.availability.skips.push(skip)
  changed
}

// How many days later the student would finish if they skipped this time. It's none unless both
// days are known.
pub fn Prospects.skip_delay(self, missing: [Text], skip: Span) -> Int? {
  claim match (@finish(missing), @skipping(skip).finish(missing)) {
    (:on(planned), :on(delayed)) => result == delayed.day_number() - planned.day_number()
    else => result is none
  }

  // Nobody is told that skipping a session would have them finish sooner.
  claim if result is some(days) { days >= 0 }

  days_later(@finish(missing), @skipping(skip).finish(missing))
}

pub fn days_later(first: Finish, second: Finish) -> Int? {
  (:on(from), :on(to)) = (first, second) else return none
  to.day_number() - from.day_number()
}

// ## What must never happen

spec fn is_no_later(first: Finish, second: Finish) -> Bool {
  match (first, second) {
    (:done | :awaits_class, _) | (_, :unknown) => true
    (:on(a), :on(b)) => a.day_number() <= b.day_number()
    else => false
  }
}

// Nobody is advised to come on a weekday that would put their finish off, or lose them their date.
pub proof fn a_weekday_never_delays(prospects: Prospects, missing: [Text], weekday: Weekday) {
  claim is_no_later(prospects.also_on(weekday).finish(missing), prospects.finish(missing))
}

// Nor does it put the finish off to complete a topic, as when a claim is accepted.
pub proof fn a_topic_never_delays(prospects: Prospects, missing: [Text], fewer: [Text]) {
  require every topic_id in fewer { missing.has(topic_id) }
  claim is_no_later(prospects.finish(fewer), prospects.finish(missing))
}
