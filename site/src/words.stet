// How dates, times and a few notices are put into words.
import locale
import time
import ../../share/timing { Span }
import ../../src/sessions { ShownSession }

// As in "Tue, Mar 2".
pub fn short_date(day: time.Date) -> Text {
  "{locale.date(day, :short_weekday)}, {locale.date(day, :month_and_day)}"
}

// As in "Tue, Mar 2 at 6:00 PM".
pub fn date_and_time(span: Span) -> Text { "{short_date(span.day)} at {locale.time(span.start)}" }

// Tells one session from the rest, as in "Signs on Mar 2".
pub fn session_name(session: ShownSession) -> Text {
  "{session.title} on {locale.date(session.span.day, :month_and_day)}"
}

// Ends a sentence about a claim for this session.
pub fn why_stuck(session: ShownSession) -> Text {
  "can't be decided, since {session.instructor} no longer teaches here."
}

pub const stuck_advice = "Ask the office, or attend again if you still need the topic."

pub table days_ahead(days: Int) -> Text {
  0    => "today"
  1    => "tomorrow"
  else => "in {days} days"
}
