// How dates, times and a few notices are put into words.
import locale
import time
import ../../share/timing { Span }
import ../../src/sessions { ShownSession }

// By the school's calendar, which the device's may not match. The layout keeps it up to date.
var this_year: Int? = none

pub fn set_this_year(year: Int) { @this_year = year }

// As in "Mar 2", or "Dec 28, 2026" if that's another year.
fn month_and_day(day: time.Date) -> Text {
  if @this_year == Int(day.year) { locale.date(day, :month_and_day) } else { locale.date(day) }
}

// As in "Tue, Mar 2".
pub fn short_date(day: time.Date) -> Text {
  "{locale.date(day, :short_weekday)}, {month_and_day(day)}"
}

// As in "Tue, Mar 2 at 6:00 PM".
pub fn date_and_time(span: Span) -> Text { "{short_date(span.day)} at {locale.time(span.start)}" }

// Tells one session from the rest, as in "Signs on Mar 2".
pub fn session_name(session: ShownSession) -> Text {
  "{session.title} on {month_and_day(session.span.day)}"
}

// Ends a sentence about a claim for this session.
pub fn why_stuck(session: ShownSession) -> Text {
  "can't be decided, since {session.instructor} no longer teaches here."
}

pub const stuck_advice = "Ask the office, or attend again if you still need the topic."

pub table days_ahead(days: Int) -> Text {
  0    => "today"
  1    => "tomorrow"
  else => "in {days} days"
}
