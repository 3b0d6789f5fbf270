// The rows that the server saves. A form shows the message that follows each `where`.
import time
import tzdata
import server/store
import ../share/timing { ends_by_midnight, every_weekday, Minutes, Span, WallTime, Weekday }

pub type UserName = Text
  where not it.is_blank() and it.char_count() <= 100, "Enter a name of up to 100 characters."

pub type Title = Text
  where not it.is_blank() and it.char_count() <= 80, "Enter a title of up to 80 characters."

pub type ClassName = Text
  where not it.is_blank() and it.char_count() <= 80, "Enter a name of up to 80 characters."

// A kind of license, such as for cars or for motorcycles.
pub data LicenseClass { name: ClassName }

// The cycles teach the required topics in the order of their positions. Any other topic is an
// extra, which is scheduled by hand and isn't needed to finish.
pub data Topic {
  title: Title,
  minimum: Minutes,
  is_required: Bool,
  position: Int,
  class_ids: List<Text> = [],  // The classes that require it. With none, everyone does.
} where is_required or class_ids.is_empty()

pub fn Topic.is_only_for_others(self, own_class_ids: [Text]) -> Bool {
  not @class_ids.is_empty() and not @class_ids.any(id => own_class_ids.has(id))
}

// `zone` is a name from the tz database. The timetable's dates and times are those on its clocks.
pub data School { name: UserName = "Theory lessons", zone: Text = "UTC" }

pub fn School.wall_time(self, now: Moment) -> WallTime {
  local = (tzdata.load(@zone) else panic("only a known zone is saved")).to_local(now)
  WallTime { day: local.date, clock: local.time }
}

// A session has its own copy of its topic's minimum, which stays as it was once it has begun.
pub data Session {
  topic_id: Text,
  instructor_id: Text,
  span: Span,
  minimum: Minutes,
  is_canceled: Bool = false,
  is_in_cycle: Bool = false,     // False for a session that was added by hand.
  cycle_class_id: Text? = none,  // The class whose cycle added it, unless the main cycle did.
} where is_canceled or minimum <= span.length

// A time at which the school teaches every week.
pub data Slot {
  weekday: Weekday,
  start: time.TimeOfDay,
  length: Minutes,
  instructor_id: Text,
  class_id: Text? = none,  // The class that it's kept for. The main cycle has the other times.
} where ends_by_midnight(start, length)

pub fn Slot.on(self, day: time.Date) -> Span { Span { day, start: @start, length: @length } }

pub type Missed = Int where 0 <= it <= 480, "Enter the minutes that you missed, or 0."
pub type Note = Text where it.char_count() <= 300, "Keep the note to 300 characters."

pub type Reason = Text
  where not it.is_blank() and it.char_count() <= 300, "Say why, in up to 300 characters."

pub type Verdict = waiting | accepted | returned(Reason)

// A student's claim to have attended a session, and what its instructor has said to it.
pub data Attendance { missed: Missed, note: Note, handed_in: Moment, verdict: Verdict }

// Why a claim was last returned, kept once its student has handed it in again or withdrawn it.
pub data PastReturn { reason: Reason }

// The classes that the office has given a student.
pub data Enrollment { class_ids: List<Text> }

// When a student can come.
pub data Availability {
  weekdays: List<Weekday> = every_weekday,
  skips: List<Span> = [],  // The single times at which they've said that they can't.
  // Sessions that an earlier release saved, until a start converts them.
  skipped_ids: List<Text> = [],
}

pub Availability is store.Row { skipped_ids as "skipped" }
