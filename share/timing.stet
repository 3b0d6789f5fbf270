// When things happen. All of it is by the school's own clocks, so that a session at 18:00 stays at
// 18:00 when they change, and its weekday is the one that a student would name.
import time

const minutes_in_a_day = 24 * 60

pub type Minutes = Int where 1 <= it <= 480, "Enter from 1 to 480 minutes."

// From 1 for Monday to 7 for Sunday.
pub type Weekday = Int where 1 <= it <= 7, "Choose a day of the week."

pub const every_weekday: List<Weekday> = [1, 2, 3, 4, 5, 6, 7]

// What the school's calendar and clock show.
pub data WallTime { day: time.Date, clock: time.TimeOfDay }

// The time that a session takes up.
pub data Span { day: time.Date, start: time.TimeOfDay, length: Minutes }
  where ends_by_midnight(start, length), "A session has to end by midnight."

pub fn minute_of_day(clock: time.TimeOfDay) -> Int { clock.hour * 60 + clock.minute }

pub fn ends_by_midnight(start: time.TimeOfDay, length: Minutes) -> Bool {
  minute_of_day(start) + length <= minutes_in_a_day
}

// This and the next two count minutes since 1970, so that any two times can be compared.
pub fn WallTime.minute(self) -> Int { @day.day_number() * minutes_in_a_day + minute_of_day(@clock) }

pub fn Span.starts(self) -> Int { @day.day_number() * minutes_in_a_day + minute_of_day(@start) }
pub fn Span.ends(self) -> Int { @starts() + @length }

// The rules and the plan are stated with these, so their claims go by the calendar and the clock.
pub fn Span.has_begun(self, now: WallTime) -> Bool {
  claim result == has_come(@day, @start.hour * 60 + @start.minute, now)

  @starts() <= now.minute()
}

pub fn Span.has_ended(self, now: WallTime) -> Bool {
  claim result == has_come(@day, @start.hour * 60 + @start.minute + @length, now)

  @ends() <= now.minute()
}

spec fn has_come(day: time.Date, minutes_past_midnight: Int, now: WallTime) -> Bool {
  if day.day_number() != now.day.day_number() { return day.day_number() < now.day.day_number() }
  minutes_past_midnight <= now.clock.hour * 60 + now.clock.minute
}

pub fn Span.overlaps(self, other: Span) -> Bool {
  claim result == (max(@starts(), other.starts()) < min(@ends(), other.ends()))

  @starts() < other.ends() and other.starts() < @ends()
}
