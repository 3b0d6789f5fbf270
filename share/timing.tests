pub fn day(text: Str) -> time.Date { time.Date.parse(text) else panic("not a date") }
pub fn clock(text: Str) -> time.TimeOfDay { time.TimeOfDay.parse(text) else panic("not a time") }

pub fn span(date: Str, start: Str = "18:00", length: Minutes = 90) -> Span {
  Span { day: day(date), start: clock(start), length }
}

pub fn at(date: Str, time_of_day: Str) -> WallTime {
  WallTime { day: day(date), clock: clock(time_of_day) }
}

test "a session has begun from its first minute, and ended after its last" {
  evening = span("2027-03-01")
  expect not evening.has_begun(at("2027-03-01", "17:59:59"))
  expect evening.has_begun(at("2027-03-01", "18:00"))
  expect not evening.has_ended(at("2027-03-01", "19:29:59"))
  expect evening.has_ended(at("2027-03-01", "19:30"))
  expect evening.has_ended(at("2027-03-02", "00:00"))
}

test "one session may start as another ends" {
  evening = span("2027-03-01")
  expect evening.overlaps(span("2027-03-01", "19:29"))
  expect not evening.overlaps(span("2027-03-01", each("16:30", "19:30")))
  expect not evening.overlaps(span("2027-03-02"))
}

expect ends_by_midnight(clock("22:30"), 90) and not ends_by_midnight(clock("22:31"), 90)
