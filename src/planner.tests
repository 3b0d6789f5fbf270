import ../share/timing { at, day, every_weekday, span }

fn offer(id: Str, topic_id: Str, date: Str, is_canceled: Bool = false) -> Offer {
  Offer { id, topic_id, span: span(date), is_canceled }
}

// These are out of order on purpose.
const march_offers: List<Offer> = [
  offer("thu 11", "signs", "2027-03-11"),
  offer("tue 2", "signs", "2027-03-02"),
  offer("wed 3", "speed", "2027-03-03", is_canceled: true),
  offer("thu 4", "speed", "2027-03-04"),
  offer("tue 16", "speed", "2027-03-16"),
  offer("tue 9", "parking", "2027-03-09"),
  offer("past", "parking", "2027-02-25"),
]

// It's Monday morning.
fn march(take weekdays: List<Weekday> = every_weekday) -> Prospects {
  now = at("2027-03-01", "09:00")
  Prospects { offers: march_offers, availability: Availability { weekdays }, now }
}

const all: List<Text> = ["signs", "speed", "parking"]

test "the finish is the day of the last session that's needed" {
  expect all.map(id => march().next_session(id)?.id else "") == ["tue 2", "thu 4", "tue 9"]
  expect march().finish(all) == :on(day("2027-03-09"))
  expect march().finish(["signs", "speed"]) == :on(day("2027-03-04"))
  expect march().finish([]) == :done
}

test "only the ticked weekdays are used" {
  expect march([2]).finish(all) == :on(day("2027-03-16"))
  expect march([4]).finish(all) == :unknown
  expect march([]).finish(all) == :unknown and march([]).finish([]) == :done
}

test "a session today is suitable until the minute that it starts" {
  expect Prospects { ..march(), now: at("2027-03-02", "17:59") }.next_session("signs")?.id
    == "tue 2"
  expect Prospects { ..march(), now: at("2027-03-02", "18:00") }.next_session("signs")?.id
    == "thu 11"
}

test "a skip costs the days by which the finish moves, and not the wait for the next session" {
  expect march().skip_delay(all, span("2027-03-02")) == 2
  expect march().skip_delay(all, span("2027-03-04")) == 7
  expect march().skip_delay(all, span("2027-03-09")) is none
  expect march().skipping(span("2027-03-04")).skip_delay(all, span("2027-03-02")) == 0
}

// ## Against a slow model

type Topic = signs | speed | parking
type DayInMarch = Int where 1 <= it <= 31
data Drawn { topic: Topic, day: DayInMarch, is_canceled: Bool }

// Lives through March, going to every session that it can. March 1 is a Monday. They're all at the
// same time of day, so a skip rules out its date.
fn lived_finish(drawn: [Drawn], weekdays: [Weekday], today: Int, skipped: Int?) -> Int? {
  var learned = Set<Topic>()
  for date in today + 1..=31 {
    for session in drawn {
      is_free = weekdays.has((date - 1) % 7 + 1) and date != skipped
      if session.day == date and is_free and not session.is_canceled { learned.add(session.topic) }
    }

    if learned.size == Topic.all.size { return date }
  }

  none
}

test "it agrees with living through the month" (
  drawn: [Drawn; 24],
  off: [Weekday; 2],
  today: DayInMarch,
) {
  weekdays = every_weekday.filter(weekday => not off.has(weekday))
  offers = List.filled_by(drawn.size, i => {
    offer("{i}", drawn[i].topic.name, "2027-03-{drawn[i].day.zero_pad(2)}", drawn[i].is_canceled)
  })

  now = at("2027-03-{today.zero_pad(2)}", "20:00")
  prospects = Prospects { offers, availability: Availability { weekdays }, now }
  last = lived_finish(drawn, weekdays, today, none) else {
    expect prospects.finish(all) == :unknown
    return
  }

  expect prospects.finish(all) == :on(day("2027-03-{last.zero_pad(2)}"))
  for index in 0..drawn.size {
    delayed = lived_finish(drawn, weekdays, today, drawn[index].day)
    expect prospects.skip_delay(all, offers[index].span) == delayed.map(date => date - last)
  }
}
