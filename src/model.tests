// Plays generated steps on the real server and on a plain model of the school. After each one, it
// compares what the students and the staff are sent. The model calls none of the app's code.
import calls { Edit, Seen }
import random
import time
import server/scenarios { TestClient, wait }
import ../share/timing { day, span, Span, Weekday }
import ./account { signed_in }
import ./availability
import ./claims { ClaimDetails }
import ./classroom { accept, change_claim, hand_in, send_back, withdraw }
import ./main { play }
import ./people { invited }
import ./planner { Finish }
import ./progress { Progress, Standing }
import ./school { set_zone }
import ./sessions { add_session, seen_session }
import ./students
import ./topics { add_topic, TopicDetails }

// ## The model

type Outcome = accepted | waiting | returned

// Times are hours since the Monday before the scene, by the school's clocks.
data Lesson { id: Text, topic: Int, hour: Int, length: Int, minimum: Int, is_canceled: Bool }
data Subject { id: Text, minimum: Int = 80, is_required: Bool = true }
data Entry { lesson: Int, missed: Int, outcome: Outcome }

data Pupil {
  id: Text,
  entries: List<Entry> = [],
  days_off: List<Int> = [],
  skipped: List<Text> = [],
}

// The lessons are in the order that they start.
data Model { hour: Int, subjects: List<Subject>, lessons: List<Lesson>, pupils: List<Pupil> }

fn date_at(hour: Int) -> time.Date { day("2027-02-22").plus_days(hour / 24) else never }

fn Lesson.span(self) -> Span {
  span("{date_at(@hour)}", "{(@hour % 24).zero_pad(2)}:00", @length)
}

fn Pupil.skipping(self, id: Str) -> Pupil { Pupil { ..self, skipped: @skipped + [Text(id)] } }

fn Pupil.also_on(self, weekday: Int) -> Pupil {
  Pupil { ..self, days_off: @days_off.filter(it => it != weekday) }
}

fn Model.required(self) -> List<Int> { [0, 1, 2].filter(topic => @subjects[topic].is_required) }

fn Model.missing(self, pupil: Pupil, counted: [Outcome]) -> List<Int> {
  var missing = @required()
  for entry in pupil.entries {
    lesson = @lessons[entry.lesson]
    if counted.has(entry.outcome) and lesson.length - entry.missed >= lesson.minimum {
      missing.retain(topic => topic != lesson.topic)
    }
  }

  missing
}

fn Model.to_come(self) -> List<Lesson> {
  @lessons.filter(it => it.hour > @hour and not it.is_canceled)
}

fn Model.suitable(self, pupil: Pupil) -> List<Lesson> {
  @to_come()
    .filter(it => not pupil.days_off.has(it.hour / 24 % 7 + 1) and not pupil.skipped.has(it.id))
}

// Goes to every lesson that suits, until nothing is missing.
fn Model.finish(self, pupil: Pupil, counted: [Outcome] = [:accepted]) -> Finish {
  var missing = @missing(pupil, counted)
  if missing.is_empty() { return :done }
  for lesson in @suitable(pupil) {
    missing.retain(topic => topic != lesson.topic)
    if missing.is_empty() { return :on(date_at(lesson.hour)) }
  }

  :unknown
}

// ## Comparing

const week: List<Int> = [1, 2, 3, 4, 5, 6, 7]

fn Model.check_progress(self, pupil: Pupil, sent: Progress) {
  expect sent.today == date_at(@hour)
  expect sent.finish == @finish(pupil)
  expect sent.finish_if_accepted == @finish(pupil, [:accepted, :waiting])
  expect sent.weekdays.map(it => Int(it)) == week.filter(it => not pupil.days_off.has(it))
  expect sent.skipped.map(it => it.id)
    == @to_come().map(it => it.id).filter(id => pupil.skipped.has(id))
  expect sent.shortcuts.map(it => (Int(it.weekday), it.finish))
    == week.map(it => (it, @finish(pupil.also_on(it)))).filter(it => it.1 != @finish(pupil))

  needed = @missing(pupil, [:accepted, :waiting])
  expect sent.returned
    == pupil.entries.count(it => it.outcome is :returned and needed.has(@lessons[it.lesson].topic))

  expect sent.topics.map(it => it.id) == @required().map(topic => @subjects[topic].id)
  for place, topic in @required() {
    shown = sent.topics[place]
    expect shown.number == place + 1
    if not @missing(pupil, [:accepted]).has(topic) {
      expect shown.standing is :completed and shown.pick is none and shown.other_weekdays.is_empty()
      continue
    }

    expect shown.standing == if needed.has(topic) { Standing.missing } else { :waiting }
    choices = @suitable(pupil).filter(it => it.topic == topic)
    expect shown.pick?.session.id == choices.first()?.id
    pick = shown.pick else {
      expect shown.other_weekdays.map(it => Int(it))
        == week.filter(weekday => @suitable(pupil.also_on(weekday)).any(it => it.topic == topic))
      continue
    }

    expect pick.session.span == choices[0].span() and pick.session.minimum == choices[0].minimum
    expect pick.instead == choices.get(1).map(it => it.span())
    expect pick.delay == match (@finish(pupil), @finish(pupil.skipping(choices[0].id))) {
      (:on(planned), :on(delayed)) => some(time.days_between(planned, delayed))
      else => none
    }
  }
}

data Cast { office: TestClient, ivo: TestClient, students: List<TestClient> }

fn Model.check(self, cast: Cast) {
  roster = cast.ivo.send(Server.students.list())
  expect roster.topic_count == @required().size and roster.students.size == @pupils.size
  for index, pupil in @pupils {
    sent = cast.students[index].send(Server.progress.mine())
    @check_progress(pupil, sent)
    expect cast.ivo.send(Server.students.one(pupil.id)).progress == sent

    listed = roster.students.first_where(it => it.id == pupil.id) else never
    attended = pupil.entries.filter(it => it.outcome is :accepted)
    expect listed.finish == @finish(pupil)
    expect listed.completed == @required().size - @missing(pupil, [:accepted]).size
    expect listed.last_attended == attended.map(it => date_at(@lessons[it.lesson].hour)).max()
  }
}

// ## Steps

// A week of lessons has been taught, and two are to come. Some days have two lessons, and some
// none.
fn set_up(edit rng: random.Rng) -> (Model, Cast) {
  (office, (ivo, ivo_id)) = (signed_in("admin"), invited("ivo", :instructor))
  (zone, offset) = [("UTC", 0), ("Asia/Tokyo", 9), ("Pacific/Honolulu", -10)][rng.below(3)]
  set_zone(office, zone)
  subjects = ["Signs", "Speed", "Parking"].map(title => Subject { id: add_topic(office, title) })
  joined = ["ann", "bo"].map(name => invited(name))
  pupils = joined.map(it => Pupil { id: it.1 })
  var model = Model { hour: 7 * 24 + 9 + offset, subjects, lessons: [], pupils }
  for date in 0..21 {
    for start in [9, 18] {
      if rng.below(2) == 0 { continue }
      (topic, hour, length) = (rng.below(3), date * 24 + start, [90, 100][rng.below(2)])
      var lesson = Lesson { id: "", topic, hour, length, minimum: 80, is_canceled: false }
      lesson.id = add_session(office, model.subjects[topic].id, ivo_id, lesson.span())
      model.lessons.push(lesson)
    }
  }

  (model, Cast { office, ivo, students: joined.map(it => it.0) })
}

// Hands in a claim, or else changes or withdraws the one that's there. Ivo may then decide it.
fn Model.attend(edit self, cast: Cast, who: Int, edit rng: random.Rng) {
  ended = @lessons.count(it => it.hour + 2 <= @hour)
  if ended == 0 { return }
  (lesson, missed) = (rng.below(ended), [0, 5, 10, 11, 20, 45][rng.below(6)])
  (student, id) = (cast.students[who], copy @lessons[lesson].id)
  if @lessons[lesson].is_canceled {
    expect hand_in(student, id) fails e and e.kind is :forbidden
    return
  }

  edit entries = @pupils[who].entries
  if entries.find_where(it => it.lesson == lesson) is some(found) {
    if entries[found].outcome is :accepted {
      expect withdraw(student, id) fails e and e.kind is :forbidden
      send_back(cast.ivo, student, id, "I mixed you up")
    }

    entries.remove(found)
    if rng.below(3) == 0 { return withdraw(student, id) }
    change_claim(student, id, ClaimDetails { missed, note: "" })
  } else {
    hand_in(student, id, missed)
  }

  outcome = Outcome.all[rng.below(3)]
  if outcome is :accepted { accept(cast.ivo, student, id) }
  if outcome is :returned { send_back(cast.ivo, student, id, "I didn't see you") }
  entries.push(Entry { lesson, missed, outcome })
}

fn Model.toggle_weekday(edit self, cast: Cast, who: Int, weekday: Weekday) {
  edit days_off = @pupils[who].days_off
  can_come = days_off.has(weekday)
  cast.students[who].send(Server.availability.set_weekday(weekday, can_come))
  if can_come { days_off.retain(it => it != weekday) } else { days_off.push(weekday) }
}

fn Model.toggle_skip(edit self, cast: Cast, who: Int, ahead: Int) {
  id = copy (@to_come().get(ahead) else return).id
  edit skipped = @pupils[who].skipped
  is_skipped = not skipped.has(id)
  cast.students[who].send(Server.availability.set_skipped(id, is_skipped))
  if is_skipped { skipped.push(id) } else { skipped.retain(it => it != id) }
}

fn Model.toggle_canceled(edit self, office: TestClient, index: Int) {
  var lesson = @lessons[index]
  lesson.is_canceled = not lesson.is_canceled
  call = Server.sessions.set_canceled(seen_session(office, lesson.id), lesson.is_canceled)
  if @pupils.any(pupil => pupil.entries.any(it => it.lesson == index)) {
    expect office.send(call) fails e and e.message.starts_with("Students have claimed")
    return
  }

  office.send(call)
  @lessons[index] = lesson
}

fn Model.edit_topic(edit self, office: TestClient, topic: Int, minimum: Int, is_required: Bool) {
  id = copy @subjects[topic].id
  was = copy (office.send(Server.topics.list()).first_where(it => it.id == id) else never).details
  _ = office.send(Server.topics.update(id, Edit.of(was, TopicDetails {
    ..was,
    minimum,
    is_required,
  })))

  @subjects[topic] = Subject { id, minimum, is_required }
  for edit lesson in @lessons {
    if lesson.topic == topic and lesson.hour > @hour { lesson.minimum = minimum }
  }
}

test "what the students and the staff are sent agrees with a plain model" (seed: u32)
    with scenarios {
  set_time_limit(5m)
  play(() => {
    var rng = random.new(seed)
    (start, cast) = set_up(edit rng)
    var model = start
    for _ in 0..40 {
      who = rng.below(2)
      match rng.below(11) {
        0..=4 => model.attend(cast, who, edit rng)
        5 | 6 => model.toggle_weekday(cast, who, rng.below(7) + 1)
        7 => model.toggle_skip(cast, who, rng.below(4))
        8 => if not model.lessons.is_empty() {
          model.toggle_canceled(cast.office, rng.below(model.lessons.size))
        }
        9 => model.edit_topic(
          cast.office,
          rng.below(3),
          [45, 80, 90][rng.below(3)],
          rng.below(3) > 0,
        )
        else => {
          hours = [1, 9, 15, 24][rng.below(4)]
          wait(1h * hours)
          model.hour += hours
        }
      }

      model.check(cast)
    }
  })
}
