// Plays generated steps on the real server and on a plain model of the school. After each one, it
// compares what the students and the staff are sent. The model calls none of the app's code.
import calls { Edit, Seen }
import random
import time
import server/scenarios { TestClient, wait }
import ../share/timing { day, span, Span, Weekday }
import ./availability
import ./chores
import ./claims { ClaimDetails }
import ./cycle { Outlook }
import ./enrollments
import ./helpers/accounts { id_of, invited, signed_in }
import ./helpers/attendance { accept, change_claim, hand_in, send_back, withdraw }
import ./helpers/curriculum { add_class, add_topic, edit_topic, set_classes }
import ./helpers/scheduling {
  add_session, add_weekly_time, clear_from_today, fill, move_session, seen_session, set_zone,
}
import ./helpers/substituting { shown_for, substitute }
import ./main { play }
import ./planner { Finish }
import ./progress { Progress, Standing }
import ./sessions
import ./students
import ./substitutes { Substitution }
import ./timetable
import ./topics { TopicDetails }
import ./week { SlotDetails }

// ## The model

type Outcome = accepted | waiting | returned

// Times are hours since the Monday before the scene, by the school's clocks.
data Lesson {
  id: Text = "",
  topic: Int,
  hour: Int,
  length: Int,
  minimum: Int,
  is_canceled: Bool = false,
  is_in_cycle: Bool = false,
  cycle: Int? = none,  // A class, or none for the main cycle.
  teacher: Int = 0,    // Ivo has all of the usual week.
}

const teacher_names: List<Text> = ["ivo", "jo"]

data Subject { id: Text, minimum: Int = 80, is_required: Bool = true, classes: List<Int> = [] }
data Entry { lesson: Int, missed: Int, outcome: Outcome }

data Pupil {
  id: Text,
  classes: List<Int> = [],
  entries: List<Entry> = [],
  days_off: List<Int> = [],
  skipped: List<Lesson> = [],  // Each is as it was when it was skipped.
}

// The lessons are in the order that they start. Only those to come are added, moved or removed.
data Model {
  hour: Int,
  subjects: List<Subject>,
  lessons: List<Lesson>,
  pupils: List<Pupil>,
  class_ids: List<Text> = [],  // There are none until the office takes up classes.
  kept_for: List<Int?> = List.filled(usual_week.size, none),  // For each time of the usual week.
}

fn date_at(hour: Int) -> time.Date { day("2027-02-22").plus_days(hour / 24) else never }

fn Lesson.span(self) -> Span {
  span("{date_at(@hour)}", "{(@hour % 24).zero_pad(2)}:00", @length)
}

fn Lesson.meets(self, other: Lesson) -> Bool {
  (first, second) = if @hour <= other.hour { (self, other) } else { (other, self) }
  (second.hour - first.hour) * 60 < first.length
}

fn Pupil.skips(self, lesson: Lesson) -> Bool { @skipped.any(it => it.meets(lesson)) }

fn Pupil.skipping(self, lesson: Lesson) -> Pupil { Pupil { ..self, skipped: @skipped + [lesson] } }

fn Pupil.also_on(self, weekday: Int) -> Pupil {
  Pupil { ..self, days_off: @days_off.filter(it => it != weekday) }
}

fn Model.required(self) -> List<Int> { [0, 1, 2].filter(topic => @subjects[topic].is_required) }

fn Model.needed(self, pupil: Pupil) -> List<Int> {
  var needed = Set.of(@required().filter(topic => @subjects[topic].classes.is_empty()))
  for one in pupil.classes {
    for topic in @topics_of(one) { needed.add(topic) }
  }

  [0, 1, 2].filter(topic => needed.has(topic))
}

fn Model.topics_of(self, one: Int) -> List<Int> {
  @required().filter(topic => @subjects[topic].classes.has(one))
}

// The main cycle teaches what someone would need who had every class that has no time of its own.
fn Model.taught_by(self, cycle: Int?) -> List<Int> {
  if cycle is some(one) { return @topics_of(one) }
  @needed(Pupil { id: "", classes: @classes().filter(one => not @kept_for.has(one)) })
}

// Returns how many topics run short, and the cycle that the office is sent to.
fn Model.shortage(self) -> (Int, Text?)? {
  short = @required().filter(topic => @to_come().count(it => it.topic == topic) < 2)
  var cycles: List<Int?> = [none]
  for one in @classes() {
    if @kept_for.has(one) { cycles.push(one) }
  }

  first = try cycles.find_where(cycle => @taught_by(cycle).any(topic => short.has(topic)))
  (short.size, @id_of(cycles[first]))
}

fn Model.classes(self) -> List<Int> { List.filled_by(@class_ids.size, one => one) }
fn Model.ids_of(self, classes: [Int]) -> List<Text> { classes.map(one => @class_ids[one]) }
fn Model.id_of(self, cycle: Int?) -> Text? { @class_ids[try cycle] }

fn Model.lacks_class(self, pupil: Pupil) -> Bool {
  pupil.classes.is_empty() and not @class_ids.is_empty()
}

fn Model.missing(self, pupil: Pupil, counted: [Outcome]) -> List<Int> {
  var missing = @needed(pupil)
  for entry in pupil.entries {
    lesson = @lessons[entry.lesson]
    if counted.has(entry.outcome) and lesson.length - entry.missed >= lesson.minimum {
      missing.retain(topic => topic != lesson.topic)
    }
  }

  missing
}

fn Model.to_come(self) -> List<Lesson> {
  @lessons.filter(it => it.hour > @hour and not it.is_canceled)
}

fn Model.suitable(self, pupil: Pupil) -> List<Lesson> {
  @to_come().filter(it => not pupil.days_off.has(it.hour / 24 % 7 + 1) and not pupil.skips(it))
}

fn Model.is_taken(self, lesson: Lesson) -> Bool {
  @lessons.any(it => it.id != lesson.id and not it.is_canceled and it.meets(lesson))
}

// Goes to every lesson that suits, until nothing is missing.
fn Model.finish(self, pupil: Pupil, counted: [Outcome] = [:accepted]) -> Finish {
  var missing = @missing(pupil, counted)
  if missing.is_empty() {
    return if @lacks_class(pupil) { :awaits_class } else { :done }
  }

  for lesson in @suitable(pupil) {
    missing.retain(topic => topic != lesson.topic)
    if missing.is_empty() { return :on(date_at(lesson.hour)) }
  }

  :unknown
}

// ## Comparing

const weekdays: List<Int> = [1, 2, 3, 4, 5, 6, 7]

fn Model.check_progress(self, pupil: Pupil, sent: Progress) {
  expect sent.today == date_at(@hour)
  expect sent.finish == @finish(pupil)
  expect sent.finish_if_accepted == @finish(pupil, [:accepted, :waiting])
  expect sent.lacks_class == @lacks_class(pupil)
  expect sent.classes.map(it => (it.id, it.finish))
    == pupil.classes.map(one => (@class_ids[one], @finish(Pupil { ..pupil, classes: [one] })))
  expect sent.weekdays.map(it => Int(it)) == weekdays.filter(it => not pupil.days_off.has(it))
  expect sent.skipped.map(it => it.id) == @to_come().filter(it => pupil.skips(it)).map(it => it.id)
  expect sent.shortcuts.map(it => (Int(it.weekday), it.finish))
    == weekdays.map(it => (it, @finish(pupil.also_on(it)))).filter(it => it.1 != @finish(pupil))

  needed = @missing(pupil, [:accepted, :waiting])
  returned = pupil.entries.filter(it => it.outcome is :returned).map(it => @lessons[it.lesson])
  expect sent.returned == returned.count(it => needed.has(it.topic) and not it.is_canceled)

  expect sent.topics.map(it => it.id) == @needed(pupil).map(topic => @subjects[topic].id)
  for place, topic in @needed(pupil) {
    shown = sent.topics[place]
    expect shown.number == @required().count(other => other <= topic)
    if not @missing(pupil, [:accepted]).has(topic) {
      expect shown.standing is :completed and shown.pick is none and shown.other_weekdays.is_empty()
      continue
    }

    expect shown.standing == if needed.has(topic) { Standing.missing } else { :waiting }
    choices = @suitable(pupil).filter(it => it.topic == topic)
    expect shown.pick?.session.id == choices.first()?.id
    pick = shown.pick else {
      expect shown.other_weekdays.map(it => Int(it)) == weekdays.filter(
        weekday => @suitable(pupil.also_on(weekday)).any(it => it.topic == topic)
      )
      continue
    }

    expect pick.session.span == choices[0].span() and pick.session.minimum == choices[0].minimum
    expect pick.session.instructor == teacher_names[choices[0].teacher]
    expect pick.instead == choices.get(1).map(it => it.span())
    expect pick.delay == match (@finish(pupil), @finish(pupil.skipping(choices[0]))) {
      (:on(planned), :on(delayed)) => some(time.days_between(planned, delayed))
      else => none
    }
  }
}

data Cast {
  office: TestClient,
  teachers: List<TestClient>,
  teacher_ids: List<Text>,
  students: List<TestClient>,
}

// A cycle goes on from its last lesson that isn't canceled.
fn Model.check_outlook(self, cycle: Int?, sent: Outlook) {
  to_come = @to_come().filter(it => it.is_in_cycle and it.cycle == cycle)
  expect sent.topics.map(it => it.id) == @taught_by(cycle).map(topic => @subjects[topic].id)
  expect sent.upcoming.count == to_come.size
  expect sent.upcoming.last_day == to_come.last().map(it => date_at(it.hour))
  first_topic = @taught_by(cycle).first() else {
    expect sent.suggested is none
    return
  }

  reached = @lessons.last_where(
    it => it.is_in_cycle and it.cycle == cycle and not it.is_canceled
  )?.topic else -1
  topic = @taught_by(cycle).first_where(it => it > reached) else first_topic
  expect sent.suggested?.topic_id == @subjects[topic].id
  expect sent.suggested?.first_day == date_at(to_come.last().map(it => it.hour + 24) else @hour)
}

fn Model.check(self, cast: Cast) {
  @check_outlook(none, cast.office.send(Server.cycle.outlook(none)))
  for one, id in @class_ids {
    @check_outlook(one, cast.office.send(Server.cycle.outlook(id)))
  }

  told = cast.office.send(Server.chores.list())
  expect told.sum(it => if it is :set_classes(count) { count } else { 0 })
    == @pupils.count(pupil => @lacks_class(pupil))
  expect told.filter(it => it is :fill_timetable(_, _))
    == if @shortage() is some((count, id)) { [:fill_timetable(count, id)] } else { [] }

  roster = cast.teachers[0].send(Server.students.list())
  expect roster.students.size == @pupils.size
  for index, pupil in @pupils {
    sent = cast.students[index].send(Server.progress.mine())
    @check_progress(pupil, sent)
    expect cast.teachers[0].send(Server.students.one(pupil.id)).progress == sent

    listed = roster.students.first_where(it => it.id == pupil.id) else never
    attended = pupil.entries.filter(it => it.outcome is :accepted)
    expect listed.finish == @finish(pupil)
    expect listed.topic_count == @needed(pupil).size
    expect listed.completed == @needed(pupil).size - @missing(pupil, [:accepted]).size
    expect listed.last_attended == attended.map(it => date_at(@lessons[it.lesson].hour)).max()
  }
}

// ## Steps

// The usual week, as weekdays and hours. A lesson of 120 minutes at 9 or 18 touches some of these.
const usual_week: List<(Weekday, Int)> = [(2, 10), (3, 18), (4, 11), (4, 19), (5, 9), (6, 20)]

// A week of lessons has been taught, and two are to come. Some days have two lessons, and some
// none. The office has added them by hand, and may have filled the times between.
fn set_up(edit rng: random.Rng) -> (Model, Cast) {
  (office, (ivo, ivo_id)) = (signed_in("admin"), invited("ivo", :instructor))
  (zone, offset) = [("UTC", 0), ("Asia/Tokyo", 9), ("Pacific/Honolulu", -10)][rng.below(3)]
  set_zone(office, zone)
  subjects = ["Signs", "Speed", "Parking"].map(title => Subject { id: add_topic(office, title) })
  for (weekday, hour) in usual_week {
    add_weekly_time(office, weekday, ivo_id, "{hour.zero_pad(2)}:00")
  }

  joined = ["ann", "bo"].map(name => invited(name))
  pupils = joined.map(it => Pupil { id: it.1 })
  var model = Model { hour: 7 * 24 + 9 + offset, subjects, lessons: [], pupils }
  for date in 0..21 {
    for start in [9, 18] {
      if rng.below(2) == 0 { continue }
      (topic, hour, length) = (rng.below(3), date * 24 + start, [90, 100, 120][rng.below(3)])
      var lesson = Lesson { topic, hour, length, minimum: 80 }
      lesson.id = add_session(office, model.subjects[topic].id, ivo_id, lesson.span())
      model.lessons.push(lesson)
    }
  }

  if rng.below(3) > 0 { model.take_up_classes(office, edit rng) }
  if rng.below(3) > 0 { model.refill(office, edit rng) }
  (jo, jo_id) = invited("jo", :instructor)
  (
    model,
    Cast {
      office,
      teachers: [ivo, jo],
      teacher_ids: [ivo_id, jo_id],
      students: joined.map(it => it.0),
    },
  )
}

// Picks one of the first so many lessons, and favors those that have a returned claim.
fn Model.pick_lesson(self, count: Int, edit rng: random.Rng) -> Int {
  returned = @pupils.flat_map(pupil => pupil.entries).filter(it => it.outcome is :returned)
  returned.get(rng.below(4))?.lesson else rng.below(count)
}

// Hands in a claim, or else changes or withdraws the one that's there. Its teacher may then decide
// it.
fn Model.attend(edit self, cast: Cast, who: Int, edit rng: random.Rng) {
  ended = @lessons.count(it => it.hour + 2 <= @hour)
  if ended == 0 { return }
  (lesson, missed) = (@pick_lesson(ended, edit rng), [0, 5, 10, 11, 20, 45][rng.below(6)])
  (student, id) = (cast.students[who], copy @lessons[lesson].id)
  teacher = cast.teachers[@lessons[lesson].teacher]
  edit entries = @pupils[who].entries
  if @lessons[lesson].is_canceled {
    expect hand_in(student, id) fails e and e.kind is :forbidden
    found = entries.find_where(it => it.lesson == lesson) else return
    expect change_claim(student, id, ClaimDetails { missed, note: "" }) fails e
      and e.kind is :forbidden
    expect accept(teacher, student, id) fails e and e.kind is :forbidden
    if rng.below(2) == 0 { return }
    entries.remove(found)
    return withdraw(student, id)
  }

  if entries.find_where(it => it.lesson == lesson) is some(found) {
    if entries[found].outcome is :accepted {
      expect withdraw(student, id) fails e and e.kind is :forbidden
      send_back(teacher, student, id, "I mixed you up")
    }

    entries.remove(found)
    if rng.below(3) == 0 { return withdraw(student, id) }
    change_claim(student, id, ClaimDetails { missed, note: "" })
  } else {
    hand_in(student, id, missed)
  }

  outcome = Outcome.all[rng.below(3)]
  if outcome is :accepted { accept(teacher, student, id) }
  if outcome is :returned { send_back(teacher, student, id, "I didn't see you") }
  entries.push(Entry { lesson, missed, outcome })
}

fn Model.toggle_weekday(edit self, cast: Cast, who: Int, weekday: Weekday) {
  edit days_off = @pupils[who].days_off
  can_come = days_off.has(weekday)
  cast.students[who].send(Server.availability.set_weekday(weekday, can_come))
  if can_come { days_off.retain(it => it != weekday) } else { days_off.push(weekday) }
}

fn Model.toggle_skip(edit self, cast: Cast, who: Int, ahead: Int) {
  lesson = @to_come().get(ahead) else return
  edit pupil = @pupils[who]
  is_skipped = not pupil.skips(lesson)
  cast.students[who].send(Server.availability.set_skipped(lesson.id, is_skipped))
  if is_skipped {
    pupil.skipped.push(lesson)
  } else {
    pupil.skipped.retain(it => not it.meets(lesson))
  }
}

// Moves one of the next lessons, or adds one, within two hours of a skip or of another lesson.
fn Model.reschedule(edit self, cast: Cast, edit rng: random.Rng) {
  to_come = @to_come()
  var lesson = copy (to_come.get(rng.below(4)) else return)
  landmarks = @pupils.flat_map(it => it.skipped) + [to_come[rng.below(to_come.size)]]
  lesson.hour = landmarks[rng.below(landmarks.size)].hour + rng.below(5) - 2
  lesson.length = [90, 120][rng.below(2)]
  if rng.below(3) == 0 { lesson = Lesson { ..lesson, id: "", is_in_cycle: false } }
  if lesson.hour <= @hour or lesson.hour % 24 > 22 or @is_taken(lesson) { return }
  if lesson.id.is_empty() {
    lesson.id = add_session(
      cast.office,
      @subjects[lesson.topic].id,
      cast.teacher_ids[lesson.teacher],
      lesson.span(),
    )
  } else {
    move_session(cast.office, lesson.id, lesson.span())
    @lessons.retain(it => it.id != lesson.id)
  }

  @lessons.push(lesson)
  @lessons.sort_by(it => it.hour)
}

fn Model.pick_classes(self, edit rng: random.Rng) -> List<Int> {
  mask = rng.below(4)
  @classes().filter(one => mask & (1 << one) != 0)
}

// That's a class or none, as for a cycle or a weekly time.
fn Model.pick_cycle(self, edit rng: random.Rng) -> Int? { @classes().get(rng.below(4)) }

fn Model.take_up_classes(edit self, office: TestClient, edit rng: random.Rng) {
  @class_ids = ["Car", "Motorcycle"].map(name => add_class(office, name))
  for topic in 0..3 {
    was = copy @subjects[topic]
    @edit_topic(office, topic, was.minimum, was.is_required, @pick_classes(edit rng))
  }

  for who in 0..2 { @enroll(office, who, edit rng) }
  for _ in 0..3 { @keep_time(office, edit rng) }
}

// Sets one student's classes, or else gives a class to those who have none.
fn Model.enroll(edit self, office: TestClient, who: Int, edit rng: random.Rng) {
  if rng.below(4) > 0 {
    @pupils[who].classes = @pick_classes(edit rng)
    return set_classes(office, @pupils[who].id, @ids_of(@pupils[who].classes))
  }

  one = rng.below(2)
  expect office.send(Server.enrollments.give(@pupils.map(it => it.id), @class_ids[one]))
    == @pupils.count(it => it.classes.is_empty())
  for edit pupil in @pupils {
    if pupil.classes.is_empty() { pupil.classes.push(one) }
  }
}

// Removes one of the week's times, and adds it again for a class or for none.
fn Model.keep_time(edit self, office: TestClient, edit rng: random.Rng) {
  index = rng.below(usual_week.size)
  slot = copy office.send(Server.week.slots())[index]
  @kept_for[index] = @pick_cycle(edit rng)
  office.send(Server.week.remove_slot(slot.id))
  office.send(Server.week.add_slot(SlotDetails {
    ..slot.details,
    class_id: @id_of(@kept_for[index]),
  }))
}

// Clears one cycle from today, and fills the next two weeks.
fn Model.refill(edit self, office: TestClient, edit rng: random.Rng) {
  chosen = @pick_cycle(edit rng)
  (now, before, cycle) = (@hour, @lessons.size, @taught_by(chosen))
  @lessons.retain(
    it => not it.is_in_cycle or it.cycle != chosen or it.hour <= now or it.is_canceled
  )
  expect clear_from_today(office, class_id: @id_of(chosen)) == before - @lessons.size
  if cycle.is_empty() { return }

  (first, last) = (rng.below(cycle.size), now / 24 * 24 + 14 * 24 - 1)
  var added = List<Lesson>()
  for hour in now + 1..=last {
    topic = cycle[(first + added.size) % cycle.size]
    lesson = Lesson {
      topic,
      hour,
      length: 90,
      minimum: @subjects[topic].minimum,
      is_in_cycle: true,
      cycle: chosen,
    }

    usual =
      usual_week.find_where(it => it.0 == hour / 24 % 7 + 1 and it.1 == hour % 24) else continue
    if @kept_for[usual] == chosen and not @lessons.any(it => it.meets(lesson)) {
      added.push(lesson)
    }
  }

  if added.is_empty() { return }
  expect fill(
    office,
    "{date_at(now)}",
    "{date_at(last)}",
    @subjects[cycle[first]].id,
    class_id: @id_of(chosen),
  ) == added.size
  for lesson in added {
    month = office.send(Server.timetable.month(date_at(lesson.hour).year_month()))
    saved = month.sessions.first_where(it => it.span == lesson.span())
    @lessons.push(Lesson { ..lesson, id: (saved else never).id })
  }

  @lessons.sort_by(it => it.hour)
}

// One teacher stands in for the other, from a day that may have passed. They get the lessons that
// have begun only if they're said to have taught them.
fn Model.stand_in(edit self, cast: Cast, edit rng: random.Rng) {
  (absent, first) = (rng.below(3) / 2, @hour / 24 + rng.below(12) - 7)
  last: Int? = if rng.below(3) == 0 { none } else { first + rng.below(10) - 1 }
  (now, has_taught) = (@hour, rng.below(2) == 0)
  var changed = List<Text>(), begun = List<Text>()
  for index in 0..@lessons.size {
    is_claimed = @pupils.any(pupil => pupil.entries.any(it => it.lesson == index))
    edit lesson = @lessons[index]
    is_on_those_days =
      first * 24 <= lesson.hour and (last is none or lesson.hour / 24 <= (last else 0))
    if lesson.teacher != absent or not is_on_those_days or is_claimed { continue }
    if lesson.hour <= now { begun.push(lesson.id) }
    if lesson.hour <= now and not has_taught { continue }
    lesson.teacher = 1 - absent
    changed.push(lesson.id)
  }

  asked = Substitution {
    absent_id: cast.teacher_ids[absent],
    substitute_id: cast.teacher_ids[1 - absent],
    first_day: date_at(first * 24),
    last_day: last.map(it => date_at(it * 24)),
  }

  :ready(affected) = cast.office.send(Server.substitutes.preview(asked)) else {
    expect changed.is_empty() and begun.is_empty()
    return
  }

  expect affected.begun.map(it => it.id).sorted() == begun.sorted()
  if changed.is_empty() {
    expect not begun.is_empty() and affected.to_come.is_empty()
    expect substitute(cast.office, asked) fails e and e.kind is :invalid
    return
  }

  // A canceled lesson may start with another, so ties are in no order.
  shown = shown_for(cast.office, asked, has_taught: has_taught)
  expect shown.map(it => it.id).sorted() == changed.sorted()
  expect shown.map(it => it.span.starts()) == shown.map(it => it.span.starts()).sorted()
  expect substitute(cast.office, asked, has_taught: has_taught) == changed.size
  for lesson in @lessons {
    saved = seen_session(cast.office, lesson.id).value
    expect saved.instructor == teacher_names[lesson.teacher] and saved.span == lesson.span()
    expect saved.minimum == lesson.minimum and saved.is_canceled == lesson.is_canceled
  }
}

fn Model.toggle_canceled(edit self, office: TestClient, index: Int) {
  var lesson = @lessons[index]
  lesson.is_canceled = not lesson.is_canceled
  call = Server.sessions.set_canceled(seen_session(office, lesson.id), lesson.is_canceled)
  if @pupils.any(
    pupil => pupil.entries.any(it => it.lesson == index and it.outcome is not :returned)
  ) {
    expect office.send(call) fails e and e.message.starts_with("Students have claimed")
    return
  }

  if not lesson.is_canceled and @is_taken(lesson) {
    expect office.send(call) fails e and e.message.starts_with("That overlaps")
    return
  }

  office.send(call)
  @lessons[index] = lesson
}

fn Model.edit_topic(
  edit self,
  office: TestClient,
  topic: Int,
  minimum: Int,
  is_required: Bool,
  classes: [Int],
) {
  id = copy @subjects[topic].id
  was = copy (office.send(Server.topics.list()).first_where(it => it.id == id) else never).details
  _ = office.send(Server.topics.update(id, Edit.of(was, TopicDetails {
    ..was,
    minimum,
    is_required,
    class_ids: @ids_of(classes),
  })))

  @subjects[topic] = Subject { id, minimum, is_required, classes: classes.filter(_ => is_required) }
  for edit lesson in @lessons {
    if lesson.topic == topic and lesson.hour > @hour { lesson.minimum = minimum }
  }
}

test "what the students and the staff are sent agrees with a plain model" (seed: u32)
    with scenarios {
  set_time_limit(5m)
  play(() => {
    var rng = random.new(seed)
    (start, cast) = set_up(edit rng)
    var model = start
    for _ in 0..78 {
      who = rng.below(2)
      match rng.below(23) {
        0..=4 => model.attend(cast, who, edit rng)
        5 | 6 => model.toggle_weekday(cast, who, rng.below(7) + 1)
        7..=9 => model.toggle_skip(cast, who, rng.below(4))
        10 | 11 => model.reschedule(cast, edit rng)
        12 => model.refill(cast.office, edit rng)
        13 | 14 => if not model.lessons.is_empty() {
          model.toggle_canceled(cast.office, model.pick_lesson(model.lessons.size, edit rng))
        }
        15 => model.edit_topic(
          cast.office,
          rng.below(3),
          [45, 80, 90][rng.below(3)],
          rng.below(3) > 0,
          model.pick_classes(edit rng),
        )
        16..=19 if model.class_ids.is_empty() => if rng.below(12) == 0 {
          model.take_up_classes(cast.office, edit rng)
        }
        16 | 17 => model.enroll(cast.office, who, edit rng)
        18 => model.keep_time(cast.office, edit rng)
        19 => model.refill(cast.office, edit rng)
        20 | 21 => model.stand_in(cast, edit rng)
        else => {
          hours = [1, 9, 15, 24][rng.below(4)]
          wait(1h * hours)
          model.hour += hours
        }
      }

      model.check(cast)
    }
  })
}
