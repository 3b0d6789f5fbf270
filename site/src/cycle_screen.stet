// Where the office lays a cycle of topics over the weeks to come.
import calls { Seen }
import locale
import time
import widgets/dialog
import widgets/toasts
import ../../src/classes
import ../../src/cycle { Outlook, Stretch, Upcoming }
import ../../src/sessions { ShownSession }
import ../../src/week { ListedSlot }
import ./layout { Field }
import ./parts { TopicSign }
import ./setup { Setup }
import ./week_section { WeekSection }
import ./words

view CycleScreen(edit class_id: Text? = none) at "/setup/cycle" in Setup {
  live slots = await Server.week.slots()
  live all_classes = await Server.classes.list()
  live outlook = await Server.cycle.outlook(@class_id)
  live shown_id = @outlook.upcoming.class_id
  live own_slots = @slots.filter(slot => slot.details.class_id == @shown_id)
  live class_name = @all_classes.first_where(it => it.id == @shown_id)?.name

  <title>"Cycle"</title>
  <hgroup>
    <h1>"Cycle"</h1>
    <p>"Each of the week's times gets the next topic, and after the last comes the first again."</p>
  </hgroup>
  if not @all_classes.is_empty() {
    <label class="slim">
      "Cycle to fill or clear"
      <select value={edit @class_id}>
        <option value="">"Main cycle"</option>
        for one in @all_classes { <option value={one.id}>"{one.name} cycle"</option> }
      </select>
    </label>
  }
  if pins_topics_to_days(@outlook.topics.size, @own_slots) {
    <p class="alert warning">
      "With {@outlook.topics.size} topics and {@own_slots.size} times a week, each topic always falls on the same weekday. A student who can't come on one of them will need extra sessions to finish."
    </p>
  }
  <div class="halves">
    <div class="stack">
      <WeekSection slots={@slots} all_classes={@all_classes}/>
      <ScheduledSection
        key={@shown_id else ""}
        cycle={cycle_name(@class_name, not @all_classes.is_empty())}
        upcoming={@outlook.upcoming}
        today={@outlook.today}
      />
    </div>
    <div class="card stack">
      <h2>"Fill the timetable"</h2>
      if @outlook.suggested is some(start) and not @own_slots.is_empty() {
        <FillForm
          key="{@shown_id else ""} {start.first_day} {start.topic_id}"
          outlook={@outlook}
          start={start}
        />
      } else if @class_name is some(name) {
        <p class="empty">
          "This needs a topic for {name} and a weekly time that's kept for it. Without such a time, the main cycle teaches its topics."
        </p>
      } else if not @all_classes.is_empty() {
        <p class="empty">
          "This needs a weekly time that isn't kept for a class, and a topic that's for everyone or for a class that has no time."
        </p>
      } else {
        <p class="empty">"This needs at least one required topic and one weekly time."</p>
      }
    </div>
  </div>
}

fn cycle_name(class_name: Text?, has_classes: Bool) -> Text {
  if class_name is some(name) { return "{name} cycle" }
  if has_classes { "main cycle" } else { "cycle" }
}

// That happens when the cycle takes a whole number of weeks.
fn pins_topics_to_days(topic_count: Int, slots: [ListedSlot]) -> Bool {
  has_several_days = slots.any(slot => slot.details.weekday != slots[0].details.weekday)
  has_several_days and topic_count > 0 and topic_count % slots.size == 0
}

view FillForm(outlook: Outlook, start: Stretch) {
  var first_day: time.Date? = start.first_day
  var last_day: time.Date? = start.last_day
  var topic_id = start.topic_id

  <div class="fields">
    <Field label="First day" type="date" value={edit @first_day}/>
    <Field label="Last day" type="date" value={edit @last_day}/>
    <label class="whole-row">
      "Begin with"
      <select value={edit @topic_id}>
        for topic in outlook.topics { <option value={topic.id}>{topic.details.title}</option> }
      </select>
    </label>
  </div>
  if @first_day is some(first_day) and @last_day is some(last_day) {
    <FillPreview
      stretch={Stretch { first_day, last_day, topic_id: @topic_id, class_id: start.class_id }}
      today={outlook.today}
    />
  }
}

view FillPreview(stretch: Stretch, today: time.Date) {
  live preview = Server.cycle.preview(stretch)

  match @preview {
    none => <p class="muted">"Working it out…"</p>
    some(:refused(why)) => <p class="alert warning">{why}</p>
    some(:ready(planned)) => {
      if stretch.first_day < today {
        <p class="alert">
          "This starts in the past, so students can claim those sessions at once."
        </p>
      }
      <PlannedList planned={planned}/>
      <div>
        <button
          class="primary"
          on.click={
            // allow(unchecked-edit): the preview follows the fields as the person types in them.
            added = await Server.cycle.extend(stretch, Seen.of(:ready(planned)))
            toasts.show("Added {added.with_noun("session", "sessions")}.", kind: :success)
          }
        >
          "Add {planned.size.with_noun("session", "sessions")}"
        </button>
      </div>
    }
  }
}

view PlannedList(planned: [ShownSession]) {
  <ul class="list planned" tabindex="0" aria-label="Sessions to add">
    for session in planned key session.span.starts() {
      <li>
        <TopicSign number={session.topic_number}/>
        <div class="titled">
          <strong>{session.title}</strong>
          <small>"{words.date_and_time(session.span)} · {session.instructor}"</small>
        </div>
      </li>
    }
  </ul>
}

view ScheduledSection(cycle: Str, upcoming: Upcoming, today: time.Date) {
  live decision = calls.deciding_on(upcoming)

  action clear(first_day: time.Date) {
    skip if running

    is_sure = await dialog.confirm(
      "Remove the {cycle}'s sessions from {locale.date(first_day)} on?",
      detail: "Sessions that have begun stay, and so do those that were canceled or added by hand.",
      accept: "Remove",
      is_destructive: true,
    )
    if not is_sure { return }
    removed = await Server.cycle.clear(@decision.seen, first_day)
    toasts.show("Removed {removed.with_noun("session", "sessions")}.")
  }

  if upcoming.last_day is some(last_day) {
    <form class="card" on.submit={clear(form)}>
      <h2>"Already scheduled"</h2>
      <p>
        "The {cycle} has {upcoming.count.with_noun("session", "sessions")} to come, until {locale.date(last_day)}."
      </p>
      <p class="muted">"If the week or the topics have changed, clear them and fill again."</p>
      <Field label="Clear from" name="first_day" type="date" value="{today}" required/>
      <div><button>"Clear sessions"</button></div>
    </form>
  }
}
