// The lists in a plan: the session to attend for each missing topic, and the completed topics.
import icons { Icon }
import locale
import ../../src/availability
import ../../src/progress { Pick, Progress, TopicProgress }
import ./parts { SessionTitle, TopicSign }
import ./words

// Topics that have no session come first, since they hold up the finish. The rest go by date.
pub view MissingTopics(progress: Progress, may_skip: Bool) {
  live missing = progress.topics
    .filter(topic => topic.standing is not :completed)
    .sorted_by(topic => topic.pick?.session.span.starts() else Int.min_value())

  <div class="card stack">
    <h2>"Still missing"</h2>
    <ul class="list records route">
      for topic in @missing {
        if topic.pick is some(pick) {
          <PickRow pick={pick} topic={topic} may_skip={may_skip}/>
        } else {
          <GapRow topic={topic}/>
        }
      }
    </ul>
  </div>
}

view PickRow(pick: Pick, topic: TopicProgress, may_skip: Bool) {
  <li>
    <SessionTitle session={pick.session}>
      <WaitingNote topic={topic}/>
    </SessionTitle>
    <div class="cost">
      <SkipCost pick={pick}/>
      <small class="muted">
        if pick.instead is some(later) {
          "Next chance: {words.short_date(later.day)}"
        } else {
          "No later session suits"
        }
      </small>
    </div>
    if may_skip {
      <button
        class="small"
        aria-label="Skip {words.session_name(pick.session)}"
        key={pick.session.id}
        on.click={await Server.availability.set_skipped(pick.session.id, true)}
      >
        "Skip"
      </button>
    }
  </li>
}

view SkipCost(pick: Pick) {
  match pick.delay {
    some(0) => <span class="badge success">"No delay if skipped"</span>
    some(days) => <span class="badge warning">
      "{days.with_noun("day", "days")} later if skipped"
    </span>
    none if pick.instead is none => <span class="badge danger">"Last chance"</span>
    none => {}
  }
}

view GapRow(topic: TopicProgress) {
  live days = topic.other_weekdays.map(weekday => "{locale.weekday_name(weekday)}s")

  <li>
    <div class="topic">
      <TopicSign number={topic.number}/>
      <div class="titled">
        <strong>{topic.title}</strong>
        <small>
          if @days.is_empty() {
            "No more sessions to choose from. The office can add one."
          } else {
            "It's on offer only on {locale.list(@days)}."
          }
        </small>
        <WaitingNote topic={topic}/>
      </div>
    </div>
    <span class="badge danger">"No suitable session"</span>
  </li>
}

view WaitingNote(topic: TopicProgress) {
  if topic.is_stuck {
    <small class="waiting-note">"The waiting claim can't be decided"</small>
  } else if topic.standing is :waiting {
    <small class="waiting-note">"Not needed if the waiting claim is accepted"</small>
  }
}

pub view CompletedTopics(progress: Progress) {
  live completed = progress.topics.filter(topic => topic.standing is :completed)

  <div class="card stack">
    <h2>"Completed"</h2>
    if @completed.is_empty() {
      <p class="muted">
        "A topic is listed here once an instructor accepts a visit that was long enough."
      </p>
    }
    <ul class="ticked">
      for topic in @completed {
        <li><Icon name={icons.circle_check}/>"{topic.number else 0}. {topic.title}"</li>
      }
    </ul>
  </div>
}
