// The top of a plan, which has the earliest finish.
import locale
import time
import ../../src/progress { ClassProgress, Progress }
import ./roundabout { Roundabout }
import ./words

pub view FinishBanner(progress: Progress, heading: Str) {
  live missing = progress.topics.filter(topic => topic.standing is not :completed)
  live unplanned = @missing.count(topic => topic.pick is none)

  <div class="banner">
    <div class="words">
      <h1>{heading}</h1>
      match progress.finish {
        :done => {
          <p class="finish">"Theory complete"</p>
          <p class="detail">"Every required topic has counted."</p>
        }
        :awaits_class => {
          <p class="finish">"No class yet"</p>
          <p class="detail">
            "The topics for everyone have counted. The rest depends on the class."
          </p>
        }
        :on(day) => {
          <p class="finish">{locale.date(day, :full)}</p>
          <p class="detail">
            "That's {words.days_ahead(time.days_between(progress.today, day))}, with {@missing.size.with_noun("topic", "topics")} to go."
          </p>
        }
        :unknown => {
          <p class="finish">"No date yet"</p>
          <p class="detail">
            "No suitable session is scheduled for {@unplanned.with_noun("missing topic", "missing topics")}."
          </p>
        }
      }
      <ClassList classes={progress.classes}/>
      if progress.finish_if_accepted != progress.finish {
        <p class="hope">
          "If the waiting claims are accepted: "
          <strong>
            match progress.finish_if_accepted {
              :on(day) => "{words.short_date(day)}"
              :done => "theory complete"
              :awaits_class => "the rest depends on the class"
              :unknown => "no date yet"
            }
          </strong>
        </p>
      }
      <ul class="legend">
        <li class="completed">"Completed"</li>
        <li class="waiting">"Claim waiting"</li>
        <li>"Missing"</li>
      </ul>
    </div>
    <Roundabout topics={progress.topics}/>
  </div>
}

// One class's finish is the plan's, so it's only named.
view ClassList(classes: [ClassProgress]) {
  <ul class="own-classes" aria-label="Classes">
    for one in classes {
      <li>
        {one.name}
        if classes.size > 1 { ": " <strong>{finish_of(one)}</strong> }
      </li>
    }
  </ul>
}

fn finish_of(one: ClassProgress) -> Text {
  match one.finish {
    :on(day) => words.short_date(day)
    :done if one.topic_count > 0 => "complete"
    else => "no date yet"
  }
}
