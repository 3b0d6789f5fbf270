// One student's plan, as they see it or as the staff do. Its children go under the finish date.
import locale
import ../../src/progress { Progress }
import ./availability_cards { SkippedCard, WeekdaysCard }
import ./finish_banner { FinishBanner }
import ./route { CompletedTopics, MissingTopics }
import ./words

pub view Plan(progress: Progress, heading: Str, is_own: Bool, children: view() = view() {}) {
  if progress.topics.is_empty() {
    <h1>{heading}</h1>
    if progress.lacks_class {
      <NoClassNotice is_own={is_own}/>
    } else if not progress.classes.is_empty() {
      <p class="empty">
        "The school hasn't listed any topics for {locale.list(progress.classes.map(it => it.name))} yet."
      </p>
    } else {
      <p class="empty">
        "The school hasn't listed its topics yet. The plan will be here once it has."
      </p>
    }
    return
  }

  <FinishBanner progress={progress} heading={heading}/>
  if progress.lacks_class { <NoClassNotice is_own={is_own}/> }
  children()
  if is_own and progress.returned > 0 {
    <p class="alert warning">
      <span>
        "You have {progress.returned.with_noun("returned claim", "returned claims")}. "
        <a href="/claims">"Read why"</a>
      </span>
    </p>
  }
  for session in progress.stuck if is_own {
    <p class="alert warning stuck">
      "Your claim for {words.session_name(session)} {words.why_stuck(session)} {words.stuck_advice}"
    </p>
  }
  if progress.finish is :done | :awaits_class {
    <CompletedTopics progress={progress}/>
  } else {
    <div class="plan">
      <WeekdaysCard
        progress={progress}
        heading={if is_own { "Days you can come" } else { "Days they can come" }}
        may_change={is_own}
      />
      <div class="sessions"><MissingTopics progress={progress} may_skip={is_own}/></div>
      <div class="stack">
        <SkippedCard skipped={progress.skipped} may_change={is_own}/>
        <CompletedTopics progress={progress}/>
      </div>
    </div>
  }
}

view NoClassNotice(is_own: Bool) {
  <p class="alert warning no-class">
    "This isn't the whole plan until the office sets {if is_own { "your" } else { "their" }} class. It has only the topics for everyone."
  </p>
}
