// A student's first screen, which has their plan.
import ../../src/progress
import ./finish_banner { FinishBanner }
import ./layout { Shell }
import ./route { CompletedTopics, MissingTopics }

view PlanScreen() at "/plan" in Shell {
  live mine = await Server.progress.mine()

  <title>"Your plan"</title>
  if @mine.topics.is_empty() {
    <h1>"Your plan"</h1>
    <p class="empty">
      "The school hasn't listed its topics yet. Your plan will be here once it has."
    </p>
  } else {
    <FinishBanner progress={@mine} heading="Your earliest finish"/>
    <div class="plan">
      if @mine.finish is not :done { <MissingTopics progress={@mine} may_skip={true}/> }
      <CompletedTopics progress={@mine}/>
    </div>
  }
}
