// A student's first screen, which has their plan.
import time
import ../../src/claims
import ../../src/progress { Progress }
import ../../src/sessions { ShownSession }
import ./claim_forms { ClaimButton }
import ./layout { Shell }
import ./plan { Plan }
import ./words

view PlanScreen() at "/plan" in Shell {
  live mine = await Server.progress.mine()
  live unclaimed = await Server.claims.unclaimed()

  <title>"Your plan"</title>
  <Plan progress={@mine} heading="Your earliest finish" is_own={true}>
    for session in @unclaimed if is_worth_asking(session, @mine) {
      <div class="alert row spread reminder">
        <span>"Were you at {session.title} on {words.short_date(session.span.day)}?"</span>
        <ClaimButton session={session}/>
      </div>
    }
  </Plan>
}

// The plan moves on as soon as a session begins, which would puzzle someone who has just attended
// it.
fn is_worth_asking(session: ShownSession, progress: Progress) -> Bool {
  time.days_between(session.span.day, progress.today) <= 2
    and progress.weekdays.has(session.span.day.weekday())
    and progress.topics.any(it => it.number == session.topic_number and it.standing is :missing)
}
