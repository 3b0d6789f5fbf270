// A student's first screen, which has their plan.
import ../../src/progress
import ./layout { Shell }
import ./plan { Plan }

view PlanScreen() at "/plan" in Shell {
  live mine = await Server.progress.mine()

  <title>"Your plan"</title>
  <Plan progress={@mine} heading="Your earliest finish" is_own={true}/>
}
