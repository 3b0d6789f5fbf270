// Where the office lays the cycle of topics over the weeks to come.
import ../../src/week
import ./setup { Setup }
import ./week_section { WeekSection }

view CycleScreen() at "/setup/cycle" in Setup {
  live slots = await Server.week.slots()

  <title>"Cycle"</title>
  <hgroup>
    <h1>"Cycle"</h1>
    <p>"Each of the week's times gets the next topic, and after the last comes the first again."</p>
  </hgroup>
  <WeekSection slots={@slots}/>
}
