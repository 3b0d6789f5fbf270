// Where the office gives an absent instructor's sessions to a substitute.
import calls
import icons { Icon }
import router
import widgets/toasts
import ../../share/affected { Affected }
import ../../src/sessions { ShownSession }
import ../../src/substitutes { Candidates, Substitution }
import ./day_range { DayRange }
import ./layout { Shell }
import ./parts { Choose, SessionTitle }

view SubstituteScreen(absent: Text = "") at "/timetable/substitute" in Shell {
  live candidates = await Server.substitutes.candidates()

  <title>"Name a substitute"</title>
  <a class="back" href="/timetable"><Icon name={icons.arrow_left}/>"Timetable"</a>
  <hgroup>
    <h1>"Name a substitute"</h1>
    <p>"The usual week stays as it is, so filling the timetable still uses its instructors."</p>
  </hgroup>
  <SubstituteForm key={absent} candidates={@candidates} absent={absent}/>
}

view SubstituteForm(candidates: Candidates, absent: Text) {
  var absent_id = absent
  var substitute_id = ""

  <div class="card stack slim">
    <Choose label="Absent instructor" choices={candidates.absent} value={edit @absent_id}/>
    <Choose label="Substitute" choices={candidates.substitutes} value={edit @substitute_id}/>
    <DayRange today={candidates.today}>
      view chosen(first_day, last_day) {
        if @absent_id != "" and @substitute_id != "" {
          <SubstitutePreview
            substitution={Substitution {
              absent_id: @absent_id,
              substitute_id: @substitute_id,
              first_day,
              last_day,
            }}
          />
        }
      }
    </DayRange>
  </div>
}

view SubstitutePreview(substitution: Substitution) {
  live preview = Server.substitutes.preview(substitution)

  match @preview {
    none => <p class="muted">"Working it out…"</p>
    some(:refused(why)) => <p class="alert warning">{why}</p>
    some(:ready(affected)) => <AffectedSessions substitution={substitution} affected={affected}/>
  }
}

// This starts over whenever a field changes, so a tick is never carried to other days or people.
view AffectedSessions(substitution: Substitution, affected: Affected<ShownSession>) {
  var has_taught = false
  live changing = affected.changing(@has_taught)

  if not affected.claimed.is_empty() {
    <p class="alert warning">"Sessions that students have claimed keep their instructor:"</p>
    <SessionList label="Sessions that stay" listed={affected.claimed}/>
  }
  if not affected.begun.is_empty() or @has_taught {
    <h2>"These have already begun"</h2>
    <SessionList label="Sessions that have begun" listed={affected.begun}/>

    // If this were tied, a reload or Back would try to put it back, and would lose the days.
    <label>
      <input type="checkbox" checked={@has_taught} on.click={@has_taught = not @has_taught}/>
      "The substitute taught the sessions that have begun"
    </label>
  }
  if @changing.is_empty() {
    <p class="alert warning">"There's nothing to change unless the substitute taught those."</p>
  } else {
    <Confirmation
      key={@has_taught}
      substitution={substitution}
      changing={@changing}
      has_taught={@has_taught}
    />
  }
}

// This starts over at the tick too, so only a change that isn't the person's own stops a press.
view Confirmation(substitution: Substitution, changing: List<ShownSession>, has_taught: Bool) {
  live decision = calls.deciding_on(changing)

  <h2>"These go to the substitute"</h2>
  <SessionList label="Sessions to change" listed={changing}/>
  <div>
    <button
      class="primary"
      on.click={
        month = changing[0].span.day.year_month()
        count =
          await Server.substitutes.hand_over(substitution, @decision.seen, has_taught: has_taught)
        toasts.show("Changed {count.with_noun("session", "sessions")}.", kind: :success)
        router.push("/timetable?month={month}")
      }
    >
      "Change {changing.size.with_noun("session", "sessions")}"
    </button>
  </div>
}

view SessionList(label: Str, listed: [ShownSession]) {
  <ul class="list substituted" tabindex="0" aria-label={label}>
    for session in listed {
      <li>
        <SessionTitle session={session}/>
        if session.is_canceled { <span class="badge danger">"Canceled"</span> }
      </li>
    }
  </ul>
}
