// Where the office gives an absent instructor's sessions to a substitute.
import calls
import icons { Icon }
import router
import time
import widgets/toasts
import ../../src/sessions { Choice, ShownSession }
import ../../src/substitutes { Candidates, Substitution }
import ./layout { Field, Shell }
import ./parts { SessionTitle }

view SubstituteScreen(absent: Text = "") at "/timetable/substitute" in Shell {
  live candidates = await Server.substitutes.candidates()

  <title>"Name a substitute"</title>
  <a class="back" href="/timetable"><Icon name={icons.arrow_left}/>"Timetable"</a>
  <hgroup>
    <h1>"Name a substitute"</h1>
    <p>"The usual week stays as it is, so filling the timetable still uses its instructors."</p>
  </hgroup>
  <SubstituteForm key={absent} candidates={@candidates} absent={absent}/>
}

view SubstituteForm(candidates: Candidates, absent: Text) {
  var absent_id = absent
  var substitute_id = ""
  var first_day: time.Date? = candidates.today
  var last_day: time.Date? = none

  <div class="card stack slim">
    <Person label="Absent instructor" choices={candidates.absent} id={edit @absent_id}/>
    <Person label="Substitute" choices={candidates.substitutes} id={edit @substitute_id}/>
    <div class="fields">
      <Field label="First day" type="date" value={edit @first_day}/>
      <Field label="Last day (optional)" type="date" value={edit @last_day}/>
    </div>
    <small class="muted">
      "Both days are included. With no last day, it runs to the timetable's end."
    </small>
    if @absent_id != "" and @substitute_id != "" and @first_day is some(first_day) {
      <SubstitutePreview
        substitution={Substitution {
          absent_id: @absent_id,
          substitute_id: @substitute_id,
          first_day,
          last_day: @last_day,
        }}
      />
    }
  </div>
}

view Person(label: Str, choices: [Choice], edit id: Text) {
  <label>
    {label}
    <select value={edit @id}>
      <option value="">"Choose…"</option>
      for choice in choices { <option value={choice.id}>{choice.name}</option> }
    </select>
  </label>
}

view SubstitutePreview(substitution: Substitution) {
  live preview = Server.substitutes.preview(substitution)

  match @preview {
    none => <p class="muted">"Working it out…"</p>
    some(:refused(why)) => <p class="alert warning">{why}</p>
    some(:ready(changing, claimed)) => {
      if not claimed.is_empty() {
        <p class="alert warning">"Sessions that students have claimed keep their instructor:"</p>
        <SessionList label="Sessions that stay" listed={claimed}/>
      }
      <Confirmation substitution={substitution} changing={changing}/>
    }
  }
}

// This starts over whenever a field changes, so only someone else's change stops a press.
view Confirmation(substitution: Substitution, changing: List<ShownSession>) {
  live decision = calls.deciding_on(changing)

  <h2>"These go to the substitute"</h2>
  <SessionList label="Sessions to change" listed={changing}/>
  <div>
    <button
      class="primary"
      on.click={
        month = changing[0].span.day.year_month()
        count = await Server.substitutes.hand_over(substitution, @decision.seen)
        toasts.show("Changed {count.with_noun("session", "sessions")}.", kind: :success)
        router.push("/timetable?month={month}")
      }
    >
      "Change {changing.size.with_noun("session", "sessions")}"
    </button>
  </div>
}

view SessionList(label: Str, listed: [ShownSession]) {
  <ul class="list substituted" tabindex="0" aria-label={label}>
    for session in listed {
      <li>
        <SessionTitle session={session}/>
        if session.is_canceled { <span class="badge danger">"Canceled"</span> }
      </li>
    }
  </ul>
}
