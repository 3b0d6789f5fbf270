// The fields for a first day, and a last day that may be left empty.
import browser
import time
import ./layout { Field }

// This draws `chosen` only while both fields can be read.
pub view DayRange(today: time.Date, chosen: view(time.Date, time.Date?)) {
  var first_day: time.Date? = today

  // An optional date would take a mistyped one for none. These are two plain vars, since the page
  // doesn't put a field back after a reload if its handler changes a record.
  var last_day_text = ""
  var is_last_day_partial = false

  // The browser gives part of a date as "", and sends no `input` for it, so this asks the field.
  // With `on.blur` in place of a listener, the page wouldn't put the field back either.
  fn watch_last_day(input: HTMLInputElement) {
    input.on_input(_ => @is_last_day_partial = input.validity.bad_input)
    input.on_keyup(_ => @is_last_day_partial = input.validity.bad_input)
    input.on_blur(_ => @is_last_day_partial = input.validity.bad_input)
  }

  <div class="fields">
    <Field label="First day" type="date" value={edit @first_day}/>
    <Field
      label="Last day (optional)"
      type="date"
      on.input={@last_day_text = value}
      on.mount={watch_last_day(element)}
    />
  </div>
  <small class="muted">
    "Both days are included. With no last day, it runs to the timetable's end."
  </small>
  match read_last_day(@last_day_text, @is_last_day_partial) {
    :mistyped(problem) => <p class="alert warning" role="status">
      "{problem} Correct it, or empty the field."
    </p>
    :fits(last_day) => if @first_day is some(first_day) { chosen(first_day, last_day) }
  }
}

type LastDay = fits(time.Date?) | mistyped(problem: Text)

fn read_last_day(text: Str, is_partial: Bool) -> LastDay {
  if text == "" and not is_partial { return :fits(none) }
  (some(day), false) = (time.Date.parse(text), is_partial)
    else return :mistyped("The last day is incomplete, or isn't a real date.")
  if day.year < 1000 { :mistyped("The last day needs its year in full.") } else { :fits(day) }
}
