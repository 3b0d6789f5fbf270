// The times at which the school teaches in a usual week.
import editing { Draft }
import icons { Icon }
import locale
import widgets/dialog
import ../../src/classes { ListedClass }
import ../../src/sessions
import ../../src/week { ListedSlot, SlotDetails }
import ./layout { Field }
import ./parts { Choose, FormButtons }

pub view WeekSection(slots: [ListedSlot], all_classes: [ListedClass]) {
  var is_adding = false

  <div class="card stack">
    <h2>"The usual week"</h2>
    if slots.is_empty() {
      <p class="empty">"Add the times at which you teach each week."</p>
    }
    <ul class="list slots">
      for slot in slots { <SlotRow slot={slot}/> }
    </ul>
    <div>
      <button on.click={@is_adding = true}><Icon name={icons.plus}/>"Add a time"</button>
    </div>
  </div>
  if @is_adding {
    <NewSlotDialog all_classes={all_classes} on.close={@is_adding = false}/>
  }
}

view SlotRow(slot: ListedSlot) {
  live name = "{locale.weekday_name(slot.details.weekday)}s at {locale.time(slot.details.start)}"

  <li>
    <div class="titled">
      <strong>{@name}</strong>
      <small>"{slot.details.length} minutes with {slot.instructor}"</small>
      if slot.class_name is some(class_name) { <small>"Kept for {class_name}"</small> }
    </div>
    <button
      class="ghost icon"
      aria-label="Remove {@name}"
      on.click={await Server.week.remove_slot(slot.id)}
    >
      <Icon name={icons.trash_2}/>
    </button>
  </li>
}

view NewSlotDialog(all_classes: [ListedClass], on.close) {
  live choices = Server.sessions.choices(none)
  var draft = Draft<SlotDetails>.blank().preset((edit new) => {
    new.weekday.set(1)
    new.length.set(90)
  })

  <dialog.Dialog aria-label="New weekly time" on.close={on.close()}>
    <h2>"New weekly time"</h2>
    <form
      edits={edit @draft}
      key={1}
      on.submit={
        await Server.week.add_slot(form)
        on.close()
      }
    >
      <div class="fields">
        <label>
          "Weekday"
          <select value={edit @draft.weekday}>
            for weekday in 1..=7 {
              <option value="{weekday}">{locale.weekday_name(weekday)}</option>
            }
          </select>
        </label>
        <Field label="Starts at" type="time" value={edit @draft.start} required/>
        <Field label="Minutes" type="number" value={edit @draft.length} required/>
      </div>
      if @choices is some(choices) {
        <Choose
          label="Instructor"
          choices={choices.instructors}
          value={edit @draft.instructor_id}
          required
        />
      }
      if not all_classes.is_empty() {
        <label>
          "Kept for"
          <select value={edit @draft.class_id}>
            <option value="">"No class (the main cycle)"</option>
            for one in all_classes { <option value={one.id}>{one.name}</option> }
          </select>
        </label>
      }
      <FormButtons on.cancel={on.close()}/>
    </form>
  </dialog.Dialog>
}
