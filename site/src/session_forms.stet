// The office's forms for a single session.
import editing { Draft }
import router
import time
import widgets/dialog
import ../../src/sessions { SessionDetails }
import ./layout { Field }
import ./parts { Choose, FormButtons }

pub view NewSessionDialog(today: time.Date, on.close) {
  var draft = Draft<SessionDetails>.blank().preset((edit new) => {
    new.span.day.set(today)
    new.span.length.set(90)
  })

  <dialog.Dialog aria-label="New session" on.close={on.close()}>
    <h2>"New session"</h2>
    <form
      edits={edit @draft}
      key={1}
      on.submit={
        day = @draft.span.day.value() else today
        _ = await Server.sessions.add(form)
        on.close()
        router.push("/timetable?month={day.year_month()}")
      }
    >
      <SessionFields session={edit @draft}/>
      <FormButtons on.cancel={on.close()}/>
    </form>
  </dialog.Dialog>
}

pub view EditSessionDialog(id: Text, details: SessionDetails, on.close) {
  var draft = Draft.of(details)

  <dialog.Dialog aria-label="Edit session" on.close={on.close()}>
    <h2>"Edit session"</h2>
    <form
      edits={edit @draft}
      key={id}
      on.submit={
        await Server.sessions.update(id, form)
        on.close()
      }
    >
      <SessionFields session={edit @draft} saved_instructor={details.instructor_id}/>
      <FormButtons on.cancel={on.close()}/>
    </form>
  </dialog.Dialog>
}

view SessionFields(edit session: Draft<SessionDetails>, saved_instructor: Text? = none) {
  live choices = Server.sessions.choices(saved_instructor)

  <div class="fields">
    <Field label="Date" type="date" value={edit @session.span.day} required/>
    <Field label="Starts at" type="time" value={edit @session.span.start} required/>
    <Field label="Minutes" type="number" value={edit @session.span.length} required/>
  </div>
  if @choices is some(choices) {
    <Choose label="Topic" choices={choices.topics} value={edit @session.topic_id} required/>
    <Choose
      label="Instructor"
      choices={choices.instructors}
      value={edit @session.instructor_id}
      required
    />
  }
}
