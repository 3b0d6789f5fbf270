// The office's forms for giving students their classes.
import editing { Draft }
import widgets/dialog
import ../../src/classes { ListedClass }
import ../../src/enrollments
import ./class_parts { ClassPicker }
import ./parts { FormButtons }

pub view SetClassesButton(student_id: Text, name: Str, class_ids: List<Text>) {
  live school_classes = Server.classes.list()
  var is_open = false

  if @school_classes is some(all) and not all.is_empty() {
    <button class="small" on.click={@is_open = true}>"Set classes"</button>
    if @is_open {
      <SetClassesDialog
        student_id={student_id}
        name={name}
        class_ids={class_ids}
        all={all}
        on.close={@is_open = false}
      />
    }
  }
}

view SetClassesDialog(
  student_id: Text,
  name: Str,
  class_ids: List<Text>,
  all: [ListedClass],
  on.close,
) {
  var draft = Draft.of(class_ids)

  <dialog.Dialog aria-label="Set classes" on.close={on.close()}>
    <h2>"{name}'s classes"</h2>
    <form
      edits={edit @draft}
      key={student_id}
      on.submit={
        await Server.enrollments.set(student_id, form)
        on.close()
      }
    >
      <ClassPicker
        label="Classes"
        hint="Their claims stay, and count for every class that needs the topic."
        all={all}
        ids={edit @draft}
      />
      <FormButtons on.cancel={on.close()}/>
    </form>
  </dialog.Dialog>
}
