// The office's forms for giving students their classes.
import editing { Draft }
import widgets/dialog
import widgets/toasts
import ../../src/classes { ListedClass }
import ../../src/enrollments
import ../../src/students { ListedStudent, Roster }
import ./class_parts { ClassPicker }
import ./parts { FormButtons }

pub view SetClassesButton(student_id: Text, name: Str, class_ids: List<Text>) {
  live school_classes = Server.classes.list()
  var is_open = false

  if @school_classes is some(all) and not all.is_empty() {
    <button class="small" on.click={@is_open = true}>"Set classes"</button>
    if @is_open {
      <SetClassesDialog
        student_id={student_id}
        name={name}
        class_ids={class_ids}
        all={all}
        on.close={@is_open = false}
      />
    }
  }
}

view SetClassesDialog(
  student_id: Text,
  name: Str,
  class_ids: List<Text>,
  all: [ListedClass],
  on.close,
) {
  var draft = Draft.of(class_ids)

  <dialog.Dialog aria-label="Set classes" on.close={on.close()}>
    <h2>"{name}'s classes"</h2>
    <form
      edits={edit @draft}
      key={student_id}
      on.submit={
        await Server.enrollments.set(student_id, form)
        on.close()
      }
    >
      <ClassPicker
        label="Classes"
        hint="Their claims stay, and count for every class that needs the topic."
        all={all}
        ids={edit @draft}
      />
      <FormButtons on.cancel={on.close()}/>
    </form>
  </dialog.Dialog>
}

// This is drawn only while some students have no class.
pub view GiveClassNotice(roster: Roster) {
  live classless = roster.students.filter(student => student.class_names.is_empty())

  // The dialog keeps the students that it opened with, so that nobody who joins slips in unseen.
  var shown: List<ListedStudent>? = none

  if not roster.classes.is_empty() and not @classless.is_empty() {
    <div class="alert warning row spread reminder">
      <span>"There's no class yet for {@classless.size.with_noun("student", "students")}."</span>
      <button on.click={@shown = copy @classless}>"Give them a class"</button>
    </div>
  }
  if @shown is some(students) {
    <GiveClassDialog students={students} all={roster.classes} on.close={@shown = none}/>
  }
}

view GiveClassDialog(students: [ListedStudent], all: [ListedClass], on.close) {
  <dialog.Dialog aria-label="Give a class" on.close={on.close()}>
    <h2>"Give a class to {students.size.with_noun("student", "students")}"</h2>
    <form
      on.submit={
        count = await Server.enrollments.give(students.map(student => student.id), form)
        toasts.show("Gave the class to {count.with_noun("student", "students")}.", kind: :success)
        on.close()
      }
    >
      <ul class="list classless" tabindex="0" aria-label="Students who have no class">
        for student in students key student.id {
          <li>
            <div class="titled"><strong>{student.name}</strong><small>{student.email}</small></div>
          </li>
        }
      </ul>
      <label>
        "Class"
        <select name="class_id" required>
          <option value="">"Choose…"</option>
          for one in all { <option value={one.id}>{one.name}</option> }
        </select>
      </label>
      <FormButtons submit="Give it" on.cancel={on.close()}/>
    </form>
  </dialog.Dialog>
}
