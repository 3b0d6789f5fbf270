// The staff's table of students, and one student's record.
import fields
import icons { Icon }
import locale
import time
import extra/data_table { DataTable }
import ../../src/account
import ../../src/students { ListedStudent }
import ./claim_parts { MinutesBar, StaffRemarks, VerdictBadge }
import ./class_parts { ClassBadges }
import ./enrollment_forms { GiveClassNotice, SetClassesButton }
import ./layout { Shell }
import ./parts { SessionTitle }
import ./plan { Plan }

data Row {
  id: Text,
  name: Text,
  email: Text,
  classes: List<Text>,
  completed: Int,
  topic_count: Int,
  status: Text,
  finish: time.Date?,
  last_attended: time.Date?,
}

Row is fields.Fields

fn row_of(student: ListedStudent) -> Row {
  ListedStudent { id, name, email, completed, topic_count, last_attended, .. } = student
  (status, finish) = match student.finish {
    :on(day) => ("On the way", some(day))
    :done if topic_count > 0 => ("Complete", none)
    :awaits_class => ("Needs a class", none)
    else => ("No date", none)
  }

  Row {
    id,
    name,
    email,
    classes: student.class_names,
    completed,
    topic_count,
    status,
    finish,
    last_attended,
  }
}

view StudentsScreen() at "/students" in Shell {
  live me = await Server.account.me()
  live roster = await Server.students.list()
  live columns = [
    data_table.column("name", "Name", also_shows: ["email"]),
    data_table.column("classes", "Classes", sortable: false, filter: true),
    data_table.column("completed", "Topics", searchable: false),
    data_table.column("status", "Status", filter: true),
    data_table.column("finish", "Earliest finish", searchable: false),
    data_table.column("last_attended", "Last attended", searchable: false),
  ].filter(column => column.field != "classes" or not @roster.classes.is_empty())

  live rows = @roster.students.map(row_of)
  live table = data_table.table(@rows, row => row.id, @columns, default_sort: "name")

  <title>"Students"</title>
  <hgroup>
    <h1>"Students"</h1>
    <p>"A student has no date if some topic has no session that suits them."</p>
  </hgroup>
  if @me.role is :office { <GiveClassNotice roster={@roster}/> }
  <DataTable table={@table} label="Students" empty="No students have joined yet.">
    view cell(row, field) {
      <Cell row={row} field={field}/>
    }
  </DataTable>
}

view Cell(row: Row, field: Str) {
  match field {
    "name" => <div class="titled">
      <a class="row-link" href="/students/{row.id}">{row.name}</a>
      <small>{row.email}</small>
    </div>
    "classes" if row.classes.is_empty() => <span class="muted">"No class"</span>
    "classes" => <ClassBadges names={row.classes}/>
    "completed" => <span class="tally">
      <progress value={row.completed} max={max(row.topic_count, 1)} aria-hidden="true"></progress>
      "{row.completed} of {row.topic_count}"
    </span>
    "status" => <span
      class="badge"
      class.success={row.status == "Complete"}
      class.warning={row.status == "Needs a class"}
      class.danger={row.status == "No date"}
    >
      {row.status}
    </span>
    "finish" => <DateCell day={row.finish}/>
    else => <DateCell day={row.last_attended}/>
  }
}

view DateCell(day: time.Date?) {
  if day is some(known) { {locale.date(known)} } else { <span class="muted">"–"</span> }
}

view StudentScreen(id: Text) at "/students/{id}" in Shell {
  live me = await Server.account.me()
  live record = await Server.students.one(id)

  <title>{@record.name}</title>
  <div class="row spread">
    <a class="back" href="/students"><Icon name={icons.arrow_left}/>"Students"</a>
    <div class="row">
      <span class="muted">{@record.email}</span>
      if @me.role is :office {
        <SetClassesButton student_id={id} name={@record.name} class_ids={@record.class_ids}/>
      }
    </div>
  </div>
  <Plan progress={@record.progress} heading="{@record.name}'s earliest finish" is_own={false}/>
  <div class="card stack">
    <h2>"Claims"</h2>
    if @record.claims.is_empty() { <p class="muted">"They haven't handed in any claims."</p> }
    <ul class="list records claims">
      for shown in @record.claims key shown.session.id {
        <li>
          <SessionTitle session={shown.session}><StaffRemarks shown={shown}/></SessionTitle>
          <MinutesBar shown={shown}/>
          <div class="outcome"><VerdictBadge shown={shown}/></div>
        </li>
      }
    </ul>
  </div>
}
