// The office gives students their classes. That changes what they need, and none of their claims.
import calls { Edit }
import server/backend { Staff, Tx }
import server/private_rows { Private }
import ./access
import ./account
import ./classes
import ./promises { saved_classes }
import ./records { Enrollment }
import ./roles
import ./state { State }

export mutation set(
  staff: Staff,
  edit db: State,
  edit tx: Tx,
  student_id: Text,
  change: Edit<List<Text>>,
) -> List<Text> {
  access.check_is_office(staff)
  if not roles.is_student(tx.members, student_id) {
    fail calls.invalid("Only a student has classes.")
  }

  class_ids = classes.chosen(db, change.over(access.file_of(staff, student_id).class_ids(db)))
  db.enrollments.put(student_id, Private(student_id, Enrollment { class_ids }))
  class_ids
}

// For the students who were shown as having no class. It passes over any who have been given one
// since, or are no longer students, and returns how many it reached.
export mutation give(
  staff: Staff,
  edit db: State,
  edit tx: Tx,
  student_ids: List<Text>,
  class_id: Text,
) -> Int {
  // Nobody else's classes change, and nor do those of anyone who has one.
  claim every id: Text {
    saved_classes(db, id) == saved_classes(old db, id)
      or (student_ids.has(id)
        and saved_classes(old db, id)?.size == 0
        and saved_classes(db, id) == [class_id])
  }

  access.check_is_office(staff)
  _ = classes.find(db, class_id)
  var count = 0
  for id in student_ids {
    if not roles.is_student(tx.members, id) { continue }
    if not access.file_of(staff, id).class_ids(db).is_empty() { continue }
    db.enrollments.put(id, Private(id, Enrollment { class_ids: [copy class_id] }))
    count += 1
  }

  count
}

// For a class that's about to be removed. That's refused while a student has it, and it's taken
// from anyone who has since joined the staff, or whose invitation was withdrawn.
pub fn release(edit db: State, tx: Tx, staff: Staff, class_id: Str) {
  for id in db.enrollments.all().keys() {
    had = access.file_of(staff, id).class_ids(db)
    if not had.has(class_id) { continue }
    if tx.members.get(id) is some(member) and roles.with_rank(member.role) is :student {
      fail calls.invalid("{account.name_of(db, id)} ({member.name}) has that class, so it stays.")
    }

    db.enrollments.put(id, Private(id, Enrollment { class_ids: had.filter(it => it != class_id) }))
  }
}
