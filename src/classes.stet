// The license classes that the school teaches for. Only the office changes them.
import calls { Edit, Seen }
import unicode
import server/backend { Staff, Tx }
import ./access
import ./enrollments
import ./records { ClassName, LicenseClass }
import ./state { State }

pub data ListedClass { key id: Text, name: ClassName }

// In the order that they were added.
pub fn in_order(db: State) -> List<ListedClass> {
  db.classes.all().to_list().map(((id, saved)) => ListedClass { id, name: saved.name })
}

export query list(staff: Staff, db: State) -> List<ListedClass> {
  access.check_is_office(staff)
  in_order(db)
}

export mutation add(staff: Staff, edit db: State, edit tx: Tx, name: ClassName) -> Text {
  access.check_is_office(staff)
  id = tx.new_id()
  check_name_is_free(db, id, name)
  db.classes.insert(id, LicenseClass { name })
  id
}

export mutation rename(
  staff: Staff,
  edit db: State,
  id: Text,
  change: Edit<ClassName>,
) -> ClassName {
  access.check_is_office(staff)
  name = change.over(find(db, id).name)
  check_name_is_free(db, id, name)
  db.classes.put(id, LicenseClass { name })
  name
}

export mutation remove(staff: Staff, edit db: State, edit tx: Tx, seen: Seen<ListedClass>) {
  access.check_is_office(staff)
  id = seen.value.id
  seen.check_unchanged(ListedClass { id, name: find(db, id).name })
  if db.has_topic_for(id) {
    fail calls.invalid("A topic is for that class, so it stays.")
  }

  if db.has_time_for(id) {
    fail calls.invalid("A weekly time is kept for that class, so it stays.")
  }

  if db.has_cycle_session_for(id) {
    fail calls.invalid("That class's cycle has sessions in the timetable, so it stays.")
  }

  enrollments.release(edit db, tx, staff, id)
  db.classes.remove(id)
}

pub fn find(db: State, id: Str) -> LicenseClass {
  db.classes.get(id) else fail calls.not_found("That class has been removed.")
}

// The classes that a form has chosen, each once and in the list's order.
pub fn chosen(db: State, ids: [Text]) -> List<Text> {
  for id in ids { _ = find(db, id) }
  db.classes.all().keys().filter(id => ids.has(id))
}

pub fn name_of(db: State, id: Str) -> Text {
  db.classes.get(id)?.name else panic("a class that's in use isn't removed")
}

pub fn names_of(db: State, ids: [Text]) -> List<Text> { ids.map(id => name_of(db, id)) }

fn check_name_is_free(db: State, id: Str, name: Str) {
  wanted = unicode.name_key(name)
  if in_order(db).any(other => other.id != id and unicode.name_key(other.name) == wanted) {
    fail calls.invalid("There's already a class with that name.")
  }
}
