// Test helpers for the classes and the topics, and for which classes a student has.
import calls { Edit, Seen }
import test_tabs { BrowserTab, role }
import server/scenarios { TestClient }
import ../../share/timing { Minutes }
import ../classes
import ../enrollments
import ../students
import ../topics { TopicDetails }

// ## Classes

pub fn add_class(office: TestClient, name: Str) -> Text { office.send(Server.classes.add(name)) }

pub fn remove_class(office: TestClient, id: Str) {
  listed = office.send(Server.classes.list()).first_where(it => it.id == id) else never
  office.send(Server.classes.remove(Seen.of(listed)))
}

pub fn pick_class(tab: BrowserTab, field: Str, name: Str) {
  tab.type(field, name)
  tab.click(role(:option, name))
}

pub fn classes_of(office: TestClient, student_id: Str) -> List<Text> {
  office.send(Server.students.one(student_id)).class_ids
}

pub fn set_classes(office: TestClient, student_id: Str, ids: [Text]) {
  _ = office.send(Server.enrollments.set(student_id, Edit.of(classes_of(office, student_id), ids)))
}

// ## Topics

pub fn add_topic(
  office: TestClient,
  title: Str,
  is_required: Bool = true,
  class_ids: List<Text> = [],
) -> Text {
  office.send(Server.topics.add(TopicDetails { title, minimum: 80, is_required, class_ids }))
}

pub fn edit_topic(office: TestClient, id: Str, make_edit: fn(edit TopicDetails)) {
  was = copy (office.send(Server.topics.list()).first_where(it => it.id == id) else never).details
  var details = copy was
  make_edit(edit details)
  _ = office.send(Server.topics.update(id, Edit.of(was, details)))
}

pub fn set_topic_classes(office: TestClient, id: Str, class_ids: [Text]) {
  edit_topic(office, id, topic => { topic.class_ids = class_ids })
}

pub fn set_topic_minimum(office: TestClient, id: Str, minimum: Minutes) {
  edit_topic(office, id, topic => { topic.minimum = minimum })
}
