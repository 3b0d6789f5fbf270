// The topics that the school teaches. Only the office changes them.
import calls { Edit, Seen }
import unicode
import server/backend { Now, Staff, Tx }
import ../share/timing { Minutes }
import ./access
import ./classes
import ./promises
import ./records { Title, Topic }
import ./sessions
import ./state { State }

// A required topic is for the classes in `class_ids`, or for everyone if it has none.
pub data TopicDetails {
  title: Title,
  minimum: Minutes,
  is_required: Bool,
  class_ids: List<Text> = [],
}

// `number` is a required topic's place among all of those, from 1. An extra topic has none.
pub data ListedTopic { key id: Text, number: Int?, details: TopicDetails, class_names: List<Text> }

// The required topics in the order of the cycle, and then the extras.
pub fn in_order(db: State) -> List<ListedTopic> {
  claim every topic in result {
    db.topics.row(topic.id) is some(saved) and details_of(saved) == topic.details
  }

  claim every id: Text {
    if db.topics.row(id) is not none {
      any topic in result { topic.id == id }
    }
  }

  claim result.all_distinct(topic => topic.id)

  rows = db.topics.all().to_list()
  prove rows.all_distinct(row => row.0)
  prove every id: Text {
    if db.topics.row(id) is not none {
      any row in rows { row.0 == id }
    }
  }

  ordered = rows.sorted_by(((_, topic)) => (not topic.is_required, topic.position))
  prove ordered.all_distinct(row => row.0)
  prove every row in db.topics.entries() { ordered.has(row) }
  prove every id: Text {
    if db.topics.row(id) is not none {
      any row in ordered { row.0 == id }
    }
  }

  ordered.map(((id, topic)) => {
    class_names = classes.names_of(db, topic.class_ids)
    ListedTopic { id, number: number_of(db, topic), details: details_of(topic), class_names }
  })
}

pub fn required(db: State) -> List<ListedTopic> {
  claim every topic in result { promises.is_required(db, topic.id) }
  claim every topic in result { db.topics.row(topic.id)?.minimum == topic.details.minimum }
  claim every topic in result {
    db.topics.row(topic.id)?.class_ids == topic.details.class_ids
  }

  claim every id: Text {
    if promises.is_required(db, id) {
      any topic in result { topic.id == id }
    }
  }

  claim result.all_distinct(topic => topic.id)

  in_order(db).filter(it => it.details.is_required)
}

// Those that have these ids, in the list's order.
pub fn required_among(db: State, ids: [Text]) -> List<ListedTopic> {
  claim every topic in result { ids.has(topic.id) }
  claim every id in ids {
    if promises.is_required(db, id) {
      any topic in result { topic.id == id }
    }
  }

  required(db).filter(topic => ids.has(topic.id))
}

// The ids of the topics for everyone and for these classes, each once.
pub fn needed_by(db: State, class_ids: [Text]) -> List<Text> {
  claim every id: Text { result.has(id) == promises.is_needed(db, class_ids, id) }

  db.topics.all().keys().filter(id => {
    db.topics.get(id) is some(topic)
      and topic.is_required
      and not topic.is_only_for_others(class_ids)
  })
}

pub fn number_of(db: State, topic: Topic) -> Int? {
  if not topic.is_required { return none }
  db.topics.all().values().count(other => other.is_required and other.position <= topic.position)
}

fn details_of(topic: Topic) -> TopicDetails {
  Topic { title, minimum, is_required, class_ids, position: _ } = topic
  TopicDetails { title, minimum, is_required, class_ids }
}

// No class needs an extra, so that drops any that the form still has.
fn topic_with(db: State, details: TopicDetails, position: Int) -> Topic {
  TopicDetails { title, minimum, is_required, .. } = details
  class_ids = if is_required { classes.chosen(db, details.class_ids) } else { [] }
  Topic { title, minimum, is_required, position, class_ids }
}

export query list(staff: Staff, db: State) -> List<ListedTopic> {
  access.check_is_office(staff)
  in_order(db)
}

export mutation add(staff: Staff, edit db: State, edit tx: Tx, details: TopicDetails) -> Text {
  access.check_is_office(staff)
  id = tx.new_id()
  check_title_is_free(db, id, details.title)
  db.topics.insert(id, topic_with(db, details, next_position(db)))
  id
}

export mutation update(
  staff: Staff,
  edit db: State,
  now: Now,
  id: Text,
  change: Edit<TopicDetails>,
) -> TopicDetails {
  access.check_is_office(staff)
  saved = find(db, id)
  topic = topic_with(db, change.over(details_of(saved)), saved.position)
  check_title_is_free(db, id, topic.title)
  db.topics.put(id, topic)
  if topic.minimum != saved.minimum {
    sessions.set_minimum(edit db, id, topic.minimum, db.school.wall_time(now))
  }

  details_of(topic)
}

// Puts a topic just ahead of another in the cycle, or last if there's no such other.
export mutation move(staff: Staff, edit db: State, id: Text, ahead_of: Text?) {
  access.check_is_office(staff)
  _ = find(db, id)
  var order = in_order(db).map(topic => topic.id).filter(other => other != id)
  order.insert(order.find_where(other => other == ahead_of) else order.size, id)
  for index, other in order {
    _ = db.topics.update(other, topic => { topic.position = index + 1 })
  }
}

export mutation remove(staff: Staff, edit db: State, id: Text, seen: Seen<TopicDetails>) {
  access.check_is_office(staff)
  seen.check_unchanged(details_of(find(db, id)))
  if db.sessions.count_by(it => it.topic, id) > 0 {
    fail calls.invalid("That topic is in the timetable, so it stays. You can make it an extra.")
  }

  db.topics.remove(id)
}

const usual_titles: [Title] = [
  "Fitness to drive",
  "The human risk factor",
  "Licenses and the law",
  "Roads and how to use them",
  "Right of way",
  "Signs and signals",
  "Other road users",
  "Speed and distance",
  "Turning and overtaking",
  "Stopping and parking",
  "Special situations",
  "Lifelong learning",
]

// Gives a new school something to edit, in place of an empty list.
export mutation add_usual(staff: Staff, edit db: State, edit tx: Tx) {
  access.check_is_office(staff)
  if db.topics.size() > 0 { fail calls.invalid("The school already has topics.") }
  for index, title in usual_titles {
    db.topics.insert(tx.new_id(), Topic {
      title,
      minimum: 80,
      is_required: true,
      position: index + 1,
    })
  }
}

pub fn find(db: State, id: Str) -> Topic {
  db.topics.get(id) else fail calls.not_found("That topic has been removed.")
}

fn next_position(db: State) -> Int {
  (db.topics.all().values().map(topic => topic.position).max() else 0) + 1
}

fn check_title_is_free(db: State, id: Str, title: Str) {
  name = unicode.name_key(title)
  for row in db.topics.all() {
    if row.key() != id and unicode.name_key(row.value().title) == name {
      fail calls.invalid("There's already a topic with that title.", field: "title")
    }
  }
}
