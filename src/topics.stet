// The topics that the school teaches. Only the office changes them.
import calls
import unicode
import server/backend { Staff, Tx }
import ./access
import ./records { Minutes, Title, Topic }
import ./state { State }

pub data TopicDetails { title: Title, minimum: Minutes, is_required: Bool }

// `number` is a required topic's place in the cycle, from 1. An extra topic has none.
pub data ListedTopic { key id: Text, number: Int?, details: TopicDetails }

// The required topics in the order of the cycle, and then the extras.
pub fn in_order(db: State) -> List<ListedTopic> {
  var listed = List<ListedTopic>()
  rows =
    db.topics.all().to_list().sorted_by(((_, topic)) => (not topic.is_required, topic.position))
  for index, (id, topic) in rows {
    number = if topic.is_required { some(index + 1) } else { none }
    listed.push(ListedTopic { id, number, details: details_of(topic) })
  }

  listed
}

fn details_of(topic: Topic) -> TopicDetails {
  TopicDetails { title: topic.title, minimum: topic.minimum, is_required: topic.is_required }
}

export query list(staff: Staff, db: State) -> List<ListedTopic> {
  access.check_is_office(staff)
  in_order(db)
}

export mutation add(staff: Staff, edit db: State, edit tx: Tx, details: TopicDetails) -> Text {
  access.check_is_office(staff)
  id = tx.new_id()
  check_title_is_free(db, id, details.title)
  TopicDetails { title, minimum, is_required } = details
  db.topics.insert(id, Topic { title, minimum, is_required, position: next_position(db) })
  id
}

fn next_position(db: State) -> Int {
  (db.topics.all().values().map(topic => topic.position).max() else 0) + 1
}

fn check_title_is_free(db: State, id: Str, title: Str) {
  name = unicode.name_key(title)
  for row in db.topics.all() {
    if row.key() != id and unicode.name_key(row.value().title) == name {
      fail calls.invalid("There's already a topic with that title.", field: "title")
    }
  }
}
