// The small school that most scenes share. A scene starts on Monday, March 1, 2027, at 09:00.
import server/scenarios { TestClient }
import ../../share/timing { span }
import ../helpers/accounts { invited, signed_in }
import ../helpers/curriculum { add_topic }
import ../helpers/scheduling { add_session }

// Every session lasts 90 minutes, and every topic counts from 80.
pub data Classroom {
  office: TestClient,
  ivo: TestClient,
  ivo_id: Text,
  signs: Text,
  speed: Text,
  held: Text,  // Ivo's session on signs, last Thursday.
}

pub fn classroom() -> Classroom {
  (office, (ivo, ivo_id)) = (signed_in("admin"), invited("ivo", :instructor))
  (signs, speed) = (add_topic(office, "Signs"), add_topic(office, "Speed"))
  held = add_session(office, signs, ivo_id, span("2027-02-25"))
  Classroom { office, ivo, ivo_id, signs, speed, held }
}

// Adds one of Ivo's sessions.
pub fn Classroom.teach(self, topic_id: Str, date: Str, start: Str = "18:00") -> Text {
  add_session(@office, topic_id, @ivo_id, span(date, start))
}
