// A school that teaches for two classes, for scenes that `play_in_january`.
import server/scenarios { TestClient }
import ../helpers/accounts { invited, signed_in }
import ../helpers/attendance { accept, hand_in }
import ../helpers/curriculum { add_class, add_topic }
import ../helpers/scheduling { add_weekly_time, fill }
import ../students

// A and B are for everyone, C is for Car, and M and N are for Motorcycle. Ivo teaches them in that
// order on Mondays at 18:00, from Jan 11 to Feb 8, and again from Feb 15 to Mar 15.
pub data Licenses {
  office: TestClient,
  ivo: TestClient,
  ivo_id: Text,
  car: Text,
  motorcycle: Text,
  a: Text,
  b: Text,
  c: Text,
  m: Text,
  n: Text,
}

pub fn licenses() -> Licenses {
  (office, (ivo, ivo_id)) = (signed_in("admin"), invited("ivo", :instructor))
  (car, motorcycle) = (add_class(office, "Car"), add_class(office, "Motorcycle"))
  (a, b) = (add_topic(office, "A"), add_topic(office, "B"))
  c = add_topic(office, "C", class_ids: [copy car])
  m = add_topic(office, "M", class_ids: [copy motorcycle])
  n = add_topic(office, "N", class_ids: [copy motorcycle])
  add_weekly_time(office, 1, ivo_id)
  _ = fill(office, "2027-01-11", "2027-03-21", a)
  Licenses { office, ivo, ivo_id, car, motorcycle, a, b, c, m, n }
}

pub fn Licenses.attend(self, student: TestClient, session_id: Str) {
  hand_in(student, session_id)
  accept(@ivo, student, session_id)
}

// Each student's count in the staff's list, as in "2 of 3".
pub fn Licenses.tallies(self) -> List<Text> {
  @ivo.send(Server.students.list()).students.map(it => "{it.completed} of {it.topic_count}")
}
