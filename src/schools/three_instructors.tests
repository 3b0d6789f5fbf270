// A school with three instructors and two cycles, for scenes that `play_in_january`.
import test_tabs { BrowserTab }
import server/scenarios { TestClient }
import ../../share/timing { day }
import ../helpers/accounts { invited, signed_in }
import ../helpers/curriculum { add_class, add_topic }
import ../helpers/scheduling { add_weekly_time, fill, name_of }
import ../helpers/substituting { standing_in }
import ../sessions { ShownSession }
import ../substitutes { Substitution }
import ../timetable

// From Jan 11 to Feb 7, Ivo teaches A on Mondays at 18:00 and M, which is for Motorcycle, on
// Saturdays at 10:00. Jo teaches B on Wednesdays at 18:00, and Kim has no time.
pub data ThreeInstructors {
  office: TestClient,
  ivo: TestClient,
  ivo_id: Text,
  jo_id: Text,
  kim: TestClient,
  kim_id: Text,
  car: Text,
  motorcycle: Text,
  a: Text,
  b: Text,
}

pub fn three_instructors() -> ThreeInstructors {
  (office, (ivo, ivo_id)) = (signed_in("admin"), invited("ivo", :instructor))
  (jo_id, (kim, kim_id)) = (invited("jo", :instructor).1, invited("kim", :instructor))
  (car, motorcycle) = (add_class(office, "Car"), add_class(office, "Motorcycle"))
  (a, b) = (add_topic(office, "A"), add_topic(office, "B"))
  m = add_topic(office, "M", class_ids: [copy motorcycle])
  add_weekly_time(office, 1, ivo_id)
  add_weekly_time(office, 3, jo_id)
  add_weekly_time(office, 6, ivo_id, "10:00", class_id: motorcycle)
  _ = fill(office, "2027-01-11", "2027-02-07", a)
  _ = fill(office, "2027-01-11", "2027-02-07", m, class_id: motorcycle)
  ThreeInstructors { office, ivo, ivo_id, jo_id, kim, kim_id, car, motorcycle, a, b }
}

// Those of January and February.
pub fn ThreeInstructors.sessions(self) -> List<ShownSession> {
  ["2027-01-01", "2027-02-01"].flat_map(
    date => @office.send(Server.timetable.month(day(date).year_month())).sessions
  )
}

// As in "M on Jan 16, A on Jan 18".
pub fn ThreeInstructors.taught_by(self, name: Str) -> Text {
  @sessions().filter(it => it.instructor == name).map(name_of).join(", ")
}

pub fn kim_for_ivo(school: ThreeInstructors) -> Substitution {
  standing_in(school.kim_id, school.ivo_id, "2027-01-16", "2027-01-25")
}

// Opens the form from the timetable, and has Kim stand in for Ivo.
pub fn open_form(school: ThreeInstructors, first: Str, last: Str) -> BrowserTab {
  tab = school.office.open_tab("/timetable")
  tab.click("Name a substitute")
  tab.type("Absent instructor", school.ivo_id)
  tab.type("Substitute", school.kim_id)
  tab.type("First day", first)
  tab.type("Last day (optional)", last)
  tab
}
