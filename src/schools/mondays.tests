// A school whose timetable comes from the cycle, for scenes that `play_in_january`.
import server/scenarios { TestClient }
import ../helpers/accounts { invited, signed_in }
import ../helpers/curriculum { add_topic }
import ../helpers/scheduling { add_weekly_time, fill_six_weeks }

// Ivo teaches on Mondays at 18:00, for 90 minutes. A is on Jan 11 and Feb 1, B on Jan 18 and Feb 8,
// and C on Jan 25 and Feb 15. Each counts from 80 minutes.
pub data Mondays { office: TestClient, ivo: TestClient, ivo_id: Text, a: Text, b: Text }

pub fn mondays() -> Mondays {
  (office, (ivo, ivo_id)) = (signed_in("admin"), invited("ivo", :instructor))
  (a, b, _) = (add_topic(office, "A"), add_topic(office, "B"), add_topic(office, "C"))
  add_weekly_time(office, 1, ivo_id)
  _ = fill_six_weeks(office, a)
  Mondays { office, ivo, ivo_id, a, b }
}
