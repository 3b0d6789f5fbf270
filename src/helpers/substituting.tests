// Test helpers for naming a substitute.
import calls { Seen }
import server/scenarios { TestClient }
import ../../share/timing { day }
import ../sessions { ShownSession }
import ../substitutes { Substitution }

pub fn standing_in(substitute_id: Str, absent_id: Str, first: Str, last: Str?) -> Substitution {
  Substitution {
    absent_id,
    substitute_id,
    first_day: day(first),
    last_day: last.map(it => day(it)),
  }
}

// The sessions that would change.
pub fn shown_for(
  office: TestClient,
  substitution: Substitution,
  has_taught: Bool = false,
) -> List<ShownSession> {
  :ready(affected) = office.send(Server.substitutes.preview(substitution)) else never
  if has_taught { affected.begun + affected.to_come } else { affected.to_come }
}

pub fn substitute(office: TestClient, substitution: Substitution, has_taught: Bool = false) -> Int {
  seen = Seen.of(shown_for(office, substitution, has_taught: has_taught))
  office.send(Server.substitutes.hand_over(substitution, seen, has_taught: has_taught))
}
