// The school's usual week, which the cycles are laid over. Changing it moves no session.
import calls
import time
import server/backend { Staff, Tx }
import ../share/timing { ends_by_midnight, minute_of_day, Minutes, Weekday }
import ./access
import ./account
import ./classes
import ./records { Slot }
import ./sessions
import ./state { State }

pub data SlotDetails {
  weekday: Weekday,
  start: time.TimeOfDay,
  length: Minutes,
  instructor_id: Text,
  class_id: Text? = none,
}

pub data ListedSlot { key id: Text, details: SlotDetails, instructor: Text, class_name: Text? }

// From Monday morning to Sunday night, with their ids.
pub fn in_order(db: State) -> List<(Text, Slot)> {
  claim every (id, slot) in result { db.slots.row(id) == slot }

  db.slots.all().to_list().sorted_by(((_, slot)) => (slot.weekday, minute_of_day(slot.start)))
}

export query slots(staff: Staff, db: State) -> List<ListedSlot> {
  access.check_is_office(staff)
  in_order(db).map(((id, slot)) => {
    Slot { weekday, start, length, instructor_id, class_id } = slot
    details = SlotDetails { weekday, start, length, instructor_id, class_id }
    class_name = class_id.map(it => classes.name_of(db, it))
    ListedSlot { id, details, instructor: account.name_of(db, instructor_id), class_name }
  })
}

export mutation add_slot(staff: Staff, edit db: State, edit tx: Tx, details: SlotDetails) {
  access.check_is_office(staff)
  SlotDetails { weekday, start, length, instructor_id, class_id } = details
  sessions.check_can_teach(db, tx.members, instructor_id)
  if class_id is some(id) { _ = classes.find(db, id) }
  if not ends_by_midnight(start, length) { fail calls.invalid("A session has to end by midnight.") }
  slot = Slot { weekday, start, length, instructor_id, class_id }
  if db.slots.all().values().any(other => overlap(slot, other)) {
    fail calls.invalid("That overlaps another time on the same day.")
  }

  db.slots.insert(tx.new_id(), slot)
}

// A slot is never edited, so its id says all that the person saw.
export mutation remove_slot(staff: Staff, edit db: State, id: Text) {
  access.check_is_office(staff)
  db.slots.remove(id)
}

fn overlap(a: Slot, b: Slot) -> Bool {
  any_day = time.Date.from_day_number(0)
  a.weekday == b.weekday and a.on(any_day).overlaps(b.on(any_day))
}
