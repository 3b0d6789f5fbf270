// An earlier release saved a skip as a session's id, and not as its time. This is part of the
// state's module, since it has to look inside every student's row.
part of state

// Gives each skip that an earlier release saved the time that its session has. A start runs this.
pub fn State.carry_over_skips(edit self) {
  for student_id in @availability.all().keys() {
    invariant every id: Text {
      identical(@availability.row(id), (old self).availability.row(id))
        or (opened((old self).availability.row(id)) is some(was)
          and @availability.row(id)?.owner == id
          and if (old self).carried_over(was) returns carried {
            opened(@availability.row(id)) == carried
          })
    }

    saved = opened(@availability.get(student_id)) else continue
    if saved.skipped_ids.is_empty() { continue }
    @availability.put(student_id, Private(student_id, @carried_over(saved)))
  }
}

// A session that has been removed has no time to give.
fn State.carried_over(self, saved: Availability) -> Availability {
  claim result.weekdays == saved.weekdays and result.skipped_ids.is_empty()
  claim every skip: Span {
    result.skips.has(skip)
      == (saved.skips.has(skip) or any id in saved.skipped_ids { @sessions.row(id)?.span == skip })
  }

  times = saved.skipped_ids.filter_map(id => @sessions.get(id)?.span)
  Availability { ..saved, skips: saved.skips + times, skipped_ids: [] }
}
