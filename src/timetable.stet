// The timetable, a month at a time. Everyone who is signed in may read it.
import time
import server/backend { Now, User }
import ./access
import ./sessions { SessionDetails, ShownSession }
import ./state { State }

pub data Month { month: time.YearMonth, today: time.Date, sessions: List<ShownSession> }

// With no month, this gives the current one.
export query month(_user: User, db: State, now: Now, wanted: time.YearMonth?) -> Month {
  today = db.school.wall_time(now).day
  chosen = wanted else today.year_month()
  found = db.sessions_between(chosen.first_day(), chosen.last_day())
  Month { month: chosen, today, sessions: found.map(((id, it)) => sessions.shown(db, id, it)) }
}

export query this_year(_user: User, db: State, now: Now) -> Int {
  db.school.wall_time(now).day.year
}

// `editable` is there only for someone who may change the session, and `may_cancel` covers
// restoring it too.
pub data SessionPage { session: ShownSession, editable: SessionDetails?, may_cancel: Bool }

export query session(user: User, db: State, id: Text) -> SessionPage {
  saved = sessions.find(db, id)
  may_edit = access.may_schedule(user) and not db.is_claimed(id)
  SessionPage {
    session: sessions.shown(db, id, saved),
    editable: if may_edit { sessions.details_of(saved) } else { none },
    may_cancel: access.may_schedule(user) and not db.has_standing_claim(id),
  }
}
