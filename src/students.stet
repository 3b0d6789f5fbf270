// Every student's progress, for the staff.
import calls
import time
import server/backend { Now, Staff }
import ../share/timing { WallTime }
import ./access { StudentFile }
import ./account
import ./claims { ShownClaim }
import ./classes { ListedClass }
import ./people
import ./planner { Finish, Offer }
import ./progress { Course, Progress }
import ./promises
import ./roles
import ./state { database, State }

pub data ListedStudent {
  id: Text,
  name: Text,
  email: Text,
  class_names: List<Text>,
  completed: Int,
  topic_count: Int,  // How many this student needs.
  finish: Finish,
  last_attended: time.Date?,
}

pub data Roster { classes: List<ListedClass>, students: List<ListedStudent> }

export query list(staff: Staff, now: Now) -> Roster {
  db = database.state()
  wall_time = db.school.wall_time(now)
  timetable = progress.offers(db, wall_time)
  students = database.members().list().items.filter(roles.learns_here).map(member => {
    listed(db, access.file_of(staff, member.id), member.name, timetable, wall_time)
  })

  Roster { classes: classes.in_order(db), students }
}

fn listed(
  db: State,
  file: StudentFile,
  email: Str,
  timetable: [Offer],
  now: WallTime,
) -> ListedStudent {
  proved require progress.are_offers(db, now, timetable)
  claim promises.saved_classes(db, result.id) is some(own)
    and promises.is_earliest(db, result.id, own, now, result.finish)

  (class_ids, visits) = (file.class_ids(db), progress.visits_in(db, file))
  prospects = progress.prospects_of(db, file, timetable, now)
  Course { needed, missing, finish } =
    progress.course_for(db, file.student_id(), visits, prospects, class_ids)
  ListedStudent {
    id: file.student_id(),
    name: account.name_of(db, file.student_id()),
    email,
    class_names: classes.names_of(db, class_ids),
    completed: needed.size - missing.size,
    topic_count: needed.size,
    finish,
    last_attended: last_attended(db, file),
  }
}

fn last_attended(db: State, file: StudentFile) -> time.Date? {
  accepted = file.attendances(db).filter(((_, attendance)) => attendance.verdict is :accepted)
  accepted.filter_map(((session_id, _)) => db.sessions.get(session_id)?.span.day).max()
}

pub data StudentRecord {
  name: Text,
  email: Text,
  class_ids: List<Text>,
  progress: Progress,
  claims: List<ShownClaim>,
}

export query one(staff: Staff, now: Now, id: Text) -> StudentRecord {
  (db, accounts) = (database.state(), database.members())
  name = db.names.get(id) else fail calls.not_found("There's no such student.")
  file = access.file_of(staff, id)
  StudentRecord {
    name,
    email: people.email_of(staff, id),
    class_ids: file.class_ids(db),
    progress: progress.of(db, accounts, file, db.school.wall_time(now)),
    claims: claims.listed(db, accounts, file),
  }
}
