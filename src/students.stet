// Every student's progress, for the staff.
import calls
import time
import server/backend { Now, Staff }
import ./access { StudentFile }
import ./account
import ./claims { ShownClaim }
import ./classes { ListedClass }
import ./credit
import ./people
import ./planner { Finish, Prospects }
import ./progress { Progress }
import ./promises
import ./records { Availability }
import ./roles
import ./state { database, State }
import ./topics

pub data ListedStudent {
  id: Text,
  name: Text,
  email: Text,
  class_names: List<Text>,
  completed: Int,
  topic_count: Int,  // How many this student needs.
  finish: Finish,
  last_attended: time.Date?,
}

pub data Roster { classes: List<ListedClass>, students: List<ListedStudent> }

export query list(staff: Staff, now: Now) -> Roster {
  db = database.state()
  wall_time = db.school.wall_time(now)
  offers = progress.offers(db, wall_time)
  var prospects = Prospects { offers, availability: Availability {}, now: wall_time }
  var students = List<ListedStudent>()
  for member in database.members().list().items {
    invariant progress.are_offers(db, prospects.now, prospects.offers)

    if not roles.learns_here(member) { continue }
    file = access.file_of(staff, member.id)
    prospects.availability = file.availability(db)
    prospects.lacks_class = file.lacks_class(db)
    students.push(listed(db, file, member.name, prospects))
  }

  Roster { classes: classes.in_order(db), students }
}

fn listed(db: State, file: StudentFile, email: Str, prospects: Prospects) -> ListedStudent {
  proved require progress.are_prospects(db, file.student_id(), prospects)
  claim promises.saved_classes(db, result.id) is some(own)
    and promises.is_earliest(db, result.id, own, prospects.now, result.finish)

  class_ids = file.class_ids(db)
  needed = topics.needed_by(db, class_ids)
  missing = credit.missing(needed, progress.visits_in(db, file))
  finish = prospects.finish(missing)
  proof progress.finish_is_earliest(db, file.student_id(), class_ids, prospects, missing, finish)
  ListedStudent {
    id: file.student_id(),
    name: account.name_of(db, file.student_id()),
    email,
    class_names: classes.names_of(db, class_ids),
    completed: needed.size - missing.size,
    topic_count: needed.size,
    finish,
    last_attended: last_attended(db, file),
  }
}

fn last_attended(db: State, file: StudentFile) -> time.Date? {
  accepted = file.attendances(db).filter(((_, attendance)) => attendance.verdict is :accepted)
  accepted.filter_map(((session_id, _)) => db.sessions.get(session_id)?.span.day).max()
}

pub data StudentRecord {
  name: Text,
  email: Text,
  class_ids: List<Text>,
  progress: Progress,
  claims: List<ShownClaim>,
}

export query one(staff: Staff, now: Now, id: Text) -> StudentRecord {
  (db, accounts) = (database.state(), database.members())
  name = db.names.get(id) else fail calls.not_found("There's no such student.")
  file = access.file_of(staff, id)
  StudentRecord {
    name,
    email: people.email_of(staff, id),
    class_ids: file.class_ids(db),
    progress: progress.of(db, accounts, file, db.school.wall_time(now)),
    claims: claims.listed(db, accounts, file),
  }
}
