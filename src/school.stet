// The school's name and time zone. Only the office changes them.
import calls { Edit }
import text_search
import tzdata
import server/backend { Staff }
import ./access
import ./records { School, UserName }
import ./state { State }

pub data Settings { name: UserName, zone: Text }

fn settings_of(school: School) -> Settings { Settings { name: school.name, zone: school.zone } }

export query settings(staff: Staff, db: State) -> Settings {
  access.check_is_office(staff)
  settings_of(db.school)
}

export mutation update(staff: Staff, edit db: State, change: Edit<Settings>) -> Settings {
  access.check_is_office(staff)
  Settings { name, zone } = change.over(settings_of(db.school))
  if tzdata.load(zone) is none {
    fail calls.invalid("Choose a time zone from the list, such as Europe/Berlin.", field: "zone")
  }

  db.school = School { name, zone }
  settings_of(db.school)
}

export query zones(staff: Staff, search: Text) -> List<Text> {
  access.check_is_office(staff)
  var found = tzdata.names().filter(name => text_search.contains(name, search.replace(" ", "_")))
  found.truncate(20)
  found
}
