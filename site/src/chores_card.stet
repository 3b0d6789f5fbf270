// The office's list of things to see to. It isn't drawn while there are none.
import ../../src/chores { Chore, Leaver }
import ./words

pub view ChoresCard() {
  live found = Server.chores.list()

  if @found is some(all) and not all.is_empty() {
    <div class="card stack">
      <h2>"For the office"</h2>
      <ul class="list chores">
        for index, chore in all key index { <ChoreRow chore={chore}/> }
      </ul>
    </div>
  }
}

view ChoreRow(chore: Chore) {
  match chore {
    :check_zone => <Row
      to="/setup/school"
      title="Name the school"
      why="Check its time zone too, which is UTC for now."
    />
    :add_topics => <Row
      to="/setup/topics"
      title="List the topics"
      why="Students have no plan until there are some."
    />
    :add_week => <Row
      to="/setup/cycle"
      title="Set the usual week"
      why="Invite your instructors first, under People."
    />
    :fill_timetable(count, class_id) => <Row
      to={if class_id is some(id) { "/setup/cycle?class_id={id}" } else { "/setup/cycle" }}
      title="Fill the timetable"
      why="Fewer than two sessions are to come for {count.with_noun("topic", "topics")}."
    />
    :set_classes(count) => <Row
      to="/students"
      title="Set students' classes"
      why="There's no class yet for {count.with_noun("student", "students")}."
    />
    :replace_instructor(instructor_id, first) => <Row
      to="/timetable/substitute?absent={instructor_id}"
      title="Find another instructor"
      why={left_behind(first.instructor, words.session_name(first))}
    />
    :replace_times(leaver) => <Row
      to="/setup/cycle"
      title="Replace weekly times"
      why={left_behind(with_address(leaver), leaver.count.with_noun("weekly time", "weekly times"))}
    />
    :free_claims(leaver) => <Row
      to="/people"
      title="See to claims that can't be decided"
      why={left_behind(with_address(leaver), "{leaver.count.with_noun("claim", "claims")} waiting")}
    />
  }
}

fn left_behind(who: Str, what: Str) -> Text { "{who} no longer teaches here, but has {what}." }

fn with_address(leaver: Leaver) -> Text { "{leaver.instructor} ({leaver.email})" }

view Row(to: Href, title: Str, why: Str) {
  <li><div><a href={to}>{title}</a><small>{why}</small></div></li>
}
