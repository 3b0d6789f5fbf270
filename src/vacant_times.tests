// Weekly times whose instructor is disabled or no longer on the staff.
import calls { Seen }
import random
import test_tabs { css }
import server/scenarios { TestClient }
import ../share/timing { day, span }
import ./cycle { Preview, Stretch }
import ./helpers/accounts { Fate, set_fate }
import ./helpers/scheduling { add_session, add_weekly_time, cancel }
import ./helpers/substituting { standing_in, substitute }
import ./main { play_in_january }
import ./people
import ./schools/three_instructors { three_instructors, ThreeInstructors }

with scenarios, test_tabs

// The office's notices about weekly times.
fn notices(school: ThreeInstructors) -> List<Text> {
  desk = school.office.open_tab("/review")
  found = desk.texts(css(".chores small")).filter(it => it.contains("weekly time"))
  desk.close()
  found
}

fn notice(name: Str, times: Str) -> Text {
  "{name} ({name}@example.com) no longer teaches here, but has {times}."
}

test "a fill that needs the time of someone who has left is refused in its preview" {
  play_in_january(() => {
    school = three_instructors()
    office = school.office
    office.send(Server.people.set_disabled(school.ivo_id, true))
    expect substitute(office, standing_in(school.kim_id, school.ivo_id, "2027-01-09", none)) == 8
    tab = office.open_tab("/setup/cycle")
    tab.type("First day", "2027-02-08")
    tab.type("Last day", "2027-03-07")
    expect tab.count(css("button.primary")) == 0
    expect tab.is_visible(
      "ivo no longer teaches here, but has Mondays at 18:00. Replace that time in the usual week."
    )

    tab.type("First day", "2027-02-09")
    tab.type("Last day", "2027-02-14")
    expect tab.texts(css(".planned small")) == ["Wed, Feb 10 at 6:00 PM · jo"]
    expect notices(school) == [notice("ivo", "2 weekly times")]

    tab.click("Claims")
    tab.click("Replace weekly times")
    tab.click("Remove Mondays at 6:00 PM")
    tab.click("Add a time")
    tab.type("Starts at", "18:00")
    tab.type("Instructor", school.kim_id)
    tab.click("Save")
    expect notices(school) == [notice("ivo", "1 weekly time")]

    tab.type("First day", "2027-02-08")
    tab.type("Last day", "2027-03-07")
    tab.click("Add 8 sessions")
    expect tab.is_visible("Added 8 sessions.")
    tab.click("Remove Saturdays at 10:00 AM")
    expect notices(school).is_empty()
  })
}

// Kim has Sundays too, and any of the three may have left. Some of their times are already filled,
// and one has been called off.
test "a preview that's ready can be added, and is refused just when it needs someone who has left" {
  set_time_limit(2m)
  seed = each(0..12)
  play_in_january(() => {
    var rng = random.new(seed)
    school = three_instructors()
    office = school.office
    add_weekly_time(office, 7, school.kim_id)
    cancel(office, add_session(office, school.a, school.jo_id, span("2027-02-15")))
    staff = [
      ("ivo", copy school.ivo_id, "2 weekly times"),
      ("jo", copy school.jo_id, "1 weekly time"),
      ("kim", copy school.kim_id, "1 weekly time"),
    ]
    for _ in 0..8 {
      first_day = day("2027-02-03").plus_days(rng.below(28)) else never
      class_id = if rng.below(3) == 0 { some(copy school.motorcycle) } else { none }
      stretch = Stretch {
        first_day,
        last_day: first_day.plus_days(rng.below(8)) else never,
        topic_id: office.send(Server.cycle.outlook(class_id)).topics[0].id,
        class_id,
      }

      for (_, id, _) in staff { set_fate(office, id, :stays) }
      with_everyone = office.send(Server.cycle.preview(stretch))
      var gone = List<Text>(), expected = List<Text>()
      for (name, id, times) in staff {
        fate = Fate.all[rng.below(4)]
        set_fate(office, id, fate)
        if fate is not :disabled | :demoted { continue }
        gone.push(name)
        expected.push(notice(name, times))
      }

      check_fill(office, stretch, with_everyone, gone)
      expect notices(school).sorted() == expected
    }
  })
}

fn check_fill(office: TestClient, stretch: Stretch, with_everyone: Preview, gone: [Text]) {
  preview = office.send(Server.cycle.preview(stretch))
  :ready(planned) = with_everyone else {
    expect preview == with_everyone
    return
  }

  adding = Server.cycle.extend(stretch, Seen.of(with_everyone))
  vacant = planned.first_where(it => gone.has(it.instructor)) else {
    expect preview == with_everyone and office.send(adding) == planned.size
    return
  }

  weekly_time = match vacant.span.day.weekday() {
    1 => "Mondays at 18:00"
    3 => "Wednesdays at 18:00"
    6 => "Saturdays at 10:00"
    else => "Sundays at 18:00"
  }

  why = "{vacant.instructor} no longer teaches here, but has {weekly_time}. Replace that time in the usual week."
  expect preview == :refused(why)
  expect office.send(adding) fails e and e.message == why
}
