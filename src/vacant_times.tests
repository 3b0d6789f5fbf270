// Weekly times whose instructor is disabled or no longer on the staff.
import test_tabs { css }
import server/scenarios
import ./main { play_in_january }
import ./substitutes { standing_in, substitute }
import ./three_instructors { three_instructors, ThreeInstructors }
import ./people

with scenarios, test_tabs

// The office's notices about weekly times.
fn notices(school: ThreeInstructors) -> List<Text> {
  desk = school.office.open_tab("/review")
  found = desk.texts(css(".chores small")).filter(it => it.contains("weekly time"))
  desk.close()
  found
}

fn notice(name: Str, times: Str) -> Text {
  "{name} ({name}@example.com) no longer teaches here, but has {times}."
}

test "a fill that needs the time of someone who has left is refused in its preview" {
  play_in_january(() => {
    school = three_instructors()
    office = school.office
    office.send(Server.people.set_disabled(school.ivo_id, true))
    expect substitute(office, standing_in(school.kim_id, school.ivo_id, "2027-01-09", none)) == 8
    tab = office.open_tab("/setup/cycle")
    tab.type("First day", "2027-02-08")
    tab.type("Last day", "2027-03-07")
    expect tab.count(css("button.primary")) == 0
    expect tab.is_visible(
      "ivo no longer teaches here, but has Mondays at 18:00. Replace that time in the usual week."
    )

    tab.type("First day", "2027-02-09")
    tab.type("Last day", "2027-02-14")
    expect tab.texts(css(".planned small")) == ["Wed, Feb 10 at 6:00 PM · jo"]
    expect notices(school) == [notice("ivo", "2 weekly times")]

    tab.click("Claims")
    tab.click("Replace weekly times")
    tab.click("Remove Mondays at 6:00 PM")
    tab.click("Add a time")
    tab.type("Starts at", "18:00")
    tab.type("Instructor", school.kim_id)
    tab.click("Save")
    expect notices(school) == [notice("ivo", "1 weekly time")]

    tab.type("First day", "2027-02-08")
    tab.type("Last day", "2027-03-07")
    tab.click("Add 8 sessions")
    expect tab.is_visible("Added 8 sessions.")
    tab.click("Remove Saturdays at 10:00 AM")
    expect notices(school).is_empty()
  })
}
