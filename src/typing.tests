// No form goes ahead while ignoring something that it shows was typed.
import test_tabs { css, role }
import server/scenarios
import ./classes { pick_class }
import ./main { play_in_january }
import ./mondays { finishes_on }
import ./students
import ./three_instructors { three_instructors, ThreeInstructors }
import ./topics

with scenarios, test_tabs

// ## Classes

const unpicked = "Pick a class from the list, or empty this field."

// As in "M: Motorcycle".
fn topic_classes(school: ThreeInstructors) -> List<Text> {
  listed = school.office.send(Server.topics.list())
  listed.map(it => "{it.details.title}: {it.class_names.join(" ")}")
}

test "a topic isn't saved while a class is typed but not picked" {
  play_in_january(() => {
    school = three_instructors()
    (ann, _) = school.car_student("ann")
    (tab, field) = (school.office.open_tab("/setup/topics"), role(:field, "Only for these classes"))
    tab.click("Add a topic")
    tab.type("Title", "Helmets")
    tab.type(field, "Motorcycle")
    tab.click("Save")
    expect topic_classes(school) == ["A: ", "B: ", "M: Motorcycle"]
    expect tab.is_visible(unpicked)
    expect tab.value("Title") == "Helmets" and tab.value(field) == "Motorcycle"

    pick_class(tab, field, "Motorcycle")
    expect not tab.is_visible(unpicked)
    tab.click("Save")
    saved = topic_classes(school)
    expect saved == ["A: ", "B: ", "M: Motorcycle", "Helmets: Motorcycle"]
    expect finishes_on(ann, "2027-01-13")

    tab.click("Edit B")
    tab.type("Title", "Brakes")
    tab.type(field, "Motorbike")
    tab.press("enter")
    expect topic_classes(school) == saved and tab.is_visible(unpicked)
    tab.type(field, "")
    tab.click("Save")
    expect topic_classes(school)[1] == "Brakes: " and tab.count(css("dialog")) == 0
  })
}

test "a student's classes aren't saved while one is typed but not picked" {
  play_in_january(() => {
    school = three_instructors()
    (office, (ann, ann_id)) = (school.office, school.car_student("ann"))
    (tab, field) = (office.open_tab("/students/{ann_id}"), role(:field, "Classes"))
    tab.click("Set classes")
    tab.type(field, "Motorcycle")
    tab.click(css("dialog h2"))
    tab.click("Save")
    expect tab.is_visible(unpicked)
    expect office.send(Server.students.one(ann_id)).class_ids == [school.car]

    pick_class(tab, field, "Motorcycle")
    tab.click("Save")
    expect office.send(Server.students.one(ann_id)).class_ids == [school.car, school.motorcycle]
    expect finishes_on(ann, "2027-01-16")
  })
}
