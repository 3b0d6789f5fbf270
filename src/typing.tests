// No form goes ahead while ignoring something that it shows was typed.
import random
import test_tabs { BrowserTab, css, role }
import server/scenarios
import ./classes { pick_class }
import ./main { play_in_january }
import ./mondays { finishes_on }
import ./students
import ./substitute_screen { open_form }
import ./three_instructors { three_instructors, ThreeInstructors }
import ./topics

with scenarios, test_tabs

// ## Classes

const unpicked = "Pick a class from the list, or empty this field."

// As in "M: Motorcycle".
fn topic_classes(school: ThreeInstructors) -> List<Text> {
  listed = school.office.send(Server.topics.list())
  listed.map(it => "{it.details.title}: {it.class_names.join(" ")}")
}

test "a topic isn't saved while a class is typed but not picked" {
  play_in_january(() => {
    school = three_instructors()
    (ann, _) = school.car_student("ann")
    (tab, field) = (school.office.open_tab("/setup/topics"), role(:field, "Only for these classes"))
    tab.click("Add a topic")
    tab.type("Title", "Helmets")
    tab.type(field, "Motorcycle")
    tab.click("Save")
    expect topic_classes(school) == ["A: ", "B: ", "M: Motorcycle"]
    expect tab.is_visible(unpicked)
    expect tab.value("Title") == "Helmets" and tab.value(field) == "Motorcycle"

    pick_class(tab, field, "Motorcycle")
    expect not tab.is_visible(unpicked)
    tab.click("Save")
    saved = topic_classes(school)
    expect saved == ["A: ", "B: ", "M: Motorcycle", "Helmets: Motorcycle"]
    expect finishes_on(ann, "2027-01-13")

    tab.click("Edit B")
    tab.type("Title", "Brakes")
    tab.type(field, "Motorbike")
    tab.press("enter")
    expect topic_classes(school) == saved and tab.is_visible(unpicked)
    tab.type(field, "")
    tab.click("Save")
    expect topic_classes(school)[1] == "Brakes: " and tab.count(css("dialog")) == 0
  })
}

test "a student's classes aren't saved while one is typed but not picked" {
  play_in_january(() => {
    school = three_instructors()
    (office, (ann, ann_id)) = (school.office, school.car_student("ann"))
    (tab, field) = (office.open_tab("/students/{ann_id}"), role(:field, "Classes"))
    tab.click("Set classes")
    tab.type(field, "Motorcycle")
    tab.click(css("dialog h2"))
    tab.click("Save")
    expect tab.is_visible(unpicked)
    expect office.send(Server.students.one(ann_id)).class_ids == [school.car]

    pick_class(tab, field, "Motorcycle")
    tab.click("Save")
    expect office.send(Server.students.one(ann_id)).class_ids == [school.car, school.motorcycle]
    expect finishes_on(ann, "2027-01-16")
  })
}

// Opens one of the three dialogs that have the picker.
fn open_picker(school: ThreeInstructors, student_id: Str, opener: Str) -> BrowserTab {
  is_for_student = opener == "Set classes"
  tab = school.office.open_tab(
    if is_for_student { "/students/{student_id}" } else { "/setup/topics" }
  )
  tab.click(opener)
  if opener == "Add a topic" { tab.type("Title", "Helmets") }
  tab
}

// Returns none if the topic hasn't been added.
fn saved_classes(school: ThreeInstructors, student_id: Str, opener: Str) -> List<Text>? {
  if opener == "Set classes" {
    students = school.office.send(Server.students.list()).students
    return students.first_where(it => it.id == student_id)?.class_names
  }

  title = opener.strip_prefix("Edit ") else "Helmets"
  listed = school.office.send(Server.topics.list())
  listed.first_where(it => it.details.title == title)?.class_names
}

test "whatever is done in the picker, Save saves all that it shows, or nothing" {
  set_time_limit(2m)
  (opener, seed) = (each("Add a topic", "Edit M", "Set classes"), each(0..6))
  play_in_january(() => {
    var rng = random.new(seed * 100 + opener.size)
    school = three_instructors()
    (_, ann_id) = school.car_student("ann")
    (tab, field) = (open_picker(school, ann_id, opener), css(".class-picker input"))
    before = saved_classes(school, ann_id, opener)
    for _ in 0..4 {
      for _ in 0..=rng.below(3) {
        tab.type(field, ["Car", "Motorcycle", "moto", "c", "Bus", " car ", " ", ""][rng.below(8)])
        is_offered = tab.count(role(:option)) > 0
        match rng.below(6) {
          0 if is_offered => tab.click(role(:option, tab.texts(role(:option))[0]))
          1 if is_offered => tab.press("enter")
          2 if is_offered => tab.press("escape")
          3 => tab.press("backspace")
          4 => tab.click(css("dialog h2"))
          else => {}
        }
      }

      typed = tab.value(field)
      picked = tab.texts(css(".chip")).map(it => Text(it.cut(' ').0)).sorted()

      // While the list offers a class, Enter picks that and doesn't save.
      if rng.below(2) == 0 and tab.count(role(:option)) == 0 {
        tab.press_in(field, "enter")
      } else {
        tab.click(css("dialog h2"))
        tab.click("Save")
      }

      if typed.is_blank() {
        expect saved_classes(school, ann_id, opener) == picked
        expect tab.count(css("dialog")) == 0
        return
      }

      expect saved_classes(school, ann_id, opener) == before
      expect tab.is_visible(unpicked) and tab.value(field) == typed
    }
  })
}

// ## Dates, times and numbers

const last_day = "Last day (optional)"

// `tab.type` would set a whole date at once.
fn press_keys(tab: BrowserTab, field: Str, keys: Str) {
  tab.click(css("h1"))
  tab.focus(field)
  for key in keys.words() { tab.press(key) }
}

fn try_to_confirm(tab: BrowserTab) {
  button = css("main button", showing: "Change")
  if tab.is_visible(button) { tab.click(button) }
}

const emptying = "backspace right backspace right backspace"

test "a mistyped last day changes nothing until it's corrected or emptied" {
  set_time_limit(2m)
  (keys, problem) = each(
    ("0 1 2 5 2 7", "The last day needs its year in full."),
    ("0 1 2 5", "The last day is incomplete, or isn't a real date."),
    ("0 2 2 9 2 0 2 7", "The last day is incomplete, or isn't a real date."),
  )
  (leaves_field, is_emptied) = (each(false, true), each(false, true))
  play_in_january(() => {
    school = three_instructors()
    tab = open_form(school, "2027-01-16", "")
    press_keys(tab, last_day, keys)
    if leaves_field { tab.click(css("h1")) } else { tab.press("enter") }
    try_to_confirm(tab)
    expect school.taught_by("kim") == ""
    expect tab.texts(css(".alert")) == ["{problem} Correct it, or empty the field."]

    press_keys(tab, last_day, if is_emptied { emptying } else { "0 1 2 5 2 0 2 7" })
    tab.press("enter")
    expect school.taught_by("kim") == "" and tab.count(css(".alert")) == 0
    try_to_confirm(tab)
    expect tab.is_visible("Changed {if is_emptied { 7 } else { 4 }} sessions.")
  })
}
