// No form goes ahead while ignoring something that it shows was typed.
import random
import test_tabs { BrowserTab, css, role }
import server/scenarios { TestClient }
import ../share/timing { span }
import ./claims
import ./helpers/accounts { enrolled, joined }
import ./helpers/attendance { finishes_on }
import ./helpers/curriculum { pick_class }
import ./helpers/scheduling { add_session, shown_on }
import ./main { play_in_january }
import ./schools/three_instructors { open_form, three_instructors, ThreeInstructors }
import ./sessions { ShownSession }
import ./students
import ./topics
import ./week

with scenarios, test_tabs

// ## Classes

const unpicked = "Pick a class from the list, or empty this field."

// As in "M: Motorcycle".
fn topic_classes(school: ThreeInstructors) -> List<Text> {
  listed = school.office.send(Server.topics.list())
  listed.map(it => "{it.details.title}: {it.class_names.join(" ")}")
}

test "a topic isn't saved while a class is typed but not picked" {
  play_in_january(() => {
    school = three_instructors()
    (ann, _) = enrolled(school.office, "ann", [copy school.car])
    (tab, field) = (school.office.open_tab("/setup/topics"), role(:field, "Only for these classes"))
    tab.click("Add a topic")
    tab.type("Title", "Helmets")
    tab.type(field, "Motorcycle")
    tab.click("Save")
    expect topic_classes(school) == ["A: ", "B: ", "M: Motorcycle"]
    expect tab.is_visible(unpicked)
    expect tab.value("Title") == "Helmets" and tab.value(field) == "Motorcycle"

    pick_class(tab, field, "Motorcycle")
    expect not tab.is_visible(unpicked)
    tab.click("Save")
    saved = topic_classes(school)
    expect saved == ["A: ", "B: ", "M: Motorcycle", "Helmets: Motorcycle"]
    expect finishes_on(ann, "2027-01-13")

    tab.click("Edit B")
    tab.type("Title", "Brakes")
    tab.type(field, "Motorbike")
    tab.press("enter")
    expect topic_classes(school) == saved and tab.is_visible(unpicked)
    tab.type(field, "")
    tab.click("Save")
    expect topic_classes(school)[1] == "Brakes: " and tab.count(css("dialog")) == 0
  })
}

test "a student's classes aren't saved while one is typed but not picked" {
  play_in_january(() => {
    school = three_instructors()
    (office, (ann, ann_id)) = (school.office, enrolled(school.office, "ann", [copy school.car]))
    (tab, field) = (office.open_tab("/students/{ann_id}"), role(:field, "Classes"))
    tab.click("Set classes")
    tab.type(field, "Motorcycle")
    tab.click(css("dialog h2"))
    tab.click("Save")
    expect tab.is_visible(unpicked)
    expect office.send(Server.students.one(ann_id)).class_ids == [school.car]

    pick_class(tab, field, "Motorcycle")
    tab.click("Save")
    expect office.send(Server.students.one(ann_id)).class_ids == [school.car, school.motorcycle]
    expect finishes_on(ann, "2027-01-16")
  })
}

// Opens one of the three dialogs that have the picker.
fn open_picker(school: ThreeInstructors, student_id: Str, opener: Str) -> BrowserTab {
  is_for_student = opener == "Set classes"
  tab = school.office.open_tab(
    if is_for_student { "/students/{student_id}" } else { "/setup/topics" }
  )
  tab.click(opener)
  if opener == "Add a topic" { tab.type("Title", "Helmets") }
  tab
}

// Returns none if the topic hasn't been added.
fn saved_classes(school: ThreeInstructors, student_id: Str, opener: Str) -> List<Text>? {
  if opener == "Set classes" {
    students = school.office.send(Server.students.list()).students
    return students.first_where(it => it.id == student_id)?.class_names
  }

  title = opener.strip_prefix("Edit ") else "Helmets"
  listed = school.office.send(Server.topics.list())
  listed.first_where(it => it.details.title == title)?.class_names
}

test "whatever is done in the picker, Save saves all that it shows, or nothing" {
  set_time_limit(2m)
  (opener, seed) = (each("Add a topic", "Edit M", "Set classes"), each(0..6))
  play_in_january(() => {
    var rng = random.new(seed * 100 + opener.size)
    school = three_instructors()
    (_, ann_id) = enrolled(school.office, "ann", [copy school.car])
    (tab, field) = (open_picker(school, ann_id, opener), css(".class-picker input"))
    before = saved_classes(school, ann_id, opener)
    for _ in 0..4 {
      for _ in 0..=rng.below(3) {
        tab.type(field, ["Car", "Motorcycle", "moto", "c", "Bus", " car ", " ", ""][rng.below(8)])
        is_offered = tab.count(role(:option)) > 0
        match rng.below(7) {
          0 if is_offered => tab.click(role(:option, tab.texts(role(:option))[0]))
          1 if is_offered => tab.press("enter")
          2 if is_offered => tab.press("escape")
          3 => tab.press("backspace")
          4 => tab.click(css("dialog h2"))
          5 if tab.count(css(".chip")) == 1 => tab.click(css(".chip-remove"))
          else => {}
        }
      }

      typed = tab.value(field)
      picked = tab.texts(css(".chip")).map(it => Text(it.cut(' ').0)).sorted()

      // While the list offers a class, Enter picks that and doesn't save.
      if rng.below(2) == 0 and tab.count(role(:option)) == 0 {
        tab.press_in(field, "enter")
      } else {
        tab.click(css("dialog h2"))
        tab.click("Save")
      }

      if typed.is_blank() {
        expect saved_classes(school, ann_id, opener) == picked
        expect tab.count(css("dialog")) == 0
        return
      }

      expect saved_classes(school, ann_id, opener) == before
      expect tab.is_visible(unpicked) and tab.value(field) == typed
    }
  })
}

// ## Dates, times and numbers

const last_day = "Last day (optional)"

// `tab.type` would set a whole date at once.
fn press_keys(tab: BrowserTab, field: Str, keys: Str) {
  tab.click(css(if tab.count(css("dialog")) > 0 { "dialog h2" } else { "h1" }))
  tab.focus(field)
  for key in keys.words() { tab.press(key) }
}

// A form may take its button away, or ask first.
fn try_to_send(tab: BrowserTab, button: Str) {
  for target in [css(button), css("dialog button", text: "Remove")] {
    if tab.is_visible(target) { tab.click(target) }
  }
}

const main_button = "main button.primary"
const emptying = "backspace right backspace right backspace"

test "a mistyped last day changes nothing until it's corrected or emptied" {
  set_time_limit(2m)
  (keys, problem) = each(
    ("0 1 2 5 2 7", "The last day needs its year in full."),
    ("0 1 2 5", "The last day is incomplete, or isn't a real date."),
    ("0 2 2 9 2 0 2 7", "The last day is incomplete, or isn't a real date."),
  )
  (leaves_field, is_emptied) = (each(false, true), each(false, true))
  play_in_january(() => {
    school = three_instructors()
    tab = open_form(school, "2027-01-16", "")
    press_keys(tab, last_day, keys)
    if leaves_field { tab.click(css("h1")) } else { tab.press("enter") }
    try_to_send(tab, main_button)
    expect school.taught_by("kim") == ""
    expect tab.texts(css(".alert")) == ["{problem} Correct it, or empty the field."]

    press_keys(tab, last_day, if is_emptied { emptying } else { "0 1 2 5 2 0 2 7" })
    tab.press("enter")
    expect school.taught_by("kim") == "" and tab.count(css(".alert")) == 0
    try_to_send(tab, main_button)
    expect tab.is_visible("Changed {if is_emptied { 7 } else { 4 }} sessions.")
  })
}

test "a mistyped last day stays while the other fields change" {
  keys = each("0 1 2 5 2 7", "0 1 2 5")
  play_in_january(() => {
    school = three_instructors()
    tab = open_form(school, "2027-01-16", "")
    press_keys(tab, last_day, keys)
    tab.type("Substitute", school.jo_id)
    tab.type("First day", "2027-01-18")
    tab.click(css("h1"))
    expect tab.has_text(css(".alert"), "The last day") and tab.count(css(main_button)) == 0
  })
}

test "a last day that the page puts back is used" {
  is_reloaded = each(false, true)
  play_in_january(() => {
    tab = open_form(three_instructors(), "2027-01-16", "")
    press_keys(tab, last_day, "0 1 2 5 2 0 2 7")
    if is_reloaded {
      tab.reload()
    } else {
      tab.click("Claims")
      tab.back()
    }

    expect tab.value(last_day) == "2027-01-25"
    expect tab.texts(css(main_button)) == ["Change 4 sessions"]
  })
}

type Entry = date | time | number

// Each leaves something in the field that isn't a value of its kind.
fn slips(entry: Entry) -> List<Text> {
  match entry {
    :date => [
      "1",
      "0 1 2 5",
      "0 1 2 5 2 7",
      "0 2 3 0 2 0 2 7",
      "right right 2 0 2 7",
      "0 1 2 5 2 0 2 7 left backspace",
    ].map(keys => "{emptying} left left {keys}")
    :time => ["{emptying} left left 0 7", "0 7 3 0 p left backspace"]
    :number => ["ctrl+a 8 5 e", "ctrl+a 8 5 . 5", "ctrl+a -"]
  }
}

// Every field that holds a date, a time or a number, with its form and a value that it takes.
const fields: List<(Text, Text, Entry, Text)> = [
  ("substitute", "First day", :date, "2027-01-18"),
  ("substitute", last_day, :date, "2027-01-25"),
  ("fill", "First day", :date, "2027-02-09"),
  ("fill", "Last day", :date, "2027-02-25"),
  ("clear", "Clear from", :date, "2027-01-25"),
  ("weekly time", "Starts at", :time, "07:30"),
  ("weekly time", "Minutes", :number, "85"),
  ("session", "Date", :date, "2027-01-26"),
  ("session", "Starts at", :time, "07:30"),
  ("session", "Minutes", :number, "85"),
  ("topic", "Minimum minutes", :number, "85"),
  ("claim", "Minutes missed", :number, "5"),
]

// Opens a form that's ready to be sent, and returns a selector for its button.
fn open_ready(school: ThreeInstructors, student: TestClient, form: Str) -> (BrowserTab, Str) {
  office = school.office
  match form {
    "substitute" => (open_form(school, "2027-01-16", ""), main_button)
    "fill" => (office.open_tab("/setup/cycle"), main_button)
    "clear" => (office.open_tab("/setup/cycle"), "form.card button")
    "weekly time" => {
      tab = office.open_tab("/setup/cycle")
      tab.click("Add a time")
      tab.type("Starts at", "10:00")
      tab.type("Instructor", school.kim_id)
      (tab, "dialog button.primary")
    }
    "session" => {
      tab = office.open_tab("/sessions/{shown_on(office, "2027-01-11").id}")
      tab.click("Edit")
      (tab, "dialog button.primary")
    }
    "topic" => {
      tab = office.open_tab("/setup/topics")
      tab.click("Edit A")
      (tab, "dialog button.primary")
    }
    else => {
      _ = add_session(office, school.a, school.ivo_id, span("2027-01-04"))
      tab = student.open_tab("/claims")
      tab.click("I was there: A on Jan 4")
      (tab, "dialog button.primary")
    }
  }
}

test "no form is sent while a date, a time or a number in it is mistyped" {
  set_time_limit(2m)
  (form, field, entry, good) = fields[each(0..fields.size)]
  play_in_january(() => {
    (school, ann) = (three_instructors(), joined("ann"))
    (tab, button) = open_ready(school, ann, form)
    before = all_saved(school, ann)
    for keys in slips(entry) {
      press_keys(tab, field, keys)
      try_to_send(tab, button)
      expect all_saved(school, ann) == before
    }

    tab.type(field, good)
    try_to_send(tab, button)
    expect all_saved(school, ann) != before
  })
}

fn all_saved(school: ThreeInstructors, student: TestClient) -> (List<ShownSession>, Int, Int) {
  slots = school.office.send(Server.week.slots())
  (school.sessions(), slots.size, student.send(Server.claims.mine()).size)
}
