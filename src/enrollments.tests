import test_tabs { css, role }
import server/scenarios { kill, start, TestClient, wait }
import ./chores
import ./cycle
import ./helpers/accounts { invited, signed_in }
import ./helpers/attendance { finishes_on }
import ./helpers/curriculum { add_class, classes_of, pick_class, remove_class, set_classes }
import ./main { play, play_on_older_store }
import ./people
import ./progress
import ./students

with scenarios

test "the office sets a student's classes, and the staff's list shows and filters by them"
    with test_tabs {
  play(() => {
    (office, (ivo, _)) = (signed_in("admin"), invited("ivo", :instructor))
    ids = ["ann", "bo", "cy", "di"].map(name => invited(name).1)
    expect not office.open_tab("/students/{ids[2]}").is_visible("Set classes")
    (car, motorcycle) = (add_class(office, "Car"), add_class(office, "Motorcycle"))
    set_classes(office, ids[0], [car])
    set_classes(office, ids[1], [motorcycle])
    desk = office.open_tab("/students/{ids[2]}")
    desk.click("Set classes")
    for name in ["Motorcycle", "Car"] { pick_class(desk, "Classes", name) }
    desk.click("Save")
    expect desk.count(css("dialog")) == 0

    tab = ivo.open_tab("/students")
    expect tab.texts(css("tbody td:nth-child(2)"))
      == ["Car", "Motorcycle", "Car Motorcycle", "No class"]
    tab.click("Filter by Classes")
    tab.click(css("label", showing: "Car"))
    expect tab.texts(css(".row-link")) == ["ann", "cy"]
    tab.visit("/students/{ids[2]}")
    expect not tab.is_visible("Set classes")
  })
}

test "only the office sets classes, and only a student's" {
  play(() => {
    (office, (ann, ann_id), (ivo, ivo_id)) =
      (signed_in("admin"), invited("ann"), invited("ivo", :instructor))
    car = add_class(office, "Car")
    for other in [ann, ivo] {
      expect other.send(Server.enrollments.set(ann_id, Edit.of([], [copy car]))) fails e
        and e.kind is :forbidden
      expect other.send(Server.enrollments.give([copy ann_id], car)) fails e
        and e.kind is :forbidden
    }

    expect set_classes(office, ivo_id, [car]) fails e and e.message == "Only a student has classes."
    expect set_classes(office, ann_id, ["gone"]) fails e and e.kind is :not_found
    expect office.send(Server.enrollments.give([copy ann_id], "gone")) fails e
      and e.kind is :not_found
    expect office.send(Server.enrollments.give([ivo_id, "nobody"], car)) == 0
    expect classes_of(office, ann_id).is_empty()
  })
}

test "a form that's out of date doesn't undo a student's newer classes" {
  play(() => {
    (office, (_, ann)) = (signed_in("admin"), invited("ann"))
    (car, motorcycle) = (add_class(office, "Car"), add_class(office, "Motorcycle"))
    set_classes(office, ann, [motorcycle])
    expect office.send(Server.enrollments.set(ann, Edit.of([], [car]))) fails e
      and e.code == "changed_elsewhere"
  })
}

test "a student keeps their class from being removed, even while they're disabled" with test_tabs {
  play(() => {
    (office, (_, ann)) = (signed_in("admin"), invited("ann"))
    car = add_class(office, "Car")
    set_classes(office, ann, [car])
    office.send(Server.people.set_disabled(ann, each(false, true)))
    expect remove_class(office, car) fails e
      and e.message == "ann (ann@example.com) has that class, so it stays."

    tab = office.open_tab("/people")
    tab.click("Change ann@example.com")
    tab.click("Open their record")
    tab.click("Set classes")
    tab.press_in(role(:field, "Classes"), "backspace")
    tab.click("Save")
    remove_class(office, car)
  })
}

test "someone who is no longer a student doesn't keep a class from being removed" {
  play(() => {
    (office, (_, ann)) = (signed_in("admin"), invited("ann"))
    office.send(Server.people.invite("bo", "bo@example.com", :student))
    bo = (office.send(Server.people.list()).first_where(it => it.is_invited) else never).id
    (car, motorcycle) = (add_class(office, "Car"), add_class(office, "Motorcycle"))
    for id in [copy ann, copy bo] { set_classes(office, id, [copy car, copy motorcycle]) }
    office.send(Server.people.set_role(ann, :instructor))
    office.send(Server.people.withdraw(bo))
    remove_class(office, car)
    expect classes_of(office, ann) == [motorcycle]
  })
}

test "one step gives a class to just those who were shown, and still have none" with test_tabs {
  is_bo_given_one = each(false, true)
  play(() => {
    (office, (_, ann), (_, bo)) = (signed_in("admin"), invited("ann"), invited("bo"))
    expect not office.open_tab("/students").is_visible("Give them a class")
    (car, motorcycle) = (add_class(office, "Car"), add_class(office, "Motorcycle"))
    expect not invited("ivo", :instructor).0.open_tab("/students").is_visible("Give them a class")
    tab = office.open_tab("/students")
    tab.click("Give them a class")
    cy = invited("cy").1
    if is_bo_given_one { set_classes(office, bo, [copy motorcycle]) }
    wait(15s)
    expect tab.texts(css(".classless small")) == ["ann@example.com", "bo@example.com"]
    tab.type("Class", car)
    tab.click("Give it")
    expect tab.is_visible(
      "Gave the class to {if is_bo_given_one { "1 student" } else { "2 students" }}."
    )
    expect classes_of(office, ann) == [copy car] and classes_of(office, cy).is_empty()
    expect classes_of(office, bo) == [if is_bo_given_one { motorcycle } else { car }]
    expect tab.is_visible("There's no class yet for 1 student.")
  })
}

// The last release without classes saved these files in a scene. The school is `mondays()`. Ann's
// claims for A, B and C on Dec 28, 29 and 30 are accepted, and Bo has done nothing.
const before_classes = embed "../test/before_classes/"

test "a school that an earlier release saved opens as it was, and can then take up classes"
    with test_tabs {
  play_on_older_store(before_classes, () => {
    (office, ann, bo) = (signed_in("admin"), signed_in("ann"), signed_in("bo"))
    expect ann.send(Server.progress.mine()).finish is :done and finishes_on(bo, "2027-01-25")
    expect office.send(Server.cycle.outlook(none)).upcoming.count == 6
    expect office.send(Server.chores.list()).is_empty()
    expect bo.open_tab("/plan").count(css(".alert")) == 0

    car = add_class(office, "Car")
    expect ann.send(Server.progress.mine()).finish is :awaits_class
    expect office.send(Server.chores.list()) == [:set_classes(2)]
    shown = office.send(Server.students.list()).students.map(it => it.id)
    expect office.send(Server.enrollments.give(shown, car)) == 2

    kill()
    start([])
    expect ann.send(Server.progress.mine()).finish is :done and finishes_on(bo, "2027-01-25")
    expect ann.open_tab("/claims").is_visible("Mon, Dec 28, 2026 at 6:00 PM · ivo")
  })
}
