import test_tabs { css, role }
import server/scenarios { TestClient }
import ./account { signed_in }
import ./classes { add_class, pick_class, remove_class }
import ./main { play }
import ./people { invited }
import ./students

with scenarios

fn class_ids(office: TestClient, student_id: Str) -> List<Text> {
  office.send(Server.students.one(student_id)).class_ids
}

pub fn set_classes(office: TestClient, student_id: Str, ids: [Text]) {
  _ = office.send(Server.enrollments.set(student_id, Edit.of(class_ids(office, student_id), ids)))
}

test "the office sets a student's classes, and the staff's list shows and filters by them"
    with test_tabs {
  play(() => {
    (office, (ivo, _)) = (signed_in("admin"), invited("ivo", :instructor))
    ids = ["ann", "bo", "cy", "di"].map(name => invited(name).1)
    expect not office.open_tab("/students/{ids[2]}").is_visible("Set classes")
    (car, motorcycle) = (add_class(office, "Car"), add_class(office, "Motorcycle"))
    set_classes(office, ids[0], [car])
    set_classes(office, ids[1], [motorcycle])
    desk = office.open_tab("/students/{ids[2]}")
    desk.click("Set classes")
    for name in ["Motorcycle", "Car"] { pick_class(desk, "Classes", name) }
    desk.click("Save")
    expect desk.count(css("dialog")) == 0

    tab = ivo.open_tab("/students")
    expect tab.texts(css("tbody td:nth-child(2)"))
      == ["Car", "Motorcycle", "Car Motorcycle", "No class"]
    tab.click("Filter by Classes")
    tab.click(css("label", showing: "Car"))
    expect tab.texts(css(".row-link")) == ["ann", "cy"]
    tab.visit("/students/{ids[2]}")
    expect not tab.is_visible("Set classes")
  })
}

test "only the office sets classes, and only a student's" {
  play(() => {
    (office, (ann, ann_id), (ivo, ivo_id)) =
      (signed_in("admin"), invited("ann"), invited("ivo", :instructor))
    car = add_class(office, "Car")
    for other in [ann, ivo] {
      expect other.send(Server.enrollments.set(ann_id, Edit.of([], [copy car]))) fails e
        and e.kind is :forbidden
    }

    expect set_classes(office, ivo_id, [car]) fails e and e.message == "Only a student has classes."
    expect set_classes(office, ann_id, ["gone"]) fails e and e.kind is :not_found
    expect class_ids(office, ann_id).is_empty()
  })
}

test "a form that's out of date doesn't undo a student's newer classes" {
  play(() => {
    (office, (_, ann)) = (signed_in("admin"), invited("ann"))
    (car, motorcycle) = (add_class(office, "Car"), add_class(office, "Motorcycle"))
    set_classes(office, ann, [motorcycle])
    expect office.send(Server.enrollments.set(ann, Edit.of([], [car]))) fails e
      and e.code == "changed_elsewhere"
  })
}

test "a student keeps their class from being removed, even while they're disabled" with test_tabs {
  play(() => {
    (office, (_, ann)) = (signed_in("admin"), invited("ann"))
    car = add_class(office, "Car")
    set_classes(office, ann, [car])
    office.send(Server.people.set_disabled(ann, each(false, true)))
    expect remove_class(office, car) fails e
      and e.message == "ann (ann@example.com) has that class, so it stays."

    tab = office.open_tab("/people")
    tab.click("Change ann@example.com")
    tab.click("Open their record")
    tab.click("Set classes")
    tab.press_in(role(:field, "Classes"), "backspace")
    tab.click("Save")
    remove_class(office, car)
  })
}

test "someone who is no longer a student doesn't keep a class from being removed" {
  play(() => {
    (office, (_, ann)) = (signed_in("admin"), invited("ann"))
    office.send(Server.people.invite("bo", "bo@example.com", :student))
    bo = (office.send(Server.people.list()).first_where(it => it.is_invited) else never).id
    (car, motorcycle) = (add_class(office, "Car"), add_class(office, "Motorcycle"))
    for id in [copy ann, copy bo] { set_classes(office, id, [copy car, copy motorcycle]) }
    office.send(Server.people.set_role(ann, :instructor))
    office.send(Server.people.withdraw(bo))
    remove_class(office, car)
    expect class_ids(office, ann) == [motorcycle]
  })
}
