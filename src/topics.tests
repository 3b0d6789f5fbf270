import test_tabs { css }
import server/scenarios { TestClient }
import ../share/timing { span }
import ./helpers/accounts { invited, joined, signed_in }
import ./helpers/curriculum { add_class, add_topic, pick_class, remove_class, set_topic_classes }
import ./helpers/scheduling { add_session }
import ./main { play }

with scenarios

test "the office adds topics, and only the required ones are numbered" with test_tabs {
  play(() => {
    tab = signed_in("admin").open_tab("/setup/topics")
    for title in ["Signs", "First aid", "Parking"] {
      tab.click("Add a topic")
      tab.type("Title", title)
      if title == "First aid" { tab.click("Required to finish") }
      tab.click("Save")
    }

    expect tab.texts(css(".topic strong")) == ["Signs", "Parking", "First aid"]
    expect tab.texts(css(".topic .topic-sign")) == ["1", "2", "+"]
  })
}

test "two topics can't have the same title" {
  play(() => {
    office = signed_in("admin")
    _ = add_topic(office, "Signs")
    expect add_topic(office, " signs") fails e
      and e.message == "There's already a topic with that title."
  })
}

test "the office starts from the usual topics, and edits and removes one" with test_tabs {
  play(() => {
    office = signed_in("admin")
    tab = office.open_tab("/setup/topics")
    tab.click("Add the usual topics")
    expect tab.count(css(".topic")) == 12
    expect office.send(Server.topics.add_usual()) fails e
      and e.message == "The school already has topics."

    tab.click("Remove Fitness to drive")
    tab.click("Remove")
    tab.click("Edit The human risk factor")
    tab.type("Title", "Risks")
    tab.type("Minimum minutes", "0")
    tab.click("Save")
    expect tab.is_visible("Enter from 1 to 480 minutes.")
    tab.type("Minimum minutes", "60")
    tab.click("Save")
    expect tab.count(css(".topic")) == 11
    expect tab.texts(css(".topic strong"))[0] == "Risks"
    expect tab.texts(css(".topic small"))[0] == "Counts from 60 minutes"
  })
}

test "a topic moves to where it's put, and the numbers follow" with test_tabs {
  play(() => {
    office = signed_in("admin")
    ids = ["Signs", "Speed", "Parking"].map(title => add_topic(office, title))
    office.send(Server.topics.move(ids[2], ids[0]))
    tab = office.open_tab("/setup/topics")
    expect tab.texts(css(".topic strong")) == ["Parking", "Signs", "Speed"]

    tab.click("Move Parking")
    for key in ["arrowdown", "arrowdown", "enter"] { tab.press(key) }
    tab.reload()
    expect tab.texts(css(".topic strong")) == ["Signs", "Speed", "Parking"]
    expect tab.texts(css(".topic .topic-sign")) == ["1", "2", "3"]
  })
}

test "an edit from a screen that's out of date doesn't undo a newer one" {
  play(() => {
    office = signed_in("admin")
    id = add_topic(office, "Signs")
    seen = TopicDetails { title: "Signs", minimum: 80, is_required: true }
    _ = office.send(Server.topics.update(id, Edit.of(seen, TopicDetails { ..seen, minimum: 70 })))
    late_edit = Edit.of(seen, TopicDetails { ..seen, title: "Signals" })
    expect office.send(Server.topics.update(id, late_edit)) fails e
      and e.code == "changed_elsewhere"
    expect office.send(Server.topics.remove(id, Seen.of(seen))) fails e
      and e.code == "changed_elsewhere"
  })
}

test "only the office adds a topic" {
  play(() => {
    for other in [joined("ann"), invited("ivo", :instructor).0] {
      expect add_topic(other, "Signs") fails e and e.kind is :forbidden
    }
  })
}

test "a topic is for everyone, for some classes or an extra, and the list says which"
    with test_tabs {
  play(() => {
    office = signed_in("admin")
    (car, _) = (add_class(office, "Car"), add_class(office, "Motorcycle"))
    _ = (add_topic(office, "Towing", class_ids: [car]), add_topic(office, "Signs"))
    tab = office.open_tab("/setup/topics")
    tab.click("Add a topic")
    tab.type("Title", "Tires")
    for name in ["Motorcycle", "Car"] { pick_class(tab, "Only for these classes", name) }
    tab.click("Save")
    expect tab.texts(css(".topic .topic-sign")) == ["1", "2", "3"]
    expect tab.texts(css(".class-badges")) == ["Car", "Car Motorcycle"]

    tab.click("Edit Towing")
    tab.click("Required to finish")
    tab.click("Save")
    expect tab.texts(css(".topic strong")) == ["Signs", "Tires", "Towing"]
    expect tab.texts(css(".class-badges")) == ["Car Motorcycle"]
  })
}

test "the timetable shows a topic's classes, by the names that they have now" with test_tabs {
  play(() => {
    (office, (instructor, ivo)) = (signed_in("admin"), invited("ivo", :instructor))
    car = add_class(office, "Van")
    _ = add_session(office, add_topic(office, "Signs"), ivo, span("2027-03-02"))
    id = add_session(office, add_topic(office, "Towing", class_ids: [car]), ivo, span("2027-03-03"))
    _ = office.send(Server.classes.rename(car, Edit.of("Van", "Car")))
    tab = instructor.open_tab("/timetable")
    expect tab.texts(css(".entry")) == ["1. Signs 6:00 PM · ivo", "2. Towing 6:00 PM · ivo Car"]
    tab.visit("/sessions/{id}")
    expect tab.texts(css(".class-badges")) == ["Car"]
  })
}

test "a topic has a class once, keeps it from being removed, and can't have one that's gone" {
  play(() => {
    office = signed_in("admin")
    car = add_class(office, "Car")
    towing = add_topic(office, "Towing", class_ids: [copy car, copy car])
    expect office.send(Server.topics.list())[0].class_names == ["Car"]
    expect remove_class(office, car) fails e
      and e.message == "A topic is for that class, so it stays."
    set_topic_classes(office, towing, [])
    remove_class(office, car)
    expect set_topic_classes(office, towing, [car]) fails e
      and e.message == "That class has been removed."
  })
}
