import test_tabs { BrowserTab, css, role }
import server/scenarios { TestClient }
import ./helpers/accounts { invited, joined, signed_in }
import ./helpers/curriculum { add_class }
import ./main { play }

with scenarios

test "the office adds, renames and removes classes" with test_tabs {
  play(() => {
    tab = signed_in("admin").open_tab("/setup/topics")
    tab.click("Classes")
    expect tab.is_visible("There are no classes, so every student needs the same topics.")
    for name in ["Car", "Bike", "Truck"] {
      tab.click("Add a class")
      tab.type("Name", name)
      tab.click("Save")
    }

    tab.click("Rename Bike")
    for (name, why) in [
      ("TRUCK", "There's already a class with that name."),
      ("x".repeat(81), "Enter a name of up to 80 characters."),
    ] {
      tab.type("Name", name)
      tab.click("Save")
      expect tab.has_text(css("dialog"), why)
    }

    tab.type("Name", "Motorcycle")
    tab.click("Save")
    tab.click("Remove Truck")
    tab.click("Remove")
    expect tab.texts(css(".classes strong")) == ["Car", "Motorcycle"]
  })
}

test "two classes can't have the same name, though one can be respelled" {
  play(() => {
    office = signed_in("admin")
    car = add_class(office, "Car")
    expect add_class(office, each("car", " Car ")) fails e
      and e.message == "There's already a class with that name."
    expect office.send(Server.classes.rename(car, Edit.of("Car", "CAR"))) == "CAR"
  })
}

test "a screen that's out of date doesn't rename or remove a class that has changed" {
  play(() => {
    office = signed_in("admin")
    id = add_class(office, "Car")
    _ = office.send(Server.classes.rename(id, Edit.of("Car", "Van")))
    expect office.send(Server.classes.rename(id, Edit.of("Car", "Auto"))) fails e
      and e.code == "changed_elsewhere"
    expect office.send(Server.classes.remove(Seen.of(ListedClass { id, name: "Car" }))) fails e
      and e.code == "changed_elsewhere"
  })
}

test "only the office adds a class" {
  play(() => {
    for other in [joined("ann"), invited("ivo", :instructor).0] {
      expect add_class(other, "Car") fails e and e.kind is :forbidden
    }
  })
}
