import test_tabs { css }
import server/scenarios { TestClient }
import ./account { joined, signed_in }
import ./main { play }

with scenarios

pub fn set_zone(office: TestClient, zone: Str) {
  saved = office.send(Server.school.settings())
  _ = office.send(Server.school.update(Edit.of(saved, Settings { ..saved, zone })))
}

test "the office names the school and picks its zone, and students see the name" with test_tabs {
  play(() => {
    office = signed_in("admin")
    tab = office.open_tab("/setup/school")
    tab.type("Name", "Keller Driving")
    tab.type("Time zone", "new york")
    tab.click("America/New_York")
    tab.click("Save")
    expect office.send(Server.school.settings()).zone == "America/New_York"
    expect joined("ann").open_tab("/").texts(css(".brand")) == ["Keller Driving"]
  })
}

test "a time zone that doesn't exist is refused" {
  play(() => {
    expect set_zone(signed_in("admin"), "Mars/Olympus") fails e
      and e.message.contains("Choose a time zone from the list")
  })
}
