import test_tabs { css }
import server/scenarios { TestClient }
import ./helpers/accounts { joined, signed_in }
import ./helpers/scheduling { set_zone }
import ./main { play }

with scenarios

test "the office names the school and picks its zone, and students see the name" with test_tabs {
  play(() => {
    office = signed_in("admin")
    tab = office.open_tab("/setup/school")
    tab.type("Name", "Keller Driving")
    tab.type("Time zone", "new york")
    tab.click("America/New_York")
    tab.click("Save")
    expect office.send(Server.school.settings()).zone == "America/New_York"
    expect joined("ann").open_tab("/").texts(css(".brand")) == ["Keller Driving"]
  })
}

test "a time zone that doesn't exist is refused" {
  play(() => {
    expect set_zone(signed_in("admin"), "Mars/Olympus") fails e
      and e.message.contains("Choose a time zone from the list")
  })
}
