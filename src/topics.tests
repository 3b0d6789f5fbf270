import test_tabs { css }
import server/scenarios { TestClient }
import ./account { joined, signed_in }
import ./main { play }
import ./people { invited }

with scenarios

pub fn add_topic(office: TestClient, title: Str, is_required: Bool = true) -> Text {
  office.send(Server.topics.add(TopicDetails { title, minimum: 80, is_required }))
}

test "the office adds topics, and only the required ones are numbered" with test_tabs {
  play(() => {
    tab = signed_in("admin").open_tab("/topics")
    for title in ["Signs", "First aid", "Parking"] {
      tab.click("Add a topic")
      tab.type("Title", title)
      if title == "First aid" { tab.click("Required to finish") }
      tab.click("Save")
    }

    expect tab.texts(css(".topic strong")) == ["Signs", "Parking", "First aid"]
    expect tab.texts(css(".topic .topic-sign")) == ["1", "2", "+"]
  })
}

test "two topics can't have the same title" {
  play(() => {
    office = signed_in("admin")
    _ = add_topic(office, "Signs")
    expect add_topic(office, " signs") fails e
      and e.message == "There's already a topic with that title."
  })
}

test "only the office adds a topic" {
  play(() => {
    for other in [joined("ann"), invited("ivo", :instructor).0] {
      expect add_topic(other, "Signs") fails e and e.kind is :forbidden
    }
  })
}
