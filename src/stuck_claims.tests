// What the screens say while a waiting claim's instructor can't decide it.
import test_tabs { css }
import server/scenarios { TestClient }
import ../share/timing { span }
import ./account { joined }
import ./classroom { accept, hand_in }
import ./main { play_in_january }
import ./mondays { mondays }
import ./people
import ./sessions { add_session }

with scenarios, test_tabs

test "the student and the office are told of a claim whose instructor has left" {
  play_in_january(() => {
    (school, ann, bo) = (mondays(), joined("ann"), joined("bo"))
    (office, ivo_id) = (school.office, school.ivo_id)
    id = add_session(office, school.a, ivo_id, span("2027-01-07"))
    hand_in(ann, id)
    office.send(Server.people.set_disabled(ivo_id, true))
    check_notices(office, ann, id, is_stuck: true)
    expect accept(office, ann, id) fails e and e.kind is :forbidden
    for address in ["/plan", "/claims", "/sessions/{id}"] {
      expect not bo.open_tab(address).has_text(css("main"), "decided")
    }

    office.send(Server.people.set_disabled(ivo_id, false))
    check_notices(office, ann, id, is_stuck: false)
    office.send(Server.people.set_role(ivo_id, :student))
    check_notices(office, ann, id, is_stuck: true)
  })
}

fn check_notices(office: TestClient, student: TestClient, session_id: Str, is_stuck: Bool = false) {
  why = "can't be decided, since ivo no longer teaches here."
  advice = "Ask the office, or attend again if you still need the topic."
  plan = student.open_tab("/plan")
  expect plan.texts(css(".finish")) == ["Monday, January 25, 2027"]
  expect plan.texts(css(".stop.waiting")) == ["1"]
  expect plan.is_visible("Not needed if the waiting claim is accepted") != is_stuck
  expect plan.is_visible("Your claim for A on Jan 7 {why} {advice}") == is_stuck
  for address in ["/claims", "/sessions/{session_id}"] {
    tab = student.open_tab(address)
    expect tab.texts(css(".verdict")) == ["Waiting"]
    expect tab.is_visible("This claim {why}") == is_stuck and tab.is_visible(advice) == is_stuck
  }

  expect office.open_tab("/review")
      .is_visible("ivo (ivo@example.com) no longer teaches here, but has 1 claim waiting.")
    == is_stuck
}
