// A claim that was returned says so whenever it's waiting again, until it's accepted.
import calls { Seen }
import test_tabs { BrowserTab, css }
import server/scenarios { kill, start, TestClient }
import ../share/timing { span }
import ./claims { ClaimDetails }
import ./classroom { change_claim, hand_in, own_claim, send_back, withdraw }
import ./main { play_in_january }
import ./progress
import ./reviews
import ./sessions { add_session }
import ./three_instructors { three_instructors, ThreeInstructors }

with scenarios, test_tabs

// Ann, Bo and Cy have claimed Ivo's session on Jan 4, and he has returned Ann's claim.
data Returned {
  school: ThreeInstructors,
  held: Text,
  ann: TestClient,
  ann_id: Text,
  others: List<TestClient>,
}

fn one_returned() -> Returned {
  school = three_instructors()
  held = add_session(school.office, school.a, school.ivo_id, span("2027-01-04"))
  (ann, ann_id) = school.car_student("ann")
  others = ["bo", "cy"].map(name => school.car_student(name).0)
  for student in others + [copy ann] { hand_in(student, held) }
  send_back(school.ivo, ann, held, "You were not there")
  Returned { school, held, ann, ann_id, others }
}

const unchanged = ClaimDetails { missed: 0, note: "" }

fn marks(tab: BrowserTab) -> List<Text> { tab.texts(css(".returned-before")) }

fn has_completed_a(student: TestClient) -> Bool {
  student.send(Server.progress.mine()).topics[0].standing is :completed
}

test "a returned claim that's handed in again is marked, and Accept all leaves it out" {
  play_in_january(() => {
    Returned { school, held, ann, ann_id, others } = one_returned()
    change_claim(ann, held, unchanged)
    addresses = ["/review", "/sessions/{held}", "/students/{ann_id}"]
    tab = school.ivo.open_tab("/review")
    expect tab.texts(css("button.primary")) == ["Accept all 2"]
    tab.click("Accept all for A on Jan 4")
    expect others.all(has_completed_a) and not has_completed_a(ann)
    expect own_claim(ann, held).verdict is :waiting
    for address in addresses {
      expect marks(school.ivo.open_tab(address)) == ["Returned before: “You were not there”"]
    }

    tab.click("Accept ann (ann@example.com), A on Jan 4")
    expect has_completed_a(ann)
    for address in addresses { expect marks(school.ivo.open_tab(address)).is_empty() }
  })
}

test "the mark outlasts a withdrawal and a restart, and has the latest reason" {
  play_in_january(() => {
    Returned { school, held, ann, others, .. } = one_returned()
    withdraw(ann, held)
    kill()
    start([])
    hand_in(ann, held, 5)
    all_three = school.ivo.send(Server.reviews.register(held)).claims
    expect school.ivo.send(Server.reviews.accept_all(Seen.of(all_three))) fails e
      and e.message == "A claim that has been returned can only be accepted by itself."
    expect school.ivo.send(Server.reviews.waiting_count()) == 3 and not others.any(has_completed_a)
    expect marks(school.ivo.open_tab("/review")) == ["Returned before: “You were not there”"]

    send_back(school.ivo, ann, held, "Still not you")
    change_claim(ann, held, unchanged)
    expect marks(school.ivo.open_tab("/review")) == ["Returned before: “Still not you”"]
  })
}
