// A claim that was returned says so whenever it's waiting again, until it's accepted.
import calls { Edit, Seen }
import random
import test_tabs { BrowserTab, css }
import server/scenarios { kill, start, TestClient }
import ../share/timing { span }
import ./claims { ClaimDetails }
import ./helpers/accounts { enrolled, invited, joined }
import ./helpers/attendance { accept, change_claim, hand_in, own_claim, send_back, withdraw }
import ./helpers/scheduling { add_session }
import ./main { play, play_in_january }
import ./progress
import ./records { Verdict }
import ./reviews
import ./schools/classroom { Classroom, classroom }
import ./schools/three_instructors { three_instructors, ThreeInstructors }
import ./sessions { SessionDetails }
import ./timetable

with scenarios, test_tabs

// Ann, Bo and Cy have claimed Ivo's session on Jan 4, and he has returned Ann's claim.
data Returned {
  school: ThreeInstructors,
  held: Text,
  ann: TestClient,
  ann_id: Text,
  others: List<TestClient>,
}

fn one_returned() -> Returned {
  school = three_instructors()
  held = add_session(school.office, school.a, school.ivo_id, span("2027-01-04"))
  (ann, ann_id) = enrolled(school.office, "ann", [copy school.car])
  others = ["bo", "cy"].map(name => enrolled(school.office, name, [copy school.car]).0)
  for student in others + [copy ann] { hand_in(student, held) }
  send_back(school.ivo, ann, held, "You were not there")
  Returned { school, held, ann, ann_id, others }
}

const unchanged = ClaimDetails { missed: 0, note: "" }

fn marks(tab: BrowserTab) -> List<Text> { tab.texts(css(".returned-before")) }

fn has_completed_a(student: TestClient) -> Bool {
  student.send(Server.progress.mine()).topics[0].standing is :completed
}

test "a returned claim that's handed in again is marked, and Accept all leaves it out" {
  play_in_january(() => {
    Returned { school, held, ann, ann_id, others } = one_returned()
    change_claim(ann, held, unchanged)
    addresses = ["/review", "/sessions/{held}", "/students/{ann_id}"]
    tab = school.ivo.open_tab("/review")
    expect tab.texts(css("button.primary")) == ["Accept all 2"]
    tab.click("Accept all for A on Jan 4")
    expect others.all(has_completed_a) and not has_completed_a(ann)
    expect own_claim(ann, held).verdict is :waiting
    for address in addresses {
      expect marks(school.ivo.open_tab(address)) == ["Returned before: “You were not there”"]
    }

    tab.click("Accept ann (ann@example.com), A on Jan 4")
    expect has_completed_a(ann)
    for address in addresses { expect marks(school.ivo.open_tab(address)).is_empty() }
  })
}

test "the mark outlasts a withdrawal and a restart, and has the latest reason" {
  play_in_january(() => {
    Returned { school, held, ann, others, .. } = one_returned()
    withdraw(ann, held)
    kill()
    start([])
    hand_in(ann, held, 5)
    all_three = school.ivo.send(Server.reviews.register(held)).claims
    expect school.ivo.send(Server.reviews.accept_all(Seen.of(all_three))) fails e
      and e.message == "A claim that has been returned can only be accepted by itself."
    expect school.ivo.send(Server.reviews.waiting_count()) == 3 and not others.any(has_completed_a)
    expect marks(school.ivo.open_tab("/review")) == ["Returned before: “You were not there”"]

    send_back(school.ivo, ann, held, "Still not you")
    change_claim(ann, held, unchanged)
    expect marks(school.ivo.open_tab("/review")) == ["Returned before: “Still not you”"]
  })
}

test "Accept all gives a marked claim's other refusals first, and then accepts nothing" {
  play_in_january(() => {
    school = three_instructors()
    (office, ivo) = (school.office, school.ivo)
    held = add_session(office, school.a, school.ivo_id, span("2027-01-04"))
    ann = enrolled(office, "ann", [copy school.car]).0
    bo = enrolled(office, "bo", [copy school.car]).0
    for student in [copy ann, copy bo] { hand_in(student, held) }
    send_back(ivo, ann, held, "You were not there")
    change_claim(ann, held, unchanged)
    expect not ivo.open_tab("/review").has_text(css("main"), "Accept all")

    marked = own_claim(ann, held)
    expect school.kim.send(Server.reviews.accept_all(Seen.of([copy marked]))) fails e
      and e.message == "Only the instructor who taught a session can decide its claims."
    both = Server.reviews.accept_all(Seen.of([own_claim(bo, held), marked]))
    expect ivo.send(both) fails e
      and e.message == "A claim that has been returned can only be accepted by itself."
    change_claim(ann, held, ClaimDetails { missed: 5, note: "" })
    expect ivo.send(both) fails e and e.code == "changed_elsewhere"

    expect ivo.send(Server.reviews.register(held)).claims.map(it => it.verdict)
      == [:waiting, :waiting]
    expect marks(ivo.open_tab("/review")) == ["Returned before: “You were not there”"]
  })
}

test "a withdrawn claim doesn't keep its session from being changed, and its mark stays" {
  play(() => {
    (room, ann, (kim, kim_id)) = (classroom(), joined("ann"), invited("kim", :instructor))
    hand_in(ann, room.held)
    send_back(room.ivo, ann, room.held, "Kim taught that")
    withdraw(ann, room.held)
    was = room.office.send(Server.timetable.session(room.held)).editable else never
    corrected = SessionDetails { ..was, instructor_id: kim_id, span: span("2027-02-24") }
    _ = room.office.send(Server.sessions.update(room.held, Edit.of(was, corrected)))
    hand_in(ann, room.held)
    expect marks(kim.open_tab("/review")) == ["Returned before: “Kim taught that”"]
    expect marks(room.office.open_tab("/sessions/{room.held}")).size == 1
    expect marks(ann.open_tab("/claims")).is_empty()
  })
}

// ## Any history

// `reason` is that of the latest return, unless the claim has been accepted since.
data History { verdict: Verdict? = none, reason: Text? = none }

test "whatever has happened, Accept all takes no claim that's been returned and not accepted since" {
  set_time_limit(2m)
  seed = each(0..12)
  play(() => {
    var rng = random.new(seed), all = List.filled(3, History {})
    (room, students) = (classroom(), ["ann", "bo", "cy"].map(name => joined(name)))
    (ivo, held) = (room.ivo, room.held)
    for step in 0..40 {
      who = rng.below(3)
      (student, was) = (students[who], copy all[who])
      match (was.verdict, rng.below(7)) {
        (none, _) => {
          hand_in(student, held, rng.below(2) * 5)
          all[who].verdict = :waiting
        }
        (some(:waiting | :returned(_)), 0 | 1) => {
          change_claim(student, held, ClaimDetails { missed: rng.below(2) * 5, note: "" })
          all[who].verdict = :waiting
        }
        (some(:waiting | :returned(_)), 2) => {
          withdraw(student, held)
          all[who].verdict = none
        }
        (_, 3) => {
          accept(ivo, student, held)
          all[who] = History { verdict: :accepted }
        }
        (_, 4 | 5) => try_accept_all(room, students, edit all, edit rng)
        else => {
          send_back(ivo, student, held, "Reason {step}")
          all[who] = History { verdict: :returned("Reason {step}"), reason: "Reason {step}" }
        }
      }

      expect ivo.send(Server.reviews.register(held)).claims.map(it => it.verdict)
        == all.filter_map(it => it.verdict)
      waiting = all.filter(it => it.verdict == :waiting)
      fresh = waiting.count(it => it.reason is none)
      tab = ivo.open_tab(if step % 2 == 0 { "/review" } else { "/sessions/{held}" })
      expect marks(tab) == waiting.filter_map(it => it.reason).map(it => "Returned before: “{it}”")
      expect tab.texts(css("button.primary")) == if fresh > 1 { ["Accept all {fresh}"] } else { [] }
      tab.close()
    }
  })
}

// A caller may send any of the claims, and not just those that the button would.
fn try_accept_all(
  room: Classroom,
  students: [TestClient],
  edit all: List<History>,
  edit rng: random.Rng,
) {
  mask = rng.below(8)
  chosen = [0, 1, 2].filter(who => all[who].verdict is not none and mask & (1 << who) != 0)
  call = Server.reviews.accept_all(Seen.of(chosen.map(who => own_claim(students[who], room.held))))
  if chosen.any(who => all[who].reason is not none) {
    expect room.ivo.send(call) fails e and e.kind is :invalid
    return
  }

  room.ivo.send(call)
  for who in chosen { all[who].verdict = :accepted }
}
