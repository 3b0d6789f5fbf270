// What the screens say while a waiting claim's instructor can't decide it.
import calls { Edit }
import random
import test_tabs { css }
import server/scenarios { TestClient }
import ../share/timing { span }
import ./account
import ./helpers/accounts { Fate, invited, joined, set_fate }
import ./helpers/attendance { accept, hand_in, send_back }
import ./helpers/scheduling { add_session }
import ./main { play_in_january }
import ./people
import ./planner { Finish }
import ./progress { Standing }
import ./schools/mondays { mondays }

with scenarios, test_tabs

test "the student and the office are told of a claim whose instructor has left" {
  play_in_january(() => {
    (school, ann, bo) = (mondays(), joined("ann"), joined("bo"))
    (office, ivo_id) = (school.office, school.ivo_id)
    id = add_session(office, school.a, ivo_id, span("2027-01-07"))
    hand_in(ann, id)
    office.send(Server.people.set_disabled(ivo_id, true))
    check_notices(office, ann, id, is_stuck: true)
    expect accept(office, ann, id) fails e and e.kind is :forbidden
    for address in ["/plan", "/claims", "/sessions/{id}"] {
      expect not bo.open_tab(address).has_text(css("main"), "decided")
    }

    office.send(Server.people.set_disabled(ivo_id, false))
    check_notices(office, ann, id, is_stuck: false)
    office.send(Server.people.set_role(ivo_id, :student))
    check_notices(office, ann, id, is_stuck: true)
  })
}

fn check_notices(office: TestClient, student: TestClient, session_id: Str, is_stuck: Bool = false) {
  why = "can't be decided, since ivo no longer teaches here."
  advice = "Ask the office, or attend again if you still need the topic."
  plan = student.open_tab("/plan")
  expect plan.texts(css(".finish")) == ["Monday, January 25, 2027"]
  expect plan.texts(css(".stop.waiting")) == ["1"]
  expect plan.is_visible("Not needed if the waiting claim is accepted") != is_stuck
  expect plan.is_visible("Your claim for A on Jan 7 {why} {advice}") == is_stuck
  for address in ["/claims", "/sessions/{session_id}"] {
    tab = student.open_tab(address)
    expect tab.texts(css(".verdict")) == ["Waiting"]
    expect tab.is_visible("This claim {why}") == is_stuck and tab.is_visible(advice) == is_stuck
  }

  expect office.open_tab("/review")
      .is_visible("ivo (ivo@example.com) no longer teaches here, but has 1 claim waiting.")
    == is_stuck
}

// ## Any claims, and any fate of their instructors

type Outcome = waiting | accepted | returned

data Drawn {
  student: Int,
  instructor: Int,
  topic: Int,
  is_enough: Bool,
  outcome: Outcome,
  day: Int,
}

// Una has the same name as Ivo, so only their addresses tell them apart.
test "just the waiting claims of those who have left are pointed out, and no date moves" {
  set_time_limit(5m)
  seed = each(0..24)
  play_in_january(() => {
    var rng = random.new(seed)
    (school, (una, una_id)) = (mondays(), invited("una", :instructor))
    _ = una.send(Server.account.rename(Edit.of("una", "ivo")))
    (office, students) = (school.office, [joined("ann"), joined("bo")])
    instructors = [(copy school.ivo, copy school.ivo_id, "ivo"), (una, una_id, "una")]
    var all = List<Drawn>()
    for day in 1..=6 {
      (instructor, topic) = (rng.below(2), rng.below(2))
      (teacher, teacher_id, _) = instructors[instructor]
      id = add_session(office, [school.a, school.b][topic], teacher_id, span("2027-01-0{day}"))
      for student, client in students {
        if rng.below(3) == 0 { continue }
        (is_enough, outcome) = (rng.below(4) > 0, Outcome.all.get(rng.below(7)) else :waiting)
        hand_in(client, id, if is_enough { 10 } else { 11 })
        if outcome is :accepted { accept(teacher, client, id) }
        if outcome is :returned { send_back(teacher, client, id, "I didn't see you") }
        all.push(Drawn { student, instructor, topic, is_enough, outcome, day })
      }
    }

    dates_before = students.map(dates_and_standings)
    for _ in 0..3 {
      fates = [Fate.all[rng.below(4)], Fate.all[rng.below(4)]]
      for index, (_, id, _) in instructors { set_fate(office, id, fates[index]) }
      has_left = fates.map(it => it is :disabled | :demoted)
      for student, client in students {
        check_student(client, all.filter(it => it.student == student), has_left)
      }

      expect students.map(dates_and_standings) == dates_before
      var expected = List<Text>()
      for index, (_, _, address) in instructors {
        count = all.count(it => it.instructor == index and it.outcome is :waiting)
        if count == 0 or not has_left[index] { continue }
        expected.push(
          "ivo ({address}@example.com) no longer teaches here, but has {count.with_noun("claim", "claims")} waiting."
        )
      }

      desk = office.open_tab("/review")
      expect desk.texts(css(".chores small")).filter(it => it.ends_with("waiting.")).sorted()
        == expected
      desk.close()
    }
  })
}

fn dates_and_standings(student: TestClient) -> (Finish, Finish, List<Standing>) {
  sent = student.send(Server.progress.mine())
  (sent.finish, sent.finish_if_accepted, sent.topics.map(it => it.standing))
}

fn check_student(student: TestClient, own: [Drawn], has_left: [Bool]) {
  stuck = own.filter(it => it.outcome is :waiting and has_left[it.instructor]).reversed()
  tab = student.open_tab("/plan")
  expect tab.texts(css(".alert.stuck")).map(it => Text(it.cut_text(" can't").0))
    == stuck.map(it => "Your claim for {["A", "B"][it.topic]} on Jan {it.day}")

  // A student may stay home only for a claim that's long enough, and that someone can accept.
  var notes = List<Text>()
  for topic in 0..2 {
    full = own.filter(it => it.topic == topic and it.is_enough and it.outcome is not :returned)
    if full.is_empty() or full.any(it => it.outcome is :accepted) { continue }
    notes.push(
      if full.all(it => has_left[it.instructor]) {
        "The waiting claim can't be decided"
      } else {
        "Not needed if the waiting claim is accepted"
      }
    )
  }

  expect tab.texts(css(".waiting-note")) == notes
  tab.visit("/claims")
  expect tab.texts(css(".claims > li")).map(it => it.contains("can't be decided"))
    == own.reversed().map(it => stuck.has(it))
  tab.close()
}
