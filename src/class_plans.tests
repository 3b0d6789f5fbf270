// What students of each class are shown, against answers that were worked out by hand.
import test_tabs { BrowserTab, css }
import server/scenarios
import ../share/timing { span }
import ./claims
import ./helpers/accounts { enrolled, invited, signed_in }
import ./helpers/attendance { accept, finishes_on, hand_in }
import ./helpers/curriculum { add_class, add_topic, set_classes, set_topic_classes }
import ./helpers/scheduling { add_session, name_of }
import ./main { play_in_january }
import ./people
import ./progress
import ./schools/licenses { licenses }

with scenarios, test_tabs

fn banner(tab: BrowserTab) -> List<Text> { tab.texts(css(".finish, .own-classes li, .hope")) }

test "each student's plan has the topics of their own classes" {
  play_in_january(() => {
    school = licenses()
    ann = enrolled(school.office, "ann", [copy school.car]).0.open_tab("/plan")
    expect banner(ann) == ["Monday, January 25, 2027", "Car"]
    expect ann.texts(css(".route strong")) == ["A", "B", "C"]
    expect ann.texts(css(".cost .badge"))[0] == "21 days later if skipped"

    bo = enrolled(school.office, "bo", [copy school.motorcycle]).0.open_tab("/plan")
    expect banner(bo) == ["Monday, February 8, 2027", "Motorcycle"]
    expect bo.texts(css(".route strong")) == ["A", "B", "M", "N"]
    expect bo.texts(css(".cost .badge"))[0] == "7 days later if skipped"
    for signs in [".route .topic-sign", ".stop"] {
      expect bo.texts(css(signs)) == ["1", "2", "4", "5"]
    }

    cy = enrolled(school.office, "cy", [copy school.car, copy school.motorcycle]).0
      .open_tab("/plan")
    expect banner(cy) == ["Monday, February 8, 2027", "Car: Mon, Jan 25", "Motorcycle: Mon, Feb 8"]
    expect cy.texts(css(".cost .badge"))[2] == "21 days later if skipped"

    staff = school.ivo.open_tab("/students")
    expect staff.texts(css(".tally")) == ["0 of 3", "0 of 4", "0 of 5"]
    staff.click("Filter by Classes")
    staff.click(css("label", showing: "Car"))
    expect staff.texts(css(".row-link")) == ["ann", "cy"]

    for date in ["Jan 25", "Mar 1"] { cy.click("Skip C on {date}") }
    expect banner(cy) == ["No date yet", "Car: no date yet", "Motorcycle: Mon, Feb 8"]
  })
}

test "a claim for another class's session counts once the student has that class" {
  missed = each(10, 11)
  play_in_january(() => {
    school = licenses()
    (office, (ann, ann_id)) = (school.office, enrolled(school.office, "ann", [copy school.car]))
    for index, topic in [copy school.a, copy school.b, copy school.c] {
      held = add_session(office, topic, school.ivo_id, span("2027-01-0{4 + index}"))
      school.attend(ann, held)
    }

    on_m = add_session(school.office, school.m, school.ivo_id, span("2027-01-07"))
    tab = ann.open_tab("/plan")
    expect banner(tab) == ["Theory complete", "Car"] and tab.count(css(".reminder")) == 0
    tab.visit("/claims")
    expect tab.count(css(".unclaimed li")) == 0
    tab.visit("/sessions/{on_m}")
    tab.click("I was there: M on Jan 7")
    tab.type("Minutes missed", "{missed}")
    tab.click("Hand in")
    accept(school.ivo, ann, on_m)
    claims_before = ann.send(Server.claims.mine())

    set_classes(office, ann_id, [copy school.car, copy school.motorcycle])
    tab.visit("/plan")
    expect banner(tab) == ["Monday, February 8, 2027", "Car: complete", "Motorcycle: Mon, Feb 8"]
    expect school.tallies() == [if missed == 10 { "4 of 5" } else { "3 of 5" }]
    picks = ann.send(Server.progress.mine()).topics.filter_map(it => it.pick?.session).map(name_of)
    expect picks.has("M on Feb 1") == (missed == 11)

    set_classes(office, ann_id, [copy school.car])
    tab.reload()
    expect banner(tab) == ["Theory complete", "Car"] and school.tallies() == ["3 of 3"]
    expect claims_before.size == 4 and ann.send(Server.claims.mine()) == claims_before
  })
}

test "a student is asked about every session but those that are only for other classes" {
  play_in_january(() => {
    school = licenses()
    (car, motorcycle) = (school.car, school.motorcycle)
    set_topic_classes(school.office, school.n, [copy car, copy motorcycle])
    extra = add_topic(school.office, "X", is_required: false)
    for index, topic in [extra, copy school.n, copy school.m, copy school.c, copy school.a] {
      _ = add_session(school.office, topic, school.ivo_id, span("2027-01-0{1 + index}"))
    }

    for (name, class_ids, titles) in [
      ("ann", List<Text>() + [copy car], "A C N X"),
      ("bo", List<Text>() + [copy motorcycle], "A M N X"),
      ("cy", List<Text>(), "A C M N X"),
    ] {
      asked = enrolled(school.office, name, class_ids).0.send(Server.claims.unclaimed())
      expect asked.map(it => it.title).join(" ") == titles
    }
  })
}

test "a class that needs no topics at all isn't called complete" {
  play_in_january(() => {
    school = licenses()
    for id in [copy school.a, copy school.b] {
      set_topic_classes(school.office, id, [copy school.car])
    }

    truck = add_class(school.office, "Truck")
    ann = enrolled(school.office, "ann", [copy school.car, copy truck]).0
    expect banner(ann.open_tab("/plan"))
      == ["Monday, January 25, 2027", "Car: Mon, Jan 25", "Truck: no date yet"]
    bo = enrolled(school.office, "bo", [truck]).0.open_tab("/plan")
    expect banner(bo).is_empty()
      and bo.is_visible("The school hasn't listed any topics for Truck yet.")
    expect school.ivo.open_tab("/students").texts(css("td > .badge")) == ["On the way", "No date"]
  })
}

const not_whole =
  "This isn't the whole plan until the office sets your class. It has only the topics for everyone."

test "a student who has no class gets a partial plan, and is never called complete" {
  play_in_january(() => {
    (school, (ann, ann_id)) = (licenses(), invited("ann"))
    office = school.office
    office.send(Server.people.set_disabled(invited("gone").1, true))
    office.send(Server.people.invite("Not yet", "not-yet@example.com", :student))
    (tab, desk, staff) =
      (ann.open_tab("/plan"), office.open_tab("/review"), school.ivo.open_tab("/students"))
    expect banner(tab) == ["Monday, January 18, 2027"] and tab.is_visible(not_whole)
    expect tab.texts(css(".route strong")) == ["A", "B"]
    expect desk.texts(css(".chores small")) == ["There's no class yet for 1 student."]

    held = [
      add_session(school.office, school.a, school.ivo_id, span("2027-01-04")),
      add_session(school.office, school.b, school.ivo_id, span("2027-01-05")),
    ]
    for id in held { hand_in(ann, id) }
    for screen in [tab, staff] { screen.reload() }
    expect banner(tab) == [
      "Monday, January 18, 2027",
      "If the waiting claims are accepted: the rest depends on the class",
    ]
    expect staff.texts(css(".tally, td > .badge")) == ["0 of 2", "On the way"]

    for id in held { accept(school.ivo, ann, id) }
    for screen in [tab, staff] { screen.reload() }
    expect banner(tab) == ["No class yet"] and tab.is_visible(not_whole)
    expect staff.texts(css(".tally, td > .badge")) == ["2 of 2", "Needs a class"]
    expect banner(office.open_tab("/students/{ann_id}")) == ["No class yet"]

    set_classes(office, ann_id, [copy school.car])
    for screen in [tab, desk] { screen.reload() }
    expect school.tallies() == ["2 of 3"] and finishes_on(ann, "2027-01-25")
    expect not tab.is_visible(not_whole) and not desk.is_visible("For the office")
  })
}

test "a student who has no class is told so, even if no topic is for everyone" {
  play_in_january(() => {
    office = signed_in("admin")
    _ = add_topic(office, "C", class_ids: [add_class(office, "Car")])
    tab = invited("ann").0.open_tab("/plan")
    expect tab.is_visible(not_whole) and tab.count(css(".finish, .empty")) == 0
  })
}
