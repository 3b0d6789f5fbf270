import calls { Seen }
import server/scenarios { TestClient, wait }
import ../share/timing { day, span }
import ./availability
import ./claims
import ./cycle
import ./helpers/accounts { invited, joined, signed_in }
import ./helpers/attendance { accept, finishes_on, hand_in, send_back, withdraw }
import ./helpers/curriculum { add_topic, set_classes, set_topic_minimum }
import ./helpers/scheduling {
  add_session, add_weekly_time, cancel, clear_from_today, fill, move_session, name_of, shown_on,
}
import ./helpers/substituting { shown_for, standing_in, substitute }
import ./main { play_in_january }
import ./people
import ./progress
import ./schools/three_instructors { kim_for_ivo, three_instructors }
import ./week

with scenarios

test "a substitute gets the sessions of each cycle on those days, and a plan keeps its dates" {
  play_in_january(() => {
    (school, (ann, ann_id)) = (three_instructors(), invited("ann"))
    (office, slots) = (school.office, school.office.send(Server.week.slots()))
    set_classes(office, ann_id, [school.motorcycle])
    ann.send(Server.availability.set_skipped(shown_on(ann, "2027-01-16").id, true))
    expect finishes_on(ann, "2027-01-23")

    expect shown_for(office, kim_for_ivo(school)).map(name_of)
      == ["M on Jan 16", "A on Jan 18", "M on Jan 23", "A on Jan 25"]
    expect substitute(office, kim_for_ivo(school)) == 4
    expect school.taught_by("kim") == "M on Jan 16, A on Jan 18, M on Jan 23, A on Jan 25"
    expect school.taught_by("ivo") == "A on Jan 11, M on Jan 30, A on Feb 1, M on Feb 6"
    expect school.taught_by("jo") == "B on Jan 13, B on Jan 20, B on Jan 27, B on Feb 3"

    plan = ann.send(Server.progress.mine())
    expect finishes_on(ann, "2027-01-23") and plan.skipped.map(name_of) == ["M on Jan 16"]
    expect plan.topics.filter_map(it => it.pick?.session.instructor) == ["ivo", "jo", "kim"]
    expect office.send(Server.cycle.outlook(none)).upcoming.count == 8
    expect office.send(Server.cycle.outlook(school.motorcycle)).upcoming.count == 4
    expect office.send(Server.week.slots()) == slots
  })
}

test "someone in the office gets a canceled session, which stays so, and one added by hand" {
  play_in_january(() => {
    (school, (_, olga)) = (three_instructors(), invited("olga", :office))
    office = school.office
    cancel(office, shown_on(office, "2027-01-18").id)
    _ = add_session(office, school.b, school.jo_id, span("2027-01-18"))
    _ = add_session(office, school.a, school.ivo_id, span("2027-01-19"))
    expect substitute(office, standing_in(olga, school.ivo_id, "2027-01-18", "2027-01-19")) == 2
    expect school.sessions()
        .filter(it => day("2027-01-18") <= it.span.day <= day("2027-01-19"))
        .map(it => "{name_of(it)}, {it.instructor}, {it.is_canceled}")
      == ["A on Jan 18, olga, true", "B on Jan 18, jo, false", "A on Jan 19, olga, false"]
  })
}

test "a past session that the substitute taught goes to them too, and each keeps its minimum" {
  play_in_january(() => {
    school = three_instructors()
    office = school.office
    _ = add_session(office, school.a, school.ivo_id, span("2027-01-04"))
    set_topic_minimum(office, school.a, 85)
    expect substitute(
      office,
      standing_in(school.kim_id, school.ivo_id, "2027-01-04", "2027-01-11"),
      has_taught: true,
    ) == 2
    expect school.taught_by("kim") == "A on Jan 4, A on Jan 11"
    expect ["2027-01-04", "2027-01-11"].map(date => shown_on(office, date).minimum) == [80, 85]
  })
}

test "with no last day it runs to the timetable's end, even for someone who has left" {
  is_disabled = each(false, true)
  play_in_january(() => {
    school = three_instructors()
    (office, ivo) = (school.office, school.ivo_id)
    for date in ["2026-01-08", "2029-01-09"] { _ = add_session(office, school.a, ivo, span(date)) }
    if is_disabled {
      office.send(Server.people.set_disabled(ivo, true))
    } else {
      office.send(Server.people.set_role(ivo, :student))
    }

    expect substitute(office, standing_in(school.kim_id, ivo, "2026-01-08", none), has_taught: true)
      == 10
    expect school.taught_by("ivo") == ""
    expect ["2026-01-08", "2029-01-09"].all(date => shown_on(office, date).instructor == "kim")
  })
}

test "the office is told why it can't be done, and confirming anyway changes nothing" {
  play_in_january(() => {
    (school, (_, ann)) = (three_instructors(), invited("ann"))
    (office, ivo, kim) = (school.office, school.ivo_id, school.kim_id)
    (before, four) = (school.sessions(), shown_for(office, kim_for_ivo(school)))
    office.send(Server.people.set_disabled(school.jo_id, true))
    too_far = "Choose a date in the past year or the next two."
    for (substitute_id, first, last, why) in [
      (ivo[..], "2027-01-16", "2027-01-25", "Choose someone else as the substitute."),
      (ann[..], "2027-01-16", "2027-01-25", "ann isn't one of the school's instructors."),
      (school.jo_id[..], "2027-01-16", "2027-01-25", "jo isn't one of the school's instructors."),
      ("nobody", "2027-01-16", "2027-01-25", "Choose one of the instructors."),
      (kim[..], "2027-01-25", "2027-01-16", "The last day is before the first."),
      (kim[..], "2025-12-01", "2027-01-25", too_far),
      (kim[..], "2026-01-07", "2027-01-25", too_far),
      (kim[..], "2027-01-16", "2029-01-10", too_far),
      (kim[..], "2027-01-12", "2027-01-15", "That instructor has no session on those days."),
    ] {
      asked = standing_in(substitute_id, ivo, first, last)
      expect office.send(Server.substitutes.preview(asked)) == :refused(why)
      expect office.send(Server.substitutes.hand_over(asked, Seen.of(four))) fails e
        and e.message == why
    }

    for other in [copy school.ivo, joined("bo")] {
      expect other.send(Server.substitutes.preview(kim_for_ivo(school))) fails e
        and e.kind is :forbidden
      expect other.send(Server.substitutes.hand_over(kim_for_ivo(school), Seen.of(four))) fails e
        and e.kind is :forbidden
    }

    expect school.sessions() == before
  })
}

test "it's refused if a session has been added, moved or canceled since the list was shown" {
  meanwhile = each("added", "moved", "canceled")
  play_in_january(() => {
    school = three_instructors()
    (office, asked) = (school.office, kim_for_ivo(school))
    four = shown_for(office, asked)
    match meanwhile {
      "added" => _ = add_session(office, school.a, school.ivo_id, span("2027-01-19"))
      "moved" => move_session(office, four[1].id, span("2027-01-19"))
      else => cancel(office, four[1].id)
    }

    before = school.sessions()
    expect office.send(Server.substitutes.hand_over(asked, Seen.of(four))) fails e
      and e.code == "changed_elsewhere"
    expect school.sessions() == before and school.taught_by("kim") == ""
    expect substitute(office, asked) == if meanwhile == "added" { 5 } else { 4 }
  })
}

test "a session that begins before it's confirmed changes the list, unless the substitute taught it" {
  (last, has_taught) = (each("2027-01-11", "2027-01-16"), each(false, true))
  play_in_january(() => {
    school = three_instructors()
    (office, asked) = (school.office, standing_in(school.kim_id, school.ivo_id, "2027-01-11", last))
    wait(56h + 59m)
    shown = shown_for(office, asked)
    wait(1m)
    naming = Server.substitutes.hand_over(asked, Seen.of(shown), has_taught: has_taught)
    if has_taught {
      expect office.send(naming) == shown.size
      return
    }

    expect office.send(naming) fails e and e.code == "changed_elsewhere"
    expect school.taught_by("kim") == ""
    if last == "2027-01-11" {
      expect substitute(office, asked) fails e and e.message == "Each of those sessions has begun."
    }
  })
}

test "clearing and filling a cycle brings back its usual instructor" {
  play_in_january(() => {
    school = three_instructors()
    _ = substitute(school.office, kim_for_ivo(school))
    _ = clear_from_today(school.office)
    _ = fill(school.office, "2027-01-11", "2027-02-07", school.a)
    expect ["2027-01-18", "2027-01-25"].all(
      date => shown_on(school.office, date).instructor == "ivo"
    )
    expect school.taught_by("kim") == "M on Jan 16, M on Jan 23"
  })
}

test "a session that has a claim keeps its instructor, whatever has become of the claim" {
  stage = each("waiting", "accepted", "returned", "canceled")
  play_in_january(() => {
    (school, ann) = (three_instructors(), joined("ann"))
    office = school.office
    held = add_session(office, school.a, school.ivo_id, span("2027-01-04"))
    asked = standing_in(school.kim_id, school.ivo_id, "2027-01-04", "2027-01-11")
    both = shown_for(office, asked, has_taught: true)
    hand_in(ann, held)
    if stage == "accepted" { accept(school.ivo, ann, held) }
    if stage is "returned" | "canceled" { send_back(school.ivo, ann, held, "I was ill") }
    if stage == "canceled" { cancel(office, held) }

    expect office.send(Server.substitutes.hand_over(asked, Seen.of(both), has_taught: true)) fails e
      and e.code == "changed_elsewhere"
    expect office.send(Server.substitutes.preview(asked)) == :ready(Affected {
      to_come: [shown_on(office, "2027-01-11")],
      begun: [],
      claimed: [shown_on(office, "2027-01-04")],
    })

    claims = ann.send(Server.claims.mine())
    expect substitute(office, asked, has_taught: true) == 1
    expect school.taught_by("kim") == "A on Jan 11" and ann.send(Server.claims.mine()) == claims
    expect office.send(Server.substitutes.preview(asked))
      == :refused("Students have claimed each of those sessions, so they can't be changed.")

    if stage == "accepted" { return }
    withdraw(ann, held)
    expect substitute(office, asked, has_taught: true) == 1
  })
}

test "a claimed session that has the wrong instructor is corrected by canceling and adding it" {
  play_in_january(() => {
    (school, ann) = (three_instructors(), joined("ann"))
    wrong = add_session(school.office, school.a, school.ivo_id, span("2027-01-04"))
    hand_in(ann, wrong)
    send_back(school.ivo, ann, wrong, "Kim taught that")
    cancel(school.office, wrong)
    right = add_session(school.office, school.a, school.kim_id, span("2027-01-04"))
    hand_in(ann, right)
    accept(school.kim, ann, right)
    expect ann.send(Server.progress.mine()).topics[0].standing is :completed
  })
}

// With this title, the list is larger than the 2 MB that other calls may send.
test "three full years of sessions can be confirmed at once" {
  set_time_limit(2m)
  play_in_january(() => {
    (office, (_, ivo), (_, kim)) =
      (signed_in("admin"), invited("ivo", :instructor), invited("kim", :instructor))
    topic = add_topic(office, "🚗".repeat(80))
    for weekday in 1..=7 {
      for start in ["08:00", "10:00", "14:00", "18:00"] {
        add_weekly_time(office, weekday, ivo, start)
      }
    }

    for year in 2026..=2028 { _ = fill(office, "{year}-01-10", "{year + 1}-01-09", topic) }
    expect substitute(office, standing_in(kim, ivo, "2026-01-10", none), has_taught: true)
      == 4 * 1096
  })
}
