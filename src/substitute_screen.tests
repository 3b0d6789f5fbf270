import test_tabs { BrowserTab, css }
import server/scenarios { wait }
import ../share/timing { span }
import ./helpers/accounts { enrolled, invited, joined }
import ./helpers/attendance { accept, hand_in }
import ./helpers/scheduling { add_session, cancel, shown_on }
import ./main { play_in_january }
import ./people
import ./schools/three_instructors { open_form, three_instructors }
import ./week

with scenarios, test_tabs

fn listed(tab: BrowserTab, label: Str = "Sessions to change") -> List<Text> {
  tab.texts(css("[aria-label='{label}'] small"))
}

test "the office is shown the sessions in order, confirms, and is told how many changed" {
  play_in_january(() => {
    school = three_instructors()
    tab = open_form(school, "2027-01-25", "2027-01-16")
    expect tab.has_text(css("hgroup"), "filling the timetable still uses its instructors.")
    expect tab.texts(css(".alert")) == ["The last day is before the first."]
    expect tab.count(css("main button")) == 0

    tab.type("First day", "2027-01-16")
    expect listed(tab) == ["Sat, Jan 16 at 10:00 AM · ivo"]
    tab.type("Last day (optional)", "2027-01-25")
    expect listed(tab) == [
      "Sat, Jan 16 at 10:00 AM · ivo",
      "Mon, Jan 18 at 6:00 PM · ivo",
      "Sat, Jan 23 at 10:00 AM · ivo",
      "Mon, Jan 25 at 6:00 PM · ivo",
    ]

    tab.click("Change 4 sessions")
    expect tab.is_visible("Changed 4 sessions.") and tab.is_visible("January 2027")
    expect tab.texts(css(".entry small")).map(it => it.cut_last(' ').1 else "").join(" ")
      == "ivo jo kim kim jo kim kim jo ivo"
  })
}

// The page hears of the new session in time, or else the confirmation is already on its way.
test "confirming a list that has changed is refused, and the new one can then be confirmed" {
  is_in_flight = each(false, true)
  play_in_january(() => {
    school = three_instructors()
    tab = open_form(school, "2027-01-16", "2027-01-25")
    if is_in_flight {
      tab.set_network(:late_request(1s))
      tab.click("Change 4 sessions")
    }

    _ = add_session(school.office, school.a, school.ivo_id, span("2027-01-19"))
    wait(15s)
    if not is_in_flight { tab.click("Change 5 sessions") }
    expect school.taught_by("kim") == "" and listed(tab).size == 5
    since = if is_in_flight { "you saw it" } else { "you opened it" }
    expect tab.has_text(css("body"), "because this has changed since {since}.")

    wait(1s)
    tab.click("Change 5 sessions")
    expect tab.is_visible("Changed 5 sessions.")
  })
}

test "the form marks a canceled session, and lists a claimed one as staying" {
  play_in_january(() => {
    school = three_instructors()
    hand_in(joined("ann"), add_session(school.office, school.a, school.ivo_id, span("2026-12-28")))
    cancel(school.office, shown_on(school.office, "2027-01-16").id)
    tab = open_form(school, "2026-12-01", "2027-01-16")
    expect listed(tab, "Sessions that stay") == ["Mon, Dec 28, 2026 at 6:00 PM · ivo"]
    expect listed(tab) == ["Mon, Jan 11 at 6:00 PM · ivo", "Sat, Jan 16 at 10:00 AM · ivo"]
    expect tab.texts(css("li:has(.badge) strong")) == ["M"]
    tab.click("Change 2 sessions")
    expect school.taught_by("kim") == "A on Jan 11, M on Jan 16"
  })
}

test "someone who has left is offered only as absent, and only the office gets the form" {
  play_in_january(() => {
    (school, (ann, _)) = (three_instructors(), invited("ann"))
    for other in [copy school.ivo, ann] {
      expect not other.open_tab("/timetable").is_visible("Name a substitute")
      expect other.open_tab("/timetable/substitute").count(css("select")) == 0
    }

    school.office.send(Server.people.set_disabled(school.ivo_id, true))
    school.office.send(Server.people.set_role(school.jo_id, :student))
    tab = school.office.open_tab("/timetable/substitute")
    (office, kim) = ("Office (admin@example.com)", "kim (kim@example.com)")
    expect tab.texts(css(".card > :nth-child(1) option"))
      == ["Choose…", office, "ivo (ivo@example.com)", "jo (jo@example.com)", kim]
    expect tab.texts(css(".card > :nth-child(2) option")) == ["Choose…", office, kim]
  })
}

// The office may have left the form half filled in before.
test "the office's list opens the form for an instructor who has left, and the notice then goes" {
  was_opened = each(false, true)
  play_in_january(() => {
    school = three_instructors()
    school.office.send(Server.people.set_disabled(school.ivo_id, true))
    tab = school.office.open_tab("/")
    if was_opened {
      tab.click("Find another instructor")
      tab.type("Absent instructor", school.jo_id)
      tab.type("First day", "2027-01-20")
      tab.type("Last day (optional)", "2027-01-25")
      tab.click("Claims")
    }

    tab.click("Find another instructor")
    expect ["Absent instructor", "First day", "Last day (optional)"].map(field => tab.value(field))
      == [school.ivo_id, "2027-01-09", ""]
    tab.type("Substitute", school.jo_id)
    expect listed(tab).first() == "Mon, Jan 11 at 6:00 PM · ivo"
    expect listed(tab).last() == "Sat, Feb 6 at 10:00 AM · ivo"
    tab.click("Change 8 sessions")
    expect tab.is_visible("Changed 8 sessions.") and school.taught_by("ivo") == ""

    tab.click("Claims")
    expect not tab.is_visible("Find another instructor")
    expect school.office.send(Server.week.slots()).map(it => it.instructor) == ["ivo", "jo", "ivo"]
  })
}

// ## Sessions that have begun

const tick = "The substitute taught the sessions that have begun"

test "a session that was taught this morning is listed apart, and changes only with the tick" {
  is_ticked = each(false, true)
  play_in_january(() => {
    (school, ann) = (three_instructors(), joined("ann"))
    morning = add_session(school.office, school.a, school.ivo_id, span("2027-01-09", "07:00"))
    school.office.send(Server.people.set_disabled(school.ivo_id, true))
    tab = school.office.open_tab("/")
    tab.click("Find another instructor")
    tab.type("Substitute", school.kim_id)
    expect listed(tab).size == 8
    expect listed(tab).first() == "Mon, Jan 11 at 6:00 PM · ivo"
    expect listed(tab).last() == "Sat, Feb 6 at 10:00 AM · ivo"
    expect not tab.is_checked(tick)
    if is_ticked { tab.click(tick) }
    expect listed(tab, "Sessions that have begun") == ["Sat, Jan 9 at 7:00 AM · ivo"]

    count = if is_ticked { 9 } else { 8 }
    tab.click("Change {count} sessions")
    expect tab.is_visible("Changed {count} sessions.")
    expect school.taught_by("ivo") == if is_ticked { "" } else { "A on Jan 9" }
    hand_in(ann, morning)
    if is_ticked { return accept(school.kim, ann, morning) }
    expect accept(school.kim, ann, morning) fails e and e.kind is :forbidden
  })
}

test "the tick takes in a canceled session that has begun, and never a claimed one" {
  play_in_january(() => {
    school = three_instructors()
    (office, ann) = (school.office, enrolled(school.office, "ann", [copy school.car]).0)
    held =
      [4, 5, 6].map(date => add_session(office, school.a, school.ivo_id, span("2027-01-0{date}")))
    hand_in(ann, held[0])
    cancel(office, held[1])
    tab = open_form(school, "2027-01-04", "2027-01-11")
    expect listed(tab, "Sessions that stay") == ["Mon, Jan 4 at 6:00 PM · ivo"]
    expect listed(tab, "Sessions that have begun")
      == ["Tue, Jan 5 at 6:00 PM · ivo", "Wed, Jan 6 at 6:00 PM · ivo"]
    expect tab.texts(css("li:has(.badge) :is(small, .badge)"))
      == ["Tue, Jan 5 at 6:00 PM · ivo", "Canceled"]
    expect tab.texts(css("main button")) == ["Change 1 session"]

    tab.click(tick)
    tab.click("Change 3 sessions")
    expect school.taught_by("kim") == "A on Jan 5, A on Jan 6, A on Jan 11"
    expect shown_on(office, "2027-01-05").is_canceled
    expect shown_on(office, "2027-01-04").instructor == "ivo"
  })
}

test "a past session alone needs the tick, and one that begins meanwhile changes the list" {
  play_in_january(() => {
    school = three_instructors()
    _ = add_session(school.office, school.a, school.ivo_id, span("2027-01-04"))
    tab = open_form(school, "2027-01-04", "2027-01-04")
    expect tab.count(css("main button")) == 0
    expect tab.is_visible("There's nothing to change unless the substitute taught those.")
    tab.click(tick)
    tab.click("Change 1 session")
    expect school.taught_by("kim") == "A on Jan 4"
    tab.close()

    wait(56h + 59m)
    later = open_form(school, "2027-01-11", "2027-01-16")
    expect later.texts(css("main button")) == ["Change 2 sessions"]
    wait(2m)
    later.click(css("main button"))
    expect later.has_text(css("body"), "because this has changed since")
    expect school.taught_by("kim") == "A on Jan 4"
    expect listed(later, "Sessions that have begun") == ["Mon, Jan 11 at 6:00 PM · ivo"]
    later.click("Change 1 session")
    expect school.taught_by("kim") == "A on Jan 4, M on Jan 16"
  })
}

test "the tick doesn't last through another choice, or the form's being put back" {
  next = each("substitute", "day", "reload", "back")
  play_in_january(() => {
    school = three_instructors()
    _ = add_session(school.office, school.a, school.ivo_id, span("2027-01-04"))
    tab = open_form(school, "2027-01-04", "2027-01-11")
    tab.click(tick)
    expect tab.is_checked(tick) and tab.is_visible("Change 2 sessions")
    match next {
      "substitute" => tab.type("Substitute", school.jo_id)
      "day" => tab.type("First day", "2027-01-01")
      "reload" => tab.reload()
      else => {
        tab.click("Claims")
        tab.back()
      }
    }

    expect not tab.is_checked(tick) and listed(tab) == ["Mon, Jan 11 at 6:00 PM · ivo"]
  })
}
