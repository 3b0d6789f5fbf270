import calls { Edit }
import test_tabs { BrowserTab, css, open_tab }
import server/scenarios { TestClient, anonymous, checkpoint }
import ./helpers/accounts { id_of, invited, mailed_code, signed_in }
import ./helpers/attendance { hand_in }
import ./helpers/scheduling { add_weekly_time }
import ./main { play }
import ./reset
import ./schools/classroom { classroom }

test "the office invites an instructor, demotes them, and disables them" with scenarios, test_tabs {
  play(() => {
    (office, since) = (signed_in("admin").open_tab("/account"), checkpoint())
    office.click("People")
    office.click("Invite someone")
    office.type("Their name", "ann")
    office.type("Their email", "ann@example.com")
    office.type("Their role", "instructor")
    office.click("Invite")
    anonymous().send(Server.reset.set_password(mailed_code("ann", since), "a-password"))

    ann = signed_in("ann")
    expect ann.send(Server.people.list()).size == 2
    office.click("Change ann@example.com")
    office.click("Make student")
    expect ann.send(Server.people.list()) fails e and e.kind is :forbidden
    office.click("Change ann@example.com")
    office.click("Disable")
    expect ann.send(Server.people.list()) fails e and e.kind is :signed_out
  })
}

test "an instructor can't give a role, or change their equals or the office" with scenarios {
  play(() => {
    ((ann, _), _) = (invited("ann", :instructor), invited("bo", :instructor))
    inviting = Server.people.invite("cy", "cy@example.com", :instructor)
    expect ann.send(inviting) fails e and e.kind is :forbidden
    for person in ann.send(Server.people.list()) {
      expect ann.send(Server.people.set_disabled(person.id, true)) fails e and e.kind is :forbidden
    }
  })
}

test "someone in the office can disable another, even the first, but not themselves"
    with scenarios {
  play(() => {
    ((ann, ann_id), first) = (invited("ann", :office), signed_in("admin"))
    ann.send(Server.people.set_disabled(id_of(ann, "admin"), true))
    expect first.send(Server.people.list()) fails e and e.kind is :signed_out
    expect ann.send(Server.people.set_disabled(ann_id, true)) fails e and e.kind is :forbidden
  })
}

test "an invitation can be withdrawn, unless the timetable has that person in it" with scenarios {
  play(() => {
    office = signed_in("admin")
    for name in ["ivo", "una"] {
      office.send(Server.people.invite(name, "{name}@example.com", :instructor))
    }

    add_weekly_time(office, 2, id_of(office, "ivo"))
    office.send(Server.people.withdraw(id_of(office, "una")))
    expect office.send(Server.people.withdraw(id_of(office, "ivo"))) fails e
      and e.message.starts_with("They're in the timetable")
    expect office.send(Server.people.list()).map(it => it.name).sorted() == ["Office", "ivo"]
  })
}

// People choose their own names, but have shown that their address is theirs.
test "wherever the staff pick or judge a person, they see their address" with scenarios, test_tabs {
  play(() => {
    room = classroom()
    ((ann, ann_id), (bo, _), (una, _)) =
      (invited("ann"), invited("bo"), invited("una", :instructor))
    for student in [copy ann, copy bo] { hand_in(student, room.held) }
    for (person, name) in [(ann, "ann"), (bo, "bo"), (una, "una"), (copy room.ivo, "ivo")] {
      _ = person.send(Server.account.rename(Edit.of(name, "Kim")))
    }

    tab = room.ivo.open_tab("/review")
    expect addresses_in(tab, ".register li") == ["ann", "bo"]
    tab.visit("/sessions/{room.held}")
    expect addresses_in(tab, ".register li") == ["ann", "bo"]
    tab.click("Return Kim (bo@example.com), Signs on Feb 25")
    expect addresses_in(tab, "dialog") == ["bo"]
    tab.click("Cancel")
    tab.visit("/students")
    expect addresses_in(tab, "tbody tr") == ["ann", "bo"]
    tab.visit("/students/{ann_id}")
    expect addresses_in(tab, "main") == ["ann"]
    tab.visit("/people")
    expect addresses_in(tab, "tbody tr") == ["ann", "bo", "ivo", "una"]

    desk = room.office.open_tab("/timetable")
    desk.click("Add a session")
    expect addresses_in(desk, "option") == ["ivo", "una"]
  })
}

// Whose address is in each of these elements that names Kim, or "" if it has none.
fn addresses_in(tab: BrowserTab, selector: Str) -> List<Text> {
  tab.texts(css(selector))
    .filter(text => text.contains("Kim"))
    .map(
      text => Text(["ann", "bo", "ivo", "una"].first_where(it => text.contains("{it}@")) else "")
    )
    .sorted()
}
