// The example in README.md, step by step. Keep the two alike.
import test_tabs { css, open_tab }
import server/scenarios { checkpoint }
import ./helpers/accounts { id_of, join_by_form, mailed_code, sign_in_by_form, signed_in }
import ./main { play_in_january }

with scenarios, test_tabs

test "an empty school gets to a student who has a finish date and an accepted claim" {
  play_in_january(() => {
    tab = open_tab("/")
    sign_in_by_form(tab, "admin", "a-password")
    tab.click("Set-up")
    tab.click("Add the usual topics")

    since = checkpoint()
    tab.click("People")
    tab.click("Invite someone")
    tab.type("Their name", "Ivo")
    tab.type("Their email", "ivo@example.com")
    tab.type("Their role", "instructor")
    tab.click("Invite")
    (link, ivo) = ("/reset#{mailed_code("ivo", since)}", id_of(signed_in("admin"), "ivo"))

    tab.click("Set-up")
    tab.click("Cycle")
    tab.click("Add a time")
    tab.type("Starts at", "18:00")
    tab.type("Instructor", ivo)
    tab.click("Save")
    tab.click("Add 26 sessions")

    tab.click("Timetable")
    tab.click("Add a session")
    tab.type("Date", "2027-01-06")
    tab.type("Starts at", "10:00")
    tab.type("Topic", tab.attribute(css("option", text: "Lifelong learning"), "value") else never)
    tab.type("Instructor", ivo)
    tab.click("Save")

    tab.click("Sign out")
    join_by_form(tab, "ann")
    expect tab.texts(css(".finish, svg .total")) == ["Monday, March 29, 2027", "0/12"]
    tab.click("Attendance")
    tab.click("I was there: Lifelong learning on Jan 6")
    tab.click("Hand in")

    tab.visit(link)
    tab.type("Password", "another-password")
    tab.click("Set password")
    tab.click("Sign in with it")
    sign_in_by_form(tab, "ivo", "another-password")
    tab.click("Accept ann (ann@example.com), Lifelong learning on Jan 6")

    tab.click("Sign out")
    sign_in_by_form(tab, "ann", "a-password")
    expect tab.texts(css(".finish, svg .total")) == ["Monday, March 22, 2027", "1/12"]
    expect tab.texts(css(".ticked li")) == ["12. Lifelong learning"]
  })
}
