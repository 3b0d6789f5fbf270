import calls { Edit }
import test_tabs { css }
import server/scenarios { becomes_true }
import ../share/timing { span }
import ./account
import ./claims { ClaimDetails }
import ./helpers/accounts { invited, joined }
import ./helpers/attendance { accept, change_claim, hand_in, own_claim, send_back, withdraw }
import ./helpers/scheduling { add_session, cancel }
import ./main { play, play_in_january }
import ./schools/classroom { classroom }
import ./schools/three_instructors { three_instructors }

with scenarios

test "only the instructor who taught a session decides its claims" {
  play(() => {
    (room, ann, (una, _)) = (classroom(), joined("ann"), invited("una", :instructor))
    hand_in(ann, room.held)
    for other in [copy una, copy room.office, copy ann] {
      expect accept(other, ann, room.held) fails e and e.kind is :forbidden
      expect send_back(other, ann, room.held, "No") fails e and e.kind is :forbidden
      all_of_them = Seen.of(ann.send(Server.claims.mine()))
      expect other.send(Server.reviews.accept_all(all_of_them)) fails e and e.kind is :forbidden
    }

    expect accept(una, ann, room.held) fails e
      and e.message == "Only the instructor who taught a session can decide its claims."
    expect una.send(Server.reviews.inbox()).is_empty()
    expect not una.send(Server.reviews.register(room.held)).may_decide

    accept(room.ivo, ann, room.held)
    expect own_claim(ann, room.held).verdict is :accepted
    expect room.ivo.send(Server.reviews.inbox()).is_empty()
  })
}

test "an accepted claim is fixed until it's returned, and then goes back to waiting" {
  play(() => {
    (room, ann) = (classroom(), joined("ann"))
    hand_in(ann, room.held, 30)
    accept(room.ivo, ann, room.held)
    fewer = ClaimDetails { missed: 0, note: "" }
    expect change_claim(ann, room.held, fewer) fails e
      and e.message.starts_with("That claim has been accepted.")
    expect withdraw(ann, room.held) fails e
      and e.message.starts_with("That claim has been accepted.")

    send_back(room.ivo, ann, room.held, "I mixed you up")
    expect own_claim(ann, room.held).verdict == :returned("I mixed you up")
    change_claim(ann, room.held, fewer)
    expect own_claim(ann, room.held).verdict is :waiting
  })
}

test "an instructor never accepts minutes that they weren't shown" {
  play(() => {
    (room, ann, bo) = (classroom(), joined("ann"), joined("bo"))
    hand_in(ann, room.held)
    hand_in(bo, room.held, 40)
    on_screen = copy room.ivo.send(Server.reviews.inbox())[0].claims
    change_claim(bo, room.held, ClaimDetails { missed: 0, note: "" })
    expect room.ivo.send(Server.reviews.accept(Seen.of(on_screen[1]))) fails e
      and e.code == "changed_elsewhere"
    expect room.ivo.send(Server.reviews.accept_all(Seen.of(on_screen))) fails e
      and e.code == "changed_elsewhere"
    expect own_claim(ann, room.held).verdict is :waiting

    withdraw(ann, room.held)
    expect room.ivo.send(Server.reviews.accept(Seen.of(on_screen[0]))) fails e
      and e.message == "That claim has been withdrawn."
  })
}

test "an instructor who becomes a student can't claim or decide what they taught" {
  play(() => {
    (room, ann) = (classroom(), joined("ann"))
    hand_in(ann, room.held)
    room.office.send(Server.people.set_role(room.ivo_id, :student))
    expect hand_in(room.ivo, room.held) fails e and e.message == "You taught that session."
    expect accept(room.ivo, ann, room.held) fails e and e.kind is :forbidden
  })
}

// ## Through the page

test "an instructor works through their own sessions' claims, oldest first" with test_tabs {
  play(() => {
    (room, (_, una)) = (classroom(), invited("una", :instructor))
    (cy, ann, bo) = (joined("cy"), joined("ann"), joined("bo"))
    earlier = room.teach(room.speed, "2027-02-23")
    hand_in(cy, room.held, 30, "Flat tire")
    for student in [copy ann, copy bo] { hand_in(student, room.held) }
    hand_in(bo, earlier, 10)
    hand_in(ann, add_session(room.office, room.speed, una, span("2027-02-24")))

    tab = room.ivo.open_tab("/review")
    expect tab.texts(css(".count")) == ["4"]
    expect tab.texts(css(".register strong")) == ["bo", "ann", "bo", "cy"]
    expect tab.texts(css(".register .minutes"))
      == ["80 of 90 min", "90 of 90 min", "90 of 90 min", "60 of 90 min, 20 too few"]
    expect tab.is_visible("“Flat tire”") and tab.texts(css("button.primary")) == ["Accept all 3"]

    tab.click("Return cy (cy@example.com), Signs on Feb 25")
    tab.type("Reason", "You missed 45")
    tab.click("Return it")
    tab.click("Accept all for Signs on Feb 25")
    expect tab.texts(css(".taught .badge")) == ["2 accepted", "1 returned", "1 waiting"]
    expect own_claim(cy, room.held).verdict == :returned("You missed 45")
    tab.click("Accept bo (bo@example.com), Speed on Feb 23")
    expect tab.is_visible("No claims are waiting for you.") and tab.count(css(".count")) == 0
  })
}

test "an instructor's last four weeks have just their own sessions that were held and have ended"
    with test_tabs {
  play_in_january(() => {
    school = three_instructors()
    (office, a, ivo_id) = (school.office, school.a, school.ivo_id)
    for date in ["2026-12-11", "2026-12-12"] { _ = add_session(office, a, ivo_id, span(date)) }
    for start in ["07:00", "08:30"] {
      _ = add_session(office, a, ivo_id, span("2027-01-09", start))
    }

    cancel(office, add_session(office, a, ivo_id, span("2027-01-04")))
    _ = add_session(office, school.b, school.jo_id, span("2027-01-06"))
    expect school.ivo.open_tab("/review").texts(css(".taught small")) == [
      "Sat, Jan 9 at 7:00 AM · ivo", "No claims",
      "Sat, Dec 12, 2026 at 6:00 PM · ivo", "No claims",
    ]
  })
}

test "a student who takes another's name can't pass for them" with test_tabs {
  play(() => {
    (room, _, bo) = (classroom(), joined("ann"), joined("bo"))
    _ = bo.send(Server.account.rename(Edit.of("bo", "ann")))
    hand_in(bo, room.held)
    expect room.ivo.open_tab("/review").has_text(css(".register li"), "bo@example.com")
  })
}

test "a session's screen offers decisions only to its instructor" with test_tabs {
  play(() => {
    (room, ann) = (classroom(), joined("ann"))
    hand_in(ann, room.held)
    accept(room.ivo, ann, room.held)
    desk = room.office.open_tab("/sessions/{room.held}")
    expect desk.is_visible("Only ivo, who taught this session, can decide its claims.")
    expect desk.texts(css(".verdict")) == ["Accepted"] and desk.count(css(".decision")) == 0

    tab = room.ivo.open_tab("/sessions/{room.held}")
    tab.click("Return ann (ann@example.com), Signs on Feb 25")
    tab.type("Reason", " ")
    tab.click("Return it")
    expect tab.is_visible("Say why, in up to 300 characters.")
    tab.type("Reason", "Wrong Ann")
    tab.click("Return it")
    expect tab.texts(css(".verdict")) == ["Returned"]
  })
}

test "Accept all is stopped once if a claim has arrived under the pointer" with test_tabs {
  play(() => {
    (room, cy) = (classroom(), joined("cy"))
    for name in ["ann", "bo"] { hand_in(joined(name), room.held) }
    tab = room.ivo.open_tab("/review")
    hand_in(cy, room.held)
    expect becomes_true(15s, () => tab.count(css(".register li")) == 3)
    tab.click("Accept all for Signs on Feb 25")
    expect tab.has_text(css("body"), "has changed since")
    expect own_claim(cy, room.held).verdict is :waiting
    tab.click("Accept all for Signs on Feb 25")
    expect own_claim(cy, room.held).verdict is :accepted
  })
}
