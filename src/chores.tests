import test_tabs { css }
import server/scenarios
import ./account { signed_in }
import ./classroom { classroom }
import ./main { play }
import ./people { invited }
import ./sessions { cancel }

with scenarios, test_tabs

test "a new school's office is told where to start, and an instructor isn't" {
  play(() => {
    expect signed_in("admin").open_tab("/").texts(css(".chores a"))
      == ["Name the school", "List the topics", "Set the usual week"]
    ivo = invited("ivo", :instructor).0
    expect not ivo.open_tab("/").is_visible("For the office")
    expect ivo.send(Server.chores.list()) fails e and e.kind is :forbidden
  })
}

test "the office is told when the timetable runs short, or an instructor has left" {
  play(() => {
    room = classroom()
    _ = ["02", "03"].map(date => room.teach(room.signs, "2027-03-{date}"))
    speed = ["04", "05"].map(date => room.teach(room.speed, "2027-03-{date}"))
    expect room.office.send(Server.chores.list()).is_empty()

    cancel(room.office, speed[1])
    room.office.send(Server.people.set_disabled(room.ivo_id, true))
    expect room.office.open_tab("/").texts(css(".chores small")) == [
      "Fewer than two sessions are to come for 1 topic.",
      "ivo no longer teaches here, but has Signs on Mar 2.",
    ]
  })
}
