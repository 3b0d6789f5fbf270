// A session's date shows its year, unless that's the year at the school today.
import test_tabs { css }
import server/scenarios { wait }
import ./helpers/accounts { joined }
import ./helpers/attendance { hand_in }
import ./helpers/scheduling { set_zone }
import ./main { play, play_in_january }
import ./schools/classroom { classroom }

with scenarios, test_tabs

test "a session in another year shows it, in the plan, in a claim and in a refusal" {
  play_in_january(() => {
    (room, ann) = (classroom(), joined("ann"))
    hand_in(ann, room.teach(room.signs, "2026-12-28"), 30)
    _ = ["2028-01-04", "2029-01-02"].map(date => room.teach(room.speed, date))
    tab = ann.open_tab("/plan")
    expect tab.texts(css(".route .titled small"))
      == ["Thu, Feb 25 at 6:00 PM · ivo", "Tue, Jan 4, 2028 at 6:00 PM · ivo"]
    expect tab.is_visible("Next chance: Tue, Jan 2, 2029")
      and tab.is_visible("Skip Speed on Jan 4, 2028")
    expect room.ivo.open_tab("/review").is_visible("Mon, Dec 28, 2026 at 6:00 PM · ivo")
    expect room.teach(room.signs, "2028-01-04") fails e
      and e.message == "That overlaps the session on Jan 4, 2028 at 18:00."
  })
}

test "the year is the school's, and turns on a screen that's open" {
  play(() => {
    room = classroom()
    set_zone(room.office, "Asia/Tokyo")
    _ = (room.teach(room.signs, "2028-01-04"), room.teach(room.speed, "2028-01-05"))
    wait(305 * 24h + 5h + 58m)  // It's 23:58 on December 31 in Tokyo, and 14:58 on the device.
    tab = joined("ann").open_tab("/plan")
    expect tab.texts(css(".route .titled small"))[0] == "Tue, Jan 4, 2028 at 6:00 PM · ivo"
    wait(3m)
    expect tab.texts(css(".route .titled small"))[0] == "Tue, Jan 4 at 6:00 PM · ivo"
  })
}
