import test_tabs { css }
import server/scenarios { TestClient }
import ./helpers/accounts { invited, signed_in }
import ./helpers/scheduling { add_weekly_time }
import ./main { play }

with scenarios

test "the office adds and removes the week's times, which are listed in order" with test_tabs {
  play(() => {
    (office, (_, ivo)) = (signed_in("admin"), invited("ivo", :instructor))
    add_weekly_time(office, 4, ivo)
    add_weekly_time(office, 2, ivo)
    tab = office.open_tab("/setup/cycle")
    tab.click("Add a time")
    tab.type("Weekday", "2")
    tab.type("Starts at", "10:00")
    tab.type("Instructor", ivo)
    tab.click("Save")
    expect tab.texts(css(".slots strong"))
      == ["Tuesdays at 10:00 AM", "Tuesdays at 6:00 PM", "Thursdays at 6:00 PM"]
    tab.click("Remove Tuesdays at 6:00 PM")
    expect tab.texts(css(".slots strong")) == ["Tuesdays at 10:00 AM", "Thursdays at 6:00 PM"]
  })
}

test "a time is refused if it overlaps, runs past midnight or isn't from the office" {
  play(() => {
    (office, (ivo, ivo_id)) = (signed_in("admin"), invited("ivo", :instructor))
    add_weekly_time(office, 2, ivo_id)
    expect add_weekly_time(office, 2, ivo_id, "16:31") fails e
      and e.message == "That overlaps another time on the same day."
    expect add_weekly_time(office, 2, ivo_id, "22:31") fails e
      and e.message == "A session has to end by midnight."
    expect add_weekly_time(ivo, 3, ivo_id) fails e and e.kind is :forbidden
  })
}
