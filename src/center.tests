import test_tabs { css }
import time
import server/scenarios { wait }
import ../share/wall_clock { march }
import ./helpers/accounts { invited, signed_in }
import ./main { play }

with scenarios

test "everyone's clock follows the zone that a supervisor chooses, and keeps moving"
    with test_tabs {
  play(() => {
    (ann, office) = (invited("ann").open_tab("/"), signed_in("admin").open_tab("/"))
    expect ann.has_text(css(".alert"), "Times are in UTC")
    office.click("Choose the time zone")
    office.type("Time zone", "new york")
    office.click("America/New_York")
    office.click("Save")
    wait(90s)
    expect ann.texts(css(".center-clock")) == ["Mon Mar 1, 04:01"]
    expect not ann.is_visible(css(".alert"))
  })
}

test "only a supervisor chooses the zone, and only a real one" {
  play(() => {
    ann = invited("ann", each(:manager, :dispatcher))
    expect ann.send(Server.center.set_zone(Edit.of(none, "Asia/Tokyo"))) fails e
      and e.kind is :forbidden
    expect signed_in("admin").send(Server.center.set_zone(Edit.of(none, "Mars/Olympus"))) fails e
      and e.message == "There's no such time zone."
  })
}

test "the clock follows daylight saving" {
  db = State { zone_name: "America/New_York" }
  before_the_jump = time.parse("2027-03-14T06:59:00Z") else never
  expect minute_of(db, before_the_jump) == march(14, "01:59")
  expect minute_of(db, before_the_jump + 1m) == march(14, "03:00")
}
