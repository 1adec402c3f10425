// Cover at a center that isn't in UTC, and on the nights when its clocks change. Every answer here
// was worked out by hand. agreement.tests draws runs in more zones.
import calls { Edit }
import test_tabs { css }
import time { Date }
import server/scenarios { TestClient, wait }
import ../share/bookings { Booking }
import ../share/shift { Shift, hours }
import ../share/trips { Trip }
import ../share/wall_clock { at }
import ../share/wording { span_text }
import ./absences
import ./center
import ./dispatch
import ./extra_hours
import ./helpers/accounts { invited, signed_in }
import ./helpers/clock { set_clock }
import ./helpers/reading { gaps_listed }
import ./helpers/requests { add_building }
import ./helpers/samples { details_of, trip }
import ./helpers/set_ups { mill_with_sunday_gaps }
import ./keyholders
import ./main { play }
import ./outlook
import ./watch_list

with scenarios

// Returns the supervisor who chose the zone.
fn open_center(zone: Text, moment: Str) -> TestClient {
  set_clock(moment)
  desk = signed_in("admin")
  _ = desk.send(Server.center.set_zone(Edit.of(none, zone)))
  desk
}

fn to_call(desk: TestClient, id: Str) -> List<Text> {
  desk.send(Server.dispatch.call_sheet(id)).contacts.map(it => it.name)
}

fn add_keyholder(manager: TestClient, id: Str, name: Str, line: Shift) -> Text {
  manager.send(Server.keyholders.add(id, details_of(name, hours: [line])))
}

test "every screen is still on Sunday evening in Los Angeles, when it's Monday in UTC"
    with test_tabs {
  play(() => {
    desk = open_center("America/Los_Angeles", "2027-03-07T17:00:00-08:00")
    mill = mill_with_sunday_gaps()
    page = mill.ann.open_tab("/")
    expect page.texts(css(".verdict"))
      == ["Nobody could open up now 13 h without cover in two weeks"]
    page.click("Old Mill")
    expect gaps_listed(page) == [
      "Sun Mar 7, 17:00–18:00 1 h · Outside everyone's hours.",
      "Sun Mar 14, 06:00–18:00 12 h · Outside everyone's hours.",
    ]
    expect page.texts(css(".date")).last() == "Sat Mar 20"
    expect page.texts(css(".keyholder .status")) == ["Off duty", "Off duty", "Off duty"]
    expect page.has_text(css(".list-check"), "last checked on Sun Mar 7, 17:00.")

    desk.send(mill.flagging("Zoe", :not_in_service))
    tab = desk.open_tab("/tonight")
    expect tab.texts(css("tbody tr"))
      == ["Old Mill 1 Race Street Nobody now Tell the manager 12 h 1 ann Hand over"]
    tab.click("Old Mill")
    expect tab.is_visible("Next to be available: Al, from 18:00.")
    expect tab.is_visible("ann keeps this list. Last checked on Sun Mar 7, 17:00.")
    wait(2s)
    expect page.has_text(css(".wrong-number"), "on Sun Mar 7, 17:00.")
    page.click("History")
    expect page.texts(css("main li small"))[0] == "Supervisor · Sun Mar 7, 17:00"
  })
}

test "time away has passed when it has on the center's clock" {
  (zone, moment) = each(
    ("Pacific/Honolulu", "2027-03-09T23:59:00-10:00"),
    ("Pacific/Auckland", "2027-03-09T00:00:00+13:00"),
  )
  play(() => {
    (desk, ann) = (open_center(zone, moment), invited("ann"))
    id = add_building(ann, "Depot")
    bea = ann.send(Server.keyholders.add(id, details_of("Bea")))
    expect ann.send(Server.absences.add(id, bea, trip(8, 8))) fails e
      and e.message == "That time has already passed."
    ann.send(Server.absences.add(id, bea, trip(10, 10)))
    expect to_call(desk, id) == ["Bea"]
    ann.send(Server.absences.add(id, bea, trip(9, 9)))
    expect to_call(desk, id).is_empty()
  })
}

test "when the clocks go forward, a handover in the lost hour happens at the jump" {
  play(() => {
    (desk, ann) = (open_center("America/New_York", "2027-03-14T01:59:00-05:00"), invited("ann"))
    id = add_building(ann, "Depot")
    _ = add_keyholder(ann, id, "Al", hours([:saturday], "22:00", "02:30"))
    _ = add_keyholder(ann, id, "Bea", hours([:sunday], "02:30", "06:00"))
    expect to_call(desk, id) == ["Al"]
    tonight = desk.send(Server.watch_list.next_day()).rows[0].gaps
    expect tonight.map(it => span_text(it.start, it.end))
      == ["Sun Mar 14, 06:00 to Mon Mar 15, 01:59"]

    set_clock("2027-03-14T03:00:00-04:00")
    expect to_call(desk, id) == ["Bea"]
    set_clock("2027-03-14T05:59:00-04:00")
    expect to_call(desk, id) == ["Bea"]
    set_clock("2027-03-14T06:00:00-04:00")
    expect to_call(desk, id).is_empty()
  })
}

test "when the clocks go back, the repeated hour is covered the same way twice" {
  play(() => {
    (desk, ann) = (open_center("America/New_York", "2027-11-07T00:30:00-04:00"), invited("ann"))
    id = add_building(ann, "Depot")
    _ = add_keyholder(ann, id, "Al", hours([:saturday], "22:00", "01:15"))
    _ = add_keyholder(ann, id, "Bea", hours([:sunday], "01:45", "06:00"))
    for offset in ["-04:00", "-05:00"] {
      set_clock("2027-11-07T01:14:00{offset}")
      expect to_call(desk, id) == ["Al"]
      next_gap = ann.send(Server.outlook.two_weeks(id)).gaps[0].gap
      expect span_text(next_gap.start, next_gap.end) == "Sun Nov 7, 01:15–01:45"
      set_clock("2027-11-07T01:15:00{offset}")
      expect to_call(desk, id).is_empty()
      set_clock("2027-11-07T01:45:00{offset}")
      expect to_call(desk, id) == ["Bea"]
    }

    set_clock("2027-11-07T05:59:00-05:00")
    expect to_call(desk, id) == ["Bea"]
  })
}

test "planning a trip doesn't bring someone back early, when the clocks then go back" {
  play(() => {
    (desk, ann) = (open_center("America/New_York", "2027-11-07T00:30:00-04:00"), invited("ann"))
    id = add_building(ann, "Depot")
    bea = ann.send(Server.keyholders.add(id, details_of("Bea")))
    (today, later) = (Date.of(2027, 11, 7) else never, Date.of(2027, 12, 1) else never)
    tonight = Trip { first_day: today, last_day: today, back_at: at("01:30") }
    ann.send(Server.absences.add(id, bea, tonight))
    set_clock("2027-11-07T01:45:00-04:00")
    ann.send(Server.absences.add(id, bea, Trip { first_day: later, last_day: later }))
    set_clock("2027-11-07T01:15:00-05:00")
    expect to_call(desk, id).is_empty()
  })
}

test "time away that's over in UTC still counts, once the center's own zone is chosen" {
  play(() => {
    set_clock("2027-03-01T17:00:00-06:00")
    (ann, desk) = (invited("ann"), signed_in("admin"))
    id = add_building(ann, "Depot")
    bea = ann.send(Server.keyholders.add(id, details_of("Bea")))
    ann.send(Server.absences.add(id, bea, trip(1, 1)))
    set_clock("2027-03-01T19:00:00-06:00")
    ann.send(Server.absences.add(id, bea, trip(20, 21)))
    expect to_call(desk, id) == ["Bea"]
    _ = desk.send(Server.center.set_zone(Edit.of(none, "America/Chicago")))
    expect to_call(desk, id).is_empty()
  })
}

test "extra hours stay at their times on the clock, when it goes back or the zone changes" {
  play(() => {
    (desk, ann) = (open_center("America/New_York", "2027-11-07T00:30:00-04:00"), invited("ann"))
    id = add_building(ann, "Depot")
    keyholder_id = ann.send(Server.keyholders.add(id, details_of("Rae", hours: [])))
    (start_day, later) = (Date.of(2027, 11, 7) else never, Date.of(2027, 12, 1) else never)
    tonight = Booking {
      keyholder_id,
      start_day,
      starts_at: at("01:00"),
      end_day: start_day,
      ends_at: at("01:30"),
    }

    ann.send(Server.extra_hours.add(id, tonight))
    set_clock("2027-11-07T01:45:00-04:00")
    ann.send(Server.extra_hours.add(id, Booking { ..tonight, start_day: later, end_day: later }))
    expect to_call(desk, id).is_empty()
    set_clock("2027-11-07T01:15:00-05:00")
    expect to_call(desk, id) == ["Rae"]

    set_clock("2027-11-07T02:15:00-05:00")
    expect to_call(desk, id).is_empty()
    _ = desk.send(Server.center.set_zone(Edit.of("America/New_York", "America/Chicago")))
    expect to_call(desk, id) == ["Rae"]
  })
}
