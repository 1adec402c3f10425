import test_tabs { css }
import time { Date }
import server/scenarios { wait }
import ../share/wall_clock { at, march }
import ./helpers/accounts { invited }
import ./helpers/requests { add_building }
import ./helpers/samples { details_of, trip }
import ./keyholders
import ./main { play }

with scenarios

test "a trip has all of its first and last days, unless it has times" {
  expect (trip(3, 5).start(), trip(3, 5).end()) == (march(3, "00:00"), march(6, "00:00"))
  evening = Trip { ..trip(3, 3), leaves_at: at("18:00"), back_at: at("23:30") }
  expect (evening.start(), evening.end()) == (march(3, "18:00"), march(3, "23:30"))
  expect Trip { ..trip(3, 5), back_at: at("00:00") }.end() == march(6, "00:00")
}

test "a manager adds time away, is told of dates that can't be right, and cancels it"
    with test_tabs {
  play(() => {
    ann = invited("ann")
    mill = add_building(ann, "Old Mill")
    _ = ann.send(Server.keyholders.add(mill, details_of("Zoe")))
    tab = ann.open_tab("/buildings/{mill}")
    expect tab.texts(css(".keyholder .status")) == ["Available now"]
    tab.click("Add time away for Zoe")
    tab.type("First day away", "2027-02-27")
    tab.type("Last day away", "2027-02-26")
    tab.click("Save")
    expect tab.is_visible("They have to come back after they leave.")
    tab.type("Last day away", "2027-02-28")
    tab.click("Save")
    expect tab.is_visible("That time has already passed.")
    tab.type("Last day away", "2027-03-02")
    tab.type("Back at", "14:00")
    tab.click("Save")
    expect tab.texts(css(".absence")) == ["Away Sat Feb 27 – Tue Mar 2, 14:00"]
    expect tab.texts(css(".keyholder .status")) == ["Away now"]

    tab.click("Cancel Zoe's time away, Sat Feb 27 – Tue Mar 2, 14:00")
    tab.click("Yes, cancel it")
    expect tab.texts(css(".keyholder .status")) == ["Available now"]
  })
}

test "time away outlasts an edit, and leaves the list once it's over" {
  play(() => {
    ann = invited("ann")
    mill = add_building(ann, "Old Mill")
    zoe = ann.send(Server.keyholders.add(mill, details_of("Zoe")))
    far_off = Trip { ..trip(20, 20), last_day: Date.of(9999, 12, 31) else never }
    for planned in [far_off, trip(1, 1)] { ann.send(Server.absences.add(mill, zoe, planned)) }
    _ = ann.send(
      Server.keyholders.update(mill, zoe, calls.Edit.of(details_of("Zoe"), details_of("Zo")))
    )
    expect ann.send(Server.keyholders.list(mill))[0].absences.map(it => it.start)
      == [march(1, "00:00"), march(20, "00:00")]
    wait(15h)
    expect ann.send(Server.keyholders.list(mill))[0].absences.size == 1
  })
}

test "adding or canceling one absence leaves the others, even one that has begun" {
  play(() => {
    ann = invited("ann")
    mill = add_building(ann, "Old Mill")
    zoe = ann.send(Server.keyholders.add(mill, details_of("Zoe")))
    for day in [1, 8, 15] { ann.send(Server.absences.add(mill, zoe, trip(day, day + 1))) }
    second = copy ann.send(Server.keyholders.list(mill))[0].absences[1].id
    for _ in 0..2 { ann.send(Server.absences.cancel(mill, zoe, second)) }
    left = ann.send(Server.keyholders.list(mill))[0].absences.map(it => it.start)
    expect left == [march(1, "00:00"), march(15, "00:00")]
  })
}

test "a keyholder can have 50 absences planned, and those that are over don't count" {
  play(() => {
    ann = invited("ann")
    mill = add_building(ann, "Old Mill")
    zoe = ann.send(Server.keyholders.add(mill, details_of("Zoe")))
    ann.send(Server.absences.add(mill, zoe, trip(1, 1)))
    wait(15h)
    adding = Server.absences.add(mill, zoe, trip(3, 3))
    for _ in 0..50 { ann.send(adding) }
    expect ann.send(adding) fails e and e.message.contains("up to 50 absences")
  })
}

test "a keyholder can have 100 absences with those that have just ended, and more a day later" {
  play(() => {
    ann = invited("ann")
    mill = add_building(ann, "Old Mill")
    zoe = ann.send(Server.keyholders.add(mill, details_of("Zoe")))
    for back_at in ["10:00", "11:00"] {
      adding = Server.absences.add(mill, zoe, Trip { ..trip(1, 1), back_at: at(back_at) })
      for _ in 0..50 { ann.send(adding) }
      wait(1h)
    }

    later = Server.absences.add(mill, zoe, trip(8, 9))
    expect ann.send(later) fails e and e.message.contains("Try again in a day")
    wait(25h)
    ann.send(later)
  })
}

test "nobody but the manager adds or cancels time away" {
  play(() => {
    (ann, bo) = (invited("ann"), invited("bo", each(:manager, :dispatcher, :supervisor)))
    mill = add_building(ann, "Old Mill")
    zoe = ann.send(Server.keyholders.add(mill, details_of("Zoe")))
    ann.send(Server.absences.add(mill, zoe, trip(3, 5)))
    planned = copy ann.send(Server.keyholders.list(mill))[0].absences
    expect bo.send(Server.absences.add(mill, zoe, trip(8, 9))) fails e
      and e.kind is :forbidden | :not_found
    expect bo.send(Server.absences.cancel(mill, zoe, planned[0].id)) fails e
      and e.kind is :forbidden | :not_found
    expect ann.send(Server.keyholders.list(mill))[0].absences == planned
  })
}
