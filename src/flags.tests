import sim
import tasks
import test_tabs { css }
import server/scenarios { kill, start, wait }
import ./dispatch
import ./helpers/accounts { invited }
import ./helpers/clock { Delay }
import ./helpers/reading { calls_listed, gaps_listed }
import ./helpers/requests { flagging }
import ./helpers/samples { details_of }
import ./helpers/set_ups { mill_with_sunday_gaps, town_of_four }
import ./helpers/test_building { TestBuilding }
import ./keyholders
import ./main { play }

with scenarios

fn numbers_to_call(mill: TestBuilding) -> List<Text> { mill.sheet().contacts.map(it => it.phone) }

fn edit_zoe(mill: TestBuilding, name: Str, phone: Str) {
  change = Edit.of(mill.row("Zoe").listed.details, details_of(name, phone))
  _ = mill.ann.send(Server.keyholders.update(mill.id, mill.id_of("Zoe"), change))
}

// Takes her off the list, and adds her under this name with her first number. To the helpers she's
// still "Zoe".
fn add_zoe_again(edit mill: TestBuilding, name: Str) {
  mill.take_off_list("Zoe")
  mill.keyholders[0].id =
    mill.ann.send(Server.keyholders.add(mill.id, details_of(name, "555-0101")))
}

test "only another number lifts a flag, and the wrong one brings it back" {
  play(() => {
    mill = mill_with_sunday_gaps()
    mill.flag("Zoe", each(:not_in_service, :someone_else))
    kill()
    start([])
    edit_zoe(mill, "Zoe Quinn", "(555) 0101")
    expect numbers_to_call(mill).is_empty()
    edit_zoe(mill, "Zoe Quinn", "555-0199")
    expect numbers_to_call(mill) == ["555-0199"]
    edit_zoe(mill, "Zoe Quinn", "5550101")
    expect numbers_to_call(mill).is_empty()
  })
}

test "a flag follows someone who is added again, and spares whoever really has the number" {
  play(() => {
    mill = mill_with_sunday_gaps()
    mill.flag("Zoe", :someone_else)
    mill.take_off_list("Zoe")
    for name in ["zoe ", "Bea"] {
      _ = mill.ann.send(Server.keyholders.add(mill.id, details_of(name, "555-0101")))
    }

    expect mill.called() == ["Bea"]
  })
}

test "a flag outlasts any run of renaming someone and adding them again, until it's taken back" {
  play(() => {
    var mill = mill_with_sunday_gaps(), name: Text = "Zoe"
    mill.flag("Zoe", each(:not_in_service, :someone_else))
    for step in 0..3 {
      if each(true, false) {
        name = "Zoe {step}"
        edit_zoe(mill, name, "555-0101")
      } else {
        add_zoe_again(edit mill, name)
      }

      expect numbers_to_call(mill).is_empty()
    }

    mill.dee.send(
      Server.flags.take_back(mill.id, mill.ann.send(Server.flags.for_manager(mill.id))[0].flag_id)
    )
    expect numbers_to_call(mill) == ["555-0101"]
  })
}

test "a flagged person can have 20 names, and can still be corrected after that" {
  play(() => {
    mill = mill_with_sunday_gaps()
    mill.flag("Zoe", :someone_else)
    for n in 2..=20 { edit_zoe(mill, "Zoe {n}", "555-0101") }
    expect edit_zoe(mill, "Zoe 21", "555-0101") fails e and e.message.contains("too often")
    edit_zoe(mill, "Zoe 2", "555-0101")
    expect numbers_to_call(mill).is_empty()
    edit_zoe(mill, "Zoe 21", "555-0199")
    expect numbers_to_call(mill) == ["555-0199"]
  })
}

test "a flag doesn't spread to someone who took the flagged person's place, with another number" {
  play(() => {
    var mill = mill_with_sunday_gaps()
    mill.flag("Zoe", :someone_else)
    edit_zoe(mill, "Bea", "555-0199")
    add_zoe_again(edit mill, "Bea")
    expect numbers_to_call(mill) == ["555-0101"]
  })
}

test "a flag knows a name that's pasted in with another kind of space or accent" {
  play(() => {
    var mill = mill_with_sunday_gaps()
    edit_zoe(mill, "Zoë", "555-0101")
    mill.flag("Zoe", :someone_else)
    add_zoe_again(edit mill, each("ZOË", "Zoë\u{a0}", "Zoe\u{308}"))
    expect numbers_to_call(mill).is_empty()
  })
}

test "a flag knows a name however it's spaced, and not one that's spelled differently" {
  name = each("Zoe  Park", "Zoe\u{a0}Park", "Zoe\tPark")
  play(() => {
    town = town_of_four()
    town.clinic.flag("Zoe Park", :someone_else)
    town.clinic.take_off_list("Zoe Park")
    _ = town.ann.send(Server.keyholders.add(town.clinic.id, details_of(name, "217-555-0142")))
    expect town.clinic.called().is_empty()
    expect town.ann.send(Server.keyholders.list(town.clinic.id)).map(it => it.status) == [:flagged]

    _ = town.ann.send(
      Server.keyholders.add(town.clinic.id, details_of("Zoe Parker", "217-555-0142"))
    )
    expect town.clinic.called() == ["Zoe Parker"]
  })
}

test "a manager who is sure of an earlier flagged number is told how to get it back" {
  play(() => {
    mill = mill_with_sunday_gaps()
    mill.flag("Zoe", :not_in_service)
    edit_zoe(mill, "Zoe", "555-0199")
    mill.dee.send(flagging(mill.id, mill.id_of("Zoe"), "555-0199", :other))

    // Dispatch only sees the flag on the number that's saved, so it can't take back the first yet.
    going_back = Server.flags.correct(mill.id, mill.id_of("Zoe"), Edit.of("555-0199", "555-0101"))
    expect mill.ann.send(going_back) fails e and e.message.contains("save it with Edit")
    edit_zoe(mill, "Zoe", "555-0101")
    [report] = mill.sheet().flagged else panic("not one flag")
    mill.dee.send(Server.flags.take_back(mill.id, report.flag_id))
    expect numbers_to_call(mill) == ["555-0101"]
  })
}

test "a flag that arrives after a correction doesn't land on the new number" {
  play(() => {
    mill = mill_with_sunday_gaps()
    edit_zoe(mill, "Zoe", "555-0199")
    expect mill.dee.send(mill.flagging("Zoe", :not_in_service)) fails e
      and e.message.contains("has just changed that number")
    expect numbers_to_call(mill) == ["555-0199"]
  })
}

test "however two flags and a correction race, they end as if they had come one at a time" (
  delays_ms: [Delay; 3],
) {
  play(() => { _ = race_flags_and_correction(delays_ms) })
}

test "the flags that come before a correction are taken, in each of the six orders" {
  (delays_ms, taken) = each(
    ([0, 100, 200], [true, true]),
    ([100, 0, 200], [true, true]),
    ([0, 200, 100], [true, false]),
    ([200, 0, 100], [false, true]),
    ([100, 200, 0], [false, false]),
    ([200, 100, 0], [false, false]),
  )
  play(() => {
    sim.set_max_delay(5ms)  // Or a call could be held up until after the next one.
    expect race_flags_and_correction(delays_ms) == taken
  })
}

// Two dispatchers flag Zoe's number and the manager corrects it, each after their own delay. This
// checks all that has to hold in any order, and returns whether each flag was taken.
fn race_flags_and_correction(delays_ms: [Int]) -> List<Bool> {
  mill = mill_with_sunday_gaps()
  desks = [copy mill.dee, invited("eve", :dispatcher)]
  correction = Server.flags.correct(mill.id, mill.id_of("Zoe"), Edit.of("555-0101", "555-0199"))
  replies = simulate(only: [], () => tasks.map_index(3, i => {
    wait(1ms * delays_ms[i])
    if i < 2 {
      desks[i].post_call(mill.flagging("Zoe", :not_in_service))
    } else {
      mill.ann.post_call(correction)
    }
  }))

  expect replies[2].status() == 200 and numbers_to_call(mill) == ["555-0199"]
  expect replies.all(it => it.status() == 200 or it.contains("has just changed that number"))
  taken = replies[..2].map(reply => reply.status() == 200)

  var newest_first: List<Text> = ["Corrected Zoe's number to 555-0199"]
  if taken.has(true) {
    newest_first.push("Flagged Zoe's number, 555-0101: Not in service")
  }

  expect mill.history().filter(line => not line.starts_with("Added")) == newest_first

  // A flag that was taken is still on the old number.
  edit_zoe(mill, "Zoe", "555-0101")
  expect numbers_to_call(mill).is_empty() == taken.has(true)
  taken
}

test "a number that's flagged twice has one flag, and a late taking back spares a newer one" {
  play(() => {
    (mill, eve) = (mill_with_sunday_gaps(), invited("eve", :supervisor))
    for dispatcher in [copy mill.dee, copy eve] {
      dispatcher.send(mill.flagging("Zoe", :not_in_service))
    }

    taking_back =
      Server.flags.take_back(mill.id, mill.ann.send(Server.flags.for_manager(mill.id))[0].flag_id)
    eve.send(taking_back)
    expect numbers_to_call(mill) == ["555-0101"]
    eve.send(mill.flagging("Zoe", :not_in_service))
    expect mill.dee.send(taking_back) fails e
      and e.message == "That flag has already been taken back."
    expect numbers_to_call(mill).is_empty()
  })
}

test "a manager can't flag or take back, and a dispatcher can't correct" {
  play(() => {
    (mill, eve) = (mill_with_sunday_gaps(), invited("eve", each(:dispatcher, :supervisor)))
    expect mill.ann.send(mill.flagging("Zoe", :not_in_service)) fails e and e.kind is :forbidden
    eve.send(mill.flagging("Zoe", :not_in_service))
    flag_id = copy mill.ann.send(Server.flags.for_manager(mill.id))[0].flag_id
    expect mill.ann.send(Server.flags.take_back(mill.id, flag_id)) fails e and e.kind is :forbidden
    correction = Server.flags.correct(mill.id, mill.id_of("Zoe"), Edit.of("555-0101", "555-0199"))
    expect eve.send(correction) fails e and e.message == "Only a building's manager can do that."
  })
}

test "a flag is saved once, with its line of history, even if the server crashes or its disk fails" {
  play(() => {
    mill = mill_with_sunday_gaps()
    same_call = mill.dee.with_header("idempotency-key", "k1")
    _ = simulate(() => same_call.post_call(mill.flagging("Zoe", :not_in_service)))
    same_call.send(mill.flagging("Zoe", :not_in_service))
    expect numbers_to_call(mill).is_empty()
    expect mill.history().count(line => line.starts_with("Flagged")) == 1
  })
}

test "a building that's removed leaves the dispatcher's desk, flags and all" {
  play(() => {
    mill = mill_with_sunday_gaps()
    mill.flag("Zoe", each(:not_in_service, :someone_else))
    edit_zoe(mill, "Zoe Quinn", "555-0101")
    mill.remove()
    expect mill.dee.send(Server.dispatch.directory()).is_empty()
    expect mill.dee.send(mill.flagging("Zoe", :not_in_service)) fails e
      and e.message.contains("may have been removed")
  })
}

// ## Through the page

test "a flag opens a gap on the manager's page, until they correct the number" with test_tabs {
  play(() => {
    mill = mill_with_sunday_gaps()
    (page, desk) =
      (mill.ann.open_tab("/buildings/{mill.id}"), mill.dee.open_tab("/dispatch/{mill.id}"))
    expect page.count(css(".bar.gap")) == 2

    desk.click("Flag Zoe's number as wrong")
    desk.click("Reached someone else")
    desk.type("Note for the manager (optional)", "A bakery")
    desk.click("Flag this number")
    wait(2s)
    expect calls_listed(desk).is_empty() and desk.is_visible("Nobody is available at 09:00")
    expect page.has_text(
      css(".wrong-number"),
      "Reached someone else. Flagged by dee on Mon Mar 1, 09:00. “A bakery”",
    )
    expect gaps_listed(page)[0] == "Mon Mar 1, 09:00–18:00 9 h · Zoe's number is flagged."
    expect page.count(css(".bar.gap")) == 12
    expect page.texts(css(".keyholder .status")) == ["Wrong number", "Off duty", "Off duty"]

    page.click("Correct Zoe's number")
    page.type("Phone", "555 0101")
    page.click("Save")
    expect page.has_text(css("dialog"), "Dispatch flagged that number.")
    page.type("Phone", "555-0110")
    page.click("Save")
    wait(2s)
    expect page.count(css(".bar.gap")) == 2 and not page.is_visible(css(".wrong-number, dialog"))
    expect desk.texts(css(".dial")) == ["555-0110"] and not desk.is_visible("Flagged numbers")
  })
}

test "a dispatcher flags over a bad line, and then takes it back" with test_tabs {
  play(() => {
    mill = mill_with_sunday_gaps()
    desk = mill.dee.open_tab("/dispatch/{mill.id}")
    desk.click("Flag Zoe's number as wrong")
    desk.set_network(each(:lost_request(1), :lost_reply(1)))
    desk.click("Flag this number")
    wait(10s)
    expect desk.texts(css("del")) == ["555-0101"]
    desk.click("Take back the flag on Zoe")
    desk.click("Yes, the number is right")
    expect calls_listed(desk) == ["Zoe"]
  })
}

test "a dispatcher is told if the number changes while they're flagging it" with test_tabs {
  play(() => {
    mill = mill_with_sunday_gaps()
    desk = mill.dee.open_tab("/dispatch/{mill.id}")
    desk.click("Flag Zoe's number as wrong")
    edit_zoe(mill, "Zoe", "555-0199")
    wait(2s)
    desk.click("Flag this number")
    expect desk.has_text(css("dialog"), "has changed since")
    desk.click("Flag this number")
    expect desk.has_text(css("dialog"), "The manager has just changed that number")
    expect desk.texts(css(".dial")) == ["555-0199"]
  })
}

test "a number that changed during the call isn't flagged by the first press" with test_tabs {
  play(() => {
    mill = mill_with_sunday_gaps()
    desk = mill.dee.open_tab("/dispatch/{mill.id}")
    edit_zoe(mill, "Zoe", "555-0199")
    wait(5s)
    desk.click("Flag Zoe's number as wrong")
    desk.click("Flag this number")
    expect desk.has_text(css("dialog"), "has changed since")
    expect numbers_to_call(mill) == ["555-0199"]
    desk.click("Flag this number")
    expect numbers_to_call(mill).is_empty()
  })
}

test "a flag can still be sent after that person's hours have ended" with test_tabs {
  play(() => {
    mill = mill_with_sunday_gaps()
    wait(10h + 59m)
    desk = mill.dee.open_tab("/dispatch/{mill.id}")
    desk.click("Flag Zoe's number as wrong")
    wait(80s)
    desk.click("Flag this number")
    expect calls_listed(desk) == ["Al"] and desk.texts(css("del")) == ["555-0101"]
  })
}
