import sim
import tasks
import test_tabs { css }
import server/scenarios { TestClient, kill, start, wait }
import ./buildings
import ./dispatch
import ./helpers/accounts { invited }
import ./helpers/clock { Delay }
import ./helpers/reading { calls_listed, gaps_listed }
import ./helpers/requests { flagging, listed }
import ./helpers/samples { details_of }
import ./history
import ./keyholders
import ./main { play }
import ./outlook { Mill, add_mill }
import ./town { open_town }

with scenarios

// Zoe is the only one available when a scene starts.
pub fn flag_zoe(mill: Mill, problem: Problem = :not_in_service) -> calls.ExportCall<()> {
  flagging(mill.id, mill.zoe, "555-0101", problem)
}

fn numbers_to_call(dispatcher: TestClient, mill: Mill) -> List<Text> {
  dispatcher.send(Server.dispatch.call_sheet(mill.id)).contacts.map(it => it.phone)
}

fn edit_zoe(manager: TestClient, mill: Mill, name: Str, phone: Str) {
  everyone = manager.send(Server.keyholders.list(mill.id)).map(it => it.listed)
  was = (everyone.first_where(it => it.id == mill.zoe) else panic("she isn't listed")).details
  _ = manager.send(
    Server.keyholders.update(mill.id, mill.zoe, Edit.of(was, details_of(name, phone)))
  )
}

test "only another number lifts a flag, and the wrong one brings it back" {
  play(() => {
    (ann, dee) = (invited("ann"), invited("dee", :dispatcher))
    mill = add_mill(ann)
    dee.send(flag_zoe(mill, each(:not_in_service, :someone_else)))
    kill()
    start([])
    edit_zoe(ann, mill, "Zoe Quinn", "(555) 0101")
    expect numbers_to_call(dee, mill).is_empty()
    edit_zoe(ann, mill, "Zoe Quinn", "555-0199")
    expect numbers_to_call(dee, mill) == ["555-0199"]
    edit_zoe(ann, mill, "Zoe Quinn", "5550101")
    expect numbers_to_call(dee, mill).is_empty()
  })
}

test "a flag follows someone who is added again, and spares whoever really has the number" {
  play(() => {
    (ann, dee) = (invited("ann"), invited("dee", :dispatcher))
    mill = add_mill(ann)
    dee.send(flag_zoe(mill, :someone_else))
    ann.send(Server.keyholders.remove(mill.id, Seen.of(listed(ann, mill.id, "Zoe"))))
    for name in ["zoe ", "Bea"] {
      _ = ann.send(Server.keyholders.add(mill.id, details_of(name, "555-0101")))
    }

    expect dee.send(Server.dispatch.call_sheet(mill.id)).contacts.map(it => it.name) == ["Bea"]
  })
}

fn add_again(manager: TestClient, mill: Mill, name: Str, new_name: Str) -> Mill {
  manager.send(Server.keyholders.remove(mill.id, Seen.of(listed(manager, mill.id, name))))
  zoe = manager.send(Server.keyholders.add(mill.id, details_of(new_name, "555-0101")))
  Mill { ..mill, zoe }
}

test "a flag outlasts any run of renaming someone and adding them again, until it's taken back" {
  play(() => {
    (ann, dee) = (invited("ann"), invited("dee", :dispatcher))
    var mill = add_mill(ann), name: Text = "Zoe"
    dee.send(flag_zoe(mill, each(:not_in_service, :someone_else)))
    for step in 0..3 {
      if each(true, false) {
        name = "Zoe {step}"
        edit_zoe(ann, mill, name, "555-0101")
      } else {
        mill = add_again(ann, mill, name, name)
      }

      expect numbers_to_call(dee, mill).is_empty()
    }

    dee.send(
      Server.flags.take_back(mill.id, ann.send(Server.flags.for_manager(mill.id))[0].flag_id)
    )
    expect numbers_to_call(dee, mill) == ["555-0101"]
  })
}

test "a flagged person can have 20 names, and can still be corrected after that" {
  play(() => {
    (ann, dee) = (invited("ann"), invited("dee", :dispatcher))
    mill = add_mill(ann)
    dee.send(flag_zoe(mill, :someone_else))
    for n in 2..=20 { edit_zoe(ann, mill, "Zoe {n}", "555-0101") }
    expect edit_zoe(ann, mill, "Zoe 21", "555-0101") fails e and e.message.contains("too often")
    edit_zoe(ann, mill, "Zoe 2", "555-0101")
    expect numbers_to_call(dee, mill).is_empty()
    edit_zoe(ann, mill, "Zoe 21", "555-0199")
    expect numbers_to_call(dee, mill) == ["555-0199"]
  })
}

test "a flag doesn't spread to someone who took the flagged person's place, with another number" {
  play(() => {
    (ann, dee) = (invited("ann"), invited("dee", :dispatcher))
    mill = add_mill(ann)
    dee.send(flag_zoe(mill, :someone_else))
    edit_zoe(ann, mill, "Bea", "555-0199")
    _ = add_again(ann, mill, "Bea", "Bea")
    expect numbers_to_call(dee, mill) == ["555-0101"]
  })
}

test "a flag knows a name that's pasted in with another kind of space or accent" {
  play(() => {
    (ann, dee) = (invited("ann"), invited("dee", :dispatcher))
    mill = add_mill(ann)
    edit_zoe(ann, mill, "Zoë", "555-0101")
    dee.send(flag_zoe(mill, :someone_else))
    _ = add_again(ann, mill, "Zoë", each("ZOË", "Zoë\u{a0}", "Zoe\u{308}"))
    expect numbers_to_call(dee, mill).is_empty()
  })
}

test "a flag knows a name however it's spaced, and not one that's spelled differently" {
  name = each("Zoe  Park", "Zoe\u{a0}Park", "Zoe\tPark")
  play(() => {
    town = open_town()
    town.flag(town.clinic, "Zoe Park")
    zoe = Seen.of(listed(town.ann, town.clinic, "Zoe Park"))
    town.ann.send(Server.keyholders.remove(town.clinic, zoe))
    _ = town.ann.send(Server.keyholders.add(town.clinic, details_of(name, "217-555-0142")))
    sheet = Server.dispatch.call_sheet(town.clinic)
    expect town.dee.send(sheet).contacts.is_empty()
    expect town.ann.send(Server.keyholders.list(town.clinic)).map(it => it.status) == [:flagged]

    _ = town.ann.send(Server.keyholders.add(town.clinic, details_of("Zoe Parker", "217-555-0142")))
    expect town.dee.send(sheet).contacts.map(it => it.name) == ["Zoe Parker"]
  })
}

test "a manager who is sure of an earlier flagged number is told how to get it back" {
  play(() => {
    (ann, dee) = (invited("ann"), invited("dee", :dispatcher))
    mill = add_mill(ann)
    dee.send(flag_zoe(mill))
    edit_zoe(ann, mill, "Zoe", "555-0199")
    dee.send(flagging(mill.id, mill.zoe, "555-0199", :other))

    // Dispatch only sees the flag on the number that's saved, so it can't take back the first yet.
    going_back = Server.flags.correct(mill.id, mill.zoe, Edit.of("555-0199", "555-0101"))
    expect ann.send(going_back) fails e and e.message.contains("save it with Edit")
    edit_zoe(ann, mill, "Zoe", "555-0101")
    [report] = dee.send(Server.dispatch.call_sheet(mill.id)).flagged else panic("not one flag")
    dee.send(Server.flags.take_back(mill.id, report.flag_id))
    expect numbers_to_call(dee, mill) == ["555-0101"]
  })
}

test "a flag that arrives after a correction doesn't land on the new number" {
  play(() => {
    (ann, dee) = (invited("ann"), invited("dee", :dispatcher))
    mill = add_mill(ann)
    edit_zoe(ann, mill, "Zoe", "555-0199")
    expect dee.send(flag_zoe(mill)) fails e and e.message.contains("has just changed that number")
    expect numbers_to_call(dee, mill) == ["555-0199"]
  })
}

test "however two flags and a correction race, they end as if they had come one at a time" (
  delays_ms: [Delay; 3],
) {
  play(() => { _ = race_flags_and_correction(delays_ms) })
}

test "the flags that come before a correction are taken, in each of the six orders" {
  (delays_ms, taken) = each(
    ([0, 100, 200], [true, true]),
    ([100, 0, 200], [true, true]),
    ([0, 200, 100], [true, false]),
    ([200, 0, 100], [false, true]),
    ([100, 200, 0], [false, false]),
    ([200, 100, 0], [false, false]),
  )
  play(() => {
    sim.set_max_delay(5ms)  // Or a call could be held up until after the next one.
    expect race_flags_and_correction(delays_ms) == taken
  })
}

// Two dispatchers flag Zoe's number and the manager corrects it, each after their own delay. This
// checks all that has to hold in any order, and returns whether each flag was taken.
fn race_flags_and_correction(delays_ms: [Int]) -> List<Bool> {
  ann = invited("ann")
  desks = ["dee", "eve"].map(name => invited(name, :dispatcher))
  mill = add_mill(ann)
  correction = Server.flags.correct(mill.id, mill.zoe, Edit.of("555-0101", "555-0199"))
  replies = simulate(only: [], () => tasks.map_index(3, i => {
    wait(1ms * delays_ms[i])
    if i < 2 { desks[i].post_call(flag_zoe(mill)) } else { ann.post_call(correction) }
  }))

  expect replies[2].status() == 200 and numbers_to_call(desks[0], mill) == ["555-0199"]
  expect replies.all(it => it.status() == 200 or it.contains("has just changed that number"))
  taken = replies[..2].map(reply => reply.status() == 200)

  var newest_first: List<Text> = ["Corrected Zoe's number to 555-0199"]
  if taken.has(true) {
    newest_first.push("Flagged Zoe's number, 555-0101: Not in service")
  }

  lines = ann.send(Server.history.page(mill.id, none)).lines.map(line => line.text)
  expect lines.filter(line => not line.starts_with("Added")) == newest_first

  // A flag that was taken is still on the old number.
  edit_zoe(ann, mill, "Zoe", "555-0101")
  expect numbers_to_call(desks[0], mill).is_empty() == taken.has(true)
  taken
}

test "a number that's flagged twice has one flag, and a late taking back spares a newer one" {
  play(() => {
    (ann, dee, eve) = (invited("ann"), invited("dee", :dispatcher), invited("eve", :supervisor))
    mill = add_mill(ann)
    for dispatcher in [copy dee, copy eve] { dispatcher.send(flag_zoe(mill)) }
    taking_back =
      Server.flags.take_back(mill.id, ann.send(Server.flags.for_manager(mill.id))[0].flag_id)
    eve.send(taking_back)
    expect numbers_to_call(dee, mill) == ["555-0101"]
    eve.send(flag_zoe(mill))
    expect dee.send(taking_back) fails e and e.message == "That flag has already been taken back."
    expect numbers_to_call(dee, mill).is_empty()
  })
}

test "a manager can't flag or take back, and a dispatcher can't correct" {
  play(() => {
    (ann, dee) = (invited("ann"), invited("dee", each(:dispatcher, :supervisor)))
    mill = add_mill(ann)
    expect ann.send(flag_zoe(mill)) fails e and e.kind is :forbidden
    dee.send(flag_zoe(mill))
    flag_id = copy ann.send(Server.flags.for_manager(mill.id))[0].flag_id
    expect ann.send(Server.flags.take_back(mill.id, flag_id)) fails e and e.kind is :forbidden
    correction = Server.flags.correct(mill.id, mill.zoe, Edit.of("555-0101", "555-0199"))
    expect dee.send(correction) fails e and e.message == "Only a building's manager can do that."
  })
}

test "a flag is saved once, with its line of history, even if the server crashes or its disk fails" {
  play(() => {
    (ann, dee) = (invited("ann"), invited("dee", :dispatcher))
    mill = add_mill(ann)
    same_call = dee.with_header("idempotency-key", "k1")
    _ = simulate(() => same_call.post_call(flag_zoe(mill)))
    same_call.send(flag_zoe(mill))
    expect numbers_to_call(dee, mill).is_empty()
    lines = ann.send(Server.history.page(mill.id, none)).lines
    expect lines.count(line => line.text.starts_with("Flagged")) == 1
  })
}

test "a building that's removed leaves the dispatcher's desk, flags and all" {
  play(() => {
    (ann, dee) = (invited("ann"), invited("dee", :dispatcher))
    mill = add_mill(ann)
    dee.send(flag_zoe(mill, each(:not_in_service, :someone_else)))
    edit_zoe(ann, mill, "Zoe Quinn", "555-0101")
    ann.send(Server.buildings.remove(Seen.of(ann.send(Server.buildings.one(mill.id)))))
    expect dee.send(Server.dispatch.directory()).is_empty()
    expect dee.send(flag_zoe(mill)) fails e and e.message.contains("may have been removed")
  })
}

// ## Through the page

test "a flag opens a gap on the manager's page, until they correct the number" with test_tabs {
  play(() => {
    (ann, dee) = (invited("ann"), invited("dee", :dispatcher))
    mill = add_mill(ann)
    (page, desk) = (ann.open_tab("/buildings/{mill.id}"), dee.open_tab("/dispatch/{mill.id}"))
    expect page.count(css(".bar.gap")) == 2

    desk.click("Flag Zoe's number as wrong")
    desk.click("Reached someone else")
    desk.type("Note for the manager (optional)", "A bakery")
    desk.click("Flag this number")
    wait(2s)
    expect calls_listed(desk).is_empty() and desk.is_visible("Nobody is available at 09:00")
    expect page.has_text(
      css(".wrong-number"),
      "Reached someone else. Flagged by dee on Mon Mar 1, 09:00. “A bakery”",
    )
    expect gaps_listed(page)[0] == "Mon Mar 1, 09:00–18:00 9 h · Zoe's number is flagged."
    expect page.count(css(".bar.gap")) == 12
    expect page.texts(css(".keyholder .status")) == ["Wrong number", "Off duty", "Off duty"]

    page.click("Correct Zoe's number")
    page.type("Phone", "555 0101")
    page.click("Save")
    expect page.has_text(css("dialog"), "Dispatch flagged that number.")
    page.type("Phone", "555-0110")
    page.click("Save")
    wait(2s)
    expect page.count(css(".bar.gap")) == 2 and not page.is_visible(css(".wrong-number, dialog"))
    expect desk.texts(css(".dial")) == ["555-0110"] and not desk.is_visible("Flagged numbers")
  })
}

test "a dispatcher flags over a bad line, and then takes it back" with test_tabs {
  play(() => {
    desk = invited("dee", :dispatcher).open_tab("/dispatch/{add_mill(invited("ann")).id}")
    desk.click("Flag Zoe's number as wrong")
    desk.set_network(each(:lost_request(1), :lost_reply(1)))
    desk.click("Flag this number")
    wait(10s)
    expect desk.texts(css("del")) == ["555-0101"]
    desk.click("Take back the flag on Zoe")
    desk.click("Yes, the number is right")
    expect calls_listed(desk) == ["Zoe"]
  })
}

test "a dispatcher is told if the number changes while they're flagging it" with test_tabs {
  play(() => {
    ann = invited("ann")
    mill = add_mill(ann)
    desk = invited("dee", :dispatcher).open_tab("/dispatch/{mill.id}")
    desk.click("Flag Zoe's number as wrong")
    edit_zoe(ann, mill, "Zoe", "555-0199")
    wait(2s)
    desk.click("Flag this number")
    expect desk.has_text(css("dialog"), "has changed since")
    desk.click("Flag this number")
    expect desk.has_text(css("dialog"), "The manager has just changed that number")
    expect desk.texts(css(".dial")) == ["555-0199"]
  })
}

test "a number that changed during the call isn't flagged by the first press" with test_tabs {
  play(() => {
    (ann, dee) = (invited("ann"), invited("dee", :dispatcher))
    mill = add_mill(ann)
    desk = dee.open_tab("/dispatch/{mill.id}")
    edit_zoe(ann, mill, "Zoe", "555-0199")
    wait(5s)
    desk.click("Flag Zoe's number as wrong")
    desk.click("Flag this number")
    expect desk.has_text(css("dialog"), "has changed since")
    expect numbers_to_call(dee, mill) == ["555-0199"]
    desk.click("Flag this number")
    expect numbers_to_call(dee, mill).is_empty()
  })
}

test "a flag can still be sent after that person's hours have ended" with test_tabs {
  play(() => {
    mill = add_mill(invited("ann"))
    wait(10h + 59m)
    desk = invited("dee", :dispatcher).open_tab("/dispatch/{mill.id}")
    desk.click("Flag Zoe's number as wrong")
    wait(80s)
    desk.click("Flag this number")
    expect calls_listed(desk) == ["Al"] and desk.texts(css("del")) == ["555-0101"]
  })
}
