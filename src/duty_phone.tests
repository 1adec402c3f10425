// Flags on a number that several keyholders share. Every answer here was worked out by hand.
import calls { Edit }
import tasks
import test_tabs { css }
import server/scenarios { checkpoint, kill, start, stored_rows, wait }
import ../share/wall_clock { january }
import ./cover { Gap }
import ./dispatch { Relief }
import ./flag { Problem }
import ./flags
import ./helpers/accounts { invited }
import ./helpers/clock { Delay, go_to }
import ./helpers/reading { calls_listed }
import ./helpers/requests { add_building }
import ./helpers/samples { details_of }
import ./helpers/set_ups { mill_with_a_duty_phone }
import ./helpers/test_building { TestBuilding }
import ./keyholders
import ./main { play }
import ./watch_list

with scenarios

fn take_back(mill: TestBuilding, name: Str, problem: Problem) {
  [report] = mill.sheet().flagged.filter(it => it.name == name and it.problem == problem)
    else panic("their row doesn't have just one such flag")
  mill.dee.send(Server.flags.take_back(mill.id, report.flag_id))
}

// Returns who is shown as flagged, which has to be the same on every screen.
fn flagged(mill: TestBuilding) -> List<Text> {
  standings = mill.ann.send(Server.keyholders.list(mill.id)).filter(it => it.status is :flagged)
  names = standings.map(it => Text(it.listed.details.name))
  reports = mill.sheet().flagged
  expect Set.of(reports.map(it => it.name)) == Set.of(names)
  expect mill.ann.send(Server.flags.for_manager(mill.id)) == reports
  expect mill.dee.send(Server.watch_list.next_day()).rows[0].flagged == names.size
  names
}

fn flags_in_history(mill: TestBuilding) -> Int {
  mill.history().count(line => line.starts_with("Flagged"))
}

fn all_but_saturday_mornings() -> List<Gap> {
  [
    Gap { start: january(11, "20:00"), end: january(16, "08:00") },
    Gap { start: january(16, "12:00"), end: january(23, "08:00") },
    Gap { start: january(23, "12:00"), end: january(25, "00:00") },
  ]
}

fn every_night() -> List<Gap> {
  var gaps: List<Gap> = [Gap { start: january(11, "20:00"), end: january(12, "06:00") }]
  for day in 12..24 {
    gaps.push(Gap { start: january(day, "18:00"), end: january(day + 1, "06:00") })
  }

  gaps.push(Gap { start: january(24, "18:00"), end: january(25, "00:00") })
  gaps
}

test "a number that's not in service is flagged for everyone on it, in that building alone" {
  play(() => {
    mill = mill_with_a_duty_phone()
    yard = add_building(mill.ann, "Yard")
    _ = mill.ann.send(Server.keyholders.add(yard, details_of("Al", "(217) 555-0142")))
    since = checkpoint()
    mill.flag("Zoe", :not_in_service)
    expect mill.called().is_empty() and flagged(mill) == ["Zoe", "Al"]
    expect mill.sheet().relief == Relief { name: "Max", from: january(16, "08:00") }
    expect mill.gaps() == all_but_saturday_mornings()
    expect mill.dee.send(Server.dispatch.call_sheet(yard)).contacts.map(it => it.name) == ["Al"]
    wait(1m)
    expect since.outgoing_calls("MAIL").size == 1 and flags_in_history(mill) == 1
    expect since.outgoing_calls("MAIL ann@example.com").size == 1

    take_back(mill, "Al", :not_in_service)
    expect mill.called() == ["Zoe"] and flagged(mill).is_empty() and mill.gaps().is_empty()
  })
}

test "the other reasons stay on one person" {
  play(() => {
    mill = mill_with_a_duty_phone()
    mill.flag("Zoe", each(:someone_else, :other))
    expect flagged(mill) == ["Zoe"] and mill.gaps() == every_night()
    expect mill.sheet().relief == Relief { name: "Al", from: january(12, "06:00") }
  })
}

test "a dead number is flagged for whoever is given it, and a correction frees just one person" {
  play(() => {
    mill = mill_with_a_duty_phone()
    mill.flag("Zoe", :not_in_service)
    guard = details_of("Night guard", "+1 217 555 0142")
    guard_id = mill.ann.send(Server.keyholders.add(mill.id, guard))
    expect flagged(mill) == ["Zoe", "Al", "Night guard"]
    expect mill.gaps() == all_but_saturday_mornings()

    correction = Edit.of(mill.as_added("Al").details.phone, "217-555-0143")
    _ = mill.ann.send(Server.flags.correct(mill.id, mill.id_of("Al"), correction))
    expect flagged(mill) == ["Zoe", "Night guard"] and mill.gaps() == every_night()
    retyping = Server.flags.correct(mill.id, guard_id, Edit.of(guard.phone, "2175550142"))
    expect mill.ann.send(retyping) fails e
      and e.message.starts_with("Dispatch flagged that number.")
  })
}

test "someone under two flags stays out until neither holds" {
  play(() => {
    mill = mill_with_a_duty_phone("17:00")
    mill.flag("Al", :someone_else)
    go_to(11, "20:00")
    mill.flag("Zoe", :not_in_service)
    take_back(mill, "Zoe", :not_in_service)
    expect mill.called() == ["Zoe"] and flagged(mill) == ["Al"]
  })
}

test "a report of a dead number counts after another reason, and only once" {
  (first, flags) = each((Problem.someone_else, 2), (:not_in_service, 1))
  play(() => {
    (mill, eve) = (mill_with_a_duty_phone(), invited("eve", :dispatcher))
    since = checkpoint()
    mill.flag("Zoe", first)
    eve.send(mill.flagging("Zoe", :not_in_service))
    expect flagged(mill) == ["Zoe", "Al"]
    wait(1m)
    expect flags_in_history(mill) == flags and since.outgoing_calls("MAIL").size == flags
  })
}

test "three reports at once leave one flag on the dead number, and one mail for each flag" (
  delays_ms: [Delay; 3],
) {
  play(() => {
    (mill, eve) = (mill_with_a_duty_phone(), invited("eve", :dispatcher))
    since = checkpoint()
    reports = [
      mill.flagging("Zoe", :someone_else),
      mill.flagging("Zoe", :not_in_service),
      mill.flagging("Al", :not_in_service),
    ]
    replies = simulate(only: [], () => tasks.map_index(3, i => {
      wait(1ms * delays_ms[i])
      if i == 0 { mill.dee.post_call(reports[i]) } else { eve.post_call(reports[i]) }
    }))

    expect replies.all(it => it.status() == 200) and flagged(mill) == ["Zoe", "Al"]
    wait(1m)
    flags = Set.of(mill.sheet().flagged.map(it => it.flag_id)).size
    expect flags_in_history(mill) == flags and since.outgoing_calls("MAIL").size == flags
    take_back(mill, "Al", :not_in_service)
    expect flagged(mill) == if flags == 2 { ["Zoe"] } else { [] }
  })
}

test "a report on one person outlasts a dead number that was flagged on another's row" {
  play(() => {
    mill = mill_with_a_duty_phone()
    mill.flag("Zoe", :not_in_service)
    for name in ["Zoe", "Al"] { mill.flag(name, :someone_else) }
    mill.flag("Al", :not_in_service)
    expect flags_in_history(mill) == 2
    take_back(mill, "Zoe", :not_in_service)
    expect flagged(mill) == ["Al"]
  })
}

test "everyone on a full list can be renamed and corrected, when they share a dead number" {
  play(() => {
    mill = mill_with_a_duty_phone()
    mill.flag("Zoe", :not_in_service)
    for n in 4..=30 {
      (guard, renamed) = (details_of("Guard", "2175550142"), details_of("Guard {n}", "2175550142"))
      id = mill.ann.send(Server.keyholders.add(mill.id, guard))
      _ = mill.ann.send(Server.keyholders.update(mill.id, id, Edit.of(guard, renamed)))
      expect mill.called().size == n - 4
      _ = mill.ann.send(Server.flags.correct(mill.id, id, Edit.of(guard.phone, "217-555-0143")))
    }

    expect mill.called().size == 27 and flagged(mill) == ["Zoe", "Al"]
  })
}

test "a flag that an earlier release saved on one person holds for everyone on its number" {
  play(() => {
    mill = mill_with_a_duty_phone()
    mill.flag("Zoe", :not_in_service)

    // This is all that those releases saved, so nothing else may be needed to find Al.
    [row] = stored_rows("flags") else panic("not one flag")
    for part in [`"problem":"not_in_service"`, `"name":"Zoe"`, `"phone":"217-555-0142"`] {
      expect row.value.contains(part)
    }

    expect not row.value.contains(mill.id_of("Al")) and stored_rows("aliases").is_empty()
    kill()
    start([])
    expect flagged(mill) == ["Zoe", "Al"] and mill.gaps() == all_but_saturday_mornings()
  })
}

// ## Through the page

test "both forms say that a dead number's flag is for everyone on it" with test_tabs {
  play(() => {
    mill = mill_with_a_duty_phone()
    (page, desk) =
      (mill.ann.open_tab("/buildings/{mill.id}"), mill.dee.open_tab("/dispatch/{mill.id}"))
    desk.click("Flag Zoe's number as wrong")
    expect desk.has_text(css("dialog"), "“Not in service” goes for everyone on that number")
    desk.click("Flag this number")
    wait(2s)
    expect desk.texts(css("del")) == ["217-555-0142", "(217) 555-0142"]
    expect desk.is_visible("Next to be available: Max, from Sat Jan 16, 08:00.")
    expect page.texts(css(".keyholder .status")) == ["Wrong number", "Wrong number", "Off duty"]
    expect page.texts(css(".wrong-number strong")) == [
      "Zoe doesn't count as cover until you correct 217-555-0142",
      "Al doesn't count as cover until you correct (217) 555-0142",
    ]

    desk.click("Take back the flag on Al")
    expect desk.has_text(
      css("dialog"),
      "This goes for everyone on that number in this building. Zoe will be called on 217-555-0142 again. Al will be called on (217) 555-0142 again.",
    )
    desk.click("Yes, the number is right")
    wait(2s)
    expect calls_listed(desk) == ["Zoe"] and not page.is_visible(css(".wrong-number"))
  })
}

test "both of someone's flags are shown, and either can be taken back first" with test_tabs {
  (button, warning, still_flagged) = each(
    (
      "Al (Not in service)",
      "This goes for everyone on that number in this building. Zoe will be called on 217-555-0142 again. Al stays out, under another flag.",
      1,
    ),
    ("Al (Reached someone else)", "Al stays out, under another flag.", 2),
  )
  play(() => {
    mill = mill_with_a_duty_phone()
    mill.flag("Al", :someone_else)
    mill.flag("Zoe", :not_in_service)
    (page, desk) =
      (mill.ann.open_tab("/buildings/{mill.id}"), mill.dee.open_tab("/dispatch/{mill.id}"))
    expect page.count(css(".wrong-number")) == 2
    expect page.texts(css(".wrong-number small")).map(it => Text(it.cut('.').0))
      == ["Not in service", "Reached someone else", "Not in service"]
    desk.click("Take back the flag on {button}")
    expect desk.texts(css("dialog p")) == [warning]
    desk.click("Yes, the number is right")
    expect desk.count(css("del")) == still_flagged and flagged(mill).has("Al")
  })
}
