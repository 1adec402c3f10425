// Every answer here was worked out by hand.
import calls { Edit, Seen }
import tasks
import test_tabs { BrowserTab, css }
import server/scenarios { checkpoint, kill, start, wait }
import ../share/shift { hours }
import ../share/wall_clock { Minute, Weekday, january }
import ./absences
import ./dispatch { Relief }
import ./helpers/accounts { invited, invited_with_id, signed_in }
import ./helpers/clock { go_to }
import ./helpers/reading { gaps_listed, warnings }
import ./helpers/requests { add_building, handing_over }
import ./helpers/samples { details_of, whole_days }
import ./helpers/set_ups { five_gaps, mill_with_nobody_away, mill_with_zoe_away }
import ./helpers/test_building { TestBuilding }
import ./keyholders
import ./main { play }
import ./outlook
import ./roles { Role }
import ./watch_list

with scenarios

// This is for Zoe's first time away.
fn naming(mill: TestBuilding, stand_in_id: Text?) -> calls.ExportCall<Text?> {
  absence = copy mill.row("Zoe").absences[0]
  change = Edit.of(absence.stand_in_id, stand_in_id)
  Server.absences.set_stand_in(mill.id, mill.id_of("Zoe"), absence.id, change)
}

fn stand_in_for_zoe(mill: TestBuilding, name: Str) {
  _ = mill.ann.send(naming(mill, mill.id_of(name)))
}

fn set_zoes_hours(mill: TestBuilding, from: Str, to: Str) {
  was = mill.row("Zoe").listed.details
  change = Edit.of(was, details_of(was.name, was.phone, [hours(Weekday.all, from, to)]))
  _ = mill.ann.send(Server.keyholders.update(mill.id, mill.id_of("Zoe"), change))
}

test "a stand-in has the absent person's hours during their time away, and at no other time" {
  play(() => {
    mill = mill_with_zoe_away()
    stand_in_for_zoe(mill, "Rae")
    expect mill.gaps().is_empty() and mill.ann.send(Server.outlook.summaries())[0].gaps.is_empty()
    go_to(12, "23:59")
    expect mill.called() == ["Zoe"]
    go_to(14, "12:00")
    expect mill.called() == ["Al"]
    expect mill.sheet().relief == Relief { name: "Rae", from: january(14, "18:00") }
    expect mill.dee.send(Server.watch_list.next_day()).rows[0].gaps.is_empty()
    go_to(15, "23:59")
    expect mill.called() == ["Rae"]
    go_to(16, "00:00")
    expect mill.called() == ["Zoe"]
    go_to(21, "21:00")
    expect mill.called() == ["Zoe", "Max"]
  })
}

test "a stand-in can be named, changed and cleared, and counts once" {
  play(() => {
    mill = mill_with_zoe_away()
    since = checkpoint()
    stand_in_for_zoe(mill, "Al")
    expect mill.gaps().is_empty()
    for _ in 0..2 { stand_in_for_zoe(mill, "Max") }
    wait(1m)
    expect since.outgoing_calls("MAIL").is_empty()
    go_to(14, "21:00")
    expect mill.called() == ["Max"] and mill.dee.send(Server.dispatch.directory())[0].available == 1
    _ = mill.ann.send(naming(mill, none))
    expect mill.gap_times() == five_gaps[3..]
    expect mill.history()[..4] == [
      "Cleared Zoe's stand-in, Wed Jan 13 – Fri Jan 15",
      "Named Max as Zoe's stand-in, Wed Jan 13 – Fri Jan 15",
      "Named Al as Zoe's stand-in, Wed Jan 13 – Fri Jan 15",
      "Marked Zoe as away Wed Jan 13 – Fri Jan 15",
    ]
  })
}

test "only weekly hours pass on, so a stand-in's stand-in gets nothing of the first person's" {
  play(() => {
    mill = mill_with_zoe_away()
    stand_in_for_zoe(mill, "Rae")
    mill.give_hours("Rae", 14, "18:00", 14, "19:00")
    mill.mark_away("Rae", whole_days(14, 14, mill.id_of("Al")))
    expect mill.history()[0] == "Marked Rae as away Thu Jan 14, with Al standing in"
    expect mill.gap_times()
      == ["Thu Jan 14, 00:00–06:00", "Thu Jan 14, 18:00–20:00", "Thu Jan 14, 23:00–24:00"]
    explained = mill.ann.send(Server.outlook.two_weeks(mill.id)).gaps
    expect explained.all(it => it.away == ["Zoe", "Rae"] and not it.has_unlisted_hours)
  })
}

test "a flag on the absent person doesn't touch the stand-in, but their own does" {
  play(() => {
    mill = mill_with_zoe_away()
    stand_in_for_zoe(mill, "Rae")
    mill.flag("Zoe", :someone_else)
    go_to(13, "19:00")
    expect mill.called() == ["Rae"]
    mill.flag("Rae", :someone_else)
    expect mill.called().is_empty()
    expect mill.sheet().relief == Relief { name: "Al", from: january(14, "06:00") }
    first = copy mill.ann.send(Server.outlook.two_weeks(mill.id)).gaps[0]
    expect first.flagged == ["Rae"] and first.away == ["Zoe"]
  })
}

test "a stand-in who shares a dead number is out from when it's flagged" {
  play(() => {
    mill = mill_with_zoe_away()
    was = mill.row("Rae").listed.details
    sharing = Edit.of(was, details_of("Rae", "555-0101", []))
    _ = mill.ann.send(Server.keyholders.update(mill.id, mill.id_of("Rae"), sharing))
    stand_in_for_zoe(mill, "Rae")
    mill.flag("Zoe", :not_in_service)
    expect mill.row("Rae").status is :flagged
    go_to(13, "19:00")
    expect mill.called().is_empty()
  })
}

test "a stand-in follows an edit to the absent person's hours" {
  play(() => {
    mill = mill_with_zoe_away()
    stand_in_for_zoe(mill, "Rae")
    set_zoes_hours(mill, "20:00", "06:00")
    gaps = mill.gaps()
    expect gaps.size == 13
    for i, gap in gaps {
      expect (gap.start, gap.end) == (january(12 + i, "18:00"), january(12 + i, "20:00"))
    }

    set_zoes_hours(mill, "18:00", "06:00")
    expect mill.gaps().is_empty()
  })
}

test "canceling the time away, or removing the absent person, ends the standing in" {
  play(() => {
    mill = mill_with_zoe_away()
    stand_in_for_zoe(mill, "Rae")
    zoe = mill.row("Zoe")
    if each(true, false) {
      mill.ann.send(Server.absences.cancel(mill.id, mill.id_of("Zoe"), zoe.absences[0].id))
      expect mill.gaps().is_empty()
    } else {
      mill.ann.send(Server.keyholders.remove(mill.id, Seen.of(zoe.listed)))
    }

    chart = mill.ann.send(Server.outlook.two_weeks(mill.id))
    expect chart.names.last() == "Rae"
    expect chart.stretches.all(it => it.statuses.last() is some(:off_duty))
  })
}

test "a stand-in has to be another keyholder of that building, for time away that isn't over" {
  play(() => {
    mill = mill_with_zoe_away()
    bea = mill.ann.send(Server.keyholders.add(add_building(mill.ann, "Yard"), details_of("Bea")))
    mill.take_off_list("Rae")
    (had, history) = (mill.row("Zoe"), mill.history())
    for id in [mill.id_of("Zoe"), bea, mill.id_of("Rae"), ""] {
      expect mill.ann.send(naming(mill, id)) fails e and e.kind is :invalid
      adding = Server.absences.add(mill.id, mill.id_of("Zoe"), whole_days(20, 21, id))
      expect mill.ann.send(adding) fails e and e.kind is :invalid
    }

    expect mill.row("Zoe") == had and mill.history() == history
    too_late = naming(mill, mill.id_of("Al"))
    go_to(16, "00:00")
    expect mill.ann.send(too_late) fails e and e.kind is :not_found
  })
}

test "nobody but the manager names a stand-in, and not from a screen that's behind" {
  play(() => {
    (role, kind) = each(
      (Role.manager, calls.CallErrorKind.not_found),
      (:dispatcher, :forbidden),
      (:supervisor, :forbidden),
    )
    mill = mill_with_zoe_away()
    bo = invited("bo", role)
    naming_rae = naming(mill, mill.id_of("Rae"))
    expect bo.send(naming_rae) fails e and e.kind == kind
    expect bo.send(
      Server.absences.add(mill.id, mill.id_of("Al"), whole_days(20, 21, mill.id_of("Rae")))
    ) fails e and e.kind == kind
    expect mill.gap_times() == five_gaps
    stand_in_for_zoe(mill, "Al")
    expect mill.ann.send(naming_rae) fails e and e.code == "changed_elsewhere"
  })
}

// ## The calling order

// Each person on the sheet, whom they're standing in for, and until when they can be called.
fn sheet_at(mill: TestBuilding, day: Int, clock: Str) -> List<(Text, List<Text>, Minute?)> {
  go_to(day, clock)
  mill.sheet().contacts.map(it => (it.name, it.stands_in_for, it.until))
}

test "a stand-in is called at the absent person's place, on the sheet and the manager's page"
    with test_tabs {
  play(() => {
    mill = mill_with_zoe_away()
    stand_in_for_zoe(mill, "Rae")
    go_to(14, "21:00")
    (page, desk) =
      (mill.ann.open_tab("/buildings/{mill.id}"), mill.dee.open_tab("/dispatch/{mill.id}"))
    expect desk.texts(css("ol .person"))
      == ["Rae Standing in for Zoe Until 06:00 tomorrow", "Max Until 23:00"]
    expect page.texts(css(".stats dd"))[..2] == ["Rae", "until 06:00 tomorrow"]
    today = ".day[aria-label='Thu Jan 14']"
    expect page.texts(css("{today} .several")) == ["Rae +1"]
    expect page.name_of(css("{today} .several")) == "Thu Jan 14, 21:00–23:00: Rae, Max"
    expect page.texts(css(".who strong")) == ["Zoe", "Max", "Al", "Rae"]

    stand_in_for_zoe(mill, "Max")
    wait(5s)
    expect desk.texts(css("ol .person")) == ["Max Standing in for Zoe Until 06:00 tomorrow"]
    expect desk.texts(css(".place .badge")) == ["1 to call"]
    expect page.texts(css("{today} .alone")) == ["Max"] and page.count(css("{today} .several")) == 0
  })
}

test "someone is only marked and moved up at the minutes when they're standing in" {
  play(() => {
    mill = mill_with_zoe_away()
    stand_in_for_zoe(mill, "Al")
    mill.give_hours("Max", 14, "17:00", 14, "19:00")
    expect sheet_at(mill, 14, "12:00") == [("Al", [], january(16, "00:00"))]
    expect sheet_at(mill, 14, "17:59").map(it => it.0) == ["Max", "Al"]

    // Nobody's status changes at 18:00, but the order does.
    stretches = mill.ann.send(Server.outlook.two_weeks(mill.id)).stretches
    expect stretches[..2].map(it => it.to_call) == [[1, 2], [2, 1]]
    expect sheet_at(mill, 14, "21:00")
      == [("Al", ["Zoe"], january(16, "00:00")), ("Max", [], january(14, "23:00"))]
  })
}

test "one person stands in for two, and that outlasts a handover and a restart" {
  play(() => {
    mill = mill_with_zoe_away()
    stand_in_for_zoe(mill, "Rae")
    mill.mark_away("Al", whole_days(14, 14, mill.id_of("Rae")))
    mill.give_hours("Rae", 20, "12:00", 20, "13:00")
    var managed = copy mill
    if each(false, true) {
      (bo, bo_id) = invited_with_id("bo")
      signed_in("admin").send(handing_over(mill.id, mill.ann_id, bo_id))
      managed.ann = bo
      kill()
      start([])
    }

    expect managed.gaps().is_empty() and managed.row("Rae").extra_hours.size == 1
    expect sheet_at(mill, 13, "19:00") == [("Rae", ["Zoe"], january(15, "06:00"))]
    expect sheet_at(mill, 14, "12:00") == [("Rae", ["Al"], january(15, "06:00"))]
    expect sheet_at(mill, 14, "21:00")[0] == ("Rae", ["Zoe"], january(15, "06:00"))
  })
}

test "the earliest place counts, and two at one place go by their own" {
  play(() => {
    mill = mill_with_zoe_away()
    stand_in_for_zoe(mill, "Rae")
    mill.give_hours("Al", 14, "21:00", 14, "22:00")
    mill.mark_away("Max", whole_days(14, 14, mill.id_of("Rae")))
    mill.ann.send(Server.keyholders.move(mill.id, mill.id_of("Max"), none))
    expect sheet_at(mill, 14, "21:00").map(it => (it.0, it.1))
      == [("Rae", ["Zoe", "Max"]), ("Al", [])]

    // The list is Zoe, Al, Rae and Max, and two are at Zoe's place.
    mill.mark_away("Zoe", whole_days(14, 14, mill.id_of("Al")))
    expect mill.called() == ["Al", "Rae"]

    // It's now Rae, Zoe, Al and Max, so Rae's own place is the earliest, though she has no hours.
    mill.ann.send(Server.keyholders.move(mill.id, mill.id_of("Rae"), mill.id_of("Zoe")))
    expect mill.called() == ["Rae", "Al"]
  })
}

test "of two who are due together, the next is the one who would be called first" {
  play(() => {
    mill = mill_with_zoe_away()
    stand_in_for_zoe(mill, "Rae")
    mill.give_hours("Max", 14, "18:00", 14, "19:00")
    go_to(14, "12:00")
    expect mill.sheet().relief == Relief { name: "Rae", from: january(14, "18:00") }
  })
}

// ## Removing a stand-in

test "removing a stand-in warns whom they cover, and adding them again doesn't bring that back"
    with test_tabs {
  play(() => {
    mill = mill_with_zoe_away()
    stand_in_for_zoe(mill, "Rae")
    mill.mark_away("Zoe", whole_days(27, 27, mill.id_of("Rae")))
    mill.mark_away("Zoe", whole_days(28, 28, mill.id_of("Al")))
    mill.mark_away("Max", whole_days(14, 14, mill.id_of("Rae")))
    tab = mill.ann.open_tab("/buildings/{mill.id}")
    expect tab.texts(css(".duty")) == [
      "Standing in for Zoe, Thu Jan 28",
      "Standing in for Zoe, Wed Jan 13 – Fri Jan 15",
      "Standing in for Zoe, Wed Jan 27",
      "Standing in for Max, Thu Jan 14",
    ]
    mill.ann.send(
      Server.absences.cancel(mill.id, mill.id_of("Max"), mill.row("Max").absences[0].id)
    )
    wait(5s)
    tab.click("Remove Rae")
    expect tab.is_visible("Rae stands in for Zoe. That time away will have no stand-in.")
    tab.click("Remove")
    expect mill.gap_times() == five_gaps
    expect mill.history()[0] == "Took Rae off the list, which leaves no stand-in for Zoe"

    _ = mill.ann.send(Server.keyholders.add(mill.id, details_of("Rae", "555-0104", [])))
    expect mill.gap_times() == five_gaps
    expect mill.row("Zoe").absences.map(it => it.stand_in_id) == [none, none, mill.id_of("Al")]
  })
}

test "nobody is removed who was named as a stand-in while the question was open" with test_tabs {
  play(() => {
    mill = mill_with_zoe_away()
    tab = mill.ann.open_tab("/buildings/{mill.id}")
    tab.click("Remove Rae")
    stand_in_for_zoe(mill, "Rae")
    wait(5s)
    tab.click("Remove")
    expect tab.has_text(
      css("body"),
      "Rae has just been named as Zoe's stand-in, so wasn't removed.",
    )
    expect mill.gaps().is_empty()
  })
}

test "standing in leaves the list when it's over, and needs no warning then" {
  play(() => {
    mill = mill_with_zoe_away()
    stand_in_for_zoe(mill, "Rae")
    go_to(16, "00:00")
    expect mill.row("Rae").duties.is_empty()
    mill.take_off_list("Rae")
    expect mill.history()[0] == "Took Rae off the list"
  })
}

test "if a stand-in is named and removed at once, just one of those happens" (is_swapped: Bool) {
  play(() => {
    mill = mill_with_zoe_away()
    naming_rae = naming(mill, mill.id_of("Rae"))
    removing = Server.keyholders.remove(mill.id, Seen.of(mill.row("Rae").listed))
    replies = tasks.map_index(2, i => {
      if (i == 0) == is_swapped {
        mill.ann.post_call(naming_rae)
      } else {
        mill.ann.post_call(removing)
      }
    })

    expect replies.count(reply => reply.status() < 300) == 1
    is_listed = mill.ann.send(Server.keyholders.list(mill.id)).size == 4
    expect mill.row("Zoe").absences[0].stand_in_id
      == if is_listed { some(mill.id_of("Rae")) } else { none }
  })
}

// ## The forms

fn begin_zoes_time_away(tab: BrowserTab, stand_in: Str) {
  tab.click("Add time away for Zoe")
  tab.type("Stand-in", stand_in)
  tab.type("First day away", "2027-01-13")
  tab.type("Last day away", "2027-01-15")
}

test "a manager names a stand-in with the time away, changes them, and clears them" with test_tabs {
  play(() => {
    mill = mill_with_nobody_away()
    tab = mill.ann.open_tab("/buildings/{mill.id}")
    begin_zoes_time_away(tab, "Al")
    expect tab.texts(css("dialog option")) == ["Nobody", "Max", "Al", "Rae"]
    expect warnings(tab).is_empty()
    tab.click("Save")
    expect gaps_listed(tab).is_empty()
    expect tab.texts(css(".when")) == [
      "Every day, 18:00–06:00 next day Away Wed Jan 13 – Fri Jan 15 Stand-in: Al",
      "Thu, 20:00–23:00",
      "Every day, 06:00–18:00 Standing in for Zoe, Wed Jan 13 – Fri Jan 15",
      "Reserve",
    ]

    tab.click("Stand-in: Al for Zoe, Wed Jan 13 – Fri Jan 15")
    expect tab.value("Stand-in") == mill.id_of("Al")
    tab.type("Stand-in", "Max")
    tab.click("Save")
    tab.click("Cancel Zoe's time away, Wed Jan 13 – Fri Jan 15")
    expect tab.has_text(css("dialog"), "Max will no longer stand in.")
    tab.click("Keep it")
    tab.click("Stand-in: Max for Zoe, Wed Jan 13 – Fri Jan 15")
    tab.type("Stand-in", "Nobody")
    tab.click("Save")
    expect tab.texts(css(".gaps strong")) == five_gaps and tab.count(css(".duty")) == 0
    expect tab.texts(css(".stand-in")) == ["Name a stand-in"]
  })
}

test "both forms warn of a stand-in who is away or flagged, and still save" with test_tabs {
  play(() => {
    is_new = each(true, false)
    mill = if is_new { mill_with_nobody_away() } else { mill_with_zoe_away() }
    mill.mark_away("Rae", whole_days(14, 14, mill.id_of("Al")))
    mill.flag("Max", :other)
    tab = mill.ann.open_tab("/buildings/{mill.id}")
    if is_new {
      begin_zoes_time_away(tab, "Max")
    } else {
      tab.click("Name a stand-in for Zoe, Wed Jan 13 – Fri Jan 15")
      tab.type("Stand-in", "Max")
    }

    expect warnings(tab)[0].starts_with("Max's number is flagged")
    tab.type("Stand-in", "Rae")
    expect warnings(tab)
      == ["Rae is away Thu Jan 14, and won't be called then. You can still save this."]
    tab.click("Save")
    expect gaps_listed(tab) == [
      "Thu Jan 14, 00:00–06:00 6 h · Zoe is away. Rae is away.",
      "Thu Jan 14, 18:00–24:00 6 h · Max's number is flagged. Zoe is away. Rae is away.",
    ]
  })
}

test "both forms say that a reserve's stand-in gets no hours from them, and still save"
    with test_tabs {
  play(() => {
    mill = mill_with_zoe_away()
    tab = mill.ann.open_tab("/buildings/{mill.id}")
    tab.click("Add time away for Rae")
    expect warnings(tab) == ["Rae has no weekly hours, so a stand-in gets none from them."]
    for field in ["First day away", "Last day away"] { tab.type(field, "2027-01-14") }
    tab.type("Stand-in", "Al")
    expect warnings(tab) == ["Rae has no weekly hours, so Al gets none from them."]
    expect not tab.has_text(css("dialog"), "They get")
    tab.click("Save")
    expect mill.row("Rae").absences.map(it => it.stand_in_id) == [some(mill.id_of("Al"))]
    expect mill.gap_times() == five_gaps

    tab.click("Stand-in: Al for Rae, Thu Jan 14")
    expect warnings(tab) == ["Rae has no weekly hours, so Al gets none from them."]
    tab.type("Stand-in", "Max")
    expect warnings(tab) == ["Rae has no weekly hours, so Max gets none from them."]
    tab.click("Save")
    expect mill.row("Rae").absences.map(it => it.stand_in_id) == [some(mill.id_of("Max"))]
    expect mill.gap_times() == five_gaps

    for form in ["Add time away for Zoe", "Name a stand-in for Zoe, Wed Jan 13 – Fri Jan 15"] {
      tab.click(form)
      tab.type("Stand-in", "Al")
      expect warnings(tab).is_empty() and tab.has_text(css("dialog"), "They get Zoe's weekly hours")
      tab.click("Cancel")
    }
  })
}

test "new time away isn't saved if its stand-in was removed while the form was open"
    with test_tabs {
  play(() => {
    mill = mill_with_nobody_away()
    tab = mill.ann.open_tab("/buildings/{mill.id}")
    begin_zoes_time_away(tab, "Rae")
    mill.take_off_list("Rae")
    wait(each(0s, 20s))
    for _ in 0..2 { tab.click("Save") }
    expect tab.has_text(css("dialog"), "That stand-in isn't on this building's list.")
    expect mill.row("Zoe").absences.is_empty() and mill.history()[0] == "Took Rae off the list"

    tab.type("Stand-in", "Nobody")
    tab.click("Save")
    expect mill.gap_times() == five_gaps
  })
}
