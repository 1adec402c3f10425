// Every answer here was worked out by hand.
import calls { Edit }
import tasks
import test_tabs { BrowserTab, css }
import server/scenarios { checkpoint, kill, start, wait }
import ../share/wall_clock { january }
import ./dispatch
import ./helpers/accounts { invited }
import ./helpers/clock { go_to }
import ./helpers/reading { gaps_listed, warnings }
import ./helpers/requests { add_building }
import ./helpers/samples { booking, details_of }
import ./helpers/set_ups { five_gaps, mill_with_zoe_away }
import ./keyholders
import ./main { play }
import ./outlook
import ./roles { Role }

with scenarios

test "extra hours count at that person's own place, and leave the list when they're over" {
  play(() => {
    mill = mill_with_zoe_away()
    expect mill.gap_times() == five_gaps
    since = checkpoint()
    mill.give_hours("Rae", 13, "18:00", 14, "06:00")
    mill.give_hours("Zoe", 14, "18:00", 14, "20:00")
    expect mill.gap_times() == [five_gaps[0], five_gaps[2], five_gaps[3], five_gaps[4]]
    mill.give_hours("Rae", 14, "19:00", 14, "22:00")
    expect mill.history()[0] == "Gave Rae extra hours, Thu Jan 14, 19:00–22:00"
    wait(1m)
    expect since.outgoing_calls("MAIL").is_empty()

    kill()
    start([])
    go_to(14, "21:00")
    expect mill.sheet().contacts.map(it => (it.name, it.until))
      == [("Max", january(14, "23:00")), ("Rae", january(14, "22:00"))]
    expect mill.row("Rae").extra_hours.map(it => it.start) == [january(14, "19:00")]
    go_to(14, "22:00")
    expect mill.called() == ["Max"] and mill.row("Rae").extra_hours.is_empty()
  })
}

test "extra hours have to end after they start, and can have begun but not passed" {
  play(() => {
    mill = mill_with_zoe_away()
    expect mill.give_hours("Rae", 12, "19:00", 12, each("19:00", "18:59")) fails e
      and e.message == "Extra hours have to end after they start."
    expect mill.give_hours("Rae", 11, "18:00", 11, each("19:00", "20:00")) fails e
      and e.message == "That time has already passed."
    expect mill.row("Rae").extra_hours.is_empty()
    mill.give_hours("Rae", 11, "19:00", 11, "21:00")
    expect mill.called() == ["Zoe", "Rae"]
  })
}

test "extra hours that overlap count once, outlast an edit, and are canceled one at a time" {
  play(() => {
    mill = mill_with_zoe_away()
    mill.give_hours("Al", 11, "19:00", 11, "23:00")
    mill.give_hours("Al", 11, "20:00", 12, "07:00")
    was = mill.row("Al").listed.details
    renaming = Edit.of(was, details_of("Alan", was.phone, was.hours))
    _ = mill.ann.send(Server.keyholders.update(mill.id, mill.id_of("Al"), renaming))
    mill.ann.send(Server.keyholders.move(mill.id, mill.id_of("Al"), mill.id_of("Zoe")))
    expect mill.sheet().contacts.map(it => (it.name, it.until))
      == [("Alan", january(12, "18:00")), ("Zoe", january(12, "06:00"))]

    second = copy mill.row("Al").extra_hours[1].id
    for _ in 0..2 {
      mill.ann.send(Server.extra_hours.cancel(mill.id, mill.id_of("Al"), second))
    }

    expect mill.sheet().contacts[0].until == january(11, "23:00")
    expect mill.history()[..2] == [
      "Canceled Alan's extra hours, Mon Jan 11, 20:00 to Tue Jan 12, 07:00",
      "Moved Alan to place 1 in the calling order",
    ]
  })
}

test "someone who is flagged isn't cover on extra hours, and the gap names them" {
  play(() => {
    mill = mill_with_zoe_away()
    mill.give_hours("Rae", 13, "00:00", 13, "06:00")
    mill.flag("Rae", each(:someone_else, :not_in_service))
    expect mill.gap_times() == five_gaps
    expect mill.ann.send(Server.outlook.two_weeks(mill.id)).gaps.map(it => it.flagged)
      == [["Rae"], [], [], [], []]
  })
}

test "a keyholder can have 50 stretches, even if more come at once, and those over don't count" {
  play(() => {
    mill = mill_with_zoe_away()
    for ends_at in ["20:10", "20:20", "20:30"] {
      adding = Server.extra_hours.add(mill.id, booking(mill.id_of("Rae"), 11, "19:00", 11, ends_at))
      replies = tasks.map_index(52, _ => mill.ann.post_call(adding))
      expect replies.count(reply => reply.contains("up to 50 stretches")) == 2
      expect mill.row("Rae").extra_hours.size == 50
      go_to(11, ends_at)
    }
  })
}

test "nobody but the manager adds or cancels extra hours, and only for that building's people" {
  play(() => {
    (role, kind) = each(
      (Role.manager, calls.CallErrorKind.not_found),
      (:dispatcher, :forbidden),
      (:supervisor, :forbidden),
    )
    mill = mill_with_zoe_away()
    bo = invited("bo", role)
    mill.give_hours("Rae", 13, "00:00", 13, "06:00")
    (had, history) = (mill.row("Rae").extra_hours, mill.history())
    more = booking(mill.id_of("Rae"), 15, "18:00", 16, "00:00")
    expect bo.send(Server.extra_hours.add(mill.id, more)) fails e and e.kind == kind
    expect bo.send(Server.extra_hours.cancel(mill.id, mill.id_of("Rae"), had[0].id)) fails e
      and e.kind == kind
    expect mill.ann.send(Server.extra_hours.add(add_building(mill.ann, "Yard"), more)) fails e
      and e.kind is :not_found
    expect mill.row("Rae").extra_hours == had and mill.history() == history
  })
}

// ## Through the page

const time_fields: [Str] = ["Starts on", "Starts at", "Ends on", "Ends at"]

fn times_typed(tab: BrowserTab) -> List<Text> { time_fields.map(field => tab.value(field)) }

fn type_times(tab: BrowserTab, times: [Str]) {
  for i, field in time_fields { tab.type(field, times[i]) }
}

test "a manager fills a gap, is warned of someone who is away, and cancels extra hours"
    with test_tabs {
  play(() => {
    mill = mill_with_zoe_away()
    tab = mill.ann.open_tab("/buildings/{mill.id}")
    expect tab.texts(css(".stats dd"))[4..] == ["33 h", "in 5 gaps"]
    tab.click("Fill this gap, {five_gaps[1]}")
    expect times_typed(tab) == ["2027-01-13", "18:00", "2027-01-14", "06:00"]
    tab.click("Save")
    expect tab.count(css("dialog .field-error")) == 1 and mill.gap_times() == five_gaps
    tab.type("Who", "Rae")
    expect warnings(tab).is_empty()
    tab.click("Save")
    expect tab.texts(css(".stats dd"))[4..] == ["21 h", "in 4 gaps"]

    tab.click("Fill this gap, {five_gaps[2]}")
    tab.type("Who", "Zoe")
    expect warnings(tab)
      == ["Zoe is away Wed Jan 13 – Fri Jan 15, and won't be called then. You can still save this."]
    tab.click("Save")
    expect tab.texts(css(".stats dd"))[4..] == ["21 h", "in 4 gaps"]

    tab.click("Add extra hours for Rae")
    type_times(tab, ["2027-01-14", "19:00", "2027-01-14", "19:00"])
    tab.click("Save")
    expect tab.is_visible("Extra hours have to end after they start.")
    tab.type("Ends at", "22:00")
    tab.click("Save")
    expect tab.texts(css(".extra")) == [
      "Extra hours Thu Jan 14, 18:00–20:00",
      "Extra hours Wed Jan 13, 18:00 to Thu Jan 14, 06:00",
      "Extra hours Thu Jan 14, 19:00–22:00",
    ]

    tab.click("Cancel Rae's extra hours, {five_gaps[1]}")
    tab.click("Yes, cancel them")
    expect tab.texts(css(".stats dd"))[4..] == ["32 h", "in 5 gaps"]
  })
}

test "the form warns of a flag, and only of time away that's within the hours to come"
    with test_tabs {
  play(() => {
    mill = mill_with_zoe_away()
    mill.flag("Rae", :someone_else)
    tab = mill.ann.open_tab("/buildings/{mill.id}")
    tab.click("Add extra hours for Zoe")
    for (times, count) in [
      (["2027-01-12", "12:00", "2027-01-13", "00:00"], 0),
      (["2027-01-12", "12:00", "2027-01-13", "00:01"], 1),
      (["2027-01-15", "23:59", "2027-01-16", "12:00"], 1),
      (["2027-01-16", "00:00", "2027-01-16", "12:00"], 0),
    ] {
      type_times(tab, times)
      expect warnings(tab).size == count
    }

    tab.type("Who", "Rae")
    expect warnings(tab) == [
      "Rae's number is flagged, so they won't be called until it's corrected. You can still save this.",
    ]
    tab.click("Save")
    expect mill.row("Rae").extra_hours.size == 1
  })
}

test "a gap that has begun is filled to the end of the two weeks, however long the form is open"
    with test_tabs {
  play(() => {
    mill = mill_with_zoe_away()
    id = add_building(mill.ann, "Depot")
    for phone in ["555-0101", "555-0102"] {
      _ = mill.ann.send(Server.keyholders.add(id, details_of("Bea", phone, [])))
    }

    tab = mill.ann.open_tab("/buildings/{id}")
    tab.click("Fill this gap, From Mon Jan 11, 20:00")
    wait(3m)
    expect times_typed(tab) == ["2027-01-11", "20:00", "2027-01-25", "00:00"]
    tab.type("Who", "Bea (555-0102)")
    tab.click("Save")
    expect gaps_listed(tab).is_empty()
    expect mill.dee.send(Server.dispatch.call_sheet(id)).contacts.map(it => (it.phone, it.until))
      == [("555-0102", none)]
  })
}

test "two names that differ only in their spacing are told apart by their numbers" with test_tabs {
  play(() => {
    ann = mill_with_zoe_away().ann
    id = add_building(ann, "Depot")
    for (name, phone) in [("Bea Ray", "555-0101"), ("Bea  Ray", "555-0102"), ("Bea", "555-0103")] {
      _ = ann.send(Server.keyholders.add(id, details_of(name, phone, [])))
    }

    tab = ann.open_tab("/buildings/{id}")
    tab.click("Fill this gap, From Mon Jan 11, 20:00")
    expect tab.texts(css("dialog option"))[1..]
      == ["Bea Ray (555-0101)", "Bea Ray (555-0102)", "Bea"]
  })
}

test "a form that was left doesn't lend its times to another gap" with test_tabs {
  play(() => {
    mill = mill_with_zoe_away()
    tab = mill.ann.open_tab("/buildings/{mill.id}")
    tab.click("Fill this gap, {five_gaps[0]}")
    tab.type("Ends at", "03:00")
    if each(true, false) { tab.click("Cancel") } else { tab.reload() }
    tab.click("Fill this gap, {five_gaps[4]}")
    expect times_typed(tab) == ["2027-01-15", "18:00", "2027-01-16", "00:00"]
  })
}

test "extra hours aren't saved for someone who was removed while the form was open" with test_tabs {
  play(() => {
    mill = mill_with_zoe_away()
    tab = mill.ann.open_tab("/buildings/{mill.id}")
    tab.click("Fill this gap, {five_gaps[0]}")
    tab.type("Who", "Rae")
    mill.take_off_list("Rae")
    wait(5s)
    tab.click("Save")
    expect tab.has_text(css("dialog"), "That keyholder has been taken off the list.")
    expect mill.history()[0] == "Took Rae off the list"
  })
}
