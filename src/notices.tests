// Telling a manager about their gaps. Every answer here was worked out by hand.
import calls { Edit }
import tasks
import test_tabs { BrowserTab, css }
import server/scenarios {
  Checkpoint, OutgoingCall, TestClient, becomes_true, checkpoint, kill, move_clock, set_peer, start,
  stored_rows, wait,
}
import ./center
import ./dispatch
import ./helpers/accounts { add_supervisors, invited, invited_with_id, signed_in }
import ./helpers/clock { Delay, go_to, set_clock }
import ./helpers/reading { gaps_in, gaps_listed, own_rows }
import ./helpers/requests { add_building, handing_over }
import ./helpers/samples { whole_days }
import ./helpers/set_ups { mill_with_two_gaps_a_day, town_of_four }
import ./helpers/test_building { TestBuilding }
import ./main { play }
import ./people

with scenarios

// Dee presses, and this returns the gaps in the one mail that Ann gets.
fn tell(mill: TestBuilding) -> List<Text> {
  since = checkpoint()
  mill.dee.send(mill.telling())
  gaps_in(only_mail(since, "ann"))
}

fn check_refused(mill: TestBuilding, reason: Str) {
  (since, saved) = (checkpoint(), own_rows())
  expect mill.dee.send(mill.telling()) fails e and e.message == reason
  wait(10s)
  expect since.outgoing_calls("MAIL").is_empty() and own_rows() == saved
}

fn flag_with_a_name_in_its_note(mill: TestBuilding, name: Str) {
  mill.flag(name, :other, note: "Ask for Zoe")
  wait(10s)  // for its mail
}

// Returns the history's lines about telling the manager, newest first.
fn told_lines(manager: TestClient, id: Str) -> List<Text> {
  lines = manager.send(Server.history.page(id, none)).lines
  lines.filter(it => it.text.starts_with("Told")).map(it => Text("{it.person}: {it.text}"))
}

// Waits for the mail. There has to be just one, for this person, and it may name no keyholder and
// no number.
fn only_mail(since: Checkpoint, name: Str) -> Text {
  wait(30s)
  [mail] = since.outgoing_calls("MAIL") else panic("not one mail")
  expect since.outgoing_calls("MAIL {name}@example.com").size == 1
  words: Text = "{mail.header("subject")} {mail.body.cut_text("https://").0}"
  expect ["Zoe", "Al", "Rae", "555"].all(it => not words.contains(it))
  mail.body
}

const two_gaps: List<Text> = [
  "Mon Jan 11, 21:00–22:00 (1 h). Outside everyone's hours.",
  "Tue Jan 12, 06:00–08:00 (2 h). Outside everyone's hours.",
]

const no_gap = "That building has no gap in the next 24 hours."
const no_manager = "That building has no active manager to tell."

// ## The mail

test "a press mails the manager her gaps, is in the history, and changes no cover" {
  play(() => {
    mill = mill_with_two_gaps_a_day()
    screens = (Server.outlook.two_weeks(mill.id), Server.dispatch.call_sheet(mill.id))
    (chart, sheet) = (mill.ann.send(screens.0), mill.dee.send(screens.1))
    since = checkpoint()
    mill.dee.send(mill.telling())
    expect mill.ann.send(screens.0) == chart and mill.dee.send(screens.1) == sheet
    expect only_mail(since, "ann").trim().lines() == [
      "Fire dispatch asks you to look at the keyholder list for The Mill.",
      "As it stood on Mon Jan 11, 20:00, nobody could open up at these times:",
      "",
      "- {two_gaps[0]}",
      "- {two_gaps[1]}",
      "",
      "You can see to it here:",
      "",
      "https://app.example/buildings/{mill.id}",
    ]
    expect told_lines(mill.ann, mill.id) == ["dee: Told the manager about 2 gaps"]
  })
}

test "a gap that begins in just 24 hours is left out" {
  play(() => {
    mill = mill_with_two_gaps_a_day()
    go_to(11, "21:00")
    expect tell(mill) == two_gaps
  })
}

test "a gap that's under way starts at the press, and one that begins in time is given whole" {
  play(() => {
    mill = mill_with_two_gaps_a_day()
    go_to(11, "21:30")
    expect tell(mill) == [
      "Mon Jan 11, 21:30–22:00 (30 min). Outside everyone's hours.",
      "Tue Jan 12, 06:00–08:00 (2 h). Outside everyone's hours.",
      "Tue Jan 12, 21:00–22:00 (1 h). Outside everyone's hours.",
    ]
  })
}

test "each building has its own mail, and a gap may run to the end of the two weeks" {
  play(() => {
    mill = mill_with_two_gaps_a_day()
    school = add_building(mill.ann, "The School")
    expect tell(mill) == two_gaps
    since = checkpoint()
    mill.dee.send(Server.notices.tell_manager(school))
    mail = only_mail(since, "ann")
    expect mail.contains("The School") and mail.contains("https://app.example/buildings/{school}")
    expect gaps_in(mail) == ["From Mon Jan 11, 20:00 (316 h). Outside everyone's hours."]
    expect told_lines(mill.ann, school) == ["dee: Told the manager about 1 gap"]
  })
}

test "a reason covers all of its gap, even past the 24 hours, and names nobody" {
  play(() => {
    mill = mill_with_two_gaps_a_day()
    mill.give_hours("Rae", 11, "21:00", 12, "08:00")
    flag_with_a_name_in_its_note(mill, "Zoe")
    go_to(11, "21:30")
    mill.mark_away("Al", whole_days(13, 13))
    expect tell(mill) == [
      "Tue Jan 12, 21:00 to Thu Jan 14, 08:00 (35 h). A keyholder's number is flagged. A keyholder is away. The rest is outside everyone's hours.",
    ]
  })
}

test "a reason counts those who are out" {
  is_flagged = each(false, true)
  play(() => {
    mill = mill_with_two_gaps_a_day()
    mill.give_hours("Rae", 11, "21:00", 12, "08:00")
    for name in ["Zoe", "Rae"] {
      if is_flagged {
        flag_with_a_name_in_its_note(mill, name)
      } else {
        mill.mark_away(name, whole_days(11, 12))
      }
    }

    reason = if is_flagged {
      "2 keyholders' numbers are flagged."
    } else {
      "2 keyholders are away."
    }

    expect tell(mill) == ["Mon Jan 11, 21:00 to Tue Jan 12, 08:00 (11 h). {reason}"]
  })
}

test "someone who is both away and flagged is only said to be flagged when they aren't away"
    with test_tabs {
  (days, on_the_page, in_the_mail) = each(
    (whole_days(11, 31), "Bea is away.", "A keyholder is away."),
    (
      whole_days(12, 12),
      "Bea's number is flagged. Bea is away.",
      "A keyholder's number is flagged. A keyholder is away.",
    ),
  )
  play(() => {
    (school, _) = (town_of_four().school, add_supervisors())
    go_to(11, "20:00")
    school.flag("Bea", :someone_else)
    school.mark_away("Bea", days)
    wait(10s)  // for the flag's mail
    expect gaps_listed(school.ann.open_tab("/buildings/{school.id}"))
      == ["From Mon Jan 11, 20:00 316 h · {on_the_page}"]
    expect tell(school) == ["From Mon Jan 11, 20:00 (316 h). {in_the_mail}"]
  })
}

// ## Refusals

test "with no gap in the next 24 hours, a press is refused" {
  play(() => {
    mill = mill_with_two_gaps_a_day()
    mill.give_hours("Rae", 11, "21:00", 12, "08:00")
    check_refused(mill, no_gap)
    go_to(11, "21:00")
    check_refused(mill, no_gap)
    go_to(11, "21:01")
    expect tell(mill) == ["Tue Jan 12, 21:00–22:00 (1 h). Outside everyone's hours."]
  })
}

test "with no active manager, a press is refused" {
  is_disabled = each(true, false)
  play(() => {
    (mill, sue) = (mill_with_two_gaps_a_day(), signed_in("sue"))
    if is_disabled {
      sue.send(Server.people.set_disabled(mill.ann_id, true))
    } else {
      sue.send(Server.people.set_role(mill.ann_id, :dispatcher))
    }

    check_refused(mill, no_manager)
  })
}

test "no manager can press, or tell from the refusal that the building exists" {
  play(() => {
    (mill, (bo, bo_id), cy) = (mill_with_two_gaps_a_day(), invited_with_id("bo"), invited("cy"))
    signed_in("sue").send(handing_over(mill.id, mill.ann_id, bo_id))
    for manager in [copy bo, cy] {
      for id in [copy mill.id, "no-such-building"] {
        expect manager.send(Server.notices.tell_manager(id)) fails e
          and e.kind is :forbidden
          and e.message == "Only a dispatcher can do that."
      }
    }

    expect told_lines(bo, mill.id).is_empty()
  })
}

// ## The wait

test "of two who press at once, one is refused, and the wait lasts 12 hours and through a restart" (
  delays_ms: [Delay; 2],
) {
  play(() => {
    (mill, since) = (mill_with_two_gaps_a_day(), checkpoint())
    (desks, names) = ([copy mill.dee, signed_in("sue")], ["dee", "sue"])
    replies = simulate(only: [], () => tasks.map_index(2, i => {
      wait(1ms * delays_ms[i])
      desks[i].post_call(mill.telling())
    }))

    first = replies.find_where(it => it.status() < 300) else panic("both were refused")
    told: Text = "{names[first]} told the manager at 20:00"
    expect replies[1 - first].contains("{told}, less than 12 hours ago.")
    expect gaps_in(only_mail(since, "ann")) == two_gaps
    expect told_lines(mill.ann, mill.id) == ["{names[first]}: Told the manager about 2 gaps"]

    kill()
    start([])
    go_to(12, "07:59")
    check_refused(mill, "{told} yesterday, less than 12 hours ago.")
    go_to(12, "08:00")
    expect tell(mill) == [
      "Tue Jan 12, 21:00–22:00 (1 h). Outside everyone's hours.",
      "Wed Jan 13, 06:00–08:00 (2 h). Outside everyone's hours.",
    ]
    check_refused(mill, "dee told the manager at 08:00, less than 12 hours ago.")
  })
}

test "a press that's sent again after a fault is accepted, and saved once" {
  play(() => {
    (mill, since) = (mill_with_two_gaps_a_day(), checkpoint())
    same_call = mill.dee.with_header("idempotency-key", "k1")
    _ = simulate(() => same_call.post_call(mill.telling()))
    same_call.send(mill.telling())
    wait(15m)
    expect told_lines(mill.ann, mill.id) == ["dee: Told the manager about 2 gaps"]

    // A crash just as the relay takes a mail repeats it, but under the same id.
    mails = since.outgoing_calls("MAIL")
    expect mails == since.outgoing_calls("MAIL ann@example.com")
    expect Set.of(mails.map(it => it.header("message-id"))).size == 1
  })
}

test "the wait is 12 real hours when the clocks change" {
  (pressed, is_back) = each(
    ("2027-03-13T20:00:45-05:00", "2027-03-14T09:00:00-04:00"),
    ("2027-11-06T20:00:45-04:00", "2027-11-07T07:00:00-05:00"),
  )
  play(() => {
    set_clock(pressed)
    (ann, sue) = (invited("ann"), invited("sue", :supervisor))
    _ = sue.send(Server.center.set_zone(Edit.of(none, "America/New_York")))
    telling = Server.notices.tell_manager(add_building(ann, "The School"))
    sue.send(telling)
    set_clock(is_back)
    move_clock(-1s)
    expect sue.send(telling) fails e and e.message.starts_with("sue told the manager at 20:00")
    set_clock(is_back)
    sue.send(telling)
  })
}

test "a handover ends the wait even if it's undone, and a removed building leaves none behind" {
  play(() => {
    (mill, (_, bo_id)) = (mill_with_two_gaps_a_day(), invited_with_id("bo"))
    sue = signed_in("sue")
    _ = tell(mill)
    sue.send(handing_over(mill.id, mill.ann_id, bo_id))
    sue.send(handing_over(mill.id, bo_id, mill.ann_id))
    wait(10s)  // for their mail
    expect tell(mill) == two_gaps
    mill.remove()
    expect not stored_rows().any(row => row.table == "notices")
    check_refused(mill, "That building wasn't found. It may have been removed.")
  })
}

// ## When the relay is down

test "the mail outlasts an outage and a crash, and says how things stood at the press" {
  play(() => {
    (mill, since) = (mill_with_two_gaps_a_day(), checkpoint())
    set_peer("smtp", :down)
    mill.dee.send(mill.telling())
    mill.give_hours("Rae", 11, "21:00", 12, "08:00")
    wait(5s)
    kill()
    go_to(12, "09:00")
    set_peer("smtp", :ok)
    start([])
    mail = only_mail(since, "ann")
    expect gaps_in(mail) == two_gaps and mail.contains("As it stood on Mon Jan 11, 20:00,")
  })
}

test "a waiting mail is dropped at a handover, and the new manager can be told at once" {
  play(() => {
    (mill, (_, bo_id)) = (mill_with_two_gaps_a_day(), invited_with_id("bo"))
    since = checkpoint()
    set_peer("smtp", :down)
    mill.dee.send(mill.telling())
    signed_in("sue").send(handing_over(mill.id, mill.ann_id, bo_id))
    set_peer("smtp", :ok)
    wait(15m)
    expect only_mail(since, "bo").contains("has made you the manager")
    again = checkpoint()
    mill.dee.send(mill.telling())
    expect gaps_in(only_mail(again, "bo")) == two_gaps
  })
}

type Leaving = disabled | made_supervisor | removes_building

test "a waiting mail is dropped if she's no longer an active manager, or the building has gone" {
  leaving = each(Leaving.disabled, Leaving.made_supervisor, Leaving.removes_building)
  play(() => {
    (mill, since) = (mill_with_two_gaps_a_day(), checkpoint())
    sue = signed_in("sue")
    set_peer("smtp", :down)
    mill.dee.send(mill.telling())
    wait(5s)
    match leaving {
      :disabled => sue.send(Server.people.set_disabled(mill.ann_id, true))
      :made_supervisor => sue.send(Server.people.set_role(mill.ann_id, :supervisor))
      :removes_building => mill.remove()
    }

    set_peer("smtp", :ok)
    wait(15m)
    expect since.outgoing_calls("MAIL").is_empty()
  })
}

// Returns the mail that Ann gets, if Dee flags Bea and presses while the relay is down.
fn mail_after_outage(meanwhile: fn(TestBuilding)) -> List<OutgoingCall> {
  (school, _) = (town_of_four().school, add_supervisors())
  since = checkpoint()
  set_peer("smtp", :down)
  school.flag("Bea", :someone_else)
  school.dee.send(school.telling())
  wait(5s)
  meanwhile(school)
  set_peer("smtp", :ok)
  wait(15m)
  expect since.outgoing_calls("MAIL") == since.outgoing_calls("MAIL ann@example.com")
  since.outgoing_calls("MAIL")
}

test "a flag's waiting mail has the building's new name, and one about gaps its name at the press" {
  play(() => {
    mails = mail_after_outage(school => school.rename("Academy"))
    names = mails.map(
      it => (it.header("subject"), it.body.contains("Academy"), it.body.contains("School"))
    )
    expect names.sorted() == [
      ("Fire dispatch found a gap in your keyholders' cover", false, true),
      ("Fire dispatch found a wrong number on your keyholder list", true, false),
    ]
  })
}

test "nobody gets either of those mails if the building is removed while they wait" {
  play(() => {
    expect mail_after_outage(school => school.remove()).is_empty()
  })
}

// ## On Tonight

const button = "Tell the manager about The Mill"

// Returns what each row has under its next 24 hours.
fn captions(tab: BrowserTab) -> List<Text> { tab.texts(css(".under-strip")) }

test "for 12 hours Tonight says who told the manager and when, in place of the button"
    with test_tabs {
  play(() => {
    mill = mill_with_two_gaps_a_day()
    _ = add_building(mill.ann, "The School")
    (desk, office) = (mill.dee.open_tab("/tonight"), signed_in("sue").open_tab("/tonight"))
    since = checkpoint()
    wait(20s)
    expect since.outgoing_calls("MAIL").is_empty()
    expect captions(desk) == ["Nobody now Tell the manager", "Nobody from 21:00 Tell the manager"]
    desk.click(button)
    expect gaps_in(only_mail(since, "ann")) == two_gaps
    expect captions(desk)
      == ["Nobody now Tell the manager", "Nobody from 21:00 dee told the manager at 20:00"]
    expect captions(office) == captions(desk)
    history = mill.ann.open_tab("/buildings/{mill.id}/history")
    expect history.has_text(css("li:first-child"), "Told the manager about 2 gaps")
    expect history.has_text(css("li:first-child"), "dee · Mon Jan 11, 20:00")

    go_to(12, "07:59")
    wait(20s)
    expect captions(office)[1] == "Nobody now dee told the manager at 20:00 yesterday"
    go_to(12, "08:00")
    wait(20s)
    office.click(button)
    expect captions(office)[1] == "Nobody from 21:00 sue told the manager at 08:00"

    // It's still said once the gaps have been closed.
    mill.give_hours("Rae", 12, "21:00", 13, "09:00")
    wait(3s)
    expect captions(desk)[1] == "Covered sue told the manager at 08:00"
  })
}

test "there's no button without a gap, or until there's an active manager" with test_tabs {
  play(() => {
    (mill, (_, bo_id)) = (mill_with_two_gaps_a_day(), invited_with_id("bo"))
    sue = signed_in("sue")
    desk = mill.dee.open_tab("/tonight")
    sue.send(Server.people.set_disabled(mill.ann_id, true))
    wait(3s)
    expect captions(desk) == ["Nobody from 21:00"]
    sue.send(handing_over(mill.id, mill.ann_id, bo_id))
    wait(3s)
    expect captions(desk) == ["Nobody from 21:00 Tell the manager"]
    desk.click(button)
    sue.send(Server.people.set_disabled(mill.ann_id, false))
    sue.send(handing_over(mill.id, bo_id, mill.ann_id))
    wait(3s)
    expect captions(desk) == ["Nobody from 21:00 Tell the manager"]
    TestBuilding { ..mill, ann: signed_in("ann") }.give_hours("Rae", 11, "21:00", 12, "08:00")
    wait(3s)
    expect captions(desk) == ["Covered"]
  })
}

test "a press from a screen that hasn't caught up is refused with the reason" with test_tabs {
  reason = each(no_gap, no_manager, "sue told the manager at 20:00, less than 12 hours ago.")
  play(() => {
    (mill, sue) = (mill_with_two_gaps_a_day(), signed_in("sue"))
    desk = mill.dee.open_tab("/tonight")
    desk.set_network(:offline)
    if reason == no_gap {
      mill.give_hours("Rae", 11, "21:00", 12, "08:00")
    } else if reason == no_manager {
      sue.send(Server.people.set_disabled(mill.ann_id, true))
    } else {
      sue.send(mill.telling())
    }

    wait(2s)
    (since, saved) = (checkpoint(), own_rows())
    desk.click(button)
    desk.set_network(:ok)
    expect becomes_true(20s, () => desk.has_text(css("body"), reason))
    wait(20s)
    expect not desk.is_visible(button)
    expect since.outgoing_calls("MAIL").is_empty() and own_rows() == saved
  })
}
