// A building whose manager has been disabled, or given another role.
import calls { Edit }
import tasks
import test_tabs { css }
import server/scenarios { Checkpoint, TestClient, checkpoint, kill, set_peer, start, wait }
import ./flags
import ./helpers/accounts { add_supervisors, invited_with_id, signed_in }
import ./helpers/clock { Delay, go_to }
import ./helpers/reading { calls_listed }
import ./helpers/relay { full, gone, listen, next_mail, start_with_own_relay, taken }
import ./helpers/requests { add_building, handing_over }
import ./helpers/set_ups { mill_with_a_duty_phone }
import ./main { play }
import ./people

with scenarios

type Leaving = disabled | made_dispatcher

fn Leaving.set(self, supervisor: TestClient, id: Str, has_left: Bool) {
  supervisor.send(match self {
    :disabled => Server.people.set_disabled(id, has_left)
    :made_dispatcher => Server.people.set_role(id, if has_left { :dispatcher } else { :manager })
  })
}

// Waits for the mail, and checks that each of these people has had one, and nobody else any. No
// mail may name a keyholder or a number.
fn check_mailed(since: Checkpoint, names: [Text]) {
  wait(1m)
  expect since.outgoing_calls("MAIL").size == names.size
  for name in names {
    expect since.outgoing_calls("MAIL {name}@example.com").size == 1
  }

  for mail in since.outgoing_calls("MAIL") {
    words: Text = "{mail.header("subject")} {mail.body.cut_text("https://").0}"
    expect ["Zoe", "Al ", "Al'", "Max", "0142", "0199"].all(it => not words.contains(it))
  }
}

test "a flag goes to each active supervisor while the manager has left, and then to her again" {
  leaving = each(Leaving.disabled, Leaving.made_dispatcher)
  play(() => {
    (mill, sue) = (mill_with_a_duty_phone(), add_supervisors())
    leaving.set(sue, mill.ann_id, true)
    expect mill.called() == ["Zoe"]
    since = checkpoint()
    mill.flag("Zoe", :someone_else)
    check_mailed(since, ["sue", "sam"])
    for mail in since.outgoing_calls("MAIL") {
      expect mail.contains("The Mill") and mail.contains("needs a new manager")
      expect mail.contains("https://app.example/tonight") and not mail.contains("/buildings/")
    }

    leaving.set(sue, mill.ann_id, false)
    since_back = checkpoint()
    mill.flag("Al", :someone_else)
    check_mailed(since_back, ["ann"])
  })
}

test "Tonight and the call sheet mark a building for as long as its manager has left"
    with test_tabs {
  (leaving, is_handed_over) = (each(Leaving.disabled, Leaving.made_dispatcher), each(false, true))
  play(() => {
    (mill, (bo, bo_id)) = (mill_with_a_duty_phone(), invited_with_id("bo"))
    sue = add_supervisors()
    yard = add_building(bo, "Yard")
    mill.flag("Al", :someone_else)
    (tonight, desk) = (mill.dee.open_tab("/tonight"), mill.dee.open_tab("/dispatch/{mill.id}"))
    expect not tonight.is_visible(mark) and not desk.is_visible(mark)

    leaving.set(sue, mill.ann_id, true)
    wait(3s)
    expect tonight.texts(css("tbody tr")) == [
      "Yard 1 Race Street Nobody now Tell the manager 24 h – bo",
      "The Mill 1 Race Street Nobody from 06:00 tomorrow 12 h 1 ann No active manager",
    ]
    expect desk.texts(css(".kept-by")) == ["No active manager Last checked on Mon Jan 11, 20:00."]
    expect desk.is_visible("Flagged, and waiting for a new manager")
      and calls_listed(desk) == ["Zoe"]
    expect not mill.dee.open_tab("/dispatch/{yard}").is_visible(mark)

    if is_handed_over {
      sue.send(handing_over(mill.id, mill.ann_id, bo_id))
    } else {
      leaving.set(sue, mill.ann_id, false)
    }

    wait(3s)
    expect not tonight.is_visible(mark) and not desk.is_visible(mark)
    expect desk.has_text(
      css(".kept-by"),
      "{if is_handed_over { "bo" } else { "ann" }} keeps this list.",
    )
  })
}

test "a handover mails the new manager, who then hears of each flag" with test_tabs {
  play(() => {
    (mill, (bo, bo_id)) = (mill_with_a_duty_phone(), invited_with_id("bo"))
    sue = add_supervisors()
    sue.send(Server.people.set_disabled(mill.ann_id, true))
    mill.flag("Zoe", :someone_else)
    wait(1m)

    since = checkpoint()
    expect sue.send(handing_over(mill.id, mill.ann_id, mill.ann_id)) fails e and e.kind is :invalid
    expect mill.dee.send(handing_over(mill.id, mill.ann_id, bo_id)) fails e and e.kind is :forbidden
    check_mailed(since, [])
    sue.send(handing_over(mill.id, mill.ann_id, bo_id))
    expect sue.send(handing_over(mill.id, mill.ann_id, bo_id)) fails e
      and e.code == "changed_elsewhere"
    check_mailed(since, ["bo"])
    mail = copy since.outgoing_calls("MAIL")[0].body
    expect mail.contains("The Mill") and mail.contains("It has a number to correct.")
    link = mail.cut_text("https://app.example").1 else panic("there's no link")
    expect bo.open_tab(link.trim()).texts(css("h1")) == ["The Mill"]

    go_to(12, "07:00")
    on_tuesday = checkpoint()
    mill.flag("Al", :someone_else)
    check_mailed(on_tuesday, ["bo"])
  })
}

test "a handover's mail only speaks of numbers that are still to be corrected" {
  is_corrected = each(false, true)
  play(() => {
    (mill, (_, bo_id)) = (mill_with_a_duty_phone(), invited_with_id("bo"))
    mill.flag("Zoe", :not_in_service)
    for person in ["Zoe", "Al"].map(name => mill.as_added(name)) {
      correction = Edit.of(person.details.phone, "217-555-0143")
      if is_corrected {
        _ = mill.ann.send(Server.flags.correct(mill.id, person.id, correction))
      }
    }

    wait(1m)
    since = checkpoint()
    signed_in("admin").send(handing_over(mill.id, mill.ann_id, bo_id))
    check_mailed(since, ["bo"])
    mail = copy since.outgoing_calls("MAIL")[0].body
    expect if is_corrected {
      not mail.contains("correct")
    } else {
      mail.contains("It has numbers to correct.")
    }
  })
}

test "a handover's mail outlasts an outage and a crash, unless the building has moved on" {
  play(() => {
    (mill, (_, bo_id), (_, cy_id)) =
      (mill_with_a_duty_phone(), invited_with_id("bo"), invited_with_id("cy"))
    (admin, since) = (signed_in("admin"), checkpoint())
    set_peer("smtp", :down)
    admin.send(handing_over(mill.id, mill.ann_id, bo_id))
    admin.send(handing_over(mill.id, bo_id, cy_id))
    wait(5s)
    kill()
    set_peer("smtp", :ok)
    start([])
    check_mailed(since, ["cy"])
  })
}

test "however a flag and a handover race, the new manager is told of the number" (
  delays_ms: [Delay; 2],
) {
  play(() => {
    (mill, (_, bo_id), admin) =
      (mill_with_a_duty_phone(), invited_with_id("bo"), signed_in("admin"))
    admin.send(Server.people.set_disabled(mill.ann_id, true))
    since = checkpoint()
    replies = simulate(only: [], () => tasks.map_index(2, i => {
      wait(1ms * delays_ms[i])
      if i == 0 {
        mill.dee.post_call(mill.flagging("Zoe", :other))
      } else {
        admin.post_call(handing_over(mill.id, mill.ann_id, bo_id))
      }
    }))

    wait(1m)
    expect replies.all(it => it.status() == 200)
      and since.outgoing_calls("MAIL ann@example.com").is_empty()
    expect since.outgoing_calls("MAIL bo@example.com").any(it => it.contains("correct"))
  })
}

const mark = "No active manager"

test "a mailbox that's full or gone doesn't hold up another supervisor's mail, or repeat it" {
  tries: List<(Text, Text)> = each(
    [("sue", full), ("sam", taken), ("sue", full), ("sue", taken)],
    [("sue", gone), ("sam", full), ("sue", gone), ("sam", taken), ("sue", gone)],
  )
  play(() => {
    (mill, sue) = (mill_with_a_duty_phone(), add_supervisors())
    sue.send(Server.people.set_disabled(mill.ann_id, true))
    start_with_own_relay()
    listen()
    mill.flag("Zoe", :not_in_service)
    for (name, answer) in tries { expect next_mail(15m, _ => answer)?.to == name }

    expect next_mail(20m, _ => taken) is none
  })
}
