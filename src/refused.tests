// Mail to a manager that the relay refuses for good.
import test_tabs { BrowserTab, css }
import server/scenarios { checkpoint, kill, move_clock, wait }
import ./flags
import ./helpers/accounts { add_supervisors, invited_with_id }
import ./helpers/clock { go_to }
import ./helpers/relay { Mail, full, gone, listen, next_mail, relay, start_with_own_relay, taken }
import ./helpers/requests { handing_over }
import ./helpers/samples { whole_days }
import ./helpers/set_ups { town_of_four }
import ./history
import ./main { play }
import ./watch_list

with scenarios

fn recipients(mails: [Mail]) -> List<Text> { mails.map(it => it.to).sorted() }

test "if a flag's mail to the manager is refused, each active supervisor is mailed instead" {
  play(() => {
    (town, _) = (town_of_four(), add_supervisors())
    start_with_own_relay()
    town.school.flag("Bea", :someone_else)
    mails = relay(refusing: ["ann"])
    expect recipients(mails) == ["sam", "sue"]
    for mail in mails {
      expect mail.text.contains("The manager of School couldn't be mailed about a wrong number.")
      expect mail.text.contains("https://app.example/tonight")
      expect not mail.text.contains("Bea") and not mail.text.contains("555-0120")
    }
  })
}

test "a supervisor's full mailbox doesn't hold up another's mail about a refusal, or repeat it" {
  play(() => {
    (town, _) = (town_of_four(), add_supervisors())
    start_with_own_relay()
    listen()
    town.school.flag("Bea", :someone_else)
    for (name, answer) in [("ann", gone), ("sue", full), ("sam", taken), ("sue", taken)] {
      expect next_mail(15m, _ => answer)?.to == name
    }

    expect next_mail(20m, _ => taken) is none
  })
}

test "if the relay is only down for an hour, the manager gets a flag's mail, and nobody else" {
  play(() => {
    (town, _) = (town_of_four(), add_supervisors())
    start_with_own_relay()
    town.school.flag("Bea", :someone_else)
    wait(1h)
    expect recipients(relay(refusing: [], quiet: 15m)) == ["ann"]
  })
}

test "if a handover's mail is refused, each active supervisor is mailed instead" {
  play(() => {
    (town, (_, bo_id), sue) = (town_of_four(), invited_with_id("bo"), add_supervisors())
    start_with_own_relay()
    sue.send(handing_over(town.school.id, town.school.ann_id, bo_id))
    mails = relay(refusing: ["bo"])
    expect recipients(mails) == ["sam", "sue"]
    for mail in mails {
      expect mail.text.contains("The manager of School couldn't be mailed about being handed it.")
      expect mail.text.contains("https://app.example/tonight")
    }
  })
}

// Depot is the only building with a gap, so it comes first.
fn depot_caption(tab: BrowserTab) -> Text { copy tab.texts(css(".under-strip"))[0] }

test "if the mail about gaps is refused, Tonight says so for the rest of the wait" with test_tabs {
  play(() => {
    (town, sue) = (town_of_four(), add_supervisors())
    go_to(11, "20:00")
    start_with_own_relay()
    (desk, button) = (town.dee.open_tab("/tonight"), "Tell the manager about Depot")
    desk.click(button)
    history = town.ann.send(Server.history.page(town.depot.id, none))
    expect relay(refusing: ["ann"]).is_empty()
    refused = "Nobody now The mail didn't reach the manager"
    expect depot_caption(desk) == refused
    expect town.ann.send(Server.history.page(town.depot.id, none)) == history

    kill()
    start_with_own_relay()
    office = sue.open_tab("/tonight")
    expect depot_caption(office) == refused
    go_to(12, "07:59")
    expect sue.send(town.depot.telling()) fails e
      and e.message == "The mail didn't reach the manager, but that was less than 12 hours ago."

    go_to(12, "08:00")
    wait(20s)
    desk.click(button)
    expect recipients(relay(refusing: [])) == ["ann"]
    expect depot_caption(office) == "Nobody now dee told the manager at 08:00"
  })
}

test "a mail that's refused after its wait doesn't mark a later press, whose mail was taken" {
  play(() => {
    town = town_of_four()
    start_with_own_relay()
    telling = town.depot.telling()
    town.dee.send(telling)
    kill()
    go_to(12, "08:00")
    start_with_own_relay()
    listen()
    expect next_mail(15m, _ => full) is not none  // It's tried again in five minutes.
    town.dee.send(telling)
    mail = next_mail(1m, _ => taken) else panic("there's no mail")
    expect mail.text.contains("As it stood on Tue Jan 12")
    since = checkpoint()
    expect relay(refusing: ["ann"], quiet: 15m).is_empty()
    expect since.was_logged("a manager couldn't be mailed")
    expect town.dee.send(telling) fails e and e.message.starts_with("dee told the manager at 08:00")
  })
}

test "any 550 for the manager's address is for good, and a full mailbox isn't" {
  (answer, is_refused) = each(
    ("550 No such user", true),
    ("550 5.4.1 Recipient address rejected: Access denied", true),
    ("550 5.7.1 Recipient address rejected", true),
    ("553 5.1.3 Bad address", true),
    ("452 4.2.2 Mailbox full", false),
    ("450 4.7.1 Try again later", false),
  )
  play(() => {
    town = town_of_four()
    start_with_own_relay()
    listen()
    town.dee.send(town.depot.telling())
    expect next_mail(1m, _ => answer)?.to == "ann"
    wait(5s)
    rows = town.dee.send(Server.watch_list.next_day()).rows
    expect rows.filter_map(it => it.told?.is_refused) == [is_refused]
    expect next_mail(6m, _ => taken)?.to == if is_refused { none } else { some("ann") }
  })
}

type Occasion = flag | press | handover

// `refused` is for Ann, Bo, Sue and Sam. With `crashes`, the server is killed while the mail waits.
data Round { occasion: Occasion, refused: [Bool; 4], crashes: Bool }

test "whatever the mail and whoever is refused, the manager gets it or else the center is told" (
  rounds: [Round; 4],
) {
  set_time_limit(2m)
  play(() => {
    (town, (_, bo_id), sue) = (town_of_four(), invited_with_id("bo"), add_supervisors())
    town.school.mark_away("Bea", whole_days(11, 31))
    start_with_own_relay()
    var managers = [("ann", copy town.school.ann_id), ("bo", bo_id)]
    for round in rounds {
      match round.occasion {
        :flag => {
          town.school.flag("Bea", :other)
          [report] = town.school.sheet().flagged else never
          town.dee.send(Server.flags.take_back(town.school.id, report.flag_id))
        }
        :press => town.dee.send(town.school.telling())
        :handover => {
          sue.send(handing_over(town.school.id, managers[0].1, managers[1].1))
          managers.reverse()
        }
      }

      if round.crashes {
        kill()
        start_with_own_relay()
      }

      var refusing = List<Text>()
      for i, name in ["ann", "bo", "sue", "sam"] {
        if round.refused[i] { refusing.push(name) }
      }

      (mailed, manager) = (recipients(relay(refusing)), managers[0].0)
      if not refusing.has(manager) {
        expect mailed == [manager]
      } else if round.occasion is :press {
        expect mailed.is_empty()
      } else {
        expect mailed == ["sam", "sue"].map(it => Text(it)).filter(it => not refusing.has(it))
      }

      if round.occasion is :press {
        expect town.dee.send(town.school.telling()) fails e
          and e.message.contains("didn't reach") == refusing.has(manager)
        move_clock(12h)
      }
    }
  })
}
