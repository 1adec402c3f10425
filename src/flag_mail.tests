import server/rules
import server/saved_state
import server/scenarios { checkpoint, kill, run_command, send_sigterm, start, wait }
import ./helpers/accounts { add_supervisors, id_of }
import ./helpers/set_ups { mill_with_sunday_gaps }
import ./main { play, play_beside }
import ./people

with scenarios

test "the manager gets one mail for a flag, which has a link and no number" {
  play(() => {
    mill = mill_with_sunday_gaps()
    since = checkpoint()
    for _ in 0..2 { mill.flag("Zoe", :not_in_service) }
    wait(1m)
    mails = since.outgoing_calls("MAIL")
    expect mails.size == 1 and since.outgoing_calls("MAIL ann@example.com").size == 1
    expect mails[0].contains("Old Mill")
      and mails[0].contains("https://app.example/buildings/{mill.id}")
    expect not mails[0].contains("555-0101")
  })
}

test "the mail still goes if the server is killed just after the flag" {
  play(() => {
    mill = mill_with_sunday_gaps()
    since = checkpoint()
    mill.flag("Zoe", :not_in_service)
    kill()
    start([])
    wait(5m)
    expect not since.outgoing_calls("MAIL ann@example.com").is_empty()
  })
}

// ## Mail that an earlier release left waiting

// These hold plain text, so that a test can write a job just as that release did.
data EarlierFlagMails {}
data EarlierRefusalMails {}

EarlierFlagMails is jobs.Queue { name = "flag_mails" }
EarlierRefusalMails is jobs.Queue { name = "refusal_mails" }

// The program's name says which queue it adds the text in JOB to.
fn queue_as_earlier(program: Str) -> u8 {
  job = "{Env.get("JOB") else panic("there's no job")}"
  with saved_state.Store = database.open(state.store_options) {
    database.change(rules.no_caller(), (db, tx) => {
      for id in db.buildings.all().keys() {
        if program == "flag" {
          EarlierFlagMails {}.add(edit tx, id, job)
        } else {
          EarlierRefusalMails {}.add(edit tx, id, job)
        }
      }
    })
  } catch e {
    panic("{e}")
  }

  0
}

// Returns the one mail that the job leads to, which has to be for this person.
fn mail_after_upgrade(program: Str, job: Str, name: Str) -> Text {
  send_sigterm()
  expect run_command("JOB='{job}'", program: program).exit_code == 0
  since = checkpoint()
  start([])
  wait(1m)
  [mail] = since.outgoing_calls("MAIL") else panic("not one mail")
  expect since.outgoing_calls("MAIL {name}@example.com").size == 1
  mail.body
}

test "a flag's mail that holds just its building's id is sent" {
  play_beside(queue_as_earlier, () => {
    mill = mill_with_sunday_gaps()
    expect mail_after_upgrade("flag", mill.id, "ann")
      .contains("https://app.example/buildings/{mill.id}")
  })
}

test "a mail that some supervisors have had goes just to the rest" {
  (program, topic, words) = each(
    ("flag", "", "needs a new manager"),
    ("refusal", `"topic":"wrong_number",`, "about a wrong number"),
    ("refusal", `"topic":"handover",`, "about being handed it"),
  )
  play_beside(queue_as_earlier, () => {
    (mill, sue) = (mill_with_sunday_gaps(), add_supervisors())
    sue.send(Server.people.set_disabled(mill.ann_id, true))
    job: Text = "\{\"building_id\":\"{mill.id}\",{topic}\"told\":[\"{id_of(sue, "sue")}\"]}"
    expect mail_after_upgrade(program, job, "sam").contains(words)
  })
}
