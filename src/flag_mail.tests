import server/rules
import server/saved_state
import server/scenarios { checkpoint, kill, run_command, send_sigterm, start, wait }
import ./helpers/set_ups { mill_with_sunday_gaps }
import ./main { play, play_beside }

with scenarios

test "the manager gets one mail for a flag, which has a link and no number" {
  play(() => {
    mill = mill_with_sunday_gaps()
    since = checkpoint()
    for _ in 0..2 { mill.flag("Zoe", :not_in_service) }
    wait(1m)
    mails = since.outgoing_calls("MAIL")
    expect mails.size == 1 and since.outgoing_calls("MAIL ann@example.com").size == 1
    expect mails[0].contains("Old Mill")
      and mails[0].contains("https://app.example/buildings/{mill.id}")
    expect not mails[0].contains("555-0101")
  })
}

test "the mail still goes if the server is killed just after the flag" {
  play(() => {
    mill = mill_with_sunday_gaps()
    since = checkpoint()
    mill.flag("Zoe", :not_in_service)
    kill()
    start([])
    wait(5m)
    expect not since.outgoing_calls("MAIL ann@example.com").is_empty()
  })
}

// The queue as it was when a job held just the building's id.
data EarlierFlagMails {}

EarlierFlagMails is jobs.Queue { name = "flag_mails" }

fn queue_as_earlier(_program: Str) -> u8 {
  with saved_state.Store = database.open(state.store_options) {
    database.change(rules.no_caller(), (db, tx) => {
      for id in db.buildings.all().keys() { EarlierFlagMails {}.add(edit tx, id, id) }
    })
  } catch e {
    panic("{e}")
  }

  0
}

test "a mail that an earlier release left waiting is sent" {
  play_beside(queue_as_earlier, () => {
    mill = mill_with_sunday_gaps()
    send_sigterm()
    expect run_command("", program: "earlier").exit_code == 0
    since = checkpoint()
    start([])
    wait(1m)
    [mail] = since.outgoing_calls("MAIL ann@example.com") else panic("not one mail")
    expect mail.contains("https://app.example/buildings/{mill.id}")
  })
}
