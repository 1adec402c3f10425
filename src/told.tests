// Draws changes to people's accounts and to who has a building, and checks who is told of each
// handover, flag and gap. Who can act is found by signing in and trying, and not from an account's
// fields.
import server/scenarios { TestClient, anonymous, as_user, checkpoint, move_clock, set_peer, wait }
import ./account
import ./buildings
import ./dispatch
import ./flags
import ./helpers/accounts { id_of, invited, signed_in }
import ./helpers/requests { handing_over }
import ./helpers/set_ups { mill_with_a_duty_phone }
import ./helpers/test_building { TestBuilding }
import ./main { play }
import ./notices
import ./people
import ./roles { Role }
import ./watch_list

with scenarios

// Ann starts with the building, Bo is another manager, Sue is a supervisor, and Sal never accepts
// an invitation to be one. Nothing changes for the first supervisor, or for Dee.
type Who = ann | bo | sue | sal
type Change = give_role(Role) | disable | enable | hand_over

// With `in_outage`, the relay is down when the mail is queued, and until that change has been made.
data Round { first: (Who, Change), in_outage: (Who, Change)? }

type Run { mill: TestBuilding, admin: TestClient }

test "whatever becomes of the accounts, a flag is mailed once to just those who can act on it" (
  rounds: [Round; 4],
) {
  set_time_limit(2m)
  play(() => {
    run = Run()
    for round in rounds {
      run.check_change(round.first.0, round.first.1)
      run.check_flag(round.in_outage)
    }
  })
}

test "whatever becomes of the accounts, gaps are mailed once to just the active manager" (
  rounds: [Round; 4],
) {
  set_time_limit(2m)
  play(() => {
    run = Run()
    run.mill.flag("Zoe", :not_in_service)  // which opens the gaps
    wait(10s)
    for round in rounds {
      run.check_change(round.first.0, round.first.1)
      run.check_press(round.in_outage)
      move_clock(12h)
    }
  })
}

fn Run.new() -> Run {
  (mill, admin) = (mill_with_a_duty_phone(), signed_in("admin"))
  _ = [invited("bo"), invited("sue", :supervisor)]
  admin.send(Server.people.invite("sal", "sal@example.com", :supervisor))
  wait(10s)  // for that invitation
  Run { mill, admin }
}

// Whoever is handed the building is told, and no other change mails anyone.
fn Run.check_change(self, who: Who, change: Change) {
  since = checkpoint()
  is_made = @make(who, change)
  wait(10s)
  mails = since.outgoing_calls("MAIL")
  expect mails.size == if is_made and change is :hand_over { 1 } else { 0 }
  expect mails == since.outgoing_calls("MAIL {who.name}@example.com")
  expect mails.all(it => it.contains("https://app.example/buildings/{@mill.id}"))
}

// Returns false if it's refused.
fn Run.make(self, who: Who, change: Change) -> Bool {
  id = id_of(@admin, who.name)
  match change {
    :give_role(role) => @admin.send(Server.people.set_role(id, role))
    :disable | :enable => @admin.send(Server.people.set_disabled(id, change is :disable))
    :hand_over => {
      manager_id = copy @admin.send(Server.watch_list.next_day()).rows[0].manager_id
      @admin.send(handing_over(@mill.id, manager_id, id)) catch e {
        expect e.field == "successor_id"
        return false
      }
    }
  }

  true
}

fn Run.check_flag(self, in_outage: (Who, Change)?) {
  since = checkpoint()
  if in_outage is not none { set_peer("smtp", :down, optional: true) }
  @mill.flag("Zoe", :not_in_service)
  if in_outage is some((who, change)) {
    wait(3s)
    _ = @make(who, change)
    set_peer("smtp", :ok, optional: true)
  }

  wait(1m)
  (names, path) = @who_can_act()
  expect not names.is_empty()
  for name in everyone {
    mails = since.outgoing_calls("MAIL {name}@example.com").filter(it => it.contains("has flagged"))
    expect mails.size == if names.has(name) { 1 } else { 0 }
    expect mails.all(it => it.contains("https://app.example{path}"))
  }

  // Dispatch is told of this building's manager if they can't act, and of nobody else's account.
  sheet = @mill.dee.send(Server.dispatch.call_sheet(@mill.id))
  inactive = @mill.dee.send(Server.dispatch.inactive_managers())
  expect inactive == if path == "/tonight" { [sheet.manager_id] } else { [] }
  @mill.dee.send(Server.flags.take_back(@mill.id, sheet.flagged[0].flag_id))
}

fn Run.check_press(self, in_outage: (Who, Change)?) {
  (since, at_press) = (checkpoint(), @active_manager())
  if in_outage is not none { set_peer("smtp", :down, optional: true) }
  reply = @mill.dee.post_call(Server.notices.tell_manager(@mill.id))
  expect if at_press is none { reply.contains("no active manager") } else { reply.status() < 300 }
  if in_outage is some((who, change)) {
    wait(3s)
    _ = @make(who, change)
    set_peer("smtp", :ok, optional: true)
  }

  wait(1m)
  still = @active_manager()
  for name in everyone {
    mails =
      since.outgoing_calls("MAIL {name}@example.com").filter(it => it.contains("nobody could"))
    expect mails.size == if at_press == name and still == name { 1 } else { 0 }
  }
}

fn Run.active_manager(self) -> Text? {
  (names, path) = @who_can_act()
  if path == "/tonight" { none } else { names[0] }
}

const everyone: List<Text> = ["admin", "ann", "bo", "dee", "sue", "sal"]

// Returns whoever can open the building's page, or else all who can hand it over, and where they'd
// go.
fn Run.who_can_act(self) -> (List<Text>, Text) {
  var supervisors = List<Text>()
  for name in everyone {
    reply = anonymous().post_call(Server.account.sign_in("{name}@example.com", "a-password"))
    if reply.status() >= 400 { continue }
    client = as_user(name).with_login(reply)
    if client.post_call(Server.buildings.one(@mill.id)).status() == 200 {
      return ([name], "/buildings/{@mill.id}")
    }

    if client.post_call(Server.people.list()).status() == 200 { supervisors.push(name) }
  }

  (supervisors, "/tonight")
}
