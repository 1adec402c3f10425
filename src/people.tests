import test_tabs
import server/scenarios { anonymous, checkpoint }
import ./helpers/accounts { add_supervisors, id_of, invited_with_id, mailed_code, signed_in }
import ./main { play }
import ./people
import ./reset

test "a supervisor invites another, demotes them, and disables them" with scenarios, test_tabs {
  play(() => {
    (office, since) = (signed_in("admin").open_tab("/"), checkpoint())
    office.click("People")
    office.click("Invite someone")
    office.type("Their name", "ann")
    office.type("Their email", "ann@example.com")
    office.type("Their role", "supervisor")
    office.click("Send invitation")
    anonymous().send(Server.reset.set_password(mailed_code("ann", since), "a-password"))

    ann = signed_in("ann")
    expect ann.send(Server.people.list()).size == 2
    office.click("Change ann@example.com")
    office.click("Make dispatcher")
    expect ann.send(Server.people.list()) fails e and e.kind is :forbidden
    office.click("Change ann@example.com")
    office.click("Disable account")
    expect ann.send(Server.people.list()) fails e and e.kind is :signed_out
  })
}

test "nobody but a supervisor invites someone, gives a role or disables an account" with scenarios {
  play(() => {
    ((ann, ann_id), (_, bo_id)) =
      (invited_with_id("ann", each(:manager, :dispatcher)), invited_with_id("bo"))
    inviting = Server.people.invite("cy", "cy@example.com", :manager)
    expect ann.send(inviting) fails e and e.kind is :forbidden
    expect ann.send(Server.people.set_role(ann_id, :supervisor)) fails e and e.kind is :forbidden
    expect ann.send(Server.people.set_disabled(bo_id, true)) fails e and e.kind is :forbidden
  })
}

test "a supervisor can disable another, even the first, but not themselves" with scenarios {
  play(() => {
    ((ann, ann_id), first) = (invited_with_id("ann", :supervisor), signed_in("admin"))
    ann.send(Server.people.set_disabled(id_of(ann, "admin"), true))
    expect first.send(Server.people.list()) fails e and e.kind is :signed_out
    expect ann.send(Server.people.set_disabled(ann_id, true)) fails e and e.kind is :forbidden
  })
}

test "an invitation that's withdrawn sets no password, and leaves the list"
    with scenarios, test_tabs {
  play(() => {
    (sue, since) = (add_supervisors(), checkpoint())
    sue.send(Server.people.invite("Cy", "cy@example.com", :manager))
    code = mailed_code("cy", since)
    office = sue.open_tab("/people")
    expect office.screen().contains("cy@example.com")
    sue.send(Server.people.withdraw(id_of(sue, "cy")))
    expect anonymous().send(Server.reset.set_password(code, "a-password")) fails _
    expect anonymous().send(Server.account.sign_in("cy@example.com", "a-password")) fails _
    office.reload()
    expect office.screen().contains("sam@example.com")
      and not office.screen().contains("cy@example.com")
  })
}
