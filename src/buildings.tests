import test_tabs { css }
import server/scenarios { anonymous, wait }
import ./helpers/accounts { invited, signed_in }
import ./helpers/requests { add_building }
import ./main { play }
import ./outlook

with scenarios

test "a manager adds, renames and removes a building" with test_tabs {
  play(() => {
    tab = invited("ann").open_tab("/")
    tab.click("Add a building")
    tab.type("Building name", "Old Mill")
    tab.type("Address", " ")
    tab.click("Save")
    expect tab.is_visible("Enter an address of up to 160 characters.")
    tab.type("Address", "1 Race Street")
    tab.click("Save")
    expect tab.texts(css("main > header hgroup")) == ["Old Mill 1 Race Street"]

    tab.click("More about this building")
    tab.click("Edit details")
    tab.type("Building name", "New Mill")
    tab.click("Save")
    expect tab.texts(css("h1")) == ["New Mill"]

    tab.click("More about this building")
    tab.click("Remove building")
    tab.click("Remove")
    expect tab.address() == "/buildings" and tab.has_text(css(".empty"), "Add your first building")
  })
}

test "another manager's building looks just like one that doesn't exist" {
  play(() => {
    (ann, bo) = (invited("ann"), invited("bo"))
    mill = ann.send(Server.buildings.one(add_building(ann, "Old Mill")))
    expect bo.send(Server.outlook.summaries()).is_empty()
    for id in [copy mill.id, "no-such-id"] {
      expect bo.send(Server.buildings.one(id)) fails e
        and e.message == "That building wasn't found. It may have been removed."
    }

    expect bo.send(Server.buildings.remove(Seen.of(mill))) fails e and e.kind is :not_found
    expect anonymous().send(Server.buildings.one(mill.id)) fails e and e.kind is :signed_out
  })
}

test "a building can't be edited or removed from a screen that's behind" {
  play(() => {
    ann = invited("ann")
    seen = ann.send(Server.buildings.one(add_building(ann, "Old Mill")))
    renaming = Edit.of(seen.premises, Premises { ..seen.premises, name: "New Mill" })
    _ = ann.send(Server.buildings.update(seen.id, renaming))
    expect ann.send(Server.buildings.update(seen.id, renaming)) fails e
      and e.code == "changed_elsewhere"
    expect ann.send(Server.buildings.remove(Seen.of(seen))) fails e
      and e.code == "changed_elsewhere"
  })
}

test "a dispatcher can't add a building" {
  play(() => {
    dee = invited("dee", each(:dispatcher, :supervisor))
    expect add_building(dee, "Old Mill") fails e and e.kind is :forbidden
  })
}

test "a list is due for a check after 90 days, until its manager says it's right" with test_tabs {
  play(() => {
    id = add_building(invited("ann"), "Old Mill")
    wait(24h * 89)
    expect not signed_in("ann").send(Server.buildings.last_check(id)).is_due
    wait(24h)
    tab = signed_in("ann").open_tab("/")
    expect tab.is_visible("Due for a check")
    tab.click("Old Mill")
    expect tab.has_text(css(".list-check.due"), "last checked on Mon Mar 1, 09:00.")
    tab.click("It's still right")
    expect tab.has_text(css(".list-check:not(.due)"), "last checked on Sun May 30, 09:00.")
  })
}
