import test_tabs { css }
import server/scenarios { TestClient, anonymous }
import ./account { joined }
import ./main { play }
import ./people { invited }

with scenarios

pub fn add_building(manager: TestClient, name: Str, address: Str = "1 Race Street") -> Text {
  manager.send(Server.buildings.add(Premises { name, address }))
}

test "a manager adds, renames and removes a building" with test_tabs {
  play(() => {
    tab = joined("ann").open_tab("/")
    tab.click("Add a building")
    tab.type("Building name", "Old Mill")
    tab.type("Address", " ")
    tab.click("Save")
    expect tab.is_visible("Enter an address of up to 160 characters.")
    tab.type("Address", "1 Race Street")
    tab.click("Save")
    expect tab.texts(css("main > header hgroup")) == ["Old Mill 1 Race Street"]

    tab.click("More about this building")
    tab.click("Edit details")
    tab.type("Building name", "New Mill")
    tab.click("Save")
    expect tab.texts(css("h1")) == ["New Mill"]

    tab.click("More about this building")
    tab.click("Remove building")
    tab.click("Remove")
    expect tab.address() == "/buildings" and tab.has_text(css(".empty"), "Add your first building")
  })
}

test "another manager's building looks just like one that doesn't exist" {
  play(() => {
    (ann, bo) = (joined("ann"), joined("bo"))
    mill = ann.send(Server.buildings.one(add_building(ann, "Old Mill")))
    expect bo.send(Server.buildings.mine()).is_empty()
    for id in [copy mill.id, "no-such-id"] {
      expect bo.send(Server.buildings.one(id)) fails e
        and e.message == "That building wasn't found. It may have been removed."
    }

    expect bo.send(Server.buildings.remove(Seen.of(mill))) fails e and e.kind is :not_found
    expect anonymous().send(Server.buildings.one(mill.id)) fails e and e.kind is :signed_out
  })
}

test "a dispatcher can't add a building" {
  play(() => {
    (dee, _) = invited("dee", each(:dispatcher, :supervisor))
    expect add_building(dee, "Old Mill") fails e and e.kind is :forbidden
  })
}
