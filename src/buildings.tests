import test_tabs { css }
import server/scenarios
import ./account { joined }
import ./main { play }

with scenarios

test "a manager adds a building, and sees nobody else's" with test_tabs {
  play(() => {
    _ = joined("bo").send(Server.buildings.add(Premises { name: "Depot", address: "9 Yard Lane" }))
    tab = joined("ann").open_tab("/")
    tab.type("Building name", "Old Mill")
    tab.type("Address", "1 Race Street")
    tab.click("Add building")
    expect tab.texts(css("li")) == ["Old Mill, 1 Race Street"]
  })
}
