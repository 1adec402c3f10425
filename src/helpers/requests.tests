// The calls that many scenes make. Those whose names end in -ing only make a call, for anyone to
// send.
import server/scenarios { TestClient }
import ../building { Premises }
import ../buildings
import ../keyholders { Listed }

pub fn add_building(manager: TestClient, name: Str, address: Str = "1 Race Street") -> Text {
  manager.send(Server.buildings.add(Premises { name, address }))
}

pub fn listed(manager: TestClient, building_id: Str, name: Str) -> Listed {
  everyone = manager.send(Server.keyholders.list(building_id)).map(it => it.listed)
  copy (everyone.first_where(it => it.details.name == name) else panic("they aren't listed"))
}
