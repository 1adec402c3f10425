// The calls that many scenes make. A helper whose name ends in -ing returns its call unsent.
import calls { ExportCall, Seen }
import server/scenarios { TestClient }
import ../building { Premises }
import ../buildings
import ../flag { Problem }
import ../flags { Dialed }
import ../handover { Charge }
import ../keyholders { Listed }

pub fn add_building(manager: TestClient, name: Str, address: Str = "1 Race Street") -> Text {
  manager.send(Server.buildings.add(Premises { name, address }))
}

pub fn listed(manager: TestClient, building_id: Str, name: Str) -> Listed {
  everyone = manager.send(Server.keyholders.list(building_id)).map(it => it.listed)
  copy (everyone.first_where(it => it.details.name == name) else panic("they aren't listed"))
}

// `phone` is the number that the dispatcher saw.
pub fn flagging(
  building_id: Str,
  keyholder_id: Str,
  phone: Str,
  problem: Problem,
  note: Str = "",
) -> ExportCall<()> {
  Server.flags.raise(building_id, Seen.of(Dialed { keyholder_id, phone }), problem, note)
}

// `manager_id` is whom the supervisor saw in charge.
pub fn handing_over(building_id: Str, manager_id: Str, successor_id: Str) -> ExportCall<()> {
  Server.handover.hand_over(Seen.of(Charge { building_id, manager_id }), successor_id)
}
