// A manager's buildings.
import server/backend { Tx, User }
import ./access
import ./building { Building, Premises }
import ./state { State }

pub data BuildingCard { key id: Text, premises: Premises }

export query mine(user: User, db: State) -> List<BuildingCard> {
  access.own_buildings(db, user).map(((id, saved)) => BuildingCard { id, premises: saved.premises })
}

// Returns the new building's id.
export mutation add(user: User, edit db: State, edit tx: Tx, premises: Premises) -> Text {
  access.check_is_manager(user)
  id = tx.new_id()
  db.buildings.insert(id, Building { manager_id: user.id, premises })
  id
}
