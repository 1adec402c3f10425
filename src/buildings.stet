// A manager's buildings.
import calls { Edit, Seen }
import text_search
import server/backend { Tx, User }
import ./access { Opened }
import ./building { Building, Premises }
import ./history
import ./state { State }

pub data OwnBuilding { key id: Text, premises: Premises }

fn OwnBuilding.new(opened: Opened) -> OwnBuilding {
  OwnBuilding { id: opened.id, premises: opened.building.premises }
}

export query mine(user: User, db: State) -> List<OwnBuilding> {
  own = access.open_all(db, user, :manage).map(opened => OwnBuilding(opened))
  own.sorted_by(it => text_search.fold(it.premises.name))
}

export query one(user: User, db: State, id: Text) -> OwnBuilding {
  OwnBuilding(access.open(db, user, id, :manage))
}

// Returns the new building's id.
export mutation add(user: User, edit db: State, edit tx: Tx, premises: Premises) -> Text {
  access.check_role(user, :manage)
  id = tx.new_id()
  db.buildings.insert(id, Building { manager_id: user.id, premises })
  history.record(edit db, edit tx, id, "Added the building")
  id
}

export mutation update(
  user: User,
  edit db: State,
  edit tx: Tx,
  id: Text,
  change: Edit<Premises>,
) -> Premises {
  opened = access.open(db, user, id, :manage)
  premises = change.over(opened.building.premises)
  if premises == opened.building.premises { return premises }
  db.buildings.put(id, Building { ..opened.building, premises })
  history.record(edit db, edit tx, id, "Edited the details of {premises.name}, {premises.address}")
  premises
}

export mutation remove(user: User, edit db: State, seen: Seen<OwnBuilding>) {
  opened = access.open(db, user, seen.value.id, :manage)
  seen.check_unchanged(OwnBuilding(opened))
  _ = db.keyholders.remove_range(:under(opened.id))
  _ = db.flags.remove_range(:under(opened.id))
  _ = db.history.remove_range(:under(opened.id))
  db.buildings.remove(opened.id)
}
