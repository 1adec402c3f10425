// A manager's buildings.
import calls { Edit, Seen }
import server/backend { Now, Tx, User }
import ../share/wall_clock { Minute }
import ./access { Opened }
import ./building { Building, Premises }
import ./center
import ./history
import ./state { State }

pub data OwnBuilding { key id: Text, premises: Premises }

fn OwnBuilding.new(opened: Opened) -> OwnBuilding {
  OwnBuilding { id: opened.id, premises: opened.building.premises }
}

export query one(user: User, db: State, id: Text) -> OwnBuilding {
  OwnBuilding(access.open(db, user, id, :manage))
}

// Returns the new building's id.
export mutation add(user: User, edit db: State, edit tx: Tx, premises: Premises) -> Text {
  access.check_role(user, :manage)
  id = tx.new_id()
  db.buildings.insert(id, Building { manager_id: user.id, premises, checked_at: tx.now })
  history.record(edit db, edit tx, id, "Added the building")
  id
}

export mutation update(
  user: User,
  edit db: State,
  edit tx: Tx,
  id: Text,
  change: Edit<Premises>,
) -> Premises {
  opened = access.open(db, user, id, :manage)
  premises = change.over(opened.building.premises)
  if premises == opened.building.premises { return premises }
  db.buildings.put(id, Building { ..opened.building, premises })
  history.record(edit db, edit tx, id, "Edited the details of {premises.name}, {premises.address}")
  premises
}

pub data LastCheck { at: Minute, is_due: Bool }

export query last_check(user: User, db: State, now: Now, id: Text) -> LastCheck {
  saved = access.open(db, user, id, :manage).building
  LastCheck { at: center.minute_of(db, saved.checked_at), is_due: saved.is_check_due(now) }
}

export mutation confirm(user: User, edit db: State, edit tx: Tx, id: Text) {
  opened = access.open(db, user, id, :manage)
  db.buildings.put(id, Building { ..opened.building, checked_at: tx.now })
  history.record(edit db, edit tx, id, "Checked that the list is still right")
}

export mutation remove(user: User, edit db: State, seen: Seen<OwnBuilding>) {
  opened = access.open(db, user, seen.value.id, :manage)
  seen.check_unchanged(OwnBuilding(opened))
  _ = db.keyholders.remove_range(:under(opened.id))
  _ = db.flags.remove_range(:under(opened.id))
  _ = db.aliases.remove_range(:under(opened.id))
  _ = db.history.remove_range(:under(opened.id))
  db.notices.remove(opened.id)
  db.buildings.remove(opened.id)
}
