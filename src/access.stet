// Who may see and do what. Queries and mutations get their rows from these functions, and don't
// test the user themselves.
import server/backend { User }
import ./building { Building }
import ./state { State }

pub fn own_buildings(db: State, user: User) -> List<(Text, Building)> {
  db.buildings.all_with_key(it => it.manager, user.id).to_list()
}
