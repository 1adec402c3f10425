// Who may see and do what. Queries and mutations get their rows from these functions, and don't
// test the user themselves.
import calls
import server/backend { User }
import ./building { Building }
import ./roles
import ./state { State }

pub fn check_is_manager(user: User) {
  if roles.with_rank(user.role) is not :manager {
    fail calls.forbidden("Only a building's manager can do that.")
  }
}

pub fn own_buildings(db: State, user: User) -> List<(Text, Building)> {
  check_is_manager(user)
  db.buildings.all_with_key(it => it.manager, user.id).to_list()
}
