// Proves that a manager who asks about another's building is answered just as if the server had no
// data at all. Nothing calls this. Add a line for each new query that takes a building's id.
import calls { CallError }
import error
import server/backend { Now, User }
import ./buildings
import ./dispatch
import ./flags
import ./history
import ./keyholders
import ./outlook
import ./roles { Role }
import ./state { State }

pub fn building_is_hidden(db: State, user: User, now: Now, id: Text, page: Text?) -> ProofOnly<Bool>
    fails nothing {
  claim result

  is_theirs = db.buildings.get(id)?.manager_id == user.id
  if is_theirs or user.role >= Role.dispatcher.rank() { return proof_only(true) }
  (real, empty) = (refusals(db, user, now, id, page), refusals(State {}, user, now, id, page))
  proof_only(identical(real, empty) and every refusal in real { refusal is not none })
}

type Refusal = by_call(CallError) | by_library(error.Error)

fn refusals(db: State, user: User, now: Now, id: Text, page: Text?) -> List<Refusal?> {
  [
    refusal_of(() => buildings.one(user, db, id)),
    refusal_of(() => buildings.last_check(user, db, now, id)),
    refusal_of(() => dispatch.call_sheet(user, db, now, id)),
    refusal_of(() => flags.for_manager(user, db, id)),
    refusal_of(() => history.page(user, db, id, page)),
    refusal_of(() => keyholders.list(user, db, now, id)),
    refusal_of(() => outlook.two_weeks(user, db, now, id)),
  ]
}

fn refusal_of<T>(query: fn() -> T fails CallError | error.Error) -> Refusal? {
  _ = query() catch failure {
    return match failure {
      CallError(it) => :by_call(it)
      error.Error(it) => :by_library(it)
    }
  }

  none
}
