// Who may see and do what. Queries and mutations get their rows from these functions, and don't
// test the user themselves.
import calls
import server/backend { User }
import server/private_rows { Private, Reader }
import server/store
import ./building { Building }
import ./roles { Role }
import ./state { State }

// To `manage` is to read and edit all of a building. To `dispatch` is to see who can be called
// there, and to flag their numbers. To `hand_over` is to give it to another manager.
pub type Purpose = manage | dispatch | hand_over

table refusal(role: Role, purpose: Purpose) -> Str? {
  :manager                   | :manage    => none
  :manager                   | :dispatch  => "Only a dispatcher can do that."
  :dispatcher or :supervisor | :manage    => "Only a building's manager can do that."
  :dispatcher or :supervisor | :dispatch  => none
  :supervisor                | :hand_over => none
  _                          | :hand_over => "Only a supervisor can do that."
}

pub fn check_role(user: User, purpose: Purpose) {
  if refusal(roles.with_rank(user.role), purpose) is some(reason) { fail calls.forbidden(reason) }
}

// A building that a user has been let into. Its private rows can only be read with `reader`.
pub check Opened {
  pub readonly id: Text,
  pub readonly building: Building,
  pub readonly reader: Reader,
} where reader.owner == id

pub fn Opened.read<T: Copy + Owned>(self, stored: Private<T>) -> T {
  copy (stored.read(@reader) else panic("that row belongs to another building"))
}

pub type PrivateTable<T: Copy + Owned> = store.Table<(Text, Text), Private<T>>

// This is how claims speak of a private row. No code can call it.
pub spec fn saved_row<T: Copy + Owned>(rows: PrivateTable<T>, building_id: Str, id: Str) -> T? {
  stored = try rows.row((building_id, id))
  stored.read(private_rows.read_as(building_id))
}

// Returns this building's rows in a table, each with its own id.
pub fn Opened.rows<T: Copy + Owned>(self, rows: PrivateTable<T>) -> List<(Text, T)> {
  claim every (id, row) in result { identical(saved_row(rows, @id, id), some(row)) }
  claim every id: Text {
    if rows.row((@id, id)) is not none {
      any row in result { row.0 == id }
    }
  }

  claim every j in 0..result.size {
    every i in 0..j { result[i].0 != result[j].0 }
  }

  rows.all().under(@id).to_list().map(((key, stored)) => (key.1, @read(stored)))
}

pub fn Opened.values<T: Copy + Owned>(self, rows: PrivateTable<T>) -> List<T> {
  claim @has_just(rows, result)

  @rows(rows).map(row => row.1)
}

pub spec fn Opened.has_just<T: Copy + Owned>(self, rows: PrivateTable<T>, values: [T]) -> Bool {
  (every value in values {
    any id: Text { identical(saved_row(rows, @id, id), some(value)) }
  })
    and every id: Text {
      if saved_row(rows, @id, id) is some(row) {
        any value in values { identical(value, row) }
      }
    }
}

pub fn open(db: State, user: User, id: Str, purpose: Purpose) -> Opened {
  claim succeeds == is_let_in(db, user, id, purpose)
  claim if succeeds { result.id == id and result.reader.owner == id }
  claim if succeeds { db.buildings.row(id) == result.building }

  check_role(user, purpose)

  // Another manager's building gets the same answer as one that doesn't exist.
  missing = calls.not_found("That building wasn't found. It may have been removed.")
  building = db.buildings.get(id) else fail missing
  if purpose is :manage and building.manager_id != user.id { fail missing }
  Opened { id, building, reader: private_rows.read_as(id) }
}

pub spec fn is_let_in(db: State, user: User, id: Str, purpose: Purpose) -> Bool {
  db.buildings.row(id) is some(building) and may_open(user, building, purpose)
}

spec fn may_open(user: User, building: Building, purpose: Purpose) -> Bool {
  match purpose {
    :manage => user.role < Role.dispatcher.rank() and building.manager_id == user.id
    :dispatch => user.role >= Role.dispatcher.rank()
    :hand_over => user.role >= Role.supervisor.rank()
  }
}

// Returns every building that the user may open for this purpose.
pub fn open_all(db: State, user: User, purpose: Purpose) -> List<Opened> {
  claim succeeds == (refusal(roles.with_rank(user.role), purpose) is none)
  claim if succeeds {
    (every opened in result { is_let_in(db, user, opened.id, purpose) }) and every id: Text {
      if is_let_in(db, user, id, purpose) {
        any opened in result { opened.id == id }
      }
    }
  }

  claim if succeeds {
    every opened in result { db.buildings.row(opened.id) == opened.building }
  }

  check_role(user, purpose)
  ids = match purpose {
    :manage => db.buildings.all_with_key(it => it.manager, user.id).keys()
    :dispatch | :hand_over => db.buildings.all().keys()
  }

  ids.map(id => open(db, user, id, purpose))
}
