// What each of the rules in `State.rules` tests. Each is given the State before and after a change.
part of state

fn only_own_name(before: State, after: State, tx: Tx) -> Bool {
  is_supervisor(tx) or after.names.all_changes(before.names, (id, _, _) => id == tx.user_id)
}

fn only_own_buildings(before: State, after: State, tx: Tx) -> Bool {
  after.buildings.all_changes(before.buildings, (_, was, now) => {
    (is_manager_of(tx, was) and is_manager_of(tx, now))
      or (is_supervisor(tx) and is_handover(was, now))
  })
}

// Nothing changes but the manager.
fn is_handover(was: Building?, now: Building?) -> Bool {
  (some(earlier), some(later)) = (was, now) else return false
  later == Building { ..earlier, manager_id: later.manager_id }
}

fn only_own_lists(before: State, after: State, tx: Tx) -> Bool {
  after.keyholders.all_changes(before.keyholders, (key, _, _) => manages(before, tx, key.0))
}

// A building that's removed takes its flags with it.
fn only_dispatch_flags(before: State, after: State, tx: Tx) -> Bool {
  after.flags.all_changes(before.flags, (key, _, now) => {
    is_at_dispatch(tx) or (now is none and not after.buildings.has(key.0))
  })
}

// To change or remove an alias could lift a flag.
fn aliases_only_grow(before: State, after: State, tx: Tx) -> Bool {
  after.aliases.all_changes(before.aliases, (key, was, now) => match now {
    some(_) => was is none and manages(before, tx, key.0)
    none => not after.buildings.has(key.0)
  })
}

// A supervisor ends the wait by a handover, and a building that's removed takes its notice with it.
// A refusal is saved by the mail's job, which has no user.
fn only_dispatch_tells(before: State, after: State, tx: Tx) -> Bool {
  after.notices.all_changes(before.notices, (id, was, now) => match now {
    some(notice) => (is_refusal(was, now) and tx.user_id.is_empty())
      or (is_at_dispatch(tx)
        and notice == Notice { user_id: tx.user_id, at: tx.now }
        and not (was is some(earlier) and earlier.is_recent(tx.now)))
    none => is_supervisor(tx) or not after.buildings.has(id)
  })
}

// Nothing changes but that its mail is marked as refused. That's the relay's doing and no person's,
// so it isn't in the history.
fn is_refusal(was: Notice?, now: Notice?) -> Bool {
  was is some(earlier) and now == Notice { ..earlier, is_refused: true }
}

// A flag on one person has to learn their id and their new name, so that it also outlasts the next
// rename, or their being added again. `roster_edits.set_details` sees to that.
fn renames_keep_flags(before: State, after: State) -> Bool {
  after.keyholders.all_changes(before.keyholders, (key, was, now) => {
    (some(earlier), some(later)) = (was, now) else return true
    (saved, edited) = (inside(earlier).details, inside(later).details)
    if saved.name == edited.name or not is_same_number(saved.phone, edited.phone) { return true }
    (known, known_after) = (rows_of(before.aliases, key.0), rows_of(after.aliases, key.0))
    rows_of(before.flags, key.0)
      .filter(
        raised => not raised.problem.is_for_everyone() and raised.holds_for(known, key.1, saved)
      )
      .all(raised => known_after.has(raised.alias_for(key.1, edited)))
  })
}

fn rows_of<T: Copy + Owned>(
  rows: store.Table<(Text, Text), Private<T>>,
  building_id: Str,
) -> List<T> {
  rows.all().under(building_id).values().map(stored => inside(stored))
}

fn inside<T: Copy + Owned>(stored: Private<T>) -> T {
  copy (stored.read(private_rows.read_as(stored.owner)) else panic("a row's owner can read it"))
}

fn all_is_recorded(before: State, after: State) -> Bool {
  after.buildings.all_changes(before.buildings, (id, _, _) => is_recorded(before, after, id))
    and after.keyholders.all_changes(before.keyholders, (key, _, _) => {
      is_recorded(before, after, key.0)
    })
    and after.flags.all_changes(before.flags, (key, _, _) => is_recorded(before, after, key.0))
    and after.aliases.all_changes(before.aliases, (key, _, _) => is_recorded(before, after, key.0))
    and after.notices.all_changes(before.notices, (id, was, now) => {
      is_refusal(was, now) or is_recorded(before, after, id)
    })
}

// A building that's removed takes its history with it too.
fn is_recorded(before: State, after: State, building_id: Str) -> Bool {
  not after.buildings.has(building_id)
    or after.history.count_under(building_id) > before.history.count_under(building_id)
}

fn history_is_honest(before: State, after: State, tx: Tx) -> Bool {
  after.history.all_changes(before.history, (key, was, now) => match now {
    some(event) => was is none and event.user_id == tx.user_id
    none => not after.buildings.has(key.0)
  })
}

fn leaves_nothing_behind(before: State, after: State) -> Bool {
  after.buildings.all_changes(before.buildings, (id, _, now) => {
    now is not none
      or (after.keyholders.count_under(id) == 0
        and after.flags.count_under(id) == 0
        and after.aliases.count_under(id) == 0
        and after.history.count_under(id) == 0
        and not after.notices.has(id))
  })
}

fn is_supervisor(tx: Tx) -> Bool { tx.role >= Role.supervisor.rank() }
fn is_at_dispatch(tx: Tx) -> Bool { tx.role >= Role.dispatcher.rank() }

fn manages(db: State, tx: Tx, building_id: Str) -> Bool {
  db.buildings.has(building_id) and is_manager_of(tx, db.buildings.get(building_id))
}

// `row` is none before a building is added, and after it's removed.
fn is_manager_of(tx: Tx, row: Building?) -> Bool {
  not is_at_dispatch(tx) and (row is none or row?.manager_id == tx.user_id)
}
