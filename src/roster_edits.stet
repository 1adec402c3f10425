// Makes every change to a building's keyholders, once access.stet has opened it.
part roster_edits_proofs

import server/backend { Tx }
import server/private_rows { Private }
import ../share/wall_clock { Minute }
import ./access { Opened, saved_row }
import ./aliases
import ./availability { Absence, ExtraHours }
import ./keyholder { Details, Keyholder }
import ./meaning {
  flag_outlasts_edit, has_flag, is_standing_in, keeps_extra_hours, keeps_flags, keeps_time_away,
  rank_of,
}
import ./roster
import ./state { State }

pub fn add(edit db: State, opened: Opened, id: Str, take saved: Keyholder) {
  db.keyholders.insert((opened.id, id), Private(opened.id, saved))
}

// Any time away that they stood in for is left with no stand-in.
pub fn remove(edit db: State, opened: Opened, id: Str) {
  claim db.keyholders.row((opened.id, id)) is none
  claim meaning.only_loses_keyholder(db, old db, opened.id, id)

  // Only this building's rows change, which the proofs of State's rules need to know.
  claim every key: (Text, Text) {
    key.0 == opened.id or identical(db.keyholders.row(key), old db.keyholders.row(key))
  }

  for (absent_id, saved) in opened.rows(db.keyholders) {
    invariant meaning.only_loses_keyholder(db, old db, opened.id, id)

    if not saved.absences.any(it => it.stand_in_id == id) { continue }
    save(edit db, opened, absent_id, without_stand_in(saved, id))
  }

  db.keyholders.remove((opened.id, id))
}

fn without_stand_in(saved: Keyholder, id: Str) -> Keyholder {
  claim meaning.only_loses_stand_in(result, saved, id)

  absences = saved.absences.map(it => {
    if it.stand_in_id == id { Absence { ..it, stand_in_id: none } } else { it }
  })

  Keyholder { ..saved, absences }
}

// This is private, since a change to someone's details has to go through `set_details`.
fn save(edit db: State, opened: Opened, id: Str, take saved: Keyholder) {
  db.keyholders.put((opened.id, id), Private(opened.id, saved))
}

pub fn set_absences(edit db: State, opened: Opened, id: Str, take absences: List<Absence>) {
  claim succeeds == (saved_row(old db.keyholders, opened.id, id) is not none)
  claim if succeeds {
    identical(saved_row(db.keyholders, opened.id, id)?.absences, some(old absences))
  }

  claim keeps_extra_hours(db, old db)
  claim db.keyholders.differs_only_at(old db.keyholders, (opened.id, id))
  claim identical(
    saved_row(db.keyholders, opened.id, id)?.details,
    saved_row(old db.keyholders, opened.id, id)?.details,
  )

  save(edit db, opened, id, Keyholder { ..roster.find(db, opened, id), absences })
}

pub fn set_extra_hours(
  edit db: State,
  opened: Opened,
  id: Str,
  take extra_hours: List<ExtraHours>,
) {
  claim succeeds == (saved_row(old db.keyholders, opened.id, id) is not none)
  claim if succeeds {
    identical(saved_row(db.keyholders, opened.id, id)?.extra_hours, some(old extra_hours))
  }

  claim keeps_time_away(db, old db)
  claim db.keyholders.differs_only_at(old db.keyholders, (opened.id, id))
  claim identical(
    saved_row(db.keyholders, opened.id, id)?.details,
    saved_row(old db.keyholders, opened.id, id)?.details,
  )

  save(edit db, opened, id, Keyholder { ..roster.find(db, opened, id), extra_hours })
}

// A flag on them alone that holds, before or after this, learns their id and their name.
pub fn set_details(edit db: State, edit tx: Tx, opened: Opened, id: Str, details: Details) {
  claim if succeeds {
    saved_row(db.keyholders, opened.id, id) is some(after) and identical(after.details, details)
  }

  claim keeps_time_away(db, old db) and keeps_extra_hours(db, old db)
  claim rank_of(db, opened.id, id) == rank_of(old db, opened.id, id)
  claim if succeeds { flag_outlasts_edit(db, old db, opened.id, id) }
  claim keeps_flags(db, old db)

  // If they're flagged now, they would be if they were taken off the list and added again.
  claim if succeeds and has_flag(old db, opened.id, id, details) {
    every new_id: Text { has_flag(db, opened.id, new_id, details) }
  }

  saved = roster.find(db, opened, id)
  aliases.remember(edit db, edit tx, opened, id, saved.details)
  aliases.remember(edit db, edit tx, opened, id, details)
  save(edit db, opened, id, Keyholder { ..saved, details })
}

pub spec fn only_ranks_differ(after: State, before: State) -> Bool {
  every key: (Text, Text) {
    (was, now) =
      (saved_row(before.keyholders, key.0, key.1), saved_row(after.keyholders, key.0, key.1))
    identical(was?.details, now?.details)
      and identical(was?.absences, now?.absences)
      and identical(was?.extra_hours, now?.extra_hours)
  }
}

pub fn set_order(edit db: State, opened: Opened, ids: [Text]) {
  // Nothing changes about anyone but their rank.
  claim only_ranks_differ(db, old db)

  for rank, id in ids {
    invariant only_ranks_differ(db, old db)

    // Only this building's rows change, which the proofs of State's rules need to know.
    invariant every key: (Text, Text) {
      key.0 == opened.id or identical(db.keyholders.row(key), old db.keyholders.row(key))
    }

    _ = db.keyholders.update((opened.id, id), stored => {
      stored = Private(opened.id, Keyholder { ..opened.read(stored), rank })
    })
  }
}
