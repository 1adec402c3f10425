// The lemmas that roster.stet's claims need.
part of roster

pub proof fn list_shows_cover(db: State, building_id: Str, listed: [Entry]) {
  require is_the_list(db, building_id, listed)
  claim every entry in listed {
    every minute: Minute {
      entry.schedule().can_open_up(minute) == is_available(db, building_id, entry.id, minute)
    }
  }

  claim every minute: Minute {
    has_cover(db, building_id, minute) == anyone_can_open_up(listed, minute)
  }
}

pub proof fn places_give_the_order(
  db: State,
  building_id: Str,
  first: Entry,
  second: Entry,
  minute: Minute,
) {
  require is_as_saved(db, building_id, first) and is_as_saved(db, building_id, second)
  require first.id != second.id
  require first.schedule().place_at(minute) <= second.schedule().place_at(minute)
  claim meaning.is_called_before(db, building_id, first.id, second.id, minute)
}

spec fn are_the_rows(db: State, building_id: Str, rows: [(Text, Keyholder)]) -> Bool {
  (every (id, saved) in rows {
    identical(saved_row(db.keyholders, building_id, id), some(saved))
  })
    and every id: Text {
      saved_row(db.keyholders, building_id, id) is none or any row in rows { row.0 == id }
    }
}
