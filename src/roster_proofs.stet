// The lemmas that roster.stet's claims need.
part of roster

pub proof fn list_shows_cover(db: State, building_id: Str, listed: [Entry]) {
  require is_the_list(db, building_id, listed)
  claim every entry in listed {
    every minute: Minute {
      entry.schedule().can_open_up(minute) == is_available(db, building_id, entry.id, minute)
    }
  }

  claim every minute: Minute {
    has_cover(db, building_id, minute) == anyone_can_open_up(listed, minute)
  }
}

pub proof fn places_give_the_order(
  db: State,
  building_id: Str,
  first: Entry,
  second: Entry,
  minute: Minute,
) {
  require is_as_saved(db, building_id, first) and is_as_saved(db, building_id, second)
  require first.id != second.id
  require first.schedule().place_at(minute) <= second.schedule().place_at(minute)
  claim meaning.is_called_before(db, building_id, first.id, second.id, minute)
}

spec fn are_the_rows(db: State, building_id: Str, rows: [(Text, Keyholder)]) -> Bool {
  (every (id, saved) in rows {
    identical(saved_row(db.keyholders, building_id, id), some(saved))
  })
    and every id: Text {
      saved_row(db.keyholders, building_id, id) is none or any row in rows { row.0 == id }
    }
}

// One keyholder's row has changed from `was` to `now`, and nothing else that cover depends on has.
pub spec fn is_edit_of(
  after: State,
  before: State,
  building_id: Str,
  id: Str,
  was: Keyholder,
  now: Keyholder,
) -> Bool {
  identical(after.flags, before.flags)
    and identical(after.aliases, before.aliases)
    and after.keyholders.differs_only_at(before.keyholders, (building_id, id))
    and identical(saved_row(before.keyholders, building_id, id), some(was))
    and identical(saved_row(after.keyholders, building_id, id), some(now))
    and identical(now.details, was.details)
}

// If no time away is lost, and just one is new or has a new stand-in, only that adds cover.
pub proof fn only_the_stand_in_gains(
  after: State,
  before: State,
  building_id: Str,
  id: Str,
  changed: Absence,
  since: Minute?,
) {
  require saved_row(before.keyholders, building_id, id) is some(was)
    and saved_row(after.keyholders, building_id, id) is some(now)
    and is_edit_of(after, before, building_id, id, was, now)
    and identical(now.extra_hours, was.extra_hours)
    and (every it in now.absences { it == changed or was.absences.has(it) })
    and every earlier in was.absences {
      (since is some(first) and earlier.end <= first)
        or any it in now.absences { it.start == earlier.start and it.end == earlier.end }
    }

  claim meaning.only_adds_cover(
    after, before, building_id, changed.stand_in_id, changed.start, changed.end, since,
  )

  prove every other: Text {
    every minute: Minute {
      every absent_id: Text {
        not is_standing_in(after, building_id, other, absent_id, minute)
          or is_standing_in(before, building_id, other, absent_id, minute)
          or (changed.stand_in_id == other and changed.start <= minute < changed.end)
      }
    }
  }
}

pub proof fn only_the_extra_hours_gain(
  after: State,
  before: State,
  building_id: Str,
  id: Str,
  start: Minute,
  end: Minute,
) {
  require saved_row(before.keyholders, building_id, id) is some(was)
    and saved_row(after.keyholders, building_id, id) is some(now)
    and is_edit_of(after, before, building_id, id, was, now)
    and identical(now.absences, was.absences)
    and every it in now.extra_hours {
      (it.start == start and it.end == end) or was.extra_hours.has(it)
    }

  claim meaning.only_adds_cover(after, before, building_id, id, start, end, none)

  prove every other: Text {
    every minute: Minute {
      every absent_id: Text {
        is_standing_in(after, building_id, other, absent_id, minute)
          == is_standing_in(before, building_id, other, absent_id, minute)
      }
    }
  }
}
