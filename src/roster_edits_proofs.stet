// The lemmas that say whom a change to time away or extra hours can make available.
part of roster_edits

// One keyholder's row has changed from `was` to `now`, and nothing else that cover depends on has.
pub spec fn is_edit_of(
  after: State,
  before: State,
  building_id: Str,
  id: Str,
  was: Keyholder,
  now: Keyholder,
) -> Bool {
  identical(after.flags, before.flags)
    and identical(after.aliases, before.aliases)
    and after.keyholders.differs_only_at(before.keyholders, (building_id, id))
    and identical(saved_row(before.keyholders, building_id, id), some(was))
    and identical(saved_row(after.keyholders, building_id, id), some(now))
    and identical(now.details, was.details)
}

// If no time away is lost, and just one is new or has a new stand-in, only that adds cover.
pub proof fn only_the_stand_in_gains(
  after: State,
  before: State,
  building_id: Str,
  id: Str,
  changed: Absence,
  since: Minute?,
) {
  require saved_row(before.keyholders, building_id, id) is some(was)
    and saved_row(after.keyholders, building_id, id) is some(now)
    and is_edit_of(after, before, building_id, id, was, now)
    and identical(now.extra_hours, was.extra_hours)
    and (every it in now.absences { it == changed or was.absences.has(it) })
    and every earlier in was.absences {
      (since is some(first) and earlier.end <= first)
        or any it in now.absences { it.start == earlier.start and it.end == earlier.end }
    }

  claim meaning.only_adds_cover(
    after, before, building_id, changed.stand_in_id, changed.start, changed.end, since,
  )

  prove every other: Text {
    every minute: Minute {
      every absent_id: Text {
        not is_standing_in(after, building_id, other, absent_id, minute)
          or is_standing_in(before, building_id, other, absent_id, minute)
          or (changed.stand_in_id == other and changed.start <= minute < changed.end)
      }
    }
  }
}

pub proof fn only_the_extra_hours_gain(
  after: State,
  before: State,
  building_id: Str,
  id: Str,
  start: Minute,
  end: Minute,
) {
  require saved_row(before.keyholders, building_id, id) is some(was)
    and saved_row(after.keyholders, building_id, id) is some(now)
    and is_edit_of(after, before, building_id, id, was, now)
    and identical(now.absences, was.absences)
    and every it in now.extra_hours {
      (it.start == start and it.end == end) or was.extra_hours.has(it)
    }

  claim meaning.only_adds_cover(after, before, building_id, id, start, end, none)

  prove every other: Text {
    every minute: Minute {
      every absent_id: Text {
        is_standing_in(after, building_id, other, absent_id, minute)
          == is_standing_in(before, building_id, other, absent_id, minute)
      }
    }
  }
}
