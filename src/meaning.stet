// What the rules in NOTES.md mean for the rows that are saved. Only claims use this, and each
// screen's answer is proved against it. Don't share it with the code, or one slip would be in both.
import ../share/phone { is_same_number }
import ../share/wall_clock { Minute }
import ./access { PrivateTable, saved_row }
import ./cover { Gap }
import ./flag { Alias, Flag, is_same_person }
import ./keyholder { Details, Keyholder }
import ./state { State }

// Rule 5.
pub spec fn is_available(db: State, building_id: Str, id: Str, minute: Minute) -> Bool {
  saved_row(db.keyholders, building_id, id) is some(saved)
    and ((any line in saved.details.hours { line.covers(minute) })
      or (any extra in saved.extra_hours { extra.start <= minute < extra.end })
      or any absent_id: Text { is_standing_in(db, building_id, id, absent_id, minute) })
    and (every absence in saved.absences { not (absence.start <= minute < absence.end) })
    and not has_flag(db, building_id, id, saved.details)
}

// Rule 7.
pub spec fn is_standing_in(
  db: State,
  building_id: Str,
  id: Str,
  absent_id: Str,
  minute: Minute,
) -> Bool {
  saved_row(db.keyholders, building_id, absent_id) is some(absent) and lends(absent, id, minute)
}

pub spec fn lends(absent: Keyholder, id: Str, minute: Minute) -> Bool {
  (any it in absent.absences { it.stand_in_id == id and it.start <= minute < it.end })
    and any line in absent.details.hours { line.covers(minute) }
}

pub spec fn has_cover(db: State, building_id: Str, minute: Minute) -> Bool {
  opaque
  any id: Text { is_available(db, building_id, id, minute) }
}

// Rule 5 rests on nobody's time away being lost.
pub spec fn keeps_time_away(after: State, before: State) -> Bool {
  every key: (Text, Text) {
    identical(
      saved_row(after.keyholders, key.0, key.1)?.absences,
      saved_row(before.keyholders, key.0, key.1)?.absences,
    )
  }
}

pub spec fn keeps_extra_hours(after: State, before: State) -> Bool {
  every key: (Text, Text) {
    identical(
      saved_row(after.keyholders, key.0, key.1)?.extra_hours,
      saved_row(before.keyholders, key.0, key.1)?.extra_hours,
    )
  }
}

// Rule 5: a change makes nobody available who wasn't, apart from that one person from `start` to
// `end`. This leaves out any time before `since`, for a change that forgets old time away.
pub spec fn only_adds_cover(
  after: State,
  before: State,
  building_id: Str,
  person_id: Text?,
  start: Minute,
  end: Minute,
  since: Minute?,
) -> Bool {
  opaque
  every id: Text {
    every minute: Minute {
      (since is some(first) and minute < first)
        or not is_available(after, building_id, id, minute)
        or is_available(before, building_id, id, minute)
        or (person_id == id and start <= minute < end)
    }
  }
}

// Nobody else changes, except that time away in that building may lose this person as its stand-in.
pub spec fn only_loses_keyholder(after: State, before: State, building_id: Str, id: Str) -> Bool {
  opaque
  every key: (Text, Text) {
    identical(after.keyholders.row(key), before.keyholders.row(key))
      or (key.0 == building_id
        and (key.1 == id
          or (saved_row(before.keyholders, key.0, key.1) is some(was)
            and saved_row(after.keyholders, key.0, key.1) is some(now)
            and only_loses_stand_in(now, was, id))))
  }
}

pub spec fn only_loses_stand_in(now: Keyholder, was: Keyholder, id: Str) -> Bool {
  opaque
  identical(now.details, was.details)
    and now.rank == was.rank
    and identical(now.extra_hours, was.extra_hours)
    and now.absences.size == was.absences.size
    and every i in 0..was.absences.size {
      (earlier, later) = (was.absences[i], now.absences[i])
      later.id == earlier.id
        and later.start == earlier.start
        and later.end == earlier.end
        and if earlier.stand_in_id == id {
          later.stand_in_id is none
        } else {
          later.stand_in_id == earlier.stand_in_id
        }
    }
}

// Rule 8: nobody comes twice, and one of the first person's places is as early as any of the
// second's. Two at one place go by their own.
pub spec fn is_called_before(
  db: State,
  building_id: Str,
  first: Str,
  second: Str,
  minute: Minute,
) -> Bool {
  opaque
  first != second and any early: Text {
    has_place_of(db, building_id, first, early, minute) and every late: Text {
      not has_place_of(db, building_id, second, late, minute)
        or rank_of(db, building_id, early) < rank_of(db, building_id, late)
        or (rank_of(db, building_id, early) == rank_of(db, building_id, late)
          and rank_of(db, building_id, first) <= rank_of(db, building_id, second))
    }
  }
}

pub spec fn has_place_of(
  db: State,
  building_id: Str,
  id: Str,
  other_id: Str,
  minute: Minute,
) -> Bool {
  other_id == id or is_standing_in(db, building_id, id, other_id, minute)
}

// The saved order: nobody comes twice, or before someone with a lower rank.
pub spec fn comes_before(db: State, building_id: Str, first: Str, second: Str) -> Bool {
  first != second and rank_of(db, building_id, first) <= rank_of(db, building_id, second)
}

pub spec fn rank_of(db: State, building_id: Str, id: Str) -> Int {
  saved_row(db.keyholders, building_id, id)?.rank else 0
}

// Rule 9: the gaps have every minute with no cover, and no other. They're in order and never touch,
// so each is listed whole and counted once.
pub spec fn are_the_gaps(
  db: State,
  building_id: Str,
  found: [Gap],
  start: Minute,
  end: Minute,
) -> Bool {
  (every minute in start..end {
    has_cover(db, building_id, minute) != is_in_gap(found, minute)
  })
    and (every gap in found { start <= gap.start < gap.end <= end })
    and every i in 1..found.size { found[i - 1].end < found[i].start }
}

// They're the first of the gaps up to `end`, and are just those that begin within 24 hours.
pub spec fn are_the_gaps_soon(
  db: State,
  building_id: Str,
  found: [Gap],
  now: Minute,
  end: Minute,
) -> Bool {
  opaque
  (every minute in now..now + 24 * 60 {
    has_cover(db, building_id, minute) or is_in_gap(found, minute)
  })
    and (every gap in found {
      now <= gap.start < now + 24 * 60
        and gap.start < gap.end <= end
        and (every minute in gap.start..gap.end { not has_cover(db, building_id, minute) })
        and (gap.end == end or has_cover(db, building_id, gap.end))
    })
    and every i in 1..found.size { found[i - 1].end < found[i].start }
}

pub spec fn is_covered_for_a_day(db: State, building_id: Str, now: Minute) -> Bool {
  opaque
  every minute in now..now + 24 * 60 { has_cover(db, building_id, minute) }
}

pub spec fn is_in_gap(found: [Gap], minute: Minute) -> Bool {
  any gap in found { gap.start <= minute < gap.end }
}

// Rule 10: someone who was flagged, and still has that number, is still flagged.
pub spec fn flag_outlasts_edit(after: State, before: State, building_id: Str, id: Str) -> Bool {
  was = saved_row(before.keyholders, building_id, id)?.details else return true
  now = saved_row(after.keyholders, building_id, id)?.details else return true
  not has_flag(before, building_id, id, was)
    or not is_same_number(was.phone, now.phone)
    or has_flag(after, building_id, id, now)
}

// Any name and number that a flag held for, it still does.
pub spec fn keeps_flags(after: State, before: State) -> Bool {
  every key: (Text, Text) {
    every details: Details {
      not has_flag(before, key.0, key.1, details) or has_flag(after, key.0, key.1, details)
    }
  }
}

// Rule 11. This asks nothing about whose number it is, so it doesn't share a slip with `has_flag`.
pub spec fn is_dead(db: State, building_id: Str, phone: Str) -> Bool {
  any flag_id: Text {
    saved_row(db.flags, building_id, flag_id) is some(raised)
      and raised.problem is :not_in_service
      and is_same_number(raised.phone, phone)
  }
}

// The call sheet, the directory and every list of gaps are proved against `is_available`.
pub proof fn dead_number_is_never_cover(db: State, building_id: Str, id: Str, minute: Minute) {
  require saved_row(db.keyholders, building_id, id) is some(saved)
    and is_dead(db, building_id, saved.details.phone)
  claim not is_available(db, building_id, id, minute)
}

// Whether dispatch has flagged this number of this person.
pub spec fn has_flag(db: State, building_id: Str, id: Str, details: Details) -> Bool {
  any_holds(db.flags, db.aliases, building_id, id, details)
}

// This takes just its two tables, so a proof sees at once that other changes don't affect it.
spec fn any_holds(
  flags: PrivateTable<Flag>,
  aliases: PrivateTable<Alias>,
  building_id: Str,
  id: Str,
  details: Details,
) -> Bool {
  opaque
  any flag_id: Text {
    saved_row(flags, building_id, flag_id) is some(raised)
      and holds(aliases, building_id, raised, id, details)
  }
}

pub spec fn holds(
  aliases: PrivateTable<Alias>,
  building_id: Str,
  raised: Flag,
  id: Str,
  details: Details,
) -> Bool {
  is_same_number(raised.phone, details.phone)
    and (raised.problem is :not_in_service
      or is_same_person(raised.keyholder_id, raised.name, id, details.name)
      or any alias_id: Text {
        saved_row(aliases, building_id, alias_id) is some(alias)
          and alias.flag_id == raised.id
          and is_same_person(alias.keyholder_id, alias.name, id, details.name)
      })
}
