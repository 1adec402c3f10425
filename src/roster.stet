// Reads a building's keyholders, once access.stet has opened it.
part roster_proofs

import calls
import ../share/wall_clock { Minute }
import ./access { Opened, saved_row }
import ./availability { Absence, ExtraHours, LentHours, Schedule }
import ./cover { Gap }
import ./flag { Flag }
import ./keyholder { Details, Keyholder }
import ./meaning {
  comes_before, has_cover, has_flag, is_available, is_in_gap, is_standing_in, rank_of,
}
import ./raised_flags
import ./state { State }

// `flags` are those that hold for them, oldest first.
pub data Entry {
  key id: Text,
  details: Details,
  rank: Int,
  extra_hours: List<ExtraHours>,
  lent_hours: List<LentHours>,
  absences: List<Absence>,
  flags: List<Flag>,
}

pub fn Entry.is_flagged(self) -> Bool { not @flags.is_empty() }

pub fn Entry.schedule(self) -> Schedule {
  // The calling order and its claim both call this, so they'd agree even if it left something out.
  claim result.hours == @details.hours and result.absences == @absences
  claim result.extra_hours == @extra_hours and result.lent_hours == @lent_hours
  claim result.is_flagged == (@flags.size > 0) and result.rank == @rank

  Schedule {
    hours: @details.hours,
    extra_hours: @extra_hours,
    lent_hours: @lent_hours,
    absences: @absences,
    is_flagged: @is_flagged(),
    rank: @rank,
  }
}

// Returns everyone on the building's list, in the saved order.
pub fn entries(db: State, opened: Opened) -> List<Entry> {
  claim is_the_list(db, opened.id, result)
  claim every minute: Minute {
    has_cover(db, opened.id, minute) == anyone_can_open_up(result, minute)
  }

  flags = raised_flags.in_building(db, opened)
  var rows = opened.rows(db.keyholders)
  rows.sort_by(((_, saved)) => saved.rank)
  prove every (id, saved) in rows {
    identical(saved_row(db.keyholders, opened.id, id), some(saved))
  }

  prove every (id, saved) in rows { rank_of(db, opened.id, id) == saved.rank }
  prove every j in 0..rows.size {
    every i in 0..j { comes_before(db, opened.id, rows[i].0, rows[j].0) }
  }

  prove are_the_rows(db, opened.id, rows)
  listed = rows.map(((id, saved)) => {
    holding = flags.holding(db, opened, id, saved.details)
    Entry {
      id,
      details: saved.details,
      rank: saved.rank,
      extra_hours: saved.extra_hours,
      lent_hours: lent_to(db, opened, id, rows),
      absences: saved.absences,
      flags: holding,
    }
  })

  prove every entry in listed { is_as_saved(db, opened.id, entry) }
  proof list_shows_cover(db, opened.id, listed)
  listed
}

// Returns the hours of each person who has this one as a stand-in.
fn lent_to(db: State, opened: Opened, id: Str, rows: [(Text, Keyholder)]) -> List<LentHours> {
  proved require are_the_rows(db, opened.id, rows)
  claim are_lent_to(db, opened.id, id, result)

  rows.filter_map(((absent_id, absent)) => lent_by(absent_id, absent, id))
}

fn lent_by(keyholder_id: Str, absent: Keyholder, id: Str) -> LentHours? {
  claim if result is some(lent) {
    lent.keyholder_id == keyholder_id
      and lent.name == absent.details.name
      and lent.rank == absent.rank
      and every minute: Minute { lent.covers(minute) == meaning.lends(absent, id, minute) }
  } else {
    every minute: Minute { not meaning.lends(absent, id, minute) }
  }

  absences = absent.absences.filter(absence => absence.stand_in_id == id)
  if absences.is_empty() { return none }
  LentHours {
    keyholder_id,
    name: absent.details.name,
    rank: absent.rank,
    hours: absent.details.hours,
    absences,
  }
}

// Each entry is one of the building's rows, just as it's saved. No row is left out, and they're in
// the manager's order.
pub spec fn is_the_list(db: State, building_id: Str, listed: [Entry]) -> Bool {
  (every entry in listed { is_as_saved(db, building_id, entry) })
    and (every id: Text {
      saved_row(db.keyholders, building_id, id) is none or any entry in listed { entry.id == id }
    })
    and every j in 0..listed.size {
      every i in 0..j { comes_before(db, building_id, listed[i].id, listed[j].id) }
    }
}

pub spec fn is_as_saved(db: State, building_id: Str, entry: Entry) -> Bool {
  saved_row(db.keyholders, building_id, entry.id) is some(saved)
    and identical(entry.details, saved.details)
    and entry.rank == saved.rank
    and are_lent_to(db, building_id, entry.id, entry.lent_hours)
    and identical(entry.extra_hours, saved.extra_hours)
    and identical(entry.absences, saved.absences)
    and (entry.flags.size > 0) == has_flag(db, building_id, entry.id, saved.details)
}

// They're the hours of just those whom this person stands in for, at just those minutes.
pub spec fn are_lent_to(db: State, building_id: Str, id: Str, lent_hours: [LentHours]) -> Bool {
  opaque
  (every lent in lent_hours {
    saved_row(db.keyholders, building_id, lent.keyholder_id) is some(absent)
      and lent.name == absent.details.name
      and lent.rank == absent.rank
      and every minute: Minute {
        lent.covers(minute) == is_standing_in(db, building_id, id, lent.keyholder_id, minute)
      }
  })
    and every absent_id: Text {
      every minute: Minute {
        not is_standing_in(db, building_id, id, absent_id, minute)
          or any lent in lent_hours { lent.keyholder_id == absent_id }
      }
    }
}

pub spec fn anyone_can_open_up(entries: [Entry], minute: Minute) -> Bool {
  any entry in entries { entry.schedule().can_open_up(minute) }
}

pub fn gaps(listed: [Entry], start: Minute, end: Minute) -> List<Gap> {
  claim every minute in start..end {
    anyone_can_open_up(listed, minute) != is_in_gap(result, minute)
  }

  claim every gap in result { start <= gap.start < gap.end <= end }
  claim every i in 1..result.size { result[i - 1].end < result[i].start }

  cover.gaps(listed.map(entry => entry.schedule()), start, end)
}

pub fn find(db: State, opened: Opened, id: Str) -> Keyholder {
  claim if succeeds {
    identical(saved_row(db.keyholders, opened.id, id), some(result))
  }

  stored = db.keyholders.get((opened.id, id))
    else fail calls.not_found("That keyholder has been taken off the list.")
  opened.read(stored)
}
