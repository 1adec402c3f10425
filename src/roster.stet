// Reads a building's keyholders, once access.stet has opened it.
import calls
import server/backend { Tx }
import server/private_rows { Private }
import ../share/phone { is_same_number }
import ../share/wall_clock { Minute }
import ./access { Opened, saved_row }
import ./availability { Absence, Schedule }
import ./cover { Gap }
import ./flag { Alias, Flag, is_same_person }
import ./keyholder { Details, Keyholder }
import ./state { State }

pub data Entry { key id: Text, details: Details, absences: List<Absence>, flag: Flag? }

pub fn Entry.schedule(self) -> Schedule {
  // The calling order and its claim both call this, so they'd agree even if it left something out.
  claim result.hours == @details.hours and result.absences == @absences
  claim result.is_flagged == (@flag is not none)

  Schedule { hours: @details.hours, absences: @absences, is_flagged: @flag is not none }
}

// Returns everyone on the building's list, in calling order.
pub fn entries(db: State, opened: Opened) -> List<Entry> {
  // Each entry is one of this building's rows, just as it's saved, and no row is left out.
  claim every entry in result { is_as_saved(db, opened.id, entry) }
  claim every id: Text {
    if db.keyholders.row((opened.id, id)) is not none {
      any entry in result { entry.id == id }
    }
  }

  claim every entry in result {
    every minute: Minute {
      entry.schedule().can_open_up(minute) == is_available(db, opened.id, entry.id, minute)
    }
  }

  claim every minute: Minute {
    has_cover(db, opened.id, minute) == anyone_can_open_up(result, minute)
  }

  claim is_in_order(db, opened.id, result.map(entry => entry.id))

  (flags, aliases) = (flags_of(db, opened), aliases_of(db, opened))
  var rows = opened.rows(db.keyholders)
  rows.sort_by(((_, saved)) => saved.rank)
  rows.map(((id, saved)) => entry_of(id, saved, flags, aliases))
}

// Nobody comes twice, or before someone with a lower rank.
pub spec fn is_in_order(db: State, building_id: Str, ids: [Text]) -> Bool {
  every j in 0..ids.size {
    every i in 0..j { comes_before(db, building_id, ids[i], ids[j]) }
  }
}

pub spec fn comes_before(db: State, building_id: Str, first: Str, second: Str) -> Bool {
  first != second and rank_of(db, building_id, first) <= rank_of(db, building_id, second)
}

pub spec fn rank_of(db: State, building_id: Str, id: Str) -> Int {
  saved_row(db.keyholders, building_id, id)?.rank else 0
}

spec fn is_as_saved(db: State, building_id: Str, entry: Entry) -> Bool {
  saved_row(db.keyholders, building_id, entry.id) is some(saved)
    and entry.details == saved.details
    and entry.absences == saved.absences
    and (entry.flag is not none) == has_flag(db, building_id, entry.id, saved.details)
}

// Whether dispatch has flagged this number of this person, going by the rows that are saved.
pub spec fn has_flag(db: State, building_id: Str, id: Str, details: Details) -> Bool {
  any flag_id: Text {
    saved_row(db.flags, building_id, flag_id) is some(raised)
      and is_same_number(raised.phone, details.phone)
      and knows(db, building_id, raised, id, details.name)
  }
}

spec fn knows(db: State, building_id: Str, raised: Flag, id: Str, name: Str) -> Bool {
  is_same_person(raised.keyholder_id, raised.name, id, name) or any alias_id: Text {
    saved_row(db.aliases, building_id, alias_id) is some(alias)
      and alias.flag_id == raised.id
      and is_same_person(alias.keyholder_id, alias.name, id, name)
  }
}

// Rule 5 of NOTES.md, for a saved row. Every screen's answer is proved against this.
pub spec fn is_available(db: State, building_id: Str, id: Str, minute: Minute) -> Bool {
  saved_row(db.keyholders, building_id, id) is some(saved)
    and (any line in saved.details.hours { line.covers(minute) })
    and (every absence in saved.absences { not (absence.start <= minute < absence.end) })
    and not has_flag(db, building_id, id, saved.details)
}

pub spec fn anyone_can_open_up(entries: [Entry], minute: Minute) -> Bool {
  any entry in entries { entry.schedule().can_open_up(minute) }
}

pub spec fn has_cover(db: State, building_id: Str, minute: Minute) -> Bool {
  opaque
  any id: Text { is_available(db, building_id, id, minute) }
}

// Rule 9 of NOTES.md: the gaps have every minute with no cover, and no other. They're in order and
// never touch, so each is listed whole and counted once.
pub spec fn are_the_gaps(
  db: State,
  building_id: Str,
  found: [Gap],
  start: Minute,
  end: Minute,
) -> Bool {
  (every minute in start..end {
    has_cover(db, building_id, minute) != is_in_gap(found, minute)
  })
    and (every gap in found { start <= gap.start < gap.end <= end })
    and every i in 1..found.size { found[i - 1].end < found[i].start }
}

spec fn is_in_gap(found: [Gap], minute: Minute) -> Bool {
  any gap in found { gap.start <= minute < gap.end }
}

pub fn gaps(listed: [Entry], start: Minute, end: Minute) -> List<Gap> {
  claim every minute in start..end {
    anyone_can_open_up(listed, minute) != is_in_gap(result, minute)
  }

  claim every gap in result { start <= gap.start < gap.end <= end }
  claim every i in 1..result.size { result[i - 1].end < result[i].start }

  cover.gaps(listed.map(entry => entry.schedule()), start, end)
}

fn entry_of(id: Str, saved: Keyholder, flags: [Flag], aliases: [Alias]) -> Entry {
  claim result.id == id and result.details == saved.details and result.absences == saved.absences
  claim if result.flag is some(raised) {
    flags.has(raised) and raised.holds_for(aliases, id, saved.details)
  }

  claim (result.flag is none)
    == (every raised in flags { not raised.holds_for(aliases, id, saved.details) })

  flag = flags.first_where(raised => raised.holds_for(aliases, id, saved.details))
  Entry { id, details: saved.details, absences: saved.absences, flag }
}

pub fn is_flagged(db: State, opened: Opened, id: Str, details: Details) -> Bool {
  claim result == has_flag(db, opened.id, id, details)

  aliases = aliases_of(db, opened)
  flags_of(db, opened).any(raised => raised.holds_for(aliases, id, details))
}

// This includes the flags on numbers that have since been corrected.
fn flags_of(db: State, opened: Opened) -> List<Flag> { opened.values(db.flags) }

fn aliases_of(db: State, opened: Opened) -> List<Alias> { opened.values(db.aliases) }

pub fn find(db: State, opened: Opened, id: Str) -> Keyholder {
  stored = db.keyholders.get((opened.id, id))
    else fail calls.not_found("That keyholder has been taken off the list.")
  opened.read(stored)
}

pub fn save(edit db: State, opened: Opened, id: Str, take saved: Keyholder) {
  db.keyholders.put((opened.id, id), Private(opened.id, saved))
}

// A flag that holds for them, before or after this, learns their id and their name.
pub fn set_details(edit db: State, edit tx: Tx, opened: Opened, id: Str, details: Details) {
  saved = find(db, opened, id)
  add_aliases(edit db, edit tx, opened, id, saved.details)
  add_aliases(edit db, edit tx, opened, id, details)
  save(edit db, opened, id, Keyholder { ..saved, details })
}

fn add_aliases(edit db: State, edit tx: Tx, opened: Opened, id: Str, details: Details) {
  aliases = aliases_of(db, opened)
  for raised in flags_of(db, opened) {
    // This only adds rows to this building, which the proofs of State's rules need to know.
    invariant every key: (Text, Text) {
      identical(db.aliases.row(key), old db.aliases.row(key))
        or (key.0 == opened.id and old db.aliases.row(key) is none)
    }

    alias = raised.alias_for(id, details)
    if raised.holds_for(aliases, id, details) and not aliases.has(alias) {
      db.aliases.insert((opened.id, tx.new_id()), Private(opened.id, alias))
    }
  }
}

pub fn set_order(edit db: State, opened: Opened, ids: [Text]) {
  for rank, id in ids {
    // Only this building's rows change, which the proofs of State's rules need to know.
    invariant every key: (Text, Text) {
      key.0 == opened.id or identical(db.keyholders.row(key), old db.keyholders.row(key))
    }

    _ = db.keyholders.update((opened.id, id), stored => {
      stored = Private(opened.id, Keyholder { ..opened.read(stored), rank })
    })
  }
}
