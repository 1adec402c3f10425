// Reads a building's keyholders, once access.stet has opened it.
import calls
import server/backend { Tx }
import server/private_rows { Private }
import ./access { Opened }
import ./availability { Absence, Schedule }
import ./flag { Alias, Flag }
import ./keyholder { Details, Keyholder }
import ./state { State }

pub data Entry { key id: Text, details: Details, absences: List<Absence>, flag: Flag? }

pub fn Entry.schedule(self) -> Schedule {
  // The calling order and its claim both call this, so they'd agree even if it left something out.
  claim result.hours == @details.hours and result.absences == @absences
  claim result.is_flagged == (@flag is not none)

  Schedule { hours: @details.hours, absences: @absences, is_flagged: @flag is not none }
}

// Returns everyone on the building's list, in calling order.
pub fn entries(db: State, opened: Opened) -> List<Entry> {
  (flags, aliases) = (flags_of(db, opened), aliases_of(db, opened))
  var rows =
    db.keyholders.all().under(opened.id).map(row => (row.key().1, opened.read(row.value())))
  rows.sort_by(((_, saved)) => saved.rank)
  rows.map(((id, saved)) => entry_of(id, saved, flags, aliases))
}

fn entry_of(id: Str, saved: Keyholder, flags: [Flag], aliases: [Alias]) -> Entry {
  claim (result.flag is none)
    == (every raised in flags { not raised.holds_for(aliases, id, saved.details) })

  flag = flags.first_where(raised => raised.holds_for(aliases, id, saved.details))
  Entry { id, details: saved.details, absences: saved.absences, flag }
}

pub fn is_flagged(db: State, opened: Opened, id: Str, details: Details) -> Bool {
  aliases = aliases_of(db, opened)
  flags_of(db, opened).any(raised => raised.holds_for(aliases, id, details))
}

// This includes the flags on numbers that have since been corrected.
fn flags_of(db: State, opened: Opened) -> List<Flag> {
  db.flags.all().under(opened.id).map(row => opened.read(row.value()))
}

fn aliases_of(db: State, opened: Opened) -> List<Alias> {
  db.aliases.all().under(opened.id).map(row => opened.read(row.value()))
}

pub fn find(db: State, opened: Opened, id: Str) -> Keyholder {
  stored = db.keyholders.get((opened.id, id))
    else fail calls.not_found("That keyholder has been taken off the list.")
  opened.read(stored)
}

pub fn save(edit db: State, opened: Opened, id: Str, take saved: Keyholder) {
  db.keyholders.put((opened.id, id), Private(opened.id, saved))
}

// A flag that holds for them, before or after this, learns their id and their name.
pub fn set_details(edit db: State, edit tx: Tx, opened: Opened, id: Str, details: Details) {
  saved = find(db, opened, id)
  add_aliases(edit db, edit tx, opened, id, saved.details)
  add_aliases(edit db, edit tx, opened, id, details)
  save(edit db, opened, id, Keyholder { ..saved, details })
}

fn add_aliases(edit db: State, edit tx: Tx, opened: Opened, id: Str, details: Details) {
  aliases = aliases_of(db, opened)
  for raised in flags_of(db, opened) {
    // This only adds rows to this building, which the proofs of State's rules need to know.
    invariant every key: (Text, Text) {
      identical(db.aliases.row(key), old db.aliases.row(key))
        or (key.0 == opened.id and old db.aliases.row(key) is none)
    }

    alias = raised.alias_for(id, details)
    if raised.holds_for(aliases, id, details) and not aliases.has(alias) {
      db.aliases.insert((opened.id, tx.new_id()), Private(opened.id, alias))
    }
  }
}

pub fn set_order(edit db: State, opened: Opened, ids: [Text]) {
  for rank, id in ids {
    // Only this building's rows change, which the proofs of State's rules need to know.
    invariant every key: (Text, Text) {
      key.0 == opened.id or identical(db.keyholders.row(key), old db.keyholders.row(key))
    }

    _ = db.keyholders.update((opened.id, id), stored => {
      stored = Private(opened.id, Keyholder { ..opened.read(stored), rank })
    })
  }
}
