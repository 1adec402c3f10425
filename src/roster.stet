// Reads a building's keyholders, once access.stet has opened it.
import calls
import server/private_rows { Private }
import ./access { Opened }
import ./availability { Absence, Schedule }
import ./keyholder { Details, Keyholder }
import ./state { State }

pub data Entry { key id: Text, details: Details, absences: List<Absence> }

pub fn Entry.schedule(self) -> Schedule { Schedule { hours: @details.hours, absences: @absences } }

// Returns everyone on the building's list, in calling order.
pub fn entries(db: State, opened: Opened) -> List<Entry> {
  var rows =
    db.keyholders.all().under(opened.id).map(row => (row.key().1, opened.read(row.value())))
  rows.sort_by(((_, saved)) => saved.rank)
  rows.map(((id, saved)) => Entry { id, details: saved.details, absences: saved.absences })
}

pub fn find(db: State, opened: Opened, id: Str) -> Keyholder {
  stored = db.keyholders.get((opened.id, id))
    else fail calls.not_found("That keyholder has been taken off the list.")
  opened.read(stored)
}

pub fn save(edit db: State, opened: Opened, id: Str, take saved: Keyholder) {
  db.keyholders.put((opened.id, id), Private(opened.id, saved))
}
