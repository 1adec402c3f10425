// What a dispatcher reads during an alarm.
import text_search
import server/backend { Now, User }
import ../share/wall_clock { Minute }
import ./access
import ./account
import ./building { Premises }
import ./center
import ./cover
import ./flags { Report }
import ./outlook { end_of_outlook }
import ./roster { Entry }
import ./state { State }

pub data Place { key id: Text, name: Text, address: Text, available: Int }

// The page has every building, so that a search never waits for the network.
export query directory(user: User, db: State, now: Now) -> List<Place> {
  minute = center.minute_of(db, now)
  places = access.open_all(db, user, :dispatch).map(opened => Place {
    id: opened.id,
    name: opened.building.premises.name,
    address: opened.building.premises.address,
    available: calling_order(roster.entries(db, opened), minute).size,
  })

  places.sorted_by(place => text_search.fold(place.name))
}

// `until` is none if they're available for as far ahead as the chart goes.
pub data Contact { key id: Text, name: Text, phone: Text, note: Text, until: Minute? }

// The next person to become available. Their number isn't sent until they are.
pub data Relief { name: Text, from: Minute }

pub data CallSheet {
  premises: Premises,
  manager: Text,
  checked_at: Minute,
  now: Minute,
  contacts: List<Contact>,
  relief: Relief?,
  flagged: List<Report>,
}

export query call_sheet(user: User, db: State, now: Now, building_id: Text) -> CallSheet {
  opened = access.open(db, user, building_id, :dispatch)
  (entries, minute) = (roster.entries(db, opened), center.minute_of(db, now))
  CallSheet {
    premises: opened.building.premises,
    manager: account.name_of(db, opened.building.manager_id),
    checked_at: center.minute_of(db, opened.building.checked_at),
    now: minute,
    contacts: calling_order(entries, minute).map(entry => contact(entry, minute)),
    relief: entries.filter_map(entry => relief(entry, minute)).min_by(it => it.from),
    flagged: flags.reports(db, opened),
  }
}

pub fn calling_order(entries: [Entry], now: Minute) -> List<Entry> {
  // It's everyone who can open up, in the manager's order.
  claim result == entries.filter(entry => entry.schedule().can_open_up(now))

  // Nobody is called on a flagged number, or while they're away.
  claim every entry in result { entry.flag is none }
  claim every entry in result {
    every absence in entry.absences { not (absence.start <= now < absence.end) }
  }

  entries.filter(entry => entry.schedule().status_at(now) is :available)
}

fn contact(entry: Entry, now: Minute) -> Contact {
  until = cover.gaps([entry.schedule()], now, end_of_outlook(now)).first()?.start
  details = entry.details
  Contact { id: entry.id, name: details.name, phone: details.phone, note: details.note, until }
}

fn relief(entry: Entry, now: Minute) -> Relief? {
  gaps = cover.gaps([entry.schedule()], now, end_of_outlook(now))
  gap = try gaps.first()
  if gap.start > now or gap.end == end_of_outlook(now) { return none }
  Relief { name: entry.details.name, from: gap.end }
}
