// What a dispatcher reads during an alarm.
part dispatch_proofs

import text_search
import server/backend { Now, User }
import ../share/wall_clock { Minute }
import ./access { Opened, saved_row }
import ./account
import ./building { Premises }
import ./center
import ./cover
import ./flags { Report }
import ./in_charge
import ./meaning
import ./outlook { end_of_outlook }
import ./roles { Role }
import ./roster { Entry }
import ./state { State, database }

pub data Place { key id: Text, name: Text, address: Text, available: Int }

// The page has every building, so that a search never waits for the network.
export query directory(user: User, db: State, now: Now) -> List<Place> {
  claim succeeds == (user.role >= Role.dispatcher.rank())
  claim if succeeds {
    every id: Text {
      (db.buildings.row(id) is not none) == any place in result { place.id == id }
    }
  }

  claim if succeeds {
    every place in result {
      (place.available > 0) == meaning.has_cover(db, place.id, center.minute_of(db, now))
    }
  }

  // Nobody picks one building's name or address, and gets another's keyholders.
  claim if succeeds {
    every place in result { is_labeled(place, db.buildings.row(place.id)?.premises) }
  }

  minute = center.minute_of(db, now)
  places = access.open_all(db, user, :dispatch).map(opened => place_of(db, opened, minute))
  places.sorted_by(place => text_search.fold(place.name))
}

spec fn is_labeled(place: Place, saved: Premises?) -> Bool {
  saved?.name == place.name and saved?.address == place.address
}

fn place_of(db: State, opened: Opened, now: Minute) -> Place {
  claim is_labeled(result, opened.building.premises)
  claim result.id == opened.id and (result.available > 0) == meaning.has_cover(db, opened.id, now)

  Place {
    id: opened.id,
    name: opened.building.premises.name,
    address: opened.building.premises.address,
    available: calling_order(roster.entries(db, opened), now).size,
  }
}

// Returns the ids of those who have a building, but aren't an active manager. This is apart from
// the screens' own queries, since one that takes `db` can't read the accounts.
export query inactive_managers(user: User) -> List<Text> {
  claim succeeds == (user.role >= Role.dispatcher.rank())

  access.check_role(user, :dispatch)
  buildings = database.state().buildings
  inactive = database.members().list().items.filter(it => not in_charge.is_active(it, :manager))
  inactive.map(it => it.id).filter(id => buildings.count_by(it => it.manager, id) > 0)
}

// `until` is none if they're available for as far ahead as the chart goes.
pub data Contact {
  key id: Text,
  name: Text,
  phone: Text,
  note: Text,
  stands_in_for: List<Text> = [],
  until: Minute?,
}

// The next person to become available. Their number isn't sent until they are.
pub data Relief { name: Text, from: Minute }

pub data CallSheet {
  premises: Premises,
  manager_id: Text,
  manager: Text,
  checked_at: Minute,
  now: Minute,
  contacts: List<Contact>,
  relief: Relief?,
  flagged: List<Report>,
}

export query call_sheet(user: User, db: State, now: Now, building_id: Text) -> CallSheet {
  claim succeeds == access.is_let_in(db, user, building_id, :dispatch)
  claim if succeeds { result.now == center.minute_of(db, now) }
  claim if succeeds { db.buildings.row(building_id)?.premises == result.premises }

  // It has everyone who is available, once each and in calling order, and nobody else.
  claim if succeeds {
    is_calling_order(db, building_id, result.contacts, result.now)
  }

  // Whatever gave them their hours, nobody is on it while they're away or flagged.
  claim if succeeds {
    every it in result.contacts {
      saved_row(db.keyholders, building_id, it.id) is some(saved)
        and not meaning.has_flag(db, building_id, it.id, saved.details)
        and every absence in saved.absences { not (absence.start <= result.now < absence.end) }
    }
  }

  // Nobody is called on a number that's flagged as not in service there.
  claim if succeeds {
    every it in result.contacts { not meaning.is_dead(db, building_id, it.phone) }
  }

  // With nobody to call, the wait that it gives is just as long as the gap on the manager's chart.
  claim if succeeds and result.contacts.is_empty() {
    (every minute in result.now..(result.relief?.from else end_of_outlook(result.now)) {
      not meaning.has_cover(db, building_id, minute)
    }) and (if result.relief is some(due) { meaning.has_cover(db, building_id, due.from) })
  }

  opened = access.open(db, user, building_id, :dispatch)
  (entries, minute) = (roster.entries(db, opened), center.minute_of(db, now))
  available = calling_order(entries, minute)
  contacts = contacts_of(available, minute)
  proof contacts_are_the_calling_order(db, building_id, entries, available, contacts, minute)
  CallSheet {
    premises: opened.building.premises,
    manager_id: opened.building.manager_id,
    manager: account.name_of(db, opened.building.manager_id),
    checked_at: center.minute_of(db, opened.building.checked_at),
    now: minute,
    contacts,
    relief: first_relief(entries, minute, end_of_outlook(minute)),
    flagged: flags.reports(db, opened),
  }
}

fn calling_order(entries: [Entry], now: Minute) -> List<Entry> {
  proved require every j in 0..entries.size {
    every i in 0..j { entries[i].id != entries[j].id }
  }

  claim is_order_of(entries, result, now)

  // Nobody is called on a flagged number, or while they're away.
  claim every entry in result { entry.flags.is_empty() }
  claim every entry in result {
    every absence in entry.absences { not (absence.start <= now < absence.end) }
  }

  available = entries.filter(entry => entry.schedule().status_at(now) is :available)
  available.sorted_by(entry => entry.schedule().place_at(now))
}

fn contacts_of(available: [Entry], now: Minute) -> List<Contact> {
  claim are_contacts_of(available, result, now)

  available.map(entry => contact(entry, now))
}

fn contact(entry: Entry, now: Minute) -> Contact {
  claim is_contact_of(entry, result, now)

  // They can be called until then, and no longer.
  claim every minute in now..(result.until else end_of_outlook(now)) {
    entry.schedule().can_open_up(minute)
  }

  claim if result.until is some(until) { not entry.schedule().can_open_up(until) }

  until = cover.gaps([entry.schedule()], now, end_of_outlook(now)).first()?.start
  details = entry.details
  stands_in_for = entry.lent_hours.filter(lent => lent.covers(now)).map(lent => lent.name)
  Contact {
    id: entry.id,
    name: details.name,
    phone: details.phone,
    note: details.note,
    stands_in_for,
    until,
  }
}

fn first_relief(entries: [Entry], now: Minute, end: Minute) -> Relief? {
  claim if result is some(due) { roster.anyone_can_open_up(entries, due.from) }
  claim roster.anyone_can_open_up(entries, now) or every minute in now..(result?.from else end) {
    not roster.anyone_can_open_up(entries, minute)
  }

  // Of those who are due together, it's the one who would then be called first.
  placed = entries.filter_map(entry => {
    due = try relief(entry, now, end)
    (due, entry.schedule().place_at(due.from))
  })

  placed.min_by(((due, place)) => (due.from, place)).map(it => it.0)
}

fn relief(entry: Entry, now: Minute, end: Minute) -> Relief? {
  // Someone who can't be called now is due at the first minute that they can.
  spec schedule = entry.schedule()
  claim if result is some(due) { now < due.from < end and schedule.can_open_up(due.from) }

  claim schedule.can_open_up(now)
    or every minute in now..(result?.from else end) { not schedule.can_open_up(minute) }

  gaps = cover.gaps([entry.schedule()], now, end)
  gap = try gaps.first()
  if gap.start > now or gap.end == end { return none }
  Relief { name: entry.details.name, from: gap.end }
}
