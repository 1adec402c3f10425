// What the call sheet's claims in dispatch.stet mean, and the lemmas that they need.
part of dispatch

// It has everyone who is available and nobody else, each once, at their place, and with the name
// and number that are saved for them.
spec fn is_calling_order(db: State, building_id: Str, contacts: [Contact], now: Minute) -> Bool {
  (every id: Text {
    meaning.is_available(db, building_id, id, now) == any it in contacts { it.id == id }
  })
    and (every it in contacts {
      saved_row(db.keyholders, building_id, it.id)?.details is some(saved)
        and it.name == saved.name
        and it.phone == saved.phone
        and it.note == saved.note
        and names_the_absent(db, building_id, it, now)
    })
    and every j in 0..contacts.size {
      every i in 0..j {
        contacts[i].id != contacts[j].id
          and meaning.is_called_before(db, building_id, contacts[i].id, contacts[j].id, now)
      }
    }
}

// It names just those whom they're standing in for at this minute.
spec fn names_the_absent(db: State, building_id: Str, it: Contact, now: Minute) -> Bool {
  opaque
  every name: Text {
    it.stands_in_for.has(name) == any absent_id: Text {
      meaning.is_standing_in(db, building_id, it.id, absent_id, now)
        and saved_row(db.keyholders, building_id, absent_id)?.details.name == name
    }
  }
}

// It's everyone who can open up, each once and at their place.
spec fn is_order_of(entries: [Entry], available: [Entry], now: Minute) -> Bool {
  (every entry in available {
    entry.schedule().can_open_up(now) and any it in entries { identical(it, entry) }
  })
    and (every entry in entries {
      not entry.schedule().can_open_up(now) or any it in available { identical(it, entry) }
    })
    and every j in 0..available.size {
      every i in 0..j {
        available[i].id != available[j].id
          and available[i].schedule().place_at(now) <= available[j].schedule().place_at(now)
      }
    }
}

spec fn are_contacts_of(available: [Entry], contacts: [Contact], now: Minute) -> Bool {
  contacts.size == available.size
    and every i in 0..contacts.size { is_contact_of(available[i], contacts[i], now) }
}

spec fn is_contact_of(entry: Entry, it: Contact, now: Minute) -> Bool {
  details = entry.details
  it.id == entry.id
    and it.name == details.name
    and it.phone == details.phone
    and it.note == details.note
    and every name: Text {
      it.stands_in_for.has(name)
        == any lent in entry.lent_hours { lent.covers(now) and lent.name == name }
    }
}

proof fn contacts_are_the_calling_order(
  db: State,
  building_id: Str,
  entries: [Entry],
  available: [Entry],
  contacts: [Contact],
  now: Minute,
) {
  require roster.is_the_list(db, building_id, entries)
  require is_order_of(entries, available, now) and are_contacts_of(available, contacts, now)
  claim is_calling_order(db, building_id, contacts, now)

  roster.list_shows_cover(db, building_id, entries)
  prove every entry in available { meaning.is_available(db, building_id, entry.id, now) }
  prove every it in contacts { meaning.is_available(db, building_id, it.id, now) }
  prove every entry in available {
    any it in contacts { it.id == entry.id }
  }

  prove every entry in entries {
    if meaning.is_available(db, building_id, entry.id, now) {
      any it in contacts { it.id == entry.id }
    }
  }

  prove every id: Text {
    meaning.is_available(db, building_id, id, now) == any it in contacts { it.id == id }
  }

  prove every entry in available { roster.is_as_saved(db, building_id, entry) }
  prove every i in 0..contacts.size { names_the_absent(db, building_id, contacts[i], now) } by {
    contact_names_the_absent(db, building_id, available[i], contacts[i], now)
  }

  prove every j in 0..available.size {
    every i in 0..j {
      meaning.is_called_before(db, building_id, available[i].id, available[j].id, now)
    }
  } by {
    roster.places_give_the_order(db, building_id, available[i], available[j], now)
  }
}

proof fn contact_names_the_absent(
  db: State,
  building_id: Str,
  entry: Entry,
  it: Contact,
  now: Minute,
) {
  require roster.are_lent_to(db, building_id, entry.id, entry.lent_hours)
  require is_contact_of(entry, it, now)
  claim names_the_absent(db, building_id, it, now)
}
