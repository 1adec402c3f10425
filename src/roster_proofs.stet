// The lemmas that roster.stet's claims need.
part of roster

pub proof fn list_shows_cover(db: State, building_id: Str, listed: [Entry]) {
  require is_the_list(db, building_id, listed)
  claim every entry in listed {
    every minute: Minute {
      entry.schedule().can_open_up(minute) == is_available(db, building_id, entry.id, minute)
    }
  }

  claim every minute: Minute {
    has_cover(db, building_id, minute) == anyone_can_open_up(listed, minute)
  }
}

spec fn only_adds_aliases(after: State, before: State, building_id: Str) -> Bool {
  every key: (Text, Text) {
    identical(after.aliases.row(key), before.aliases.row(key))
      or (key.0 == building_id and before.aliases.row(key) is none)
  }
}

spec fn has_alias(db: State, building_id: Str, alias: Alias) -> Bool {
  any id: Text { saved_row(db.aliases, building_id, id) == alias }
}

// A flag that's for everyone, or has an alias for them, holds whichever of their id and their name
// they keep.
proof fn alias_is_enough(db: State, building_id: Str, raised: Flag, id: Str, details: Details) {
  require any flag_id: Text {
    identical(saved_row(db.flags, building_id, flag_id), some(raised))
  }

  require is_same_number(raised.phone, details.phone)
    and (raised.problem.is_for_everyone()
      or has_alias(db, building_id, raised.alias_for(id, details)))
  claim is_known_either_way(db, building_id, id, details)
}

spec fn is_known_either_way(db: State, building_id: Str, id: Str, details: Details) -> Bool {
  (every new_id: Text { has_flag(db, building_id, new_id, details) }) and every edited: Details {
    not is_same_number(details.phone, edited.phone) or has_flag(db, building_id, id, edited)
  }
}
