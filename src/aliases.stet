// Saves the names and ids that a flagged person has had, so that no edit shakes off their flag.
import calls
import server/backend { Tx }
import server/private_rows { Private }
import ../share/phone { is_same_number }
import ./access { Opened, saved_row }
import ./flag { Alias, Flag }
import ./keyholder { Details }
import ./meaning { has_flag, keeps_flags }
import ./raised_flags
import ./state { State }

// Every one is read for each of dispatch's screens, so one manager could otherwise stall them all.
const max_aliases_per_flag = 20

// Each flag on this person alone learns their id and this name, if it holds for these details.
pub fn remember(edit db: State, edit tx: Tx, opened: Opened, id: Str, details: Details) {
  claim only_adds_aliases(db, old db, opened.id) and keeps_flags(db, old db)
  claim if succeeds and has_flag(old db, opened.id, id, details) {
    is_known_either_way(db, opened.id, id, details)
  }

  flags = raised_flags.in_building(db, opened)
  (holding, aliases) = (flags.holding(db, opened, id, details), flags.aliases)
  prove every alias in aliases { has_alias(db, opened.id, alias) }
  for done, raised in holding {
    invariant only_adds_aliases(db, old db, opened.id)
    invariant every known in aliases { has_alias(db, opened.id, known) }
    invariant every earlier in holding[..done] {
      earlier.problem.is_for_everyone() or has_alias(db, opened.id, earlier.alias_for(id, details))
    }

    if raised.problem.is_for_everyone() { continue }  // It goes by no name.
    alias = raised.alias_for(id, details)
    if aliases.has(alias) { continue }
    if aliases.count(known => known.flag_id == raised.id) >= max_aliases_per_flag {
      fail calls.invalid(
        "They've been renamed or added again too often since their number was flagged. Take them off the list, and add them with the right number."
      )
    }

    db.aliases.insert((opened.id, tx.new_id()), Private(opened.id, alias))
  }

  prove if holding.size > 0 { is_known_either_way(db, opened.id, id, details) } by {
    alias_is_enough(db, opened.id, holding[0], id, details)
  }
}

// ## For the proofs

pub spec fn only_adds_aliases(after: State, before: State, building_id: Str) -> Bool {
  every key: (Text, Text) {
    identical(after.aliases.row(key), before.aliases.row(key))
      or (key.0 == building_id and before.aliases.row(key) is none)
  }
}

spec fn has_alias(db: State, building_id: Str, alias: Alias) -> Bool {
  any id: Text { saved_row(db.aliases, building_id, id) == alias }
}

pub spec fn is_known_either_way(db: State, building_id: Str, id: Str, details: Details) -> Bool {
  (every new_id: Text { has_flag(db, building_id, new_id, details) }) and every edited: Details {
    not is_same_number(details.phone, edited.phone) or has_flag(db, building_id, id, edited)
  }
}

// A flag that's for everyone, or has an alias for them, holds whichever of their id and their name
// they keep.
proof fn alias_is_enough(db: State, building_id: Str, raised: Flag, id: Str, details: Details) {
  require any flag_id: Text {
    identical(saved_row(db.flags, building_id, flag_id), some(raised))
  }

  require is_same_number(raised.phone, details.phone)
    and (raised.problem.is_for_everyone()
      or has_alias(db, building_id, raised.alias_for(id, details)))
  claim is_known_either_way(db, building_id, id, details)
}
