// Reads a building's flags, and finds those that hold for a keyholder.
import ../share/phone { is_same_number }
import ./access { Opened, saved_row }
import ./flag { Alias, Flag }
import ./keyholder { Details }
import ./meaning { has_flag }
import ./state { State }

// Returns the flags that would hold for someone with these details.
pub fn on_keyholder(db: State, opened: Opened, id: Str, details: Details) -> List<Flag> {
  claim (result.size > 0) == has_flag(db, opened.id, id, details)

  in_building(db, opened).holding(db, opened, id, details)
}

// A building's flags, including those on numbers that have since been corrected.
pub data Flags { raised: List<Flag>, aliases: List<Alias> }

pub spec fn Flags.are_those_of(self, db: State, opened: Opened) -> Bool {
  opened.has_just(db.flags, @raised)
    and if @raised.is_empty() { @aliases.is_empty() } else { opened.has_just(db.aliases, @aliases) }
}

pub fn in_building(db: State, opened: Opened) -> Flags {
  claim result.are_those_of(db, opened)

  raised = opened.values(db.flags)
  if raised.is_empty() { return Flags { raised, aliases: [] } }  // Most buildings have none.
  Flags { raised, aliases: opened.values(db.aliases) }
}

pub fn Flags.holding(self, db: State, opened: Opened, id: Str, details: Details) -> List<Flag> {
  proved require @are_those_of(db, opened)
  claim (result.size > 0) == has_flag(db, opened.id, id, details)
  claim every raised in result { is_same_number(raised.phone, details.phone) }
  claim every raised in result {
    any flag_id: Text {
      identical(saved_row(db.flags, opened.id, flag_id), some(raised))
    }
  }

  @raised.filter(raised => raised.holds_for(@aliases, id, details))
}
