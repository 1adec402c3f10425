// A dispatcher's report of a wrong number. It's kept apart from the keyholder, so that a dispatcher
// never writes to a manager's rows, and a manager never writes to a dispatcher's.
import unicode
import ../share/phone { Phone, is_same_number }
import ./keyholder { Details, KeyholderName, Note }

pub table Problem | label: Str {
  not_in_service  | "Not in service"
  someone_else    | "Reached someone else"
  other           | "Something else is wrong"
}

pub data Flag {
  key id: Text,
  keyholder_id: Text,
  name: KeyholderName,
  phone: Phone,
  problem: Problem,
  note: Note,
  raised_by: Text,
  raised_at: Moment,
}

// A dead line is dead whoever has it. The other problems are only with one person's number.
pub fn Problem.is_for_everyone(self) -> Bool { self is :not_in_service }

// An id and a name that a flagged person has had. Editing them saves one, so that the flag still
// knows them afterward. It has no number, so it can't flag one that dispatch didn't.
pub data Alias { flag_id: Text, keyholder_id: Text, name: KeyholderName }

pub fn Flag.alias_for(self, keyholder_id: Str, details: Details) -> Alias {
  Alias { flag_id: @id, keyholder_id, name: details.name }
}

// A flag on one person holds while they have that number. It goes by their name too, so that taking
// them off the list and adding them again doesn't get round it.
pub fn Flag.holds_for(self, aliases: [Alias], keyholder_id: Str, details: Details) -> Bool {
  claim if keyholder_id == @keyholder_id and details.phone == @phone { result }
  claim result == @applies_to(aliases, keyholder_id, details)

  is_same_number(@phone, details.phone)
    and (@problem.is_for_everyone()
      or keyholder_id == @keyholder_id
      or is_same_name(@name, details.name)
      or aliases.any(alias => {
        alias.flag_id == @id
          and (keyholder_id == alias.keyholder_id or is_same_name(alias.name, details.name))
      }))
}

// Whether a new report would add nothing to this flag, which holds for that person. A flag that
// only reaches them through someone else's row could be taken back, and leave their own report
// unheard.
pub fn Flag.is_repeated_by(self, keyholder_id: Str, problem: Problem) -> Bool {
  if problem.is_for_everyone() { return @problem.is_for_everyone() }
  not @problem.is_for_everyone() or keyholder_id == @keyholder_id
}

// Any run of white space counts as one space.
fn is_same_name(first: Str, second: Str) -> Bool {
  unicode.words(unicode.name_key(first)) == unicode.words(unicode.name_key(second))
}

// It's on its own number however that's typed, and on no other. Unless that number is dead, it's
// only for its own person.
pub spec fn Flag.applies_to(self, aliases: [Alias], id: Str, details: Details) -> Bool {
  is_same_number(@phone, details.phone)
    and (@problem is :not_in_service
      or is_same_person(@keyholder_id, @name, id, details.name)
      or any alias in aliases {
        alias.flag_id == @id and is_same_person(alias.keyholder_id, alias.name, id, details.name)
      })
}

pub spec fn is_same_person(id: Str, name: Str, other_id: Str, other_name: Str) -> Bool {
  id == other_id
    or unicode.words(unicode.name_key(name)) == unicode.words(unicode.name_key(other_name))
}
