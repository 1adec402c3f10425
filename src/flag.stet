// A dispatcher's report of a wrong number. It's kept apart from the keyholder, so that a dispatcher
// never writes to a manager's rows, and a manager never writes to a dispatcher's.
import text_search
import ../share/phone { Phone, is_same_number }
import ./keyholder { Details, KeyholderName, Note }

pub table Problem | label: Str {
  not_in_service  | "Not in service"
  someone_else    | "Reached someone else"
  other           | "Something else is wrong"
}

pub data Flag {
  key id: Text,
  keyholder_id: Text,
  name: KeyholderName,
  phone: Phone,
  problem: Problem,
  note: Note,
  raised_by: Text,
  raised_at: Moment,
}

// A flag holds while that person has that number. It goes by their name too, so that taking them
// off the list and adding them again doesn't get round it.
pub fn Flag.holds_for(self, keyholder_id: Str, details: Details) -> Bool {
  claim if keyholder_id == @keyholder_id and details.phone == @phone { result }

  is_same_number(@phone, details.phone)
    and (keyholder_id == @keyholder_id
      or text_search.equals_no_case(@name.trim(), details.name.trim()))
}
