// A keyholder as they're saved. A form shows the message that follows each `where`.
import ../share/phone { Phone }
import ../share/shift { Shift }
import ./availability { Absence, ExtraHours }

pub type KeyholderName = Text
  where not it.is_blank() and it.char_count() <= 80, "Enter a name of up to 80 characters."

pub type Note = Text where it.char_count() <= 200, "Keep the note to 200 characters."

// Someone with none is a reserve.
pub type Hours = List<Shift>
  where it.size <= 21 and Set.of(it.map(line => line.id)).size == it.size,
    "Give up to 21 lines of hours."

// What the manager's form says about someone.
pub data Details { name: KeyholderName, phone: Phone, note: Note = "", hours: Hours }

// The lowest `rank` is called first.
pub data Keyholder {
  details: Details,
  rank: Int,
  absences: List<Absence> = [],
  extra_hours: List<ExtraHours> = [],
}
