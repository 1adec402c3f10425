// What a manager's forms would send.
import ../../share/bookings { Booking }
import ../../share/shift { Shift, any_time }
import ../../share/trips { Trip }
import ../../share/wall_clock { at, january_date, march_date }
import ../keyholder { Details }

pub fn details_of(
  name: Str,
  phone: Str = "555-0100",
  hours: List<Shift> = [any_time()],
) -> Details {
  Details { name, phone, hours }
}

// Whole days in March 2027. Scenes start on the 1st, at 09:00.
pub fn trip(first: Int, last: Int) -> Trip {
  Trip { first_day: march_date(first), last_day: march_date(last) }
}

// Whole days in January 2027.
pub fn whole_days(first: Int, last: Int, stand_in_id: Text? = none) -> Trip {
  Trip { first_day: january_date(first), last_day: january_date(last), stand_in_id }
}

// The days are in January 2027.
pub fn booking(id: Str, first: Int, from: Str, last: Int, to: Str) -> Booking {
  Booking {
    keyholder_id: id,
    start_day: january_date(first),
    starts_at: at(from),
    end_day: january_date(last),
    ends_at: at(to),
  }
}
