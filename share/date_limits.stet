// How far back time away and extra hours may start, and how long they're kept once they're over.
import calls
import time { Date }
import ./wall_clock { Minute, day_of }

const max_days_back = 365

// With a slip in its year, time away or extra hours would be under way at once.
pub fn check_year(first_day: Date, now: Minute, field: Str) {
  if first_day.day_number() < day_of(now) - max_days_back {
    fail calls.invalid(
      "That starts more than {max_days_back} days ago. Check the year.",
      field: field,
    )
  }
}

// A form's first date has this as its `min`. With none, the field would refuse a year such as 0027
// in its own words, before `check_year` could.
pub const earliest_date = "0001-01-01"

// The center's clock can go back, in the fall or to another zone, so time away and extra hours
// that are over are kept for this long. No two zones are further apart.
pub const kept_minutes = 26 * 60
