// Time away, as a manager types it.
import time { Date, TimeOfDay }
import ./wall_clock { Minute, minute_at, since_midnight, start_of }

// Without times, they're away for the whole of both days and every day between.
pub data Trip {
  first_day: Date,
  leaves_at: TimeOfDay? = none,
  last_day: Date,
  back_at: TimeOfDay? = none,
  stand_in_id: Text? = none,
}

pub fn Trip.start(self) -> Minute {
  if @leaves_at is some(clock) {
    minute_at(@first_day, clock)
  } else {
    start_of(@first_day.day_number())
  }
}

// Someone who is back at midnight on their last day away has been away for all of it.
pub fn Trip.end(self) -> Minute {
  if @back_at is some(clock) and since_midnight(clock) > 0 {
    minute_at(@last_day, clock)
  } else {
    start_of(@last_day.day_number() + 1)
  }
}
