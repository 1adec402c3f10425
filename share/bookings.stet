// Extra hours, as a manager types them.
import time { Date, TimeOfDay }
import ./wall_clock { Minute, minute_at }

pub data Booking {
  keyholder_id: Text,
  start_day: Date,
  starts_at: TimeOfDay,
  end_day: Date,
  ends_at: TimeOfDay,
}

pub fn Booking.start(self) -> Minute { minute_at(@start_day, @starts_at) }
pub fn Booking.end(self) -> Minute { minute_at(@end_day, @ends_at) }
