// Time in a scene, which starts on Monday, March 1, 2027, at 09:00 UTC.
import time
import server/scenarios { checkpoint, move_clock }

// The moment is written as the center's clock shows it, with its offset from UTC.
pub fn set_clock(moment: Str) {
  move_clock(Duration.from_ms((time.parse(moment) else panic("not a time")).ms() - checkpoint().at))
}

// The day is in January 2027, and the time is in UTC.
pub fn go_to(day: Int, clock: Str) { set_clock("2027-01-{day}T{clock}:00Z") }

// A change takes about 8 ms, so calls that start this far apart can overlap or follow on.
pub type Delay = Int where 0 <= it <= 30
