// One line of a keyholder's weekly hours, such as Monday to Friday from 22:00 to 06:00.
import time { TimeOfDay }
import ./wall_clock {
  Day, Minute, Weekday, day_of, minutes_per_day, next_midnight, since_midnight, start_of,
  weekday_of,
}

pub type Days = List<Weekday> where 1 <= it.size <= 7, "Choose at least one day."

// `days` are those on which it starts. If `to` isn't later than `from`, it ends on the next day.
pub data Shift { key id: Int, days: Days, from: TimeOfDay, to: TimeOfDay }

pub fn Shift.ends_next_day(self) -> Bool { since_midnight(@to) <= since_midnight(@from) }

pub fn Shift.covers(self, minute: Minute) -> Bool {
  claim result == any day: Day { @runs_from(day, minute) }

  (today, clock) = (day_of(minute), minute.floor_mod(minutes_per_day))
  (has_begun, has_ended) = (clock >= since_midnight(@from), clock >= since_midnight(@to))
  if @ends_next_day() {
    (has_begun and @starts_on(today)) or (not has_ended and @starts_on(today - 1))
  } else {
    has_begun and not has_ended and @starts_on(today)
  }
}

// What the hours mean: on each of their days they start at `from`, and run without a break until
// the clock next shows `to`.
spec fn Shift.runs_from(self, day: Day, minute: Minute) -> Bool {
  (from, to) = (@from.hour * 60 + @from.minute, @to.hour * 60 + @to.minute)
  length = if to > from { to - from } else { to + 24 * 60 - from }
  @days.has(weekday_of(day)) and 0 <= minute - (day * 24 * 60 + from) < length
}

fn Shift.starts_on(self, day: Day) -> Bool { @days.has(weekday_of(day)) }

// Returns the next minute at which `covers` could change its answer.
pub fn Shift.next_change(self, minute: Minute) -> Minute {
  claim result > minute
  claim @is_steady(minute, result)

  midnight = start_of(day_of(minute))
  (begins, ends) = (midnight + since_midnight(@from), midnight + since_midnight(@to))
  var next = next_midnight(minute)
  if begins > minute { next = min(next, begins) }
  if ends > minute { next = min(next, ends) }
  next
}

pub spec fn Shift.is_steady(self, start: Minute, end: Minute) -> Bool {
  every minute in start..end { @covers(minute) == @covers(start) }
}
