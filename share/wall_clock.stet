// Time as the clock on the dispatch center's wall shows it. People give their hours by that clock,
// so every day here has 24 hours, whatever daylight saving does.
import time { Date, TimeOfDay }

pub const minutes_per_day = 1440

// Minutes on that clock, and days on its calendar, since Thursday, January 1, 1970.
pub type Minute = Int
pub type Day = Int

pub table Weekday | label: Str {
  monday          | "Mon"
  tuesday         | "Tue"
  wednesday       | "Wed"
  thursday        | "Thu"
  friday          | "Fri"
  saturday        | "Sat"
  sunday          | "Sun"
}

pub fn day_of(minute: Minute) -> Day { minute.floor_div(minutes_per_day) }
pub fn start_of(day: Day) -> Minute { day * minutes_per_day }
pub fn next_midnight(minute: Minute) -> Minute { start_of(day_of(minute) + 1) }
pub fn since_midnight(clock: TimeOfDay) -> Int { clock.hour * 60 + clock.minute }

pub fn minute_at(date: Date, clock: TimeOfDay) -> Minute {
  start_of(date.day_number()) + since_midnight(clock)
}

pub fn date_of(minute: Minute) -> Date { Date.from_day_number(day_of(minute)) }

pub fn clock_of(minute: Minute) -> TimeOfDay {
  TimeOfDay.from_ms_since_midnight(minute.floor_mod(minutes_per_day) * 60_000)
}

pub fn weekday_of(day: Day) -> Weekday {
  claim Int(result) == (day + Int(Weekday.thursday)).floor_mod(7)

  match day.floor_mod(7) {
    0 => :thursday
    1 => :friday
    2 => :saturday
    3 => :sunday
    4 => :monday
    5 => :tuesday
    else => :wednesday
  }
}
