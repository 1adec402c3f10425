// How times are written for people. Dispatch works by the 24-hour clock.
import time { Date }
import ./wall_clock { Day, Minute, day_of, minutes_per_day, weekday_of }

pub fn clock_text(minute: Minute) -> Text {
  clock = minute.floor_mod(minutes_per_day)
  "{(clock / 60).zero_pad(2)}:{(clock % 60).zero_pad(2)}"
}

pub fn date_text(day: Day) -> Text {
  date = Date.from_day_number(day)
  "{time.month_names[date.month - 1].first_bytes(3)} {date.day}"
}

pub fn day_text(day: Day) -> Text { "{weekday_of(day).label} {date_text(day)}" }

pub fn day_and_clock_text(minute: Minute) -> Text {
  "{day_text(day_of(minute))}, {clock_text(minute)}"
}
