test "weekdays agree with the calendar" (number: time.DayNumber) {
  expect Int(weekday_of(number)) + 1 == Date.from_day_number(number).weekday()
}

// Returns a minute in March 2027, whose first day is a Monday.
pub fn march(day: Int, clock: Str) -> Minute { minute_at(march_date(day), at(clock)) }

pub fn march_date(day: Int) -> Date { Date.of(2027, 3, day) else panic("not a day in March") }

// The same for January 2027, whose 11th is a Monday.
pub fn january(day: Int, clock: Str) -> Minute { minute_at(january_date(day), at(clock)) }

pub fn january_date(day: Int) -> Date { Date.of(2027, 1, day) else panic("not a day in January") }
pub fn at(clock: Str) -> TimeOfDay { TimeOfDay.parse(clock) else panic("not a time") }
