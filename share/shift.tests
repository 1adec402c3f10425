import ./wall_clock { at, march }

pub const weekdays: List<Weekday> = [:monday, :tuesday, :wednesday, :thursday, :friday]

pub fn hours(days: [Weekday], from: Str, to: Str) -> Shift {
  Shift { id: Int(days[0]), days, from: at(from), to: at(to) }
}

pub fn any_time() -> Shift { hours(Weekday.all, "00:00", "00:00") }

test "hours include their first minute, and not the one at which they end" {
  office = hours(weekdays, "09:00", "17:00")
  expect office.covers(march(1, each("09:00", "16:59")))
  expect not office.covers(march(1, each("08:59", "17:00")))
  expect not office.covers(march(6, "12:00"))
}

test "Sunday night carries into Monday, and doesn't cover Sunday morning" {
  night = hours([:sunday], "22:00", "06:00")
  expect night.covers(march(7, "23:59")) and night.covers(march(8, "00:00"))
  expect night.covers(march(8, "05:59")) and not night.covers(march(8, "06:00"))
  expect not night.covers(march(7, "03:00")) and not night.covers(march(8, "23:00"))
}

test "hours that end at midnight don't reach the next day" {
  evening = hours([:monday], "18:00", "00:00")
  expect evening.covers(march(1, "23:59")) and not evening.covers(march(2, "00:00"))
}

test "hours that end when they start last for 24 hours" {
  full = hours([:monday], "07:00", "07:00")
  expect full.covers(march(1, "07:00")) and full.covers(march(2, "06:59"))
  expect not full.covers(march(1, "06:59")) and not full.covers(march(2, "07:00"))
}
