import ../../share/shift { hours }
import ../../share/wall_clock { Weekday, march, minutes_per_day }

fn clashes_with_nights(from: Minute, to: Minute, now: Minute = march(1, "09:00")) -> Bool {
  nights = hours(Weekday.all, "18:00", "06:00")
  time_away = (march(3, "00:00"), march(6, "00:00"))
  not stand_in_clashes([Absence { id: "1", start: from, end: to }], [nights], time_away, now)
    .is_empty()
}

test "a stand-in's absence only clashes with the hours that they'd still have to cover" {
  expect not clashes_with_nights(march(4, "06:00"), march(4, "18:00"))
  expect clashes_with_nights(march(4, "05:59"), march(4, "18:00"))
  expect clashes_with_nights(march(4, "06:00"), march(4, "18:01"))
  expect not clashes_with_nights(march(1, "00:00"), march(3, "00:00"))
  expect not clashes_with_nights(march(6, "00:00"), march(9, "00:00"))
  expect not clashes_with_nights(march(4, "00:00"), march(4, "12:00"), now: march(4, "06:00"))
}

test "a clash is found beyond the two weeks, and there's none for a reserve's hours" {
  far_off = march(1, "00:00") + 2_000_000 * minutes_per_day
  absences = [Absence { id: "1", start: march(30, "00:00"), end: far_off }]
  time_away = (march(3, "00:00"), far_off)
  now = march(1, "09:00")
  expect stand_in_clashes(absences, [hours([:monday], "08:00", "08:01")], time_away, now).size == 1
  expect stand_in_clashes(absences, [], time_away, now).is_empty()
}
