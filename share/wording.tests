import ./shift { any_time, hours, weekdays }
import ./wall_clock { march }

expect day_and_clock_text(march(6, "07:05")) == "Sat Mar 6, 07:05"

expect days_text([:sunday, :monday, :saturday]) == "Mon, Sat, Sun"
expect days_text([:monday, :wednesday, :friday, :saturday, :sunday]) == "Mon, Wed, Fri–Sun"

expect names_text(["Zoe"]) == "Zoe" and names_text(["Zoe", "Max", "Al"]) == "Zoe, Max and Al"

expect shift_text(any_time()) == "Every day, all day"
expect shift_text(hours(weekdays, "09:00", "17:30")) == "Mon–Fri, 09:00–17:30"
expect shift_text(hours([:friday], "18:00", "00:00")) == "Fri, 18:00–24:00"
expect shift_text(hours([:friday], "07:00", "07:00")) == "Fri, 07:00–07:00 next day"

test "time away is written by its first and last days" {
  now = march(1, "09:00")
  expect absence_text(march(3, "00:00"), march(4, "00:00"), now) == "Wed Mar 3"
  expect absence_text(march(3, "18:00"), march(10, "00:00"), now) == "Wed Mar 3, 18:00 – Tue Mar 9"
  expect absence_text(march(3, "00:00"), march(3, "00:00") + 367 * minutes_per_day, now)
    == "Wed Mar 3 – Fri Mar 3, 2028"
}

expect [45, 60, 1505].map(duration_text) == ["45 min", "1 h", "25 h 5 min"]
expect span_text(march(1, "22:00"), march(2, "00:00")) == "Mon Mar 1, 22:00–24:00"
expect span_text(march(1, "22:00"), march(2, "06:00")) == "Mon Mar 1, 22:00 to Tue Mar 2, 06:00"
expect when_text(march(2, "06:00"), march(1, "23:00")) == "06:00 tomorrow"

expect extra_hours_text(
  march(1, "22:00"),
  march(1, "22:00") + 366 * minutes_per_day,
  march(1, "09:00"),
) == "Mon Mar 1, 22:00 to Wed Mar 1, 2028, 22:00"
