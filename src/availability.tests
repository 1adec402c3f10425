import ../share/shift { hours }
import ../share/wall_clock { march }

fn nights() -> Schedule {
  Schedule { hours: [hours([:monday, :tuesday], "22:00", "06:00")] }
}

test "time away cuts into a night that began before it" {
  tuesday = Absence { id: "1", start: march(2, "00:00"), end: march(3, "00:00") }
  schedule = Schedule { ..nights(), absences: [tuesday] }
  expect schedule.status_at(march(1, "23:59")) is :available
  expect schedule.status_at(march(2, each("00:00", "23:59"))) is :away
  expect schedule.status_at(march(2, "12:00")) is :off_duty
  expect schedule.status_at(march(3, "00:00")) is :available
}

test "someone who is flagged, or has no hours, is never available" (minute: i32) {
  expect Schedule { ..nights(), is_flagged: true }.status_at(minute) is not :available
  expect Schedule { hours: [] }.status_at(minute) is :off_duty
}
