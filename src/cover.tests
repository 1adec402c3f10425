import ../share/shift { any_time, hours, weekdays }
import ../share/wall_clock { Weekday, march }
import ./availability { Absence }

fn gap(start: Minute, end: Minute) -> Gap { Gap { start, end } }

test "an empty list is one long gap" {
  expect gaps([], march(1, "09:00"), march(15, "00:00"))
    == [gap(march(1, "09:00"), march(15, "00:00"))]
}

test "a handover on the minute leaves no gap, and a weekend is one gap" {
  days = Schedule { hours: [hours(weekdays, "06:00", "22:00")] }
  nights = Schedule { hours: [hours(weekdays, "22:00", "06:00")] }
  expect gaps([days, nights], march(1, "09:00"), march(9, "00:00"))
    == [gap(march(6, "06:00"), march(8, "06:00"))]
}

test "a gap of one minute is found, among absences that overlap and are out of order" {
  first = Schedule {
    hours: [any_time()],
    absences: [
      Absence { id: "2", start: march(4, "00:00"), end: march(9, "00:00") },
      Absence { id: "1", start: march(3, "11:59"), end: march(5, "00:00") },
    ],
  }

  second = Schedule {
    hours: [any_time()],
    absences: [Absence { id: "3", start: 0, end: march(3, "12:00") }],
  }

  expect gaps([first, second], march(1, "00:00"), march(15, "00:00"))
    == [gap(march(3, "11:59"), march(3, "12:00"))]
}

// ## Against a plain model, which paints each hour of a week onto a strip

type Hour = Int where 0 <= it < 24
type HourOfWeek = Int where 0 <= it < 168

data Person { hours: [(Weekday, Hour, Hour); 3], away: (HourOfWeek, HourOfWeek), is_flagged: Bool }

fn painted(person: Person) -> List<Bool> {
  var strip = List.filled(168, false)
  for (day, from, to) in person.hours {
    var hour = Int(day) * 24 + from
    loop {
      strip[hour % 168] = not person.is_flagged
      hour += 1
      if hour % 24 == to { break }
    }
  }

  for hour in person.away.0..person.away.1 { strip[hour] = false }
  strip
}

fn hour_of_week(hour: Int) -> Minute { march(1, "00:00") + hour * 60 }

fn schedule_of(person: Person) -> Schedule {
  var schedule = Schedule { hours: [], is_flagged: person.is_flagged }
  for (day, from, to) in person.hours {
    schedule.hours.push(hours([day], "{from.zero_pad(2)}:00", "{to.zero_pad(2)}:00"))
  }

  (start, end) = (hour_of_week(person.away.0), hour_of_week(person.away.1))
  if start < end { schedule.absences.push(Absence { id: "1", start, end }) }
  schedule
}

test "gaps and stretches agree with the painted week" (people: [Person; 3]) {
  (schedules, strips) = (people.map(schedule_of), people.map(painted))
  found_gaps = gaps(schedules, hour_of_week(0), hour_of_week(168))
  found_stretches = stretches(schedules, hour_of_week(0), hour_of_week(168))
  for hour in 0..168 {
    (minute, expected) = (hour_of_week(hour) + 30, strips.map(strip => strip[hour]))
    expect found_gaps.any(it => it.start <= minute < it.end) == not expected.has(true)
    stretch = found_stretches.first_where(it => minute < it.end) else panic("the week is cut short")
    expect stretch.statuses.map(status => status is :available) == expected
  }
}
