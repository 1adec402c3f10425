// How times are written for people. Dispatch works by the 24-hour clock.
import time { Date }
import ./shift { Shift }
import ./wall_clock {
  Day, Minute, Weekday, day_of, minutes_per_day, since_midnight, start_of, weekday_of,
}

pub fn clock_text(minute: Minute) -> Text {
  clock = minute.floor_mod(minutes_per_day)
  "{(clock / 60).zero_pad(2)}:{(clock % 60).zero_pad(2)}"
}

pub fn date_text(day: Day) -> Text {
  date = Date.from_day_number(day)
  "{time.month_names[date.month - 1].first_bytes(3)} {date.day}"
}

pub fn day_text(day: Day) -> Text { "{weekday_of(day).label} {date_text(day)}" }

pub fn day_and_clock_text(minute: Minute) -> Text {
  "{day_text(day_of(minute))}, {clock_text(minute)}"
}

// Three or more days in a row are written as a range, as in "Mon–Wed, Sat".
pub fn days_text(days: [Weekday]) -> Text {
  if Weekday.all.all(day => days.has(day)) { return "Every day" }
  var parts = List<Text>(), run = List<Weekday>()
  for day in Weekday.all {
    if days.has(day) { run.push(day) }
    if days.has(day) and day is not :sunday { continue }
    if run.size >= 3 {
      parts.push("{run[0].label}–{run[run.size - 1].label}")
    } else {
      parts.append(run.map(it => Text(it.label)))
    }

    run.clear()
  }

  parts.join(", ")
}

// As in "Zoe, Max and Al".
pub fn names_text(names: [Text]) -> Text {
  if names.size < 2 { return names.join("") }
  "{names[..names.size - 1].join(", ")} and {names[names.size - 1]}"
}

pub fn shift_text(line: Shift) -> Text {
  (from, to) = (since_midnight(line.from), since_midnight(line.to))
  times = if from == 0 and to == 0 {
    "all day"
  } else if to == 0 {
    "{clock_text(from)}–24:00"
  } else if line.ends_next_day() {
    "{clock_text(from)}–{clock_text(to)} next day"
  } else {
    "{clock_text(from)}–{clock_text(to)}"
  }

  "{days_text(line.days)}, {times}"
}

// Whole days are written without times. Another year is spelled out, so that a slip in one shows.
pub fn absence_text(start: Minute, end: Minute, now: Minute) -> Text {
  first = edge_text(day_of(start), start, now)
  last = edge_text(day_of(end - 1), end, now)
  is_one_day = start == start_of(day_of(start)) and end == start + minutes_per_day
  if is_one_day { first } else { "{first} – {last}" }
}

fn edge_text(day: Day, edge: Minute, now: Minute) -> Text {
  text = day_and_year_text(day, now)
  if edge.floor_mod(minutes_per_day) == 0 { text } else { "{text}, {clock_text(edge)}" }
}

fn day_and_year_text(day: Day, now: Minute) -> Text {
  year = Date.from_day_number(day).year
  if year == Date.from_day_number(day_of(now)).year {
    day_text(day)
  } else {
    "{day_text(day)}, {year}"
  }
}

pub fn past_text(minute: Minute, now: Minute) -> Text {
  "{day_and_year_text(day_of(minute), now)}, {clock_text(minute)}"
}

pub fn duration_text(minutes: Int) -> Text {
  (hours, rest) = (minutes / 60, minutes % 60)
  if hours == 0 { return "{rest} min" }
  if rest == 0 { "{hours} h" } else { "{hours} h {rest} min" }
}

// An end at midnight is written as 24:00, so that it reads as part of the day that it ends.
pub fn end_clock_text(end: Minute) -> Text {
  if end == start_of(day_of(end)) { "24:00" } else { clock_text(end) }
}

pub fn span_text(start: Minute, end: Minute) -> Text {
  last_day = day_of(end - 1)
  if last_day == day_of(start) { return "{day_and_clock_text(start)}–{end_clock_text(end)}" }
  "{day_and_clock_text(start)} to {day_text(last_day)}, {end_clock_text(end)}"
}

// A gap that reaches the `horizon` of what was looked at may well go on after it.
pub fn gap_text(start: Minute, end: Minute, horizon: Minute) -> Text {
  if end == horizon { "From {day_and_clock_text(start)}" } else { span_text(start, end) }
}

// Says why there's a gap. Each of the `causes` is a sentence about someone who is out.
pub fn reasons_text(causes: [Text], has_unlisted_hours: Bool) -> Text {
  if causes.is_empty() { return "Outside everyone's hours." }
  text = causes.join(" ")
  if has_unlisted_hours { "{text} The rest is outside everyone's hours." } else { text }
}

// This reads like the gap that it may fill, but spells out another year, as time away does.
pub fn extra_hours_text(start: Minute, end: Minute, now: Minute) -> Text {
  (first, last_day) = (past_text(start, now), day_of(end - 1))
  if last_day == day_of(start) { return "{first}–{end_clock_text(end)}" }
  "{first} to {day_and_year_text(last_day, now)}, {end_clock_text(end)}"
}

// For a time that's still to come. Today's needs no date.
pub fn when_text(minute: Minute, now: Minute) -> Text {
  match day_of(minute) - day_of(now) {
    0 => clock_text(minute)
    1 => "{clock_text(minute)} tomorrow"
    else => day_and_clock_text(minute)
  }
}

pub fn told_text(person: Str, at: Minute, now: Minute) -> Text {
  text: Text = "{person} told the manager at {clock_text(at)}"
  if day_of(at) < day_of(now) { "{text} yesterday" } else { text }
}

pub const refused_text = "The mail didn't reach the manager"
