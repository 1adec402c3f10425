// Whether one keyholder can be called at a given minute.
import ../share/shift { Shift }
import ../share/wall_clock { Minute, next_midnight }

// Time away, from `start` up to but not including `end`.
pub data Absence { key id: Text, start: Minute, end: Minute, stand_in_id: Text? = none }
  where start < end

// Hours that are given just once, from `start` up to but not including `end`.
pub data ExtraHours { key id: Text, start: Minute, end: Minute } where start < end

// Another keyholder's weekly hours, which their stand-in has during these absences.
pub data LentHours {
  keyholder_id: Text,
  name: Text,
  rank: Int,
  hours: List<Shift>,
  absences: List<Absence>,
}

fn LentHours.is_in_force(self, minute: Minute) -> Bool {
  @absences.any(absence => absence.start <= minute < absence.end)
}

pub fn LentHours.covers(self, minute: Minute) -> Bool {
  @is_in_force(minute) and @hours.any(line => line.covers(minute))
}

// Everything that decides whether someone can be called, and how soon.
pub data Schedule {
  hours: List<Shift>,
  extra_hours: List<ExtraHours> = [],
  lent_hours: List<LentHours> = [],
  absences: List<Absence> = [],
  is_flagged: Bool = false,
  rank: Int = 0,
}

// Outside their hours someone is `off_duty`, so `away` and `flagged` say what has cost cover.
pub type Status = available | off_duty | away | flagged

pub fn Schedule.is_away(self, minute: Minute) -> Bool {
  @absences.any(absence => absence.start <= minute < absence.end)
}

fn Schedule.is_on_duty(self, minute: Minute) -> Bool {
  @hours.any(line => line.covers(minute))
    or @extra_hours.any(it => it.start <= minute < it.end)
    or @lent_hours.any(lent => lent.covers(minute))
}

pub fn Schedule.status_at(self, minute: Minute) -> Status {
  claim (result is :available) == @can_open_up(minute)
  claim (result is :off_duty) == not @is_due(minute)
  claim if result is :away {
    any absence in @absences { absence.start <= minute < absence.end }
  }

  claim if result is :flagged { @is_flagged }

  if not @is_on_duty(minute) { return :off_duty }
  if @is_away(minute) { return :away }
  if @is_flagged { :flagged } else { :available }
}

// This is quicker than `status_at` for someone who is out, since it needn't look at their hours.
pub fn Schedule.is_available(self, minute: Minute) -> Bool {
  claim result == @can_open_up(minute)

  not @is_out(minute) and @is_on_duty(minute)
}

fn Schedule.is_out(self, minute: Minute) -> Bool { @is_flagged or @is_away(minute) }

// The rule that the calling order and the chart are both proved against.
pub spec fn Schedule.can_open_up(self, minute: Minute) -> Bool {
  @is_due(minute)
    and (every absence in @absences { minute < absence.start or minute >= absence.end })
    and not @is_flagged
}

spec fn Schedule.is_due(self, minute: Minute) -> Bool {
  (any line in @hours { line.covers(minute) })
    or (any extra in @extra_hours { extra.start <= minute < extra.end })
    or any lent in @lent_hours { lent.covers(minute) }
}

// The lowest is called first. It's the earliest of their own rank and those of whomever they're
// standing in for, and then their own, for two who are at one place.
pub fn Schedule.place_at(self, minute: Minute) -> (Int, Int) {
  claim result.1 == @rank and result.0 <= @rank
  claim every lent in @lent_hours { not lent.covers(minute) or result.0 <= lent.rank }
  claim result.0 == @rank
    or any lent in @lent_hours { lent.covers(minute) and result.0 == lent.rank }

  var earliest = @rank
  for lent in @lent_hours {
    if lent.rank < earliest and lent.covers(minute) { earliest = lent.rank }
  }

  (earliest, @rank)
}

// Returns the next minute at which they could become available, or stop being.
pub fn Schedule.next_turn(self, minute: Minute) -> Minute {
  claim result > minute
  claim every later in minute..result { @can_open_up(later) == @can_open_up(minute) }

  if @is_out(minute) { next_edge(@absences, minute) } else { @next_change(minute) }
}

// Returns the next minute at which their status or their place could change.
pub fn Schedule.next_change(self, minute: Minute) -> Minute {
  claim result > minute
  claim every later in minute..result { @status_at(later) == @status_at(minute) }
  claim every later in minute..result { @place_at(later) == @place_at(minute) }

  var next = min(next_change_of(@hours, minute), next_edge(@absences, minute))
  for done, extra in @extra_hours {
    invariant every earlier in @extra_hours[..done] {
      not (minute < earlier.start < next) and not (minute < earlier.end < next)
    }

    if extra.start > minute { next = min(next, extra.start) }
    if extra.end > minute { next = min(next, extra.end) }
  }

  spec own_change = next
  for done, lent in @lent_hours {
    invariant minute < next <= own_change
    invariant every earlier in @lent_hours[..done] { earlier.is_steady(minute, next) }

    next = min(next, lent.next_change(minute))
  }

  prove every line in @hours { line.is_steady(minute, next) }
  prove every later in minute..next { @is_away(later) == @is_away(minute) }
  prove every later in minute..next { @is_due(later) == @is_due(minute) }
  next
}

fn LentHours.next_change(self, minute: Minute) -> Minute {
  claim result > minute and @is_steady(minute, result)

  edge = next_edge(@absences, minute)
  if @is_in_force(minute) { min(edge, next_change_of(@hours, minute)) } else { edge }
}

spec fn LentHours.is_steady(self, start: Minute, end: Minute) -> Bool {
  every minute in start..end { @covers(minute) == @covers(start) }
}

// These two look no further than midnight.
fn next_change_of(hours: [Shift], minute: Minute) -> Minute {
  claim result > minute and every line in hours { line.is_steady(minute, result) }

  var next = next_midnight(minute)
  for line in hours { next = min(next, line.next_change(minute)) }

  next
}

fn next_edge(absences: [Absence], minute: Minute) -> Minute {
  claim result > minute and every absence in absences {
    not (minute < absence.start < result) and not (minute < absence.end < result)
  }

  var next = next_midnight(minute)
  for absence in absences {
    if absence.start > minute { next = min(next, absence.start) }
    if absence.end > minute { next = min(next, absence.end) }
  }

  next
}
