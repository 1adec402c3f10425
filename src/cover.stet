// When a whole list of keyholders covers a building, and when it doesn't.
import ../share/wall_clock { Minute }
import ./availability { Schedule, Status }

// A time with nobody available, from `start` up to but not including `end`.
pub data Gap { key start: Minute, end: Minute }

// A time in which nobody's status changes, and nor does the calling order. It has one status for
// each schedule, in their order. `to_call` has the positions of those who are available.
pub data Stretch { key start: Minute, end: Minute, statuses: List<Status>, to_call: List<Int> }

pub fn gaps(schedules: [Schedule], start: Minute, end: Minute) -> List<Gap> {
  // No gap is missed, and no gap has a minute in which someone could open up.
  claim misses_nothing(schedules, result, start, end)
  claim every gap in result {
    is_gap(schedules, gap) and start <= gap.start < gap.end <= end
  }

  // They're in order and never touch, so each is listed whole and counted once.
  claim every i in 1..result.size { result[i - 1].end < result[i].start }

  var found = List<Gap>(), at = start
  while at < end {
    // The gaps are already right for all the time before `at`.
    invariant misses_nothing(schedules, found, start, at)
    invariant every gap in found {
      is_gap(schedules, gap) and start <= gap.start < gap.end <= at
    }

    until = next_turn(schedules, at, end)
    if not schedules.any(schedule => schedule.is_available(at)) {
      if edit found.last() is some(last) and last.end == at {
        last.end = until
      } else {
        found.push(Gap { start: at, end: until })
      }
    }

    at = until
  }

  found
}

spec fn is_covered(schedules: [Schedule], minute: Minute) -> Bool {
  any schedule in schedules { schedule.can_open_up(minute) }
}

spec fn misses_nothing(schedules: [Schedule], found: [Gap], start: Minute, end: Minute) -> Bool {
  every minute in start..end {
    is_covered(schedules, minute) or (any gap in found { gap.start <= minute < gap.end })
  }
}

spec fn is_gap(schedules: [Schedule], gap: Gap) -> Bool {
  every minute in gap.start..gap.end { not is_covered(schedules, minute) }
}

pub fn stretches(schedules: [Schedule], start: Minute, end: Minute) -> List<Stretch> {
  // They follow one another from `start` to `end`, and each is right for all of its minutes.
  claim if start < end { result.first()?.start == start and result.last()?.end == end }
  claim every i in 1..result.size { result[i - 1].end == result[i].start }
  claim every stretch in result { is_true_of(schedules, stretch) }

  var found = List<Stretch>(), at = start
  while at < end {
    // The stretches reach `at`, and are already right for all the time before it.
    invariant every stretch in found { is_true_of(schedules, stretch) }
    invariant if found.last() is some(latest) { latest.end == at }

    until = next_change(schedules, at, end)
    statuses = statuses_at(schedules, at)
    to_call = calling_order(schedules, statuses, at)
    if edit found.last() is some(last) and last.statuses == statuses and last.to_call == to_call {
      last.end = until
    } else {
      found.push(Stretch { start: at, end: until, statuses, to_call })
    }

    at = until
  }

  found
}

pub spec fn is_true_of(schedules: [Schedule], stretch: Stretch) -> Bool {
  stretch.start < stretch.end
    and stretch.statuses.size == schedules.size
    and every minute in stretch.start..stretch.end {
      (every i in 0..schedules.size { stretch.statuses[i] == schedules[i].status_at(minute) })
        and is_in_order(schedules, stretch.to_call, minute)
    }
}

// It has the position of everyone who can open up, and no other, each once and at their place.
spec fn is_in_order(schedules: [Schedule], to_call: [Int], minute: Minute) -> Bool {
  opaque
  (every i in to_call { 0 <= i < schedules.size })
    and (every i in 0..schedules.size { to_call.has(i) == schedules[i].can_open_up(minute) })
    and every j in 0..to_call.size {
      every i in 0..j {
        to_call[i] != to_call[j]
          and schedules[to_call[i]].place_at(minute) <= schedules[to_call[j]].place_at(minute)
      }
    }
}

fn statuses_at(schedules: [Schedule], minute: Minute) -> List<Status> {
  schedules.map(schedule => schedule.status_at(minute))
}

fn calling_order(schedules: [Schedule], statuses: [Status], minute: Minute) -> List<Int> {
  proved require statuses == statuses_at(schedules, minute)
  claim is_in_order(schedules, result, minute)

  var available = List<Int>()
  for done, status in statuses {
    invariant every i in available { 0 <= i < done }
    invariant every i in 0..done { available.has(i) == schedules[i].can_open_up(minute) }
    invariant every j in 0..available.size {
      every i in 0..j { available[i] != available[j] }
    }

    if status is :available { available.push(done) }
  }

  available.sorted_by(i => schedules[i].place_at(minute))
}

// Returns the next minute at which anyone could come or go, or `end` if that's sooner.
fn next_turn(schedules: [Schedule], minute: Minute, end: Minute) -> Minute {
  require minute < end
  claim minute < result <= end
  claim every schedule in schedules {
    every later in minute..result { schedule.can_open_up(later) == schedule.can_open_up(minute) }
  }

  var next = end
  for schedule in schedules { next = min(next, schedule.next_turn(minute)) }

  next
}

// The same for a change to anyone's status or place.
fn next_change(schedules: [Schedule], minute: Minute, end: Minute) -> Minute {
  require minute < end
  claim minute < result <= end
  claim every schedule in schedules {
    every later in minute..result {
      schedule.status_at(later) == schedule.status_at(minute)
        and schedule.place_at(later) == schedule.place_at(minute)
    }
  }

  var next = end
  for schedule in schedules { next = min(next, schedule.next_change(minute)) }

  next
}
