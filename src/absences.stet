// A keyholder's vacations and other time away.
import calls
import time { Date, TimeOfDay }
import server/backend { Tx, User }
import ../share/wall_clock { Minute, minute_at, since_midnight, start_of }
import ../share/wording { absence_text }
import ./access { saved_row }
import ./availability { Absence }
import ./center
import ./history
import ./meaning
import ./roster
import ./state { State }

const max_absences = 50

// The center's clock can go back, in the fall or to another zone, so time away and extra hours
// that are over are kept for this long. No two zones are further apart.
pub const kept_minutes = 26 * 60

// This counts those too. It lets a full list end, and be filled again on the same day.
const max_saved_absences = 2 * max_absences

// Without times, they're away for the whole of both days and every day between.
pub data Trip {
  first_day: Date,
  leaves_at: TimeOfDay? = none,
  last_day: Date,
  back_at: TimeOfDay? = none,
}

fn Trip.start(self) -> Minute {
  if @leaves_at is some(clock) {
    minute_at(@first_day, clock)
  } else {
    start_of(@first_day.day_number())
  }
}

// Someone who is back at midnight on their last day away has been away for all of it.
fn Trip.end(self) -> Minute {
  if @back_at is some(clock) and since_midnight(clock) > 0 {
    minute_at(@last_day, clock)
  } else {
    start_of(@last_day.day_number() + 1)
  }
}

spec fn planned(db: State, building_id: Str, keyholder_id: Str) -> [Absence] {
  saved_row(db.keyholders, building_id, keyholder_id)?.absences else []
}

export mutation add(
  user: User,
  edit db: State,
  edit tx: Tx,
  building_id: Text,
  keyholder_id: Text,
  trip: Trip,
) {
  // They aren't called at any time during the trip.
  claim if succeeds {
    every minute in trip.start()..trip.end() {
      not meaning.is_available(db, building_id, keyholder_id, minute)
    }
  }

  // No other time away is lost, unless it ended more than 26 hours ago.
  claim db.keyholders.differs_only_at(old db.keyholders, (building_id, keyholder_id))
  claim every absence in planned(old db, building_id, keyholder_id) {
    absence.end <= center.minute_of(old db, old tx.now) - 26 * 60
      or planned(db, building_id, keyholder_id).has(absence)
  }

  opened = access.open(db, user, building_id, :manage)
  saved = roster.find(db, opened, keyholder_id)
  (start, end, now) = (trip.start(), trip.end(), center.minute_of(db, tx.now))
  if end <= start {
    fail calls.invalid("They have to come back after they leave.", field: "last_day")
  }

  if end <= now {
    fail calls.invalid("That time has already passed.", field: "last_day")
  }

  if saved.absences.count(absence => absence.end > now) >= max_absences {
    fail calls.invalid("A keyholder can have up to {max_absences} absences planned.")
  }

  absences = with_one_more(saved.absences, Absence { id: tx.new_id(), start, end }, now)
  if absences.size > max_saved_absences {
    fail calls.invalid("They've had too much time away added lately. Try again in a day.")
  }

  roster.set_absences(edit db, opened, keyholder_id, absences)
  dates = absence_text(start, end, now)
  history.record(edit db, edit tx, opened.id, "Marked {saved.details.name} as away {dates}")
}

fn with_one_more(absences: [Absence], added: Absence, now: Minute) -> List<Absence> {
  claim result.has(added)
  claim every absence in absences { absence.end <= now - kept_minutes or result.has(absence) }

  var kept = absences.filter(absence => absence.end > now - kept_minutes)
  kept.push(added)
  kept.sort_by(absence => absence.start)
  kept
}

// An absence is never edited, so its id says just what the manager saw.
export mutation cancel(
  user: User,
  edit db: State,
  edit tx: Tx,
  building_id: Text,
  keyholder_id: Text,
  id: Text,
) {
  claim db.keyholders.differs_only_at(old db.keyholders, (building_id, keyholder_id))
  claim every absence in planned(old db, building_id, keyholder_id) {
    absence.id == id or planned(db, building_id, keyholder_id).has(absence)
  }

  // The one that's canceled does go.
  claim if succeeds and planned(old db, building_id, keyholder_id).any(it => it.id == id) {
    planned(db, building_id, keyholder_id).size
      == planned(old db, building_id, keyholder_id).size - 1
  }

  opened = access.open(db, user, building_id, :manage)
  var saved = roster.find(db, opened, keyholder_id)
  canceled =
    saved.absences.remove(saved.absences.find_where(absence => absence.id == id) else return)
  roster.set_absences(edit db, opened, keyholder_id, saved.absences)
  dates = absence_text(canceled.start, canceled.end, center.minute_of(db, tx.now))
  history.record(edit db, edit tx, opened.id, "Canceled {saved.details.name}'s time away, {dates}")
}
