// A keyholder's vacations and other time away, and who stands in for them.
import calls { Edit }
import server/backend { Tx, User }
import ../share/date_limits { check_year, kept_minutes }
import ../share/trips { Trip }
import ../share/wall_clock { Minute, day_of }
import ../share/wording { absence_text }
import ./access { Opened, saved_row }
import ./availability { Absence }
import ./center
import ./history
import ./meaning
import ./roster
import ./roster_edits
import ./state { State }

const max_absences = 50

// This also counts those that are over but still kept. It lets a full list end, and be filled again
// on the same day.
const max_saved_absences = 2 * max_absences

spec fn planned(db: State, building_id: Str, keyholder_id: Str) -> [Absence] {
  saved_row(db.keyholders, building_id, keyholder_id)?.absences else []
}

// A stand-in is another keyholder of that building.
spec fn may_stand_in(db: State, building_id: Str, absent_id: Str, stand_in_id: Text?) -> Bool {
  id = stand_in_id else return true
  id != absent_id and db.keyholders.row((building_id, id)) is not none
}

export mutation add(
  user: User,
  edit db: State,
  edit tx: Tx,
  building_id: Text,
  keyholder_id: Text,
  trip: Trip,
) {
  // They aren't called at any time during the trip.
  claim if succeeds {
    every minute in trip.start()..trip.end() {
      not meaning.is_available(db, building_id, keyholder_id, minute)
    }
  }

  // It starts no more than 365 days before today.
  claim if succeeds {
    trip.first_day.day_number() >= day_of(center.minute_of(old db, old tx.now)) - 365
  }

  // It has the stand-in that was sent. Only they become available, and only during the trip.
  claim if succeeds {
    any it in planned(db, building_id, keyholder_id) {
      it.start == trip.start() and it.end == trip.end() and it.stand_in_id == trip.stand_in_id
    }
  }

  spec since = center.minute_of(old db, old tx.now) - 26 * 60
  claim meaning.only_adds_cover(
    db,
    old db,
    building_id,
    trip.stand_in_id,
    trip.start(),
    trip.end(),
    since,
  )
  claim if succeeds {
    may_stand_in(old db, building_id, keyholder_id, trip.stand_in_id)
  }

  claim meaning.keeps_extra_hours(db, old db)

  // No other time away is lost, unless it ended more than 26 hours ago.
  claim db.keyholders.differs_only_at(old db.keyholders, (building_id, keyholder_id))
  claim every absence in planned(old db, building_id, keyholder_id) {
    absence.end <= center.minute_of(old db, old tx.now) - 26 * 60
      or planned(db, building_id, keyholder_id).has(absence)
  }

  opened = access.open(db, user, building_id, :manage)
  saved = roster.find(db, opened, keyholder_id)
  (start, end, now) = (trip.start(), trip.end(), center.minute_of(db, tx.now))
  check_year(trip.first_day, now, "first_day")
  if end <= start {
    fail calls.invalid("They have to come back after they leave.", field: "last_day")
  }

  if end <= now {
    fail calls.invalid("That time has already passed.", field: "last_day")
  }

  if saved.absences.count(absence => absence.end > now) >= max_absences {
    fail calls.invalid("A keyholder can have up to {max_absences} absences planned.")
  }

  stand_in = name_of_stand_in(db, opened, keyholder_id, trip.stand_in_id)
  added = Absence { id: tx.new_id(), start, end, stand_in_id: trip.stand_in_id }
  absences = with_one_more(saved.absences, added, now)
  if absences.size > max_saved_absences {
    fail calls.invalid("They've had too much time away added lately. Try again in a day.")
  }

  roster_edits.set_absences(edit db, opened, keyholder_id, absences)
  var text: Text = "Marked {saved.details.name} as away {absence_text(start, end, now)}"
  if stand_in is some(name) { text += ", with {name} standing in" }
  history.record(edit db, edit tx, opened.id, text)
  proof roster_edits.only_the_stand_in_gains(db, old db, building_id, keyholder_id, added, since)
}

// Refuses anyone but another keyholder of this building.
fn name_of_stand_in(db: State, opened: Opened, absent_id: Str, stand_in_id: Text?) -> Text? {
  id = try stand_in_id
  if id == absent_id { fail calls.invalid("Nobody can be their own stand-in.") }
  stored = db.keyholders.get((opened.id, id))
    else fail calls.invalid("That stand-in isn't on this building's list. Choose another.")
  Text(opened.read(stored).details.name)
}

fn with_one_more(absences: [Absence], added: Absence, now: Minute) -> List<Absence> {
  claim result.has(added)
  claim every absence in result { absence == added or absences.has(absence) }
  claim every absence in absences { absence.end <= now - kept_minutes or result.has(absence) }

  var kept = absences.filter(absence => absence.end > now - kept_minutes)
  kept.push(added)
  kept.sort_by(absence => absence.start)
  kept
}

// Names, changes or clears the stand-in for one time away.
export mutation set_stand_in(
  user: User,
  edit db: State,
  edit tx: Tx,
  building_id: Text,
  keyholder_id: Text,
  id: Text,
  change: Edit<Text?>,
) -> Text? {
  // That time away has the stand-in that the form is told of. Only they become available, and only
  // during it.
  spec had = planned(old db, building_id, keyholder_id)
  claim if succeeds {
    any it in planned(db, building_id, keyholder_id) {
      it.id == id
        and it.stand_in_id == result
        and meaning.only_adds_cover(db, old db, building_id, result, it.start, it.end, none)
    }
  }

  claim if succeeds {
    may_stand_in(old db, building_id, keyholder_id, result)
      or any it in had { it.id == id and it.stand_in_id == result }
  }

  // No time away is lost or moved, and no other has a new stand-in.
  claim db.keyholders.differs_only_at(old db.keyholders, (building_id, keyholder_id))
  claim meaning.keeps_extra_hours(db, old db)
  claim every was in had {
    any it in planned(db, building_id, keyholder_id) {
      it.id == was.id
        and it.start == was.start
        and it.end == was.end
        and (it.id == id or it.stand_in_id == was.stand_in_id)
    }
  }

  opened = access.open(db, user, building_id, :manage)
  var saved = roster.find(db, opened, keyholder_id)
  now = center.minute_of(db, tx.now)
  at = saved.absences.find_where(absence => absence.id == id and absence.end > now)
    else fail calls.not_found("That time away is over, or has been canceled.")
  was = copy saved.absences[at]
  stand_in_id = change.over(was.stand_in_id)
  if stand_in_id == was.stand_in_id { return stand_in_id }
  stand_in = name_of_stand_in(db, opened, keyholder_id, stand_in_id)
  saved.absences[at] = Absence { ..was, stand_in_id }
  spec changed = saved.absences[at]
  roster_edits.set_absences(edit db, opened, keyholder_id, saved.absences)
  dates = absence_text(was.start, was.end, now)
  history.record(edit db, edit tx, opened.id, match stand_in {
    some(name) => "Named {name} as {saved.details.name}'s stand-in, {dates}"
    none => "Cleared {saved.details.name}'s stand-in, {dates}"
  })

  proof roster_edits.only_the_stand_in_gains(db, old db, building_id, keyholder_id, changed, none)
  stand_in_id
}

// An absence's dates are never edited, so its id says which time the manager saw.
export mutation cancel(
  user: User,
  edit db: State,
  edit tx: Tx,
  building_id: Text,
  keyholder_id: Text,
  id: Text,
) {
  claim db.keyholders.differs_only_at(old db.keyholders, (building_id, keyholder_id))
  claim every absence in planned(old db, building_id, keyholder_id) {
    absence.id == id or planned(db, building_id, keyholder_id).has(absence)
  }

  // The one that's canceled does go.
  claim if succeeds and planned(old db, building_id, keyholder_id).any(it => it.id == id) {
    planned(db, building_id, keyholder_id).size
      == planned(old db, building_id, keyholder_id).size - 1
  }

  opened = access.open(db, user, building_id, :manage)
  var saved = roster.find(db, opened, keyholder_id)
  canceled =
    saved.absences.remove(saved.absences.find_where(absence => absence.id == id) else return)
  roster_edits.set_absences(edit db, opened, keyholder_id, saved.absences)
  dates = absence_text(canceled.start, canceled.end, center.minute_of(db, tx.now))
  history.record(edit db, edit tx, opened.id, "Canceled {saved.details.name}'s time away, {dates}")
}
