// Hours that a keyholder is given just once, on top of their weekly ones.
import calls
import server/backend { Tx, User }
import ../share/bookings { Booking }
import ../share/date_limits { check_year, kept_minutes }
import ../share/wall_clock { Minute, day_of }
import ../share/wording { extra_hours_text }
import ./access { saved_row }
import ./availability { ExtraHours }
import ./center
import ./history
import ./meaning
import ./roster
import ./roster_edits
import ./state { State }

const max_extra_hours = 50

spec fn planned(db: State, building_id: Str, keyholder_id: Str) -> [ExtraHours] {
  saved_row(db.keyholders, building_id, keyholder_id)?.extra_hours else []
}

export mutation add(user: User, edit db: State, edit tx: Tx, building_id: Text, booking: Booking) {
  // They're given just that stretch, and lose none that's still to come.
  spec id = booking.keyholder_id
  spec had = planned(old db, building_id, id)
  claim if succeeds {
    any it in planned(db, building_id, id) {
      it.start == booking.start() and it.end == booking.end()
    }
  }

  claim every it in planned(db, building_id, id) {
    had.has(it) or (it.start == booking.start() and it.end == booking.end())
  }

  claim every it in had {
    it.end <= center.minute_of(old db, old tx.now) or planned(db, building_id, id).has(it)
  }

  // It starts no more than 365 days before today.
  claim if succeeds {
    booking.start_day.day_number() >= day_of(center.minute_of(old db, old tx.now)) - 365
  }

  // Nobody becomes available at any other time.
  claim meaning.only_adds_cover(db, old db, building_id, id, booking.start(), booking.end(), none)
  claim db.keyholders.differs_only_at(old db.keyholders, (building_id, id))
  claim meaning.keeps_time_away(db, old db)

  opened = access.open(db, user, building_id, :manage)
  saved = roster.find(db, opened, booking.keyholder_id)
  (start, end, now) = (booking.start(), booking.end(), center.minute_of(db, tx.now))
  check_year(booking.start_day, now, "start_day")
  if end <= start {
    fail calls.invalid("Extra hours have to end after they start.", field: "end_day")
  }

  if end <= now {
    fail calls.invalid("That time has already passed.", field: "end_day")
  }

  if saved.extra_hours.count(it => it.end > now) >= max_extra_hours {
    fail calls.invalid("A keyholder can have up to {max_extra_hours} stretches of extra hours.")
  }

  extra_hours = with_one_more(saved.extra_hours, ExtraHours { id: tx.new_id(), start, end }, now)
  roster_edits.set_extra_hours(edit db, opened, booking.keyholder_id, extra_hours)
  text: Text = "Gave {saved.details.name} extra hours, {extra_hours_text(start, end, now)}"
  history.record(edit db, edit tx, opened.id, text)

  // The proofs of State's rules need to know this.
  prove db.history.count_under(building_id) > (old db.history).count_under(building_id)
  proof roster_edits.only_the_extra_hours_gain(db, old db, building_id, id, start, end)
}

// Those that have just ended are kept in case the clock goes back, but only the last 50 to end, so
// that a row can't grow without limit.
fn with_one_more(saved: [ExtraHours], added: ExtraHours, now: Minute) -> List<ExtraHours> {
  claim result.has(added)
  claim every it in saved { it.end <= now or result.has(it) }
  claim every it in result { it == added or saved.has(it) }

  var kept = saved.filter(it => now - kept_minutes < it.end <= now).sorted_by(it => -it.end)
  kept.truncate(max_extra_hours)
  kept.append(saved.filter(it => it.end > now))
  kept.push(added)
  kept.sort_by(it => it.start)
  kept
}

// Extra hours are never edited, so their id says just what the manager saw.
export mutation cancel(
  user: User,
  edit db: State,
  edit tx: Tx,
  building_id: Text,
  keyholder_id: Text,
  id: Text,
) {
  // Just that stretch goes.
  claim if succeeds {
    planned(db, building_id, keyholder_id)
      == planned(old db, building_id, keyholder_id).filter(it => it.id != id)
  }

  claim db.keyholders.differs_only_at(old db.keyholders, (building_id, keyholder_id))
  claim meaning.keeps_time_away(db, old db)

  opened = access.open(db, user, building_id, :manage)
  saved = roster.find(db, opened, keyholder_id)
  canceled = saved.extra_hours.first_where(it => it.id == id) else return
  roster_edits.set_extra_hours(
    edit db,
    opened,
    keyholder_id,
    saved.extra_hours.filter(it => it.id != id),
  )
  times = extra_hours_text(canceled.start, canceled.end, center.minute_of(db, tx.now))
  history.record(
    edit db,
    edit tx,
    opened.id,
    "Canceled {saved.details.name}'s extra hours, {times}",
  )
}
