// A manager's list of the people who can unlock a building.
import calls { Edit, Seen }
import server/backend { Now, Tx, User }
import ../share/duty { Duty, duties_text }
import ../share/wall_clock { Minute }
import ./access { saved_row }
import ./availability { Absence, ExtraHours, Status }
import ./center
import ./history
import ./keyholder { Details, Keyholder }
import ./meaning
import ./roster { Entry }
import ./roster_edits
import ./state { State }

// This is far more than a dispatcher would call, and keeps the chart quick to work out.
const max_keyholders = 30

// A keyholder as their manager saw them, when they chose to remove them.
pub data Listed { key id: Text, details: Details }

fn duties_of(entry: Entry, now: Minute) -> List<Duty> {
  entry.lent_hours.flat_map(lent => {
    lent.absences
      .filter(it => it.end > now)
      .map(it => Duty { absence_id: it.id, name: lent.name, start: it.start, end: it.end })
  })
}

// The lists leave out those that are over. A flag shows in `status` even outside their hours.
pub data Standing {
  listed: Listed,
  extra_hours: List<ExtraHours>,
  absences: List<Absence>,
  duties: List<Duty>,
  status: Status,
}

export query list(user: User, db: State, now: Now, building_id: Text) -> List<Standing> {
  minute = center.minute_of(db, now)
  roster.entries(db, access.open(db, user, building_id, :manage)).map(entry => Standing {
    listed: Listed { id: entry.id, details: entry.details },
    extra_hours: entry.extra_hours.filter(extra => extra.end > minute),
    absences: entry.absences.filter(absence => absence.end > minute),
    duties: duties_of(entry, minute),
    status: if entry.is_flagged() { :flagged } else { entry.schedule().status_at(minute) },
  })
}

// Puts them last in the calling order, and returns their id.
export mutation add(
  user: User,
  edit db: State,
  edit tx: Tx,
  building_id: Text,
  details: Details,
) -> Text {
  claim if succeeds {
    saved_row(db.keyholders, building_id, result)?.details == details
      and db.keyholders.differs_only_at(old db.keyholders, (building_id, result))
  }

  opened = access.open(db, user, building_id, :manage)
  listed = roster.entries(db, opened)
  if listed.size >= max_keyholders {
    fail calls.invalid("A building can have up to {max_keyholders} keyholders.")
  }

  rank = if listed.last() is some(last) { roster.find(db, opened, last.id).rank + 1 } else { 0 }
  id = tx.new_id()
  roster_edits.add(edit db, opened, id, Keyholder { details, rank })
  history.record(edit db, edit tx, opened.id, "Added {details.name}, on {details.phone}")
  id
}

export mutation update(
  user: User,
  edit db: State,
  edit tx: Tx,
  building_id: Text,
  id: Text,
  change: Edit<Details>,
) -> Details {
  claim if succeeds { meaning.flag_outlasts_edit(db, old db, building_id, id) }
  claim meaning.keeps_flags(db, old db) and meaning.keeps_time_away(db, old db)
  claim meaning.keeps_extra_hours(db, old db)

  // What their form is told was saved is what's saved, and nobody else changes.
  claim if succeeds { saved_row(db.keyholders, building_id, id)?.details == result }
  claim db.keyholders.differs_only_at(old db.keyholders, (building_id, id))

  opened = access.open(db, user, building_id, :manage)
  saved = roster.find(db, opened, id)
  details = change.over(saved.details)
  if details == saved.details { return details }
  roster_edits.set_details(edit db, edit tx, opened, id, details)
  history.record(edit db, edit tx, opened.id, describe_edit(saved.details, details))
  details
}

fn describe_edit(was: Details, now: Details) -> Text {
  var parts = List<Text>()
  if now.hours != was.hours { parts.push("hours") }
  if now.note != was.note { parts.push("note") }
  if now.name != was.name { parts.push("name to {now.name}") }
  if now.phone != was.phone { parts.push("number to {now.phone}") }
  "Changed {was.name}'s {parts.join(" and ")}"
}

// `warned_of` has the id of each time away that the manager was told would lose its stand-in.
export mutation remove(
  user: User,
  edit db: State,
  edit tx: Tx,
  building_id: Text,
  seen: Seen<Listed>,
  warned_of: List<Text> = [],
) {
  claim if succeeds { db.keyholders.row((building_id, seen.value.id)) is none }
  claim meaning.only_loses_keyholder(db, old db, building_id, seen.value.id)

  opened = access.open(db, user, building_id, :manage)
  id = seen.value.id
  seen.check_unchanged(Listed { id, details: roster.find(db, opened, id).details })
  (name, now) = (seen.value.details.name, center.minute_of(db, tx.now))
  duties = roster.entries(db, opened).filter(it => it.id == id).flat_map(it => duties_of(it, now))
  if duties.first_where(it => not warned_of.has(it.absence_id)) is some(duty) {
    fail calls.invalid("{name} has just been named as {duty.name}'s stand-in, so wasn't removed.")
  }

  roster_edits.remove(edit db, opened, id)
  history.record(edit db, edit tx, opened.id, describe_removal(name, duties))
}

fn describe_removal(name: Str, duties: [Duty]) -> Text {
  if duties.is_empty() { return "Took {name} off the list" }
  "Took {name} off the list, which leaves no stand-in for {duties_text(duties)}"
}

// Has them called just before the keyholder `before`, or last if that's none.
export mutation move(
  user: User,
  edit db: State,
  edit tx: Tx,
  building_id: Text,
  id: Text,
  before: Text?,
) {
  claim roster_edits.only_ranks_differ(db, old db)

  opened = access.open(db, user, building_id, :manage)
  var order = roster.entries(db, opened).map(entry => entry.id).filter(other => other != id)
  place = match before {
    some(next) => order.find(next) else fail calls.invalid("The list has changed. Try again.")
    none => order.size
  }

  name = roster.find(db, opened, id).details.name
  order.insert(place, id)
  roster_edits.set_order(edit db, opened, order)
  text: Text = "Moved {name} to place {place + 1} in the calling order"
  history.record(edit db, edit tx, opened.id, text)
}
