// What the forms share in which a manager chooses someone to cover a time.
import unicode
import ../../share/shift { Shift }
import ../../share/wall_clock { Minute }
import ../../share/wording { absence_text }
import ../../src/availability { Absence }
import ../../src/keyholders { Standing }

// A select's options. Two people with one name are told apart by their numbers.
pub view KeyholderOptions(people: List<Standing>, chosen_id: Str) {
  // If they're removed while the form is open, it says so, and the server refuses to save them.
  if not chosen_id.is_empty() and not people.any(it => it.listed.id == chosen_id) {
    <option value={chosen_id}>"Someone who has been taken off the list"</option>
  }
  for person in people.map(it => it.listed) {
    (name, phone) = (person.details.name, person.details.phone)
    has_namesake =
      people.count(it => unicode.words(it.listed.details.name) == unicode.words(name)) > 1
    <option value={person.id}>
      {if has_namesake { "{name} ({phone})" } else { "{name}" }}
    </option>
  }
}

// Says if the chosen person is flagged, or has time away that `clashes` with what they'd cover.
pub view CoverWarning(chosen: Standing, clashes: List<Absence>, now: Minute) {
  live name = chosen.listed.details.name

  if chosen.status is :flagged or not clashes.is_empty() {
    <p class="alert warning" role="status">
      <span>
        if chosen.status is :flagged {
          "{@name}'s number is flagged, so they won't be called until it's corrected. "
        }
        if not clashes.is_empty() {
          dates = clashes.map(it => absence_text(it.start, it.end, now)).join(" and ")
          "{@name} is away {dates}, and won't be called then. "
        }
        "You can still save this."
      </span>
    </p>
  }
}

// Returns the part of an absence that's from `start` to `end`, and is still to come.
pub fn overlap(absence: Absence, start: Minute, end: Minute, now: Minute) -> (Minute, Minute)? {
  (from, to) = (max(max(absence.start, start), now), min(absence.end, end))
  if from < to { (from, to) } else { none }
}

// Returns a stand-in's absences that would cost some of these weekly hours during the time away.
pub fn stand_in_clashes(
  absences: [Absence],
  hours: [Shift],
  time_away: (Minute, Minute)?,
  now: Minute,
) -> List<Absence> {
  (start, end) = time_away else return []
  absences.filter(absence => {
    overlap(absence, start, end, now) is some((from, to))
      and hours.any(line => covers_any(line, from, to))
  })
}

// Every line has a day, so this ends within a week.
fn covers_any(line: Shift, start: Minute, end: Minute) -> Bool {
  claim result == any minute in start..end { line.covers(minute) }

  var at = start
  while at < end {
    if line.covers(at) { return true }
    at = line.next_change(at)
  }

  false
}
