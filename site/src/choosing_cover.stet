// What the forms share in which a manager chooses someone to cover a time.
import ../../share/wall_clock { Minute }
import ../../share/wording { absence_text }
import ../../src/availability { Absence }
import ../../src/keyholders { Standing }

// A select's options. Two people with one name are told apart by their numbers.
pub view KeyholderOptions(people: List<Standing>) {
  for person in people.map(it => it.listed) {
    (name, phone) = (person.details.name, person.details.phone)
    has_namesake = people.count(it => it.listed.details.name == name) > 1
    <option value={person.id}>
      {if has_namesake { "{name} ({phone})" } else { "{name}" }}
    </option>
  }
}

// Says if the chosen person is flagged, or has time away that `clashes` with what they'd cover.
pub view CoverWarning(chosen: Standing, clashes: List<Absence>, now: Minute) {
  live name = chosen.listed.details.name

  if chosen.status is :flagged or not clashes.is_empty() {
    <p class="alert warning" role="status">
      <span>
        if chosen.status is :flagged {
          "{@name}'s number is flagged, so they won't be called until it's corrected. "
        }
        if not clashes.is_empty() {
          dates = clashes.map(it => absence_text(it.start, it.end, now)).join(" and ")
          "{@name} is away {dates}, and won't be called then. "
        }
        "You can still save this."
      </span>
    </p>
  }
}

// Returns the part of an absence that's from `start` to `end`, and is still to come.
pub fn overlap(absence: Absence, start: Minute, end: Minute, now: Minute) -> (Minute, Minute)? {
  (from, to) = (max(max(absence.start, start), now), min(absence.end, end))
  if from < to { (from, to) } else { none }
}
