// Finding a building by what a dispatcher types. The list is generous, and Enter is strict.
import text_search
import ../../src/dispatch { Place }

const punctuation = ascii_set_where(c => c is '!'..='/' | ':'..='@' | '['..='`' | '{'..='~')

// The list and Enter both divide text into these words. They lose their case and accents, but keep
// any punctuation except commas.
fn words_of(text: Str) -> List<Text> {
  text_search.fold(text).replace(",", " ").words().list().map(word => Text(word))
}

// ## The list

// The dispatcher can't know how the manager wrote it, so "st marys" finds "St. Mary's".
pub fn matching(places: [Place], typed: Str) -> List<Place> {
  wanted = words_of(typed).map(word => joined_for_list(word))
  if wanted.is_empty() { return copy places }
  places.filter(place => {
    saved = joined_for_list("{place.name} {place.address}")
    wanted.all(word => saved.contains(word))
  })
}

// Runs the text together, with no case, accents, punctuation or spaces.
fn joined_for_list(text: Str) -> Text {
  text_search.fold(text).bytes
    .filter(byte => not (punctuation.has(byte) or byte.is_space()))
    .utf8_lossy()
}

// ## Enter

// Returns the id that Enter opens. It never guesses, since the wrong numbers would look right. So
// "5 Oak Ave" lists 40 Oak Ave, Suite 5, but doesn't open it.
pub fn only_match(places: [Place], typed: Str) -> Text? {
  [only] = matching(places, typed) else return none
  if has_phrase(only.name, typed) or has_phrase(only.address, typed) { only.id } else { none }
}

// Whether the typed words come together and in that order. The last may be cut short, unless it's a
// number.
fn has_phrase(text: Str, typed: Str) -> Bool {
  (saved, wanted) = (letters_for_enter(text), letters_for_enter(typed))
  if wanted.is_empty() { return false }
  for start in 0..=saved.size - wanted.size {
    end = start + wanted.size
    cuts_a_number = saved.get(end) is some(next) and next.is_in_number and not next.begins_a_word()
    if not saved[start].begins_a_word() or cuts_a_number { continue }
    if are_alike(saved[start..end], wanted) { return true }
  }

  false
}

// What comes before a letter. A `mark` is punctuation that may divide two words, as in "N.Main". A
// `tie` never does, as in "King's" or "1/2".
type Divider = nothing | tie | mark | space

// Any word that has a digit is a number.
data Letter { byte: u8, divider_before: Divider, is_in_number: Bool }

fn Letter.begins_a_word(self) -> Bool { @divider_before is :mark | :space }

fn letters_for_enter(text: Str) -> List<Letter> {
  var letters = List<Letter>()
  for word in words_of(text) {
    is_in_number = word.bytes.any(byte => byte.is_digit())
    var divider_before = Divider.space
    for byte in word.bytes {
      if not punctuation.has(byte) {
        letters.push(Letter { byte, divider_before, is_in_number })
        divider_before = :nothing
      } else if divider_before is :nothing {
        divider_before = if is_in_number or byte == '\'' { :tie } else { :mark }
      }
    }
  }

  letters
}

fn are_alike(saved: [Letter], typed: [Letter]) -> Bool {
  for i, letter in saved {
    if letter.byte != typed[i].byte { return false }
    if i > 0 and not can_pair(letter.divider_before, typed[i].divider_before, letter.is_in_number) {
      return false
    }
  }

  true
}

// Punctuation can stand for a space, or be left out, except from a number. So "coop" and "co op"
// are both "Co-op", but "NE" isn't "N Elm", and "12" isn't "1/2".
table can_pair(saved: Divider, typed: Divider, is_in_number: Bool) -> Bool {
  :nothing | :nothing | _    => true
  :nothing | :space   | _    => false
  :space   | :nothing | _    => false
  :nothing | _        | true => false
  _        | :nothing | true => false
  _        | _        | _    => true
}
