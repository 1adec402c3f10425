// Finding a building by what a dispatcher types.
import text_search
import ../../src/dispatch { Place }

// The dispatcher can't know how the manager wrote it, so "st marys" finds "St. Mary's".
pub fn matching(places: [Place], typed: Str) -> List<Place> {
  words = words_of(typed)
  if words.is_empty() { return copy places }
  places.filter(place => {
    letters = parts_of(label(place)).join("")
    words.all(word => letters.contains(word))
  })
}

// Returns the id that Enter opens. It never guesses, since the wrong numbers would look right. So
// each word has to begin one of the building's, and a number has to be whole: "1 Race" lists
// 21 Grace Street, but doesn't open it.
pub fn only_match(places: [Place], typed: Str) -> Text? {
  [only] = matching(places, typed) else return none
  parts = parts_of(label(only))
  numbers = parts_of(typed).filter(part => part.bytes.any(byte => byte.is_digit()))
  is_sure = numbers.all(number => parts.has(number))
    and words_of(typed).all(word => begins_a_part(word, parts))
  if is_sure { only.id } else { none }
}

// It may run on into the next, as "marys" does in "Mary's".
fn begins_a_part(word: Str, parts: [Text]) -> Bool {
  for i in 0..parts.size {
    if parts[i..].join("").starts_with(word) { return true }
  }

  false
}

fn label(place: Place) -> Text { "{place.name} {place.address}" }

// The words of a search, without their case, accents or punctuation.
fn words_of(typed: Str) -> List<Text> {
  text_search.fold(typed).replace(",", " ").words().list().map(word => parts_of(word).join(""))
}

const punctuation = ascii_set_where(c => c is '!'..='/' | ':'..='@' | '['..='`' | '{'..='~')

// The runs of letters and digits, without their case or accents.
fn parts_of(text: Str) -> List<Text> {
  spaced = text_search.fold(text).bytes.map(byte => if punctuation.has(byte) { ' ' } else { byte })
  spaced.words().list().map(part => part.utf8_lossy())
}
