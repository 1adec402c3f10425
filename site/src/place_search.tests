fn place_at(address: Str) -> Place { Place { id: address, name: "Depot", address, available: 0 } }

// Each of these has its letters, and then the same with punctuation inside.
table Word | plain: Str | marked: Str {
  marys    | "Marys"    | "Mary's"
  oneil    | "ONeil"    | "O’Neil"
  coop     | "Coop"     | "Co-op"
  ymca     | "YMCA"     | "Y.M.C.A"
  cafe     | "Cafe"     | "Ca‑fé"
  flat     | "12B"      | "12/B"
}

table Mark | text: Str {
  space    | " "
  pasted   | "\u{a0}"
  stop     | ". "
  comma    | ", "
  tight    | ","
  dash     | " – "
  bracket  | " ("
  hash     | " #"
}

data Spelling { is_marked: Bool, then: Mark }

fn spelled(word: Word, spelling: Spelling) -> Text {
  "{if spelling.is_marked { word.marked } else { word.plain }}{spelling.then.text}"
}

test "whatever punctuation each side uses, a building's own words find it, and no others do" (
  words: [(Word, Spelling, Spelling); 3],
  other: Word,
) {
  place = place_at(words.map(((word, saved, _)) => spelled(word, saved)).join(""))
  typed = words.map(((word, _, spelling)) => spelled(word, spelling)).join("")
  expect matching([place], typed) == [place]
  is_its_own = words.any(((word, _, _)) => word == other)
  expect matching([place], "{typed}{other.plain}").has(place) == is_its_own
}

// Several of these are inside others.
table Number | text: Str {
  one        | "1"
  two        | "2"
  twelve     | "12"
  twenty_one | "21"
  one_a      | "1A"
}

table Street | text: Str {
  race       | "Race"
  grace      | "Grace"
  ace        | "Ace"
  bay        | "Bay"
}

fn address_of(at: (Number, Street)) -> Text { "{at.0.text} {at.1.text} Street" }

test "Enter opens the building at the address that's typed, and never one at another" (
  listed: [(Number, Street); 2],
) {
  alarm = address_of((each(Number.all), each(Street.all)))
  places = listed.map(at => place_at(address_of(at)))
  expect (only_match(places, alarm) else alarm) == alarm
  expect only_match([place_at(alarm)], alarm) == alarm
}

// Several of these begin or end another, or are two others run together.
table Token | text: Str | is_number: Bool {
  north     | "N"       | false
  south     | "S"       | false
  northeast | "NE"      | false
  elm       | "Elm"     | false
  street    | "St"      | false
  kings     | "King's"  | false
  two       | "2"       | true
  twenty    | "20"      | true
  half      | "1/2"     | true
}

fn text_of(tokens: [Token]) -> Text { tokens.map(it => Text(it.text)).join(" ") }

test "Enter opens a building just for a run of the words of its name, or of its address" (
  name: [Token; 2],
  address: [Token; 4],
) {
  place = Place { id: "it", name: text_of(name), address: text_of(address), available: 0 }
  var searches: List<List<Token>> = [[]]

  for _ in 0..3 {
    searches = searches.flat_map(search => Token.all.map(next => search + [next]))
    for search in searches {
      run: Text = " {text_of(search)}{if search.last()?.is_number == true { " " } else { "" }}"
      is_its_own = " {place.name} ".contains(run) or " {place.address} ".contains(run)
      opened = only_match([place], text_of(search))
      expect (text_of(search), opened is not none) == (text_of(search), is_its_own)
    }
  }
}

test "Enter doesn't mind punctuation, but it never divides or joins a number" {
  (address, typed, opens) = each(
    ("St. Mary’s School", "st marys", true),
    ("St Marys School", "St. Mary's sch", true),
    ("O'Neil Hall", "o neil", true),
    ("Co-op", "coop", true),
    ("Co op", "co-op", true),
    ("Jones-Smith Hall", "smith", true),
    ("100 N.Main St", "100 n main", true),
    ("40 Oak Ave,Suite #5", "oak ave suite 5", true),
    ("37-12 Main St", "37 12 main", true),
    ("37-12 Main St", "12 Main St", false),
    ("37-12 Main St", "3712 Main St", false),
    ("3712 Main St", "37-12 Main St", false),
    ("Suite B12", "suite b", false),
    ("Suite 12-B", "suite 12", false),
    ("1 Race Street", "depot 1", false),
    ("1 Race Street", "", false),
    ("1 Race Street", " . ", false),
  )
  expect matching([place_at(address)], typed).size == 1
  expect (only_match([place_at(address)], typed) is not none) == opens
}
