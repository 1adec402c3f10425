import ./helpers/samples { details_of }

// Unicode's White_Space.
const spaces: [Char] = [
  ' ', '\t', '\n', '\u{b}', '\u{c}', '\r', '\u{85}', '\u{a0}', '\u{1680}', '\u{2000}', '\u{2001}',
  '\u{2002}', '\u{2003}', '\u{2004}', '\u{2005}', '\u{2006}', '\u{2007}', '\u{2008}', '\u{2009}',
  '\u{200a}', '\u{2028}', '\u{2029}', '\u{202f}', '\u{205f}', '\u{3000}',
]

type Space = Int where 0 <= it < 25
type Run = List<Space> where it.size <= 3

// Each gap between two words has at least its `Space`.
data Spacing { before: Run, between: [(Space, Run); 2], after: Run }

table Word | text: Str {
  ann      | "Ann"
  anne     | "Anne"
  e        | "e"
}

fn text_of(run: [Space]) -> Text { run.map(it => Text("{spaces[it]}")).join("") }

fn spaced(words: [Word; 3], spacing: Spacing) -> Text {
  gaps = spacing.between.map(((space, more)) => text_of([space] + more))
  inside: Text = "{words[0].text}{gaps[0]}{words[1].text}{gaps[1]}{words[2].text}"
  "{text_of(spacing.before)}{inside}{text_of(spacing.after)}"
}

test "however either is spaced, a flag holds for a name with the same words, and for no other" (
  words: [Word; 3],
  saved: Spacing,
  typed: Spacing,
  is_by_alias: Bool,
) {
  name = spaced(words, saved)
  raised = Flag {
    id: "1",
    keyholder_id: "removed",
    name: if is_by_alias { "Zoe" } else { copy name },
    phone: "555-0100",
    problem: :someone_else,
    note: "",
    raised_by: "dee",
    raised_at: Moment.epoch(),
  }

  aliases: List<Alias> = if is_by_alias {
    [raised.alias_for("removed", details_of(name))]
  } else {
    []
  }

  others = [each(Word.all), each(Word.all), words[2]]
  expect raised.holds_for(aliases, "added", details_of(spaced(others, typed))) == (others == words)
}
