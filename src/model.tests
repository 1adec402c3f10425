// A slow, plain model of one building, for agreement.tests. It's written from NOTES.md, and calls
// none of the server's code. It paints hours onto a strip, so every time that's given is a whole or
// a half hour.
import ../share/wall_clock { Minute }
import ./availability { Status }
import ./cover { Gap }

pub const day = 24 * 60
pub const slot = 30

// Spellings that have the same `who` are one name, and those that have the same `line` one number.
pub table Name | text: Str        | who: Int {
  zoe          | "Zoe Park"       | 1
  zoe_shouted  | "ZOE PARK "      | 1
  zoe_spaced   | "Zoe \u{a0}Park" | 1
  al           | "Al"             | 2
  bea          | "Bea"            | 3
}

pub table Number | text: Str       | line: Int {
  first          | "217-555-0101"  | 1
  first_retyped  | "+1 2175550101" | 1
  other_area     | "317-555-0101"  | 2
  third          | "555-0199"      | 3
}

// Monday is day 0, and the times are minutes since midnight.
pub data Hours { days: List<Int>, from: Int, to: Int }

pub data Leave { leaves: Minute, returns: Minute, stand_in: Text? }

pub data Person {
  id: Text,
  name: Name,
  number: Number,
  hours: List<Hours>,
  away: List<Leave> = [],
  extra: List<(Minute, Minute)> = [],
}

// A number that was flagged. It's dead for everyone, or else wrong for one person, and then this
// has every id and name that they've had while it was. `serial` counts the flags that came before
// it.
data WrongNumber { serial: Int, line: Int, is_dead: Bool, ids: List<Text>, names: List<Int> }

fn WrongNumber.is_on(self, person: Person) -> Bool {
  @line == person.number.line and (@is_dead or @ids.has(person.id) or @names.has(person.name.who))
}

// `people` is in calling order.
pub type Model {
  pub now: Minute,
  pub people: List<Person>,
  wrong: List<WrongNumber>,
  raised: Int = 0,
}

pub fn Model.new(now: Minute) -> Model { Model { now, people: [], wrong: [] } }

pub fn Model.is_flagged(self, person: Person) -> Bool { @wrong.any(it => it.is_on(person)) }

pub fn Model.serials_on(self, person: Person) -> List<Int> {
  @wrong.filter(it => it.is_on(person)).map(it => it.serial)
}

// Returns the new flag's serial, or none if the report adds nothing.
pub fn Model.flag(edit self, person: Person, is_dead: Bool) -> Int? {
  earlier = @wrong.filter(it => it.is_on(person))
  if is_dead and earlier.any(it => it.is_dead) { return none }
  if not is_dead and earlier.any(it => not it.is_dead or it.ids[0] == person.id) { return none }
  (serial, line) = (copy @raised, person.number.line)
  @wrong.push(WrongNumber { serial, line, is_dead, ids: [person.id], names: [person.name.who] })
  @raised += 1
  serial
}

pub fn Model.take_back(edit self, serial: Int) {
  _ = @wrong.remove(@wrong.find_where(it => it.serial == serial) else panic("there's no such flag"))
}

pub fn Model.replace(edit self, place: Int, edited: Person) {
  for person in [copy @people[place], copy edited] {
    for edit wrong in @wrong {
      if not wrong.is_on(person) { continue }
      wrong.ids.push(person.id)
      wrong.names.push(person.name.who)
    }
  }

  @people[place] = edited
}

pub fn Model.remove(edit self, place: Int) -> Person {
  removed = @people.remove(place)
  for edit person in @people {
    for edit leave in person.away {
      if leave.stand_in == removed.id { leave.stand_in = none }
    }
  }

  removed
}

// Returns whom this person stands in for, and from when, in the time away that isn't over.
pub fn Model.duties_of(self, id: Str) -> List<(Text, Minute)> {
  @people.flat_map(absent => {
    theirs = absent.away.filter(it => it.stand_in == id and it.returns > @now)
    theirs.map(it => (Text(absent.name.text), it.leaves))
  })
}

pub fn Model.midnight(self) -> Minute { @now - @now % day }
pub fn Model.end(self) -> Minute { @midnight() + 14 * day }

// Everyone's status in one half hour, or in what's left of the present one, and who is called then.
pub data Slot { start: Minute, end: Minute, statuses: List<Status>, to_call: List<Int> }

pub fn Model.slots(self) -> List<Slot> {
  weeks = @people.map(person => @painted(person))
  var slots = List<Slot>()
  for start in @now - @now % slot..@end() by slot {
    var statuses = List<Status>(), covered = List<List<Int>>()
    for i, person in @people {
      covered.push(@covered_by(person, weeks, start))
      is_due = weeks[i][(start - @midnight()) / slot]
        or person.extra.any(((from, to)) => from <= start < to)
        or not covered[i].is_empty()
      statuses.push(if is_due { @status_on_duty(person, start) } else { :off_duty })
    }

    // Go down the list, and at each place call whoever has it or is standing in for it.
    var to_call = List<Int>()
    for place in 0..@people.size {
      for i in 0..@people.size {
        has_place = i == place or covered[i].has(place)
        if has_place and statuses[i] is :available and not to_call.has(i) { to_call.push(i) }
      }
    }

    slots.push(Slot { start: max(start, @now), end: start + slot, statuses, to_call })
  }

  slots
}

pub fn Model.stands_in_for(self, person: Person) -> List<Text> {
  covered = @covered_by(person, @people.map(it => @painted(it)), @now)
  covered.map(i => Text(@people[i].name.text))
}

// Returns the places of those whom this person is standing in for at that time.
fn Model.covered_by(self, person: Person, weeks: [List<Bool>], at: Minute) -> List<Int> {
  var places = List<Int>()
  for i, absent in @people {
    is_named = absent.away.any(it => it.stand_in == person.id and it.leaves <= at < it.returns)
    if is_named and weeks[i][(at - @midnight()) / slot] { places.push(i) }
  }

  places
}

// Returns whether each half hour from last midnight is in their weekly hours.
fn Model.painted(self, person: Person) -> List<Bool> {
  var strip = List.filled(14 * day / slot, false)
  for date in @midnight() - day..@end() by day {
    for hours in person.hours {
      if not hours.days.has((date / day + 3) % 7) { continue }  // Day 0 was a Thursday.
      var at = date + hours.from
      loop {
        if @midnight() <= at < @end() { strip[(at - @midnight()) / slot] = true }
        at += slot
        if at % day == hours.to { break }
      }
    }
  }

  strip
}

fn Model.status_on_duty(self, person: Person, at: Minute) -> Status {
  if person.away.any(it => it.leaves <= at < it.returns) { return :away }
  if @is_flagged(person) { :flagged } else { :available }
}

pub fn gaps_before(end: Minute, slots: [Slot]) -> List<Gap> {
  var gaps = List<Gap>(), was_covered = true
  for it in slots {
    if it.start >= end { break }
    is_covered = it.statuses.has(:available)
    if not is_covered {
      start = if was_covered { it.start } else { gaps.remove(gaps.size - 1).start }
      gaps.push(Gap { start, end: min(it.end, end) })
    }

    was_covered = is_covered
  }

  gaps
}
