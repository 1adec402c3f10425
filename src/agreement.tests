// Draws a run of changes to one building, and makes each on the server and on the plain model in
// model.tests. After each, every screen's answer has to agree with the model, and with the others.
import calls { Edit, Seen }
import time { Date, TimeOfDay }
import server/scenarios { TestClient, checkpoint, kill, move_clock, start, wait }
import ../share/bookings { Booking }
import ../share/shift { Shift }
import ../share/trips { Trip }
import ../share/wall_clock { Minute, Weekday }
import ../share/wording { day_and_clock_text, duration_text, span_text }
import ./absences
import ./availability { Absence, Status }
import ./center
import ./cover { Gap }
import ./dispatch { CallSheet, Contact, Relief }
import ./extra_hours
import ./flag { Problem }
import ./flags { Report }
import ./helpers/accounts { invited, signed_in }
import ./helpers/reading { gaps_in }
import ./helpers/requests { add_building, flagging }
import ./helpers/samples { details_of }
import ./keyholder { Details }
import ./keyholders { Listed }
import ./main { play }
import ./model { Hours, Leave, Model, Name, Number, Person, Slot, day, gaps_before }
import ./notices { Told }
import ./outlook { ExplainedGap, Outlook }
import ./watch_list

with scenarios

// A run starts an hour before `turn`, when most of these change their clocks. The offsets from UTC
// are in minutes, and were worked out by hand.
table Center      | zone: Str?            | turn: Str              | before: Int | after: Int {
  unset           | none                  | "2027-03-08T00:00:00Z" | 0           | 0
  new_york_spring | "America/New_York"    | "2027-03-14T07:00:00Z" | -300        | -240
  new_york_fall   | "America/New_York"    | "2027-11-07T06:00:00Z" | -240        | -300
  auckland_fall   | "Pacific/Auckland"    | "2027-04-03T14:00:00Z" | 780         | 720
  lord_howe_fall  | "Australia/Lord_Howe" | "2027-04-03T15:00:00Z" | 660         | 630
  kathmandu       | "Asia/Kathmandu"      | "2027-12-31T18:15:00Z" | 345         | 345
  honolulu        | "Pacific/Honolulu"    | "2028-02-29T04:00:00Z" | -600        | -600
}

fn Center.turn_in_utc(self) -> Int { (time.parse(@turn) else never).ms() / 60_000 }

fn Center.clock_at(self, utc: Int) -> Minute {
  utc + if utc < @turn_in_utc() { @before } else { @after }
}

// There are few of each value, so that they often meet.
table Time | minutes: Int {
  midnight | 0
  half_one | 90
  half_two | 150
  six      | 360
  eighteen | 1080
  late     | 1410
}

table Pause    | minutes: Int {
  a_minute     | 1
  nearly_half  | 29
  half_an_hour | 30
  an_hour      | 60
  a_shift      | 480
  a_day        | 1440
}

type Who = Int where 0 <= it < 6
type Days = Int where -1 <= it <= 15
type Soon = Int where -1 <= it <= 3
data Line { days: [Bool; 7], from: Time, to: Time }
data Form { name: Name, number: Number, lines: (Line?, Line?) }
data Away { starts_in: Days, lasts: Days, leaves_at: Time?, back_at: Time?, stand_in: Who? }
data Extra { starts_in: Soon, lasts: Soon, from: Time, to: Time }

type Change =
  | add(Form)
  | add_again
  | update(Form)
  | rename(Name)
  | remove
  | move(before: Who?)
  | go_away(Away)
  | lend_hours(stand_in: Who, lasts: Days)
  | set_stand_in(Who?)
  | cancel_away
  | give_extra(Extra)
  | cancel_extra
  | flag(is_dead: Bool)
  | take_back(is_newest: Bool)
  | correct(Number)
  | tell_manager
  | restart

data Step { pause: Pause?, who: Who, change: Change }

// `told_at` is in UTC too.
type Run {
  center: Center,
  utc: Int,
  manager: TestClient,
  desk: TestClient,
  id: Text,
  model: Model,
  told_at: Int? = none,
}

test "after any run of changes, in any zone, every screen agrees with a plain model" (
  center: Center,
  first: [Form; 3],
  steps: [Step; 16],
) {
  set_time_limit(2m)
  play(() => {
    var run = Run(center)
    for form in first { run.add(filled_in(form)) }
    for step in steps {
      if step.pause is some(pause) { run.let_pass(pause) }
      run.make(step.change, step.who)
      run.check_screens()
    }

    run.tell_manager()
  })
}

fn Run.new(center: Center) -> Run {
  utc = center.turn_in_utc() - 60
  set_clock(utc)
  (manager, desk) = (invited("ann"), signed_in("admin"))
  if center.zone is some(zone) {
    _ = desk.send(Server.center.set_zone(Edit.of(none, Text(zone))))
  }

  id = add_building(manager, "Old Mill")

  // Zoe also has the keys next door, at every hour. Nothing in a run may change that.
  zoe = details_of(Name.zoe.text, Number.first.text)
  _ = manager.send(Server.keyholders.add(add_building(manager, "Yard"), zoe))
  Run { center, utc, manager, desk, id, model: Model(center.clock_at(utc)) }
}

fn set_clock(utc: Int) { move_clock(Duration.from_ms(utc * 60_000 - checkpoint().at)) }

// ## Making a change on both sides

fn Run.let_pass(edit self, pause: Pause) {
  @utc += pause.minutes
  set_clock(@utc)
  @model.now = @center.clock_at(@utc)
}

fn Run.make(edit self, change: Change, who: Who) {
  if @model.people.is_empty() and change is not (:add(_) | :tell_manager) { return }
  place = who % max(1, @model.people.size)
  match change {
    :add(form) => @add(filled_in(form))
    :add_again => @add(@remove(place))
    :update(form) => @update(place, filled_in(form))
    :rename(name) => @update(place, Person { ..@model.people[place], name })
    :remove => _ = @remove(place)
    :move(before) => @move(place, before)
    :go_away(away) => @go_away(place, away)
    :lend_hours(stand_in, lasts) =>
      @go_away(place, Away { starts_in: 0, lasts, leaves_at: none, back_at: none, stand_in })
    :set_stand_in(stand_in) => @set_stand_in(place, stand_in)
    :cancel_away => @cancel_away(place)
    :give_extra(extra) => @give_extra(place, extra)
    :cancel_extra => @cancel_extra(place)
    :flag(is_dead) => @flag(place, is_dead)
    :take_back(is_newest) => @take_back(place, is_newest)
    :correct(number) => @correct(place, number)
    :tell_manager => @tell_manager()
    :restart => {
      kill()
      start([])
    }
  }
}

fn Run.add(edit self, person: Person) {
  id = @manager.send(Server.keyholders.add(@id, details(person)))
  @model.people.push(Person { ..person, id, away: [], extra: [] })
}

fn Run.update(edit self, place: Int, typed: Person) {
  was = copy @model.people[place]
  _ = @manager.send(Server.keyholders.update(@id, was.id, Edit.of(details(was), details(typed))))
  if details(typed) == details(was) { return }
  @model.replace(place, Person { ..typed, id: was.id, away: was.away, extra: was.extra })
}

fn Run.remove(edit self, place: Int) -> Person {
  duties = copy @manager.send(Server.keyholders.list(@id))[place].duties
  person = @model.remove(place)
  seen = Seen.of(Listed { id: person.id, details: details(person) })
  @manager.send(Server.keyholders.remove(@id, seen, duties.map(it => it.absence_id)))
  person
}

fn Run.move(edit self, place: Int, before: Who?) {
  person = @model.people.remove(place)
  new_place = min(before else @model.people.size, @model.people.size)
  @manager.send(Server.keyholders.move(@id, person.id, @model.people.get(new_place)?.id))
  @model.people.insert(new_place, person)
}

fn Run.go_away(edit self, place: Int, away: Away) {
  first_day = @model.midnight() / day + away.starts_in
  last_day = first_day + away.lasts
  stand_in = @id_of(away.stand_in)
  adding = Server.absences.add(@id, @model.people[place].id, Trip {
    first_day: Date.from_day_number(first_day),
    leaves_at: away.leaves_at.map(it => clock(it.minutes)),
    last_day: Date.from_day_number(last_day),
    back_at: away.back_at.map(it => clock(it.minutes)),
    stand_in_id: stand_in,
  })

  leaves = first_day * day + (away.leaves_at?.minutes else 0)
  returns = last_day * day + match away.back_at {
    none | some(:midnight) => day
    some(back) => back.minutes
  }

  if returns <= leaves or returns <= @model.now {
    expect @manager.send(adding) fails e and e.field == "last_day"
    return
  }

  if stand_in == @model.people[place].id {
    expect @manager.send(adding) fails e and e.message == own_stand_in
    return
  }

  @manager.send(adding)
  @model.people[place].away.push(Leave { leaves, returns, stand_in })
}

const own_stand_in = "Nobody can be their own stand-in."

fn Run.id_of(self, who: Who?) -> Text? { who.map(it => @model.people[it % @model.people.size].id) }

fn leave_of(absence: Absence) -> Leave {
  Leave { leaves: absence.start, returns: absence.end, stand_in: absence.stand_in_id }
}

fn Run.set_stand_in(edit self, place: Int, who: Who?) {
  standing = copy @manager.send(Server.keyholders.list(@id))[place]
  absence = standing.absences.first() else return
  stand_in = @id_of(who)
  change = Edit.of(absence.stand_in_id, stand_in)
  naming = Server.absences.set_stand_in(@id, standing.listed.id, absence.id, change)
  if stand_in == standing.listed.id {
    expect @manager.send(naming) fails e and e.message == own_stand_in
    return
  }

  expect @manager.send(naming) == stand_in
  edit away = @model.people[place].away
  away[away.find(leave_of(absence)) else panic("that was never added")].stand_in = stand_in
}

fn Run.cancel_away(edit self, place: Int) {
  standing = copy @manager.send(Server.keyholders.list(@id))[place]
  absence = standing.absences.last() else return
  @manager.send(Server.absences.cancel(@id, standing.listed.id, absence.id))
  edit away = @model.people[place].away
  _ = away.remove(away.find(leave_of(absence)) else panic("that was never added"))
}

fn Run.give_extra(edit self, place: Int, extra: Extra) {
  first_day = @model.midnight() / day + extra.starts_in
  last_day = first_day + extra.lasts
  adding = Server.extra_hours.add(@id, Booking {
    keyholder_id: @model.people[place].id,
    start_day: Date.from_day_number(first_day),
    starts_at: clock(extra.from.minutes),
    end_day: Date.from_day_number(last_day),
    ends_at: clock(extra.to.minutes),
  })

  (from, to) = (first_day * day + extra.from.minutes, last_day * day + extra.to.minutes)
  if to <= from or to <= @model.now {
    expect @manager.send(adding) fails e and e.field == "end_day"
    return
  }

  @manager.send(adding)
  @model.people[place].extra.push((from, to))
}

fn Run.cancel_extra(edit self, place: Int) {
  standing = copy @manager.send(Server.keyholders.list(@id))[place]
  canceled = standing.extra_hours.last() else return
  @manager.send(Server.extra_hours.cancel(@id, standing.listed.id, canceled.id))
  edit extra = @model.people[place].extra
  _ = extra.remove(extra.find((canceled.start, canceled.end)) else panic("that was never added"))
}

// The note has the flag's serial in the model, so that both sides can take back the same one.
fn Run.flag(edit self, place: Int, is_dead: Bool) {
  person = copy @model.people[place]
  note: Text = "{@model.flag(person, is_dead) else -1}"
  problem = if is_dead { Problem.not_in_service } else { :other }
  @desk.send(flagging(@id, person.id, person.number.text, problem, note))
}

fn Run.take_back(edit self, place: Int, is_newest: Bool) {
  person = copy @model.people[place]
  reports = @desk.send(Server.dispatch.call_sheet(@id)).flagged
  theirs = reports.filter(it => it.keyholder_id == person.id)
  report = (if is_newest { theirs.last() } else { theirs.first() }) else return
  @desk.send(Server.flags.take_back(@id, report.flag_id))
  @model.take_back(serial_of(report))
}

fn serial_of(report: Report) -> Int { report.note.to_int() else panic("that's no serial") }

fn Run.correct(edit self, place: Int, number: Number) {
  was = copy @model.people[place]
  correcting = Server.flags.correct(@id, was.id, Edit.of(was.number.text, number.text))
  if @model.is_flagged(Person { ..was, number }) {
    // They're only sent straight to dispatch about a flag that's on dispatch's sheet.
    is_on_sheet = @desk.send(Server.dispatch.call_sheet(@id)).flagged.any(report => {
      report.keyholder_id == was.id and line_of(report.phone) == number.line
    })

    expect @manager.send(correcting) fails e
      and e.message.starts_with("Dispatch flagged that")
      and e.message.contains("If you're sure of it, ask them") == is_on_sheet
    return
  }

  _ = @manager.send(correcting)
  @model.replace(place, Person { ..was, number })
}

fn Run.told(self) -> Told? {
  at = try @told_at
  if @utc - at < 12 * 60 { Told { person: "Supervisor", at: @center.clock_at(at) } } else { none }
}

fn Run.tell_manager(edit self) {
  (since, slots) = (checkpoint(), @model.slots())
  gaps = gaps_before(@model.end(), slots).filter(gap => gap.start - @model.now < day)
  telling = Server.notices.tell_manager(@id)
  if @told() is not none or gaps.is_empty() {
    reason = if @told() is none { "no gap" } else { "less than 12 hours ago" }
    expect @desk.send(telling) fails e and e.message.contains(reason)
    return
  }

  @desk.send(telling)
  @told_at = @utc
  wait(2s)
  [mail] = since.outgoing_calls("MAIL ann@example.com").filter(it => it.contains("nobody could"))
    else panic("not one mail")
  expect gaps_in(mail.body) == gaps.map(gap => mailed_line(gap, @model, slots))
}

fn mailed_line(gap: Gap, model: Model, slots: [Slot]) -> Text {
  within = slots.filter(it => gap.start <= it.start < gap.end).map(it => it.statuses)
  names = model.people.map(person => Text(person.name.text))
  flagged = match names_with(:flagged, names, within).size {
    0 => Text("")
    1 => " A keyholder's number is flagged."
    count => " {count} keyholders' numbers are flagged."
  }

  away = match names_with(:away, names, within).size {
    0 => Text("")
    1 => " A keyholder is away."
    count => " {count} keyholders are away."
  }

  rest = if flagged.is_empty() and away.is_empty() {
    " Outside everyone's hours."
  } else if within.has(List.filled(names.size, Status.off_duty)) {
    " The rest is outside everyone's hours."
  } else {
    ""
  }

  times: Text = if gap.end < model.end() {
    span_text(gap.start, gap.end)
  } else {
    "From {day_and_clock_text(gap.start)}"
  }

  "{times} ({duration_text(gap.end - gap.start)}).{flagged}{away}{rest}"
}

fn filled_in(form: Form) -> Person {
  hours = [form.lines.0, form.lines.1].filter_map(line => line.map(hours_of))
  Person { id: "", name: form.name, number: form.number, hours }
}

// A line with no days ticked stands for every day.
fn hours_of(line: Line) -> Hours {
  var days = List<Int>()
  for i, is_ticked in line.days {
    if is_ticked or not line.days.has(true) { days.push(i) }
  }

  Hours { days, from: line.from.minutes, to: line.to.minutes }
}

fn details(person: Person) -> Details {
  var lines = List<Shift>()
  for id, hours in person.hours {
    days = hours.days.map(i => Weekday.all[i])
    lines.push(Shift { id, days, from: clock(hours.from), to: clock(hours.to) })
  }

  details_of(person.name.text, person.number.text, lines)
}

fn clock(minutes: Int) -> TimeOfDay { TimeOfDay.from_ms_since_midnight(minutes * 60_000) }

// ## What each screen has to say

fn Run.check_screens(self) {
  slots = @model.slots()
  sheet = @desk.send(Server.dispatch.call_sheet(@id))
  chart = @manager.send(Server.outlook.two_weeks(@id))
  check_against_each_other(sheet, chart)
  check_sheet(sheet, @model, slots)
  check_chart(chart, @model, slots)
  @check_list(slots[0].statuses)
  @check_overviews(slots)
}

// This doesn't use the model, so it holds even if the model has misread a rule.
fn check_against_each_other(sheet: CallSheet, chart: Outlook) {
  drawn = names_with(:available, chart.names, chart.stretches[..1].map(it => it.statuses))
  called = sheet.contacts.map(it => it.name)
  expect sheet.now == chart.now and called.sorted() == drawn.sorted()
  expect called == chart.stretches[0].to_call.map(i => chart.names[i])
  first_gap = chart.gaps.first()?.gap
  expect sheet.contacts.is_empty() == (first_gap?.start == chart.now)
  if sheet.contacts.is_empty() { expect (sheet.relief?.from else chart.end) == first_gap?.end }
  expect not sheet.flagged.any(report => sheet.contacts.any(it => it.id == report.keyholder_id))
  dead = sheet.flagged.filter(it => it.problem is :not_in_service).map(it => line_of(it.phone))
  expect not sheet.contacts.any(it => dead.has(line_of(it.phone)))
}

fn line_of(phone: Str) -> Int? { Number.all.first_where(it => it.text == phone)?.line }

fn check_sheet(sheet: CallSheet, model: Model, slots: [Slot]) {
  contacts = slots[0].to_call.map(i => Contact {
    id: model.people[i].id,
    name: model.people[i].name.text,
    phone: model.people[i].number.text,
    note: "",
    stands_in_for: model.stands_in_for(model.people[i]),
    until: slots.first_where(it => not it.to_call.has(i))?.start,
  })

  reliefs = slots.flat_map(it => {
    newcomers = it.to_call.filter(i => not slots[0].to_call.has(i))
    newcomers.map(i => Relief { name: model.people[i].name.text, from: it.start })
  })

  expect sheet.now == model.now and sheet.contacts == contacts
  expect sheet.relief == reliefs.first()
  check_reports(sheet.flagged, model)
}

fn check_chart(chart: Outlook, model: Model, slots: [Slot]) {
  names = model.people.map(person => Text(person.name.text))
  expect (chart.now, chart.end) == (model.now, model.end()) and chart.names == names

  var merged = List<Slot>()
  for it in slots {
    start = if merged.last()?.statuses == it.statuses and merged.last()?.to_call == it.to_call {
      merged.remove(merged.size - 1).start
    } else {
      it.start
    }

    merged.push(Slot { ..it, start })
  }

  expect chart.stretches.map(it => Slot {
    start: it.start,
    end: it.end,
    statuses: it.statuses,
    to_call: it.to_call,
  }) == merged

  expect chart.gaps == gaps_before(model.end(), slots).map(gap => {
    within = merged.filter(it => gap.start <= it.start < gap.end).map(it => it.statuses)
    ExplainedGap {
      gap,
      away: names_with(:away, names, within),
      flagged: names_with(:flagged, names, within),
      has_unlisted_hours: within.has(List.filled(names.size, Status.off_duty)),
    }
  })
}

fn Run.check_list(self, statuses: [Status]) {
  standings = @manager.send(Server.keyholders.list(@id))
  expect standings.size == @model.people.size
  for i, person in @model.people {
    expect standings[i].listed == Listed { id: person.id, details: details(person) }
    expect standings[i].status == if @model.is_flagged(person) { :flagged } else { statuses[i] }
    expect in_order(standings[i].absences.map(leave_of))
      == in_order(person.away.filter(it => it.returns > @model.now))
    expect standings[i].duties.map(it => (it.name, it.start)).sorted()
      == @model.duties_of(person.id).sorted()
    expect standings[i].extra_hours.map(it => (it.start, it.end)).sorted()
      == person.extra.filter(((_, to)) => to > @model.now).sorted()
  }

  check_reports(@manager.send(Server.flags.for_manager(@id)), @model)
}

fn in_order(away: [Leave]) -> List<Leave> {
  away.sorted_by(it => (it.leaves, it.returns, Text(it.stand_in else "")))
}

// Each of these has the building, and then the one next door.
fn Run.check_overviews(self, slots: [Slot]) {
  flagged = @model.people.count(person => @model.is_flagged(person))
  places = @desk.send(Server.dispatch.directory())
  expect places.map(it => it.available) == [slots[0].statuses.count(it => it is :available), 1]

  cards = @manager.send(Server.outlook.summaries())
  expect cards.all(it => it.now == @model.now and it.end == @model.end())
  expect cards.map(it => it.gaps) == [gaps_before(@model.end(), slots), []]
  expect cards.map(it => (it.keyholders, it.flagged)) == [(@model.people.size, flagged), (1, 0)]

  (watch, tonight) =
    (@desk.send(Server.watch_list.next_day()), gaps_before(@model.now + day, slots))
  uncovered = tonight.sum(gap => gap.end - gap.start)
  expect watch.now == @model.now and watch.rows.map(it => it.gaps) == [tonight, []]
  expect watch.rows.map(it => (it.minutes_uncovered, it.flagged)) == [(uncovered, flagged), (0, 0)]
  expect watch.rows.map(it => it.told) == [@told(), none]
}

fn check_reports(reports: [Report], model: Model) {
  expect reports.map(it => (it.keyholder_id, serial_of(it)))
    == model.people.flat_map(person => model.serials_on(person).map(serial => (person.id, serial)))
}

// Returns those who have this status at any of these times.
fn names_with(status: Status, names: [Text], times: [List<Status>]) -> List<Text> {
  var found = List<Text>()
  for i, name in names {
    if times.any(statuses => statuses[i] == status) { found.push(name) }
  }

  found
}
