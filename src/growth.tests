// Dispatch's screens read every building's rows every few seconds, so a manager mustn't be able to
// make one building's grow without end. Add each new kind of change to `Change`.
import calls { Edit, Seen }
import time { TimeOfDay }
import server/scenarios { TestClient, move_clock, stored_rows }
import ../share/bookings { Booking }
import ../share/trips { Trip }
import ../share/wall_clock { at, march_date }
import ./absences
import ./buildings
import ./extra_hours
import ./flags
import ./helpers/accounts { invited, signed_in }
import ./helpers/requests { add_building, flagging }
import ./helpers/samples { details_of, trip }
import ./keyholder { Details }
import ./keyholders { Listed }
import ./main { play }
import ./notices

with scenarios

type Change =
  | add
  | add_again
  | rename
  | correct_and_go_back
  | move
  | short_trip
  | short_extra
  | swap_stand_in
  | confirm

type Who = Int where 0 <= it < 2

// `people` were both flagged at the start. Each round takes a minute.
type Run { manager: TestClient, id: Text, people: List<Listed>, round: Int = 0 }

test "whatever changes a manager keeps repeating, the building's rows stop growing" (
  changes: [(Who, Change); 3],
) {
  set_time_limit(2m)
  play(() => {
    var run = Run()
    run.repeat(changes, 100)
    full = bytes_saved()
    run.repeat(changes, 20)

    // Ranks may gain a digit, but a row or an absence for each round would take over 1,000 bytes.
    expect bytes_saved() - full < 100
  })
}

test "however often its manager is told, the building's rows don't grow" {
  play(() => {
    desk = signed_in("admin")
    telling = Server.notices.tell_manager(add_building(invited("ann"), "Old Mill"))
    desk.send(telling)
    once = bytes_saved()
    for _ in 0..10 {
      move_clock(12h)
      desk.send(telling)
    }

    expect bytes_saved() == once
  })
}

// Dispatch doesn't read the history, or the libraries' own tables.
fn bytes_saved() -> Int {
  rows = stored_rows().filter(row => row.table != "history" and not row.table.starts_with("kit_"))
  rows.sum(row => row.value.size)
}

fn Run.new() -> Run {
  (manager, desk) = (invited("ann"), signed_in("admin"))
  id = add_building(manager, "Old Mill")
  people = ["Zoe", "Al"].map(name => {
    details = details_of(name)
    keyholder_id = manager.send(Server.keyholders.add(id, details))
    desk.send(flagging(id, keyholder_id, details.phone, :other))
    Listed { id: keyholder_id, details }
  })

  Run { manager, id, people }
}

fn Run.repeat(edit self, changes: [(Who, Change)], rounds: Int) {
  for _ in 0..rounds {
    for (who, change) in changes {
      @make(change, who) catch refusal { expect refusal.kind is :invalid }
    }

    @round += 1
    move_clock(1m)
  }
}

fn Run.make(edit self, change: Change, who: Who) {
  was = copy @people[who]
  match change {
    :add => _ = @manager.send(Server.keyholders.add(@id, was.details))
    :add_again => {
      duties = @manager.send(Server.keyholders.list(@id)).flat_map(it => it.duties)
      @manager.send(Server.keyholders.remove(@id, Seen.of(was), duties.map(it => it.absence_id)))
      @people[who].id = @manager.send(Server.keyholders.add(@id, was.details))
    }
    :rename => @update(who, details_of("{who} {@round.zero_pad(3)}", was.details.phone))
    :correct_and_go_back => {
      correcting = Server.flags.correct(@id, was.id, Edit.of(was.details.phone, "555-0199"))
      @people[who].details.phone = @manager.send(correcting)
      @update(who, was.details)
    }
    :move => @manager.send(Server.keyholders.move(@id, was.id, none))
    :short_trip => {
      @manager.send(Server.absences.add(@id, was.id, Trip { ..trip(1, 1), back_at: @soon() }))
    }
    :short_extra => @manager.send(Server.extra_hours.add(@id, Booking {
      keyholder_id: was.id,
      start_day: march_date(1),
      starts_at: at("09:00"),
      end_day: march_date(1),
      ends_at: @soon(),
    }))
    :swap_stand_in => {
      rows = @manager.send(Server.keyholders.list(@id))
      absence = rows.first_where(it => it.listed.id == was.id)?.absences.first() else return
      other: Text? = if absence.stand_in_id is none { @people[1 - who].id } else { none }
      swap = Edit.of(absence.stand_in_id, other)
      _ = @manager.send(Server.absences.set_stand_in(@id, was.id, absence.id, swap))
    }
    :confirm => @manager.send(Server.buildings.confirm(@id))
  }
}

fn Run.soon(self) -> TimeOfDay {
  TimeOfDay.from_ms_since_midnight((9h + 1m * (@round + 2)).ms())
}

fn Run.update(edit self, who: Who, details: Details) {
  was = copy @people[who]
  updating = Server.keyholders.update(@id, was.id, Edit.of(was.details, details))
  @people[who].details = @manager.send(updating)
}
