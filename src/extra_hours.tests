// Every answer here was worked out by hand.
import calls { Edit }
import tasks
import server/scenarios { checkpoint, kill, start, wait }
import ../share/wall_clock { at }
import ./buildings { add_building }
import ./keyholders { details_of }
import ./main { play }
import ./people { invited }
import ./roles { Role }
import ./zoe_away { Mill, five_gaps, go_to, january, january_date, open_mill }
import ./outlook

with scenarios

// The days are in January 2027.
pub fn booking(id: Str, first: Int, from: Str, last: Int, to: Str) -> Booking {
  Booking {
    keyholder_id: id,
    start_day: january_date(first),
    starts_at: at(from),
    end_day: january_date(last),
    ends_at: at(to),
  }
}

pub fn give(mill: Mill, id: Str, first: Int, from: Str, last: Int, to: Str) {
  mill.ann.send(Server.extra_hours.add(mill.id, booking(id, first, from, last, to)))
}

test "extra hours count at that person's own place, and leave the list when they're over" {
  play(() => {
    mill = open_mill()
    expect mill.gaps() == five_gaps
    since = checkpoint()
    give(mill, mill.rae, 13, "18:00", 14, "06:00")
    give(mill, mill.zoe, 14, "18:00", 14, "20:00")
    expect mill.gaps() == [five_gaps[0], five_gaps[2], five_gaps[3], five_gaps[4]]
    give(mill, mill.rae, 14, "19:00", 14, "22:00")
    expect mill.history()[0] == "Gave Rae extra hours, Thu Jan 14, 19:00–22:00"
    wait(1m)
    expect since.outgoing_calls("MAIL").is_empty()

    kill()
    start([])
    go_to(14, "21:00")
    expect mill.sheet().contacts.map(it => (it.name, it.until))
      == [("Max", january(14, "23:00")), ("Rae", january(14, "22:00"))]
    expect mill.row(mill.rae).extra_hours.map(it => it.start) == [january(14, "19:00")]
    go_to(14, "22:00")
    expect mill.called() == ["Max"] and mill.row(mill.rae).extra_hours.is_empty()
  })
}

test "extra hours have to end after they start, and can have begun but not passed" {
  play(() => {
    mill = open_mill()
    expect give(mill, mill.rae, 12, "19:00", 12, each("19:00", "18:59")) fails e
      and e.message == "Extra hours have to end after they start."
    expect give(mill, mill.rae, 11, "18:00", 11, each("19:00", "20:00")) fails e
      and e.message == "That time has already passed."
    expect mill.row(mill.rae).extra_hours.is_empty()
    give(mill, mill.rae, 11, "19:00", 11, "21:00")
    expect mill.called() == ["Zoe", "Rae"]
  })
}

test "extra hours that overlap count once, outlast an edit, and are canceled one at a time" {
  play(() => {
    mill = open_mill()
    give(mill, mill.al, 11, "19:00", 11, "23:00")
    give(mill, mill.al, 11, "20:00", 12, "07:00")
    was = mill.row(mill.al).listed.details
    renaming = Edit.of(was, details_of("Alan", was.phone, was.hours))
    _ = mill.ann.send(Server.keyholders.update(mill.id, mill.al, renaming))
    mill.ann.send(Server.keyholders.move(mill.id, mill.al, mill.zoe))
    expect mill.sheet().contacts.map(it => (it.name, it.until))
      == [("Alan", january(12, "18:00")), ("Zoe", january(12, "06:00"))]

    second = copy mill.row(mill.al).extra_hours[1].id
    for _ in 0..2 {
      mill.ann.send(Server.extra_hours.cancel(mill.id, mill.al, second))
    }

    expect mill.sheet().contacts[0].until == january(11, "23:00")
    expect mill.history()[..2] == [
      "Canceled Alan's extra hours, Mon Jan 11, 20:00 to Tue Jan 12, 07:00",
      "Moved Alan to place 1 in the calling order",
    ]
  })
}

test "someone who is flagged isn't cover on extra hours, and the gap names them" {
  play(() => {
    mill = open_mill()
    give(mill, mill.rae, 13, "00:00", 13, "06:00")
    mill.flag(mill.rae, each(:someone_else, :not_in_service))
    expect mill.gaps() == five_gaps
    expect mill.ann.send(Server.outlook.two_weeks(mill.id)).gaps.map(it => it.flagged)
      == [["Rae"], [], [], [], []]
  })
}

test "a keyholder can have 50 stretches, even if more come at once, and those over don't count" {
  play(() => {
    mill = open_mill()
    for ends_at in ["20:10", "20:20", "20:30"] {
      adding = Server.extra_hours.add(mill.id, booking(mill.rae, 11, "19:00", 11, ends_at))
      replies = tasks.map_index(52, _ => mill.ann.post_call(adding))
      expect replies.count(reply => reply.contains("up to 50 stretches")) == 2
      expect mill.row(mill.rae).extra_hours.size == 50
      go_to(11, ends_at)
    }
  })
}

test "nobody but the manager adds or cancels extra hours, and only for that building's people" {
  play(() => {
    (role, kind) = each(
      (Role.manager, calls.CallErrorKind.not_found),
      (:dispatcher, :forbidden),
      (:supervisor, :forbidden),
    )
    mill = open_mill()
    (bo, _) = invited("bo", role)
    give(mill, mill.rae, 13, "00:00", 13, "06:00")
    (had, history) = (mill.row(mill.rae).extra_hours, mill.history())
    more = booking(mill.rae, 15, "18:00", 16, "00:00")
    expect bo.send(Server.extra_hours.add(mill.id, more)) fails e and e.kind == kind
    expect bo.send(Server.extra_hours.cancel(mill.id, mill.rae, had[0].id)) fails e
      and e.kind == kind
    expect mill.ann.send(Server.extra_hours.add(add_building(mill.ann, "Yard"), more)) fails e
      and e.kind is :not_found
    expect mill.row(mill.rae).extra_hours == had and mill.history() == history
  })
}
