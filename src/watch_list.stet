// Every building's cover for the next 24 hours, so that dispatch can chase a gap before an alarm.
import fields
import server/backend { Now, User }
import ../share/wall_clock { Minute, minutes_per_day }
import ./access { Opened }
import ./account
import ./center
import ./cover { Gap }
import ./meaning
import ./notices { Told }
import ./roles { Role }
import ./roster
import ./state { State }

pub data Row {
  key id: Text,
  name: Text,
  address: Text,
  manager_id: Text,
  manager: Text,
  gaps: List<Gap>,
  minutes_uncovered: Int,
  flagged: Int,
  is_check_due: Bool,
  told: Told?,
}

pub Row is fields.Fields

pub data WatchList { now: Minute, rows: List<Row> }

export query next_day(user: User, db: State, now: Now) -> WatchList {
  claim succeeds == (user.role >= Role.dispatcher.rank())
  claim if succeeds {
    every id: Text {
      (db.buildings.row(id) is not none) == any row in result.rows { row.id == id }
    }
  }

  claim if succeeds {
    result.now == center.minute_of(db, now) and every row in result.rows {
      meaning.are_the_gaps(db, row.id, row.gaps, result.now, result.now + 24 * 60)
    }
  }

  start = center.minute_of(db, now)
  rows = access.open_all(db, user, :dispatch).map(opened => row_of(db, opened, start, now))
  WatchList { now: start, rows }
}

fn row_of(db: State, opened: Opened, start: Minute, now: Moment) -> Row {
  claim result.id == opened.id
  claim meaning.are_the_gaps(db, opened.id, result.gaps, start, start + 24 * 60)

  (building, entries) = (opened.building, roster.entries(db, opened))
  gaps = roster.gaps(entries, start, start + minutes_per_day)
  Row {
    id: opened.id,
    name: building.premises.name,
    address: building.premises.address,
    manager_id: building.manager_id,
    manager: account.name_of(db, building.manager_id),
    minutes_uncovered: gaps.sum(gap => gap.end - gap.start),
    gaps,
    flagged: entries.count(entry => entry.is_flagged()),
    is_check_due: building.is_check_due(now),
    told: notices.recent(db, opened, now),
  }
}
