// A building's cover from now to the end of the fourteenth day, for its manager.
import text_search
import server/backend { Now, User }
import ../share/wall_clock { Minute, day_of, start_of }
import ./access
import ./availability { Status }
import ./building { Premises }
import ./center
import ./cover { Gap, Stretch }
import ./roster
import ./state { State }

const days_ahead = 14

pub fn end_of_outlook(now: Minute) -> Minute {
  // It's the midnight that ends the fourteenth day, counting today.
  claim result.floor_mod(24 * 60) == 0 and 13 * 24 * 60 < result - now <= 14 * 24 * 60

  start_of(day_of(now) + days_ahead)
}

pub data Summary {
  key id: Text,
  premises: Premises,
  now: Minute,
  end: Minute,
  gaps: List<Gap>,
  keyholders: Int,
  flagged: Int,
  is_check_due: Bool,
}

export query summaries(user: User, db: State, now: Now) -> List<Summary> {
  start = center.minute_of(db, now)
  end = end_of_outlook(start)
  own = access.open_all(db, user, :manage).map(opened => {
    entries = roster.entries(db, opened)
    Summary {
      id: opened.id,
      premises: opened.building.premises,
      now: start,
      end,
      gaps: cover.gaps(entries.map(entry => entry.schedule()), start, end),
      keyholders: entries.size,
      flagged: entries.count(entry => entry.flag is not none),
      is_check_due: opened.building.is_check_due(now),
    }
  })

  own.sorted_by(summary => text_search.fold(summary.premises.name))
}

// `away` and `flagged` name those who would otherwise have covered some of the gap.
pub data ExplainedGap { gap: Gap, away: List<Text>, flagged: List<Text>, has_unlisted_hours: Bool }

// `names` is in calling order, as each stretch's statuses are.
pub data Outlook {
  now: Minute,
  end: Minute,
  names: List<Text>,
  stretches: List<Stretch>,
  gaps: List<ExplainedGap>,
}

export query two_weeks(user: User, db: State, now: Now, building_id: Text) -> Outlook {
  entries = roster.entries(db, access.open(db, user, building_id, :manage))
  names = entries.map(entry => Text(entry.details.name))
  schedules = entries.map(entry => entry.schedule())
  start = center.minute_of(db, now)
  end = end_of_outlook(start)
  stretches = cover.stretches(schedules, start, end)
  gaps = cover.gaps(schedules, start, end).map(gap => explain(gap, names, stretches))
  Outlook { now: start, end, names, stretches, gaps }
}

fn explain(gap: Gap, names: [Text], stretches: [Stretch]) -> ExplainedGap {
  within = stretches.filter(stretch => stretch.start < gap.end and gap.start < stretch.end)
  ExplainedGap {
    gap,
    away: ever(:away, names, within),
    flagged: ever(:flagged, names, within),
    has_unlisted_hours: within.any(stretch => stretch.statuses.all(status => status is :off_duty)),
  }
}

fn ever(status: Status, names: [Text], stretches: [Stretch]) -> List<Text> {
  var found = List<Text>()
  for i, name in names {
    if stretches.any(stretch => stretch.statuses[i] == status) { found.push(name) }
  }

  found
}
