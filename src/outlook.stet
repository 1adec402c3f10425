// A building's cover from now to the end of the fourteenth day, for its manager.
import text_search
import server/backend { Now, User }
import ../share/wall_clock { Minute, day_of, minutes_per_day, start_of }
import ./access { Opened }
import ./availability { Status }
import ./building { Premises }
import ./center
import ./cover { Gap, Stretch }
import ./meaning
import ./roles { Role }
import ./roster { Entry }
import ./state { State }

const days_ahead = 14

pub fn end_of_outlook(now: Minute) -> Minute {
  // It's the midnight that ends the fourteenth day, counting today.
  claim result.floor_mod(24 * 60) == 0 and 13 * 24 * 60 < result - now <= 14 * 24 * 60

  start_of(day_of(now) + days_ahead)
}

pub data Summary {
  key id: Text,
  premises: Premises,
  now: Minute,
  end: Minute,
  gaps: List<Gap>,
  keyholders: Int,
  flagged: Int,
  is_check_due: Bool,
}

export query summaries(user: User, db: State, now: Now) -> List<Summary> {
  // A manager gets each of their own buildings, and no other.
  claim succeeds == (user.role < Role.dispatcher.rank())
  claim if succeeds {
    every id: Text {
      (db.buildings.row(id)?.manager_id == user.id) == any summary in result { summary.id == id }
    }
  }

  claim if succeeds {
    every summary in result {
      summary.now == center.minute_of(db, now)
        and summary.end == end_of_outlook(summary.now)
        and meaning.are_the_gaps(db, summary.id, summary.gaps, summary.now, summary.end)
    }
  }

  start = center.minute_of(db, now)
  own = access.open_all(db, user, :manage).map(opened => summary_of(db, opened, start, now))
  own.sorted_by(summary => text_search.fold(summary.premises.name))
}

fn summary_of(db: State, opened: Opened, start: Minute, now: Moment) -> Summary {
  claim result.id == opened.id and result.now == start and result.end == end_of_outlook(start)
  claim meaning.are_the_gaps(db, opened.id, result.gaps, start, result.end)

  (entries, end) = (roster.entries(db, opened), end_of_outlook(start))
  Summary {
    id: opened.id,
    premises: opened.building.premises,
    now: start,
    end,
    gaps: roster.gaps(entries, start, end),
    keyholders: entries.size,
    flagged: entries.count(entry => entry.is_flagged()),
    is_check_due: opened.building.is_check_due(now),
  }
}

// `away` and `flagged` name those who would otherwise have covered some of the gap.
pub data ExplainedGap { gap: Gap, away: List<Text>, flagged: List<Text>, has_unlisted_hours: Bool }

// `names` is in the saved order, as each stretch's statuses are.
pub data Outlook {
  now: Minute,
  end: Minute,
  names: List<Text>,
  stretches: List<Stretch>,
  gaps: List<ExplainedGap>,
}

export query two_weeks(user: User, db: State, now: Now, building_id: Text) -> Outlook {
  claim succeeds == access.is_let_in(db, user, building_id, :manage)
  claim if succeeds {
    result.now == center.minute_of(db, now)
      and result.end == end_of_outlook(result.now)
      and meaning.are_the_gaps(
        db,
        building_id,
        result.gaps.map(it => it.gap),
        result.now,
        result.end,
      )
  }

  claim if access.open(db, user, building_id, :manage) returns opened {
    if roster.entries(db, opened) returns listed { succeeds and draws(result, listed) }
  }

  entries = roster.entries(db, access.open(db, user, building_id, :manage))
  outlook_of(entries, center.minute_of(db, now))
}

// The stretches run from now to the end, and give each name its own status at every minute.
spec fn draws(outlook: Outlook, entries: [Entry]) -> Bool {
  stretches = outlook.stretches
  outlook.names == entries.map(entry => Text(entry.details.name))
    and stretches.first()?.start == outlook.now
    and stretches.last()?.end == outlook.end
    and (every i in 1..stretches.size { stretches[i - 1].end == stretches[i].start })
    and every stretch in stretches {
      cover.is_true_of(entries.map(entry => entry.schedule()), stretch)
    }
}

fn outlook_of(entries: [Entry], start: Minute) -> Outlook {
  claim result.now == start and result.end == end_of_outlook(start) and draws(result, entries)
  claim result.gaps.map(it => it.gap) == roster.gaps(entries, start, result.end)

  names = entries.map(entry => Text(entry.details.name))
  end = end_of_outlook(start)
  stretches = cover.stretches(entries.map(entry => entry.schedule()), start, end)
  gaps = roster.gaps(entries, start, end).map(gap => explain(gap, names, stretches))
  Outlook { now: start, end, names, stretches, gaps }
}

// Returns those of the two weeks' gaps that are under way, or begin within 24 hours. Each is whole.
pub fn gaps_soon(db: State, opened: Opened, now: Minute) -> List<ExplainedGap> {
  claim meaning.are_the_gaps_soon(db, opened.id, result.map(it => it.gap), now, end_of_outlook(now))
  claim result.is_empty() == meaning.is_covered_for_a_day(db, opened.id, now)

  (entries, end) = (roster.entries(db, opened), end_of_outlook(now))
  soon = begin_soon(db, opened, roster.gaps(entries, now, end), now, end)
  names = entries.map(entry => Text(entry.details.name))
  stretches =
    cover.stretches(entries.map(entry => entry.schedule()), now, soon.last()?.end else now)
  soon.map(gap => explain(gap, names, stretches))
}

fn begin_soon(db: State, opened: Opened, gaps: [Gap], now: Minute, end: Minute) -> List<Gap> {
  proved require meaning.are_the_gaps(db, opened.id, gaps, now, end) and now + 24 * 60 <= end
  claim meaning.are_the_gaps_soon(db, opened.id, result, now, end)
  claim result.is_empty() == meaning.is_covered_for_a_day(db, opened.id, now)

  proof never_touch(gaps)
  gaps.filter(gap => gap.start < now + minutes_per_day)
}

proof fn never_touch(gaps: [Gap]) {
  require every gap in gaps { gap.start < gap.end }
  require every i in 1..gaps.size { gaps[i - 1].end < gaps[i].start }
  claim every j in 0..gaps.size {
    every i in 0..j { gaps[i].end < gaps[j].start }
  }

  if gaps.size > 1 { never_touch(gaps[..gaps.size - 1]) }
}

fn explain(gap: Gap, names: [Text], stretches: [Stretch]) -> ExplainedGap {
  claim result.gap == gap

  within = stretches.filter(stretch => stretch.start < gap.end and gap.start < stretch.end)
  ExplainedGap {
    gap,
    away: ever(:away, names, within),
    flagged: ever(:flagged, names, within),
    has_unlisted_hours: within.any(stretch => stretch.statuses.all(status => status is :off_duty)),
  }
}

fn ever(status: Status, names: [Text], stretches: [Stretch]) -> List<Text> {
  var found = List<Text>()
  for i, name in names {
    if stretches.any(stretch => stretch.statuses[i] == status) { found.push(name) }
  }

  found
}
