// One building on a manager's first screen, with its two weeks in miniature.
import ../../share/wall_clock { Day, day_of, minutes_per_day, start_of, weekday_of }
import ../../share/wording { duration_text, when_text }
import ../../src/outlook { Summary }

pub view BuildingCard(summary: Summary) {
  <li class="card">
    <div>
      <h2><a href="/buildings/{summary.id}">{summary.premises.name}</a></h2>
      <small class="muted">{summary.premises.address}</small>
    </div>
    <div class="weeks" aria-hidden="true">
      for day in day_of(summary.now)..day_of(summary.end) {
        <DayColumn day={day} summary={summary}/>
      }
    </div>
    <div class="verdict"><Verdict summary={summary}/></div>
    <div class="row">
      if summary.flagged > 0 {
        <span class="badge danger">
          {summary.flagged.with_noun("wrong number", "wrong numbers")}
        </span>
      }
      if summary.is_check_due { <span class="badge warning">"Due for a check"</span> }
      <span class="badge">{summary.keyholders.with_noun("keyholder", "keyholders")}</span>
    </div>
  </li>
}

view Verdict(summary: Summary) {
  if summary.gaps.first() is some(next) {
    if next.start == summary.now {
      <strong class="danger">"Nobody could open up now"</strong>
    } else {
      <strong>"Next gap: {when_text(next.start, summary.now)}"</strong>
    }
    <small class="muted">
      "{duration_text(summary.gaps.sum(gap => gap.end - gap.start))} without cover in two weeks"
    </small>
  } else {
    <strong class="success">"Covered around the clock"</strong>
    <small class="muted">"No gaps in two weeks"</small>
  }
}

// Midnight is at the top, as in a calendar.
view DayColumn(day: Day, summary: Summary) {
  (midnight, next_midnight) = (start_of(day), start_of(day + 1))

  <div>
    <svg viewBox="0 0 1 {minutes_per_day}" preserveAspectRatio="none">
      if summary.now > midnight {
        <rect class="past" width="1" height={summary.now - midnight}/>
      }
      for gap in summary.gaps if gap.start < next_midnight and midnight < gap.end {
        (from, to) = (max(gap.start, midnight), min(gap.end, next_midnight))
        <rect class="gap" y={from - midnight} width="1" height={to - from}/>
      }
    </svg>
    {weekday_of(day).label.first_bytes(1)}
  </div>
}
