// The coming two weeks, drawn as a row of 24 hours for each day.
import ../../share/wall_clock { Day, Minute, day_of, minutes_per_day, start_of, weekday_of }
import ../../share/wording { gap_text, clock_text, day_text, end_clock_text, span_text }
import ../../src/outlook { Outlook }
import ./gap_list { reason_text }

// A time in which the same people are available, in calling order.
data Watch { key start: Minute, end: Minute, names: List<Text> }

fn watches(outlook: Outlook) -> List<Watch> {
  var found = List<Watch>()
  for stretch in outlook.stretches {
    names = stretch.to_call.map(i => outlook.names[i])
    if edit found.last() is some(last) and last.names == names {
      last.end = stretch.end
    } else {
      found.push(Watch { start: stretch.start, end: stretch.end, names })
    }
  }

  found.filter(watch => not watch.names.is_empty())
}

pub view CoverChart(outlook: Outlook) {
  live covered = watches(outlook)

  // The bars fill the two weeks, and a new one begins with each watch, each gap and each day.
  fn focus_bar_at(minute: Minute) {
    if not (start_of(day_of(outlook.now)) <= minute < outlook.end) { return }
    starts = @covered.map(watch => watch.start) + outlook.gaps.map(it => it.gap.start)
    start = starts.filter(it => it <= minute).max() else outlook.now
    Window.focus("bar-{max(start, start_of(day_of(minute)))}")
  }

  <section class="chart" aria-label="The coming two weeks">
    <div class="row">
      <h2>"The coming two weeks"</h2>
      <small class="keys muted">"Arrow keys move between the bars."</small>
      <div class="legend end">
        <span><i class="several"></i>"Two or more"</span>
        <span><i class="alone"></i>"One person"</span>
        <span><i class="gap"></i>"Nobody"</span>
      </div>
    </div>
    <div class="days" tabindex="-1">
      <div class="axis" aria-hidden="true">
        for hour in 0..=24 by 3 { <span>{hour.zero_pad(2)}</span> }
      </div>
      for day in day_of(outlook.now)..day_of(outlook.end) {
        <DayRow day={day} outlook={outlook} covered={@covered} on.go={focus_bar_at(value)}/>
      }
    </div>
  </section>
}

view DayRow(day: Day, outlook: Outlook, covered: List<Watch>, on.go: Minute) {
  live is_today = day == day_of(outlook.now)

  <div
    class="day"
    class.monday={weekday_of(day) is :monday}
    role="group"
    aria-label={day_text(day)}
  >
    <span class="date" class.today={@is_today}>
      if @is_today { "Today" } else { {day_text(day)} }
    </span>
    <div class="track">
      for watch in covered {
        <Bar
          day={day}
          start={watch.start}
          end={watch.end}
          is_first={@is_today and watch.start == outlook.now}
          on.go={on.go(value)}
          class={if watch.names.size > 1 { "several" } else { "alone" }}
          tip="{span_text(watch.start, watch.end)}: {watch.names.join(", ")}"
        >
          {watch.names[0]}
          if watch.names.size > 1 { " +{watch.names.size - 1}" }
        </Bar>
      }
      for it in outlook.gaps key it.gap.start {
        (from, to) = clipped(day, it.gap.start, it.gap.end)
        <Bar
          day={day}
          start={it.gap.start}
          end={it.gap.end}
          is_first={@is_today and it.gap.start == outlook.now}
          on.go={on.go(value)}
          class="gap"
          tip="{gap_text(it.gap.start, it.gap.end, outlook.end)}: nobody. {reason_text(it)}"
        >
          "{clock_text(from)}–{end_clock_text(to)}"
        </Bar>
      }
      if @is_today {
        <div class="past" style.width="{share_of_day(outlook.now - start_of(day))}%"></div>
      }
    </div>
  </div>
}

// Draws as much of the time from `start` to `end` as falls on this day. Tab stops only at the first
// bar, and the arrow keys go from there.
view Bar(
  day: Day,
  start: Minute,
  end: Minute,
  tip: Text,
  is_first: Bool,
  on.go: Minute,
  children: view(),
  ...div,
) {
  (from, to) = clipped(day, start, end)
  if from < to {
    <div
      class="bar"
      role="img"
      aria-label={tip}
      data-tip={tip}
      id="bar-{from}"
      tabindex={if is_first { 0 } else { -1 }}
      on.keydown.left.prevent={on.go(from - 1)}
      on.keydown.right.prevent={on.go(to)}
      on.keydown.up.prevent={on.go(from - minutes_per_day)}
      on.keydown.down.prevent={on.go(from + minutes_per_day)}
      style.left="{share_of_day(from - start_of(day))}%"
      style.width="{share_of_day(to - from)}%"
      ...
    >
      <span>children()</span>
    </div>
  }
}

fn clipped(day: Day, start: Minute, end: Minute) -> (Minute, Minute) {
  (max(start, start_of(day)), min(end, start_of(day + 1)))
}

// As a percentage.
fn share_of_day(minutes: Int) -> F64 { F64(minutes * 100) / F64(minutes_per_day) }
