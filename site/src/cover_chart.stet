// The coming two weeks, drawn as a row of 24 hours for each day.
import ../../share/wall_clock { Day, Minute, day_of, minutes_per_day, start_of, weekday_of }
import ../../share/wording { clock_text, day_text, end_clock_text, span_text }
import ../../src/cover { Stretch }
import ../../src/outlook { Outlook }
import ./gap_list { gap_text, reason_text }

// A time in which the same people are available, in calling order.
data Watch { key start: Minute, end: Minute, names: List<Text> }

fn watches(outlook: Outlook) -> List<Watch> {
  var found = List<Watch>()
  for stretch in outlook.stretches {
    names = available(outlook, stretch)
    if edit found.last() is some(last) and last.names == names {
      last.end = stretch.end
    } else {
      found.push(Watch { start: stretch.start, end: stretch.end, names })
    }
  }

  found.filter(watch => not watch.names.is_empty())
}

fn available(outlook: Outlook, stretch: Stretch) -> List<Text> {
  var names = List<Text>()
  for i, name in outlook.names {
    if stretch.statuses[i] is :available { names.push(name) }
  }

  names
}

pub view CoverChart(outlook: Outlook) {
  live covered = watches(outlook)

  <section class="chart" aria-label="The coming two weeks">
    <div class="row">
      <h2>"The coming two weeks"</h2>
      <div class="legend end">
        <span><i class="several"></i>"Two or more"</span>
        <span><i class="alone"></i>"One person"</span>
        <span><i class="gap"></i>"Nobody"</span>
      </div>
    </div>
    <div class="days">
      <div class="axis" aria-hidden="true">
        for hour in 0..=24 by 3 { <span>{hour.zero_pad(2)}</span> }
      </div>
      for day in day_of(outlook.now)..day_of(outlook.end) {
        <DayRow day={day} outlook={outlook} covered={@covered}/>
      }
    </div>
  </section>
}

view DayRow(day: Day, outlook: Outlook, covered: List<Watch>) {
  live is_today = day == day_of(outlook.now)

  <div
    class="day"
    class.monday={weekday_of(day) is :monday}
    role="group"
    aria-label={day_text(day)}
  >
    <span class="date" class.today={@is_today}>
      if @is_today { "Today" } else { {day_text(day)} }
    </span>
    <div class="track">
      for watch in covered {
        <Bar
          day={day}
          start={watch.start}
          end={watch.end}
          class={if watch.names.size > 1 { "several" } else { "alone" }}
          tip="{span_text(watch.start, watch.end)}: {watch.names.join(", ")}"
        >
          {watch.names[0]}
          if watch.names.size > 1 { " +{watch.names.size - 1}" }
        </Bar>
      }
      for it in outlook.gaps key it.gap.start {
        (from, to) = clipped(day, it.gap.start, it.gap.end)
        <Bar
          day={day}
          start={it.gap.start}
          end={it.gap.end}
          class="gap"
          tip="{gap_text(it.gap, outlook.end)}: nobody. {reason_text(it)}"
        >
          "{clock_text(from)}–{end_clock_text(to)}"
        </Bar>
      }
      if @is_today {
        <div class="past" style.width="{share_of_day(outlook.now - start_of(day))}%"></div>
      }
    </div>
  </div>
}

// Draws as much of the time from `start` to `end` as falls on this day.
view Bar(day: Day, start: Minute, end: Minute, tip: Text, children: view(), ...div) {
  (from, to) = clipped(day, start, end)
  if from < to {
    <div
      class="bar"
      role="img"
      aria-label={tip}
      data-tip={tip}
      style.left="{share_of_day(from - start_of(day))}%"
      style.width="{share_of_day(to - from)}%"
      ...
    >
      <span>children()</span>
    </div>
  }
}

fn clipped(day: Day, start: Minute, end: Minute) -> (Minute, Minute) {
  (max(start, start_of(day)), min(end, start_of(day + 1)))
}

// As a percentage.
fn share_of_day(minutes: Int) -> F64 { F64(minutes * 100) / F64(minutes_per_day) }
