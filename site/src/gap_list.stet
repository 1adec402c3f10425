// The times when nobody could open up, in words, with the reason for each.
import ../../share/wall_clock { Minute }
import ../../share/wording { day_and_clock_text, duration_text, span_text }
import ../../src/cover { Gap }
import ../../src/keyholders { Standing }
import ../../src/outlook { ExplainedGap, Outlook }
import ./extra_hours_forms { ExtraHoursDialog }

const shown_at_first = 6

pub view GapList(building_id: Text, outlook: Outlook, people: List<Standing>) {
  var shows_all = false

  // This is a copy, so that the dialog stays open as the clock eats into a gap that has begun.
  var filling: Gap? = none

  <section class="gaps" aria-label="Gaps">
    <h2>"When nobody could open up"</h2>
    if outlook.gaps.is_empty() {
      <p class="alert success">"Someone is available at every minute of these two weeks."</p>
    }
    <ul>
      for i, it in outlook.gaps if @shows_all or i < shown_at_first key it.gap.start {
        <li>
          <strong>{gap_text(it.gap, outlook.end)}</strong>
          <small class="muted">
            "{duration_text(it.gap.end - it.gap.start)} · {reason_text(it)}"
          </small>
          <button
            class="link"
            aria-label="Fill this gap, {gap_text(it.gap, outlook.end)}"
            on.click={@filling = it.gap}
          >
            "Fill this gap"
          </button>
        </li>
      }
    </ul>
    if outlook.gaps.size > shown_at_first {
      <button class="link" on.click={@shows_all = not @shows_all}>
        if @shows_all { "Show fewer" } else { "Show all {outlook.gaps.size} gaps" }
      </button>
    }
  </section>
  if @filling is some(gap) {
    <ExtraHoursDialog
      building_id={building_id}
      people={people}
      opening={:for_gap(gap)}
      now={outlook.now}
      on.close={@filling = none}
    />
  }
}

// A gap that reaches the `end` of what was looked at may well go on after it.
pub fn gap_text(gap: Gap, end: Minute) -> Text {
  if gap.end == end {
    "From {day_and_clock_text(gap.start)}"
  } else {
    span_text(gap.start, gap.end)
  }
}

pub fn reason_text(explained: ExplainedGap) -> Text {
  var reasons = explained.flagged.map(name => Text("{name}'s number is flagged."))
  for name in explained.away { reasons.push("{name} is away.") }
  if reasons.is_empty() { return "Outside everyone's hours." }
  if explained.has_unlisted_hours { reasons.push("The rest is outside everyone's hours.") }
  reasons.join(" ")
}
