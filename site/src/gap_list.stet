// The times when nobody could open up, in words, with the reason for each.
import ../../share/wording { duration_text, gap_text, reasons_text }
import ../../src/cover { Gap }
import ../../src/keyholders { Standing }
import ../../src/outlook { ExplainedGap, Outlook }
import ./extra_hours_forms { ExtraHoursDialog }

const shown_at_first = 6

pub view GapList(building_id: Text, outlook: Outlook, people: List<Standing>) {
  var shows_all = false

  // This is a copy, so that the dialog stays open as the clock eats into a gap that has begun.
  var filling: Gap? = none

  <section class="gaps" aria-label="Gaps">
    <h2>"When nobody could open up"</h2>
    if outlook.gaps.is_empty() {
      <p class="alert success">"Someone is available at every minute of these two weeks."</p>
    }
    <ul>
      for i, it in outlook.gaps if @shows_all or i < shown_at_first key it.gap.start {
        <li>
          <strong>{gap_text(it.gap.start, it.gap.end, outlook.end)}</strong>
          <small class="muted">
            "{duration_text(it.gap.end - it.gap.start)} · {reason_text(it)}"
          </small>
          <button
            class="link"
            aria-label="Fill this gap, {gap_text(it.gap.start, it.gap.end, outlook.end)}"
            on.click={@filling = it.gap}
          >
            "Fill this gap"
          </button>
        </li>
      }
    </ul>
    if outlook.gaps.size > shown_at_first {
      <button class="link" on.click={@shows_all = not @shows_all}>
        if @shows_all { "Show fewer" } else { "Show all {outlook.gaps.size} gaps" }
      </button>
    }
  </section>
  if @filling is some(gap) {
    <ExtraHoursDialog
      building_id={building_id}
      people={people}
      opening={:for_gap(gap)}
      now={outlook.now}
      on.close={@filling = none}
    />
  }
}

pub fn reason_text(explained: ExplainedGap) -> Text {
  var causes = explained.flagged.map(name => Text("{name}'s number is flagged."))
  for name in explained.away { causes.push("{name} is away.") }
  reasons_text(causes, explained.has_unlisted_hours)
}
