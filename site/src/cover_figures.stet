// The three things that a manager most wants to know about a building's cover.
import ../../share/wall_clock { Minute }
import ../../share/wording { duration_text, when_text }
import ../../src/cover { Stretch }
import ../../src/outlook { Outlook }

pub view CoverFigures(outlook: Outlook) {
  <dl class="stats">
    <FirstCall outlook={outlook}/>
    <NextGap outlook={outlook}/>
    <div>
      <dt>"Without cover in two weeks"</dt>
      <dd>{duration_text(outlook.gaps.sum(it => it.gap.end - it.gap.start))}</dd>
      <dd>"in {outlook.gaps.size.with_noun("gap", "gaps")}"</dd>
    </div>
  </dl>
}

view FirstCall(outlook: Outlook) {
  <div>
    <dt>"First call right now"</dt>
    if outlook.stretches[0].to_call.first() is some(first) {
      <dd>{outlook.names[first]}</dd>
      <dd>{until_text(first_until(outlook.stretches, first) else outlook.end, outlook)}</dd>
    } else {
      <dd class="danger">"Nobody"</dd>
      <dd>{until_text(outlook.gaps[0].gap.end, outlook)}</dd>
    }
  </div>
}

// Returns when the person at that position stops being called first, if they do.
fn first_until(stretches: [Stretch], person: Int) -> Minute? {
  // They lead the calling order in every stretch before then, and not in the one that starts then.
  claim any count in 0..=stretches.size {
    (every it in stretches[..count] { it.to_call.first() == person })
      and stretches.get(count)?.to_call.first() != person
      and stretches.get(count)?.start == result
  }

  stretches.first_where(it => it.to_call.first() != person)?.start
}

fn until_text(end: Minute, outlook: Outlook) -> Text {
  if end == outlook.end { "for these two weeks" } else { "until {when_text(end, outlook.now)}" }
}

view NextGap(outlook: Outlook) {
  <div>
    <dt>"Next gap"</dt>
    if outlook.gaps.first()?.gap is some(gap) {
      <dd>
        if gap.start == outlook.now { "Now" } else { {when_text(gap.start, outlook.now)} }
      </dd>
      <dd>
        "for {duration_text(gap.end - gap.start)}"
        if gap.end == outlook.end { " or more" }
      </dd>
    } else {
      <dd class="success">"None"</dd>
      <dd>"in these two weeks"</dd>
    }
  </div>
}
