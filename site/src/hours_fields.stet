// The part of a keyholder's form that has their weekly hours.
import editing { Draft }
import icons { Icon }
import time { TimeOfDay }
import ../../share/shift { Days, Shift }
import ../../share/wall_clock { Weekday }
import ../../share/wording { shift_text }
import ../../src/keyholder { Details }

table Pattern | label: Str | first_day: Weekday | last_day: Weekday | from: Int | to: Int {
  any_time    | "Any time" | :monday            | :sunday           | 0         | 0
  workdays    | "Workdays" | :monday            | :friday           | 8         | 18
  nights      | "Nights"   | :monday            | :sunday           | 18        | 8
  weekends    | "Weekends" | :saturday          | :sunday           | 0         | 0
}

fn Pattern.new_line(self) -> Shift {
  days = Weekday.all.filter(day => Int(@first_day) <= Int(day) <= Int(@last_day))
  Shift {
    id: Random.below(1 << 50),
    days: Days.of(days) else panic("every pattern has a day"),
    from: TimeOfDay.from_ms_since_midnight(@from * 3_600_000),
    to: TimeOfDay.from_ms_since_midnight(@to * 3_600_000),
  }
}

pub view HoursFields(edit details: Draft<Details>) {
  <fieldset class="hours" form-part={edit @details.hours}>
    <legend>"Weekly hours when they could come and unlock"</legend>
    for i, _line in @details.hours {
      <HoursLine
        line={edit @details.hours[i]}
        number={i + 1}
        on.remove={_ = @details.hours.remove(i)}
      />
    }
    if @details.hours.is_empty() {
      <p class="muted">
        "With none, they're a reserve, who is only called while standing in or on extra hours."
      </p>
    }
    <div class="row">
      <span class="muted">"Add, then adjust:"</span>
      for pattern in Pattern.all {
        <button
          type="button"
          class="small"
          on.click={@details.hours.push(Draft.of(pattern.new_line()))}
        >
          <Icon name={icons.plus}/>{pattern.label}
        </button>
      }
    </div>
  </fieldset>
}

view HoursLine(edit line: Draft<Shift>, number: Int, on.remove) {
  <div class="line" role="group" aria-label="Line {number}">
    <div class="days">
      for day in Weekday.all {
        <label>
          <input
            type="checkbox"
            aria-label="{day.label}, line {number}"
            value={day.name}
            checked={edit @line.days}
          />
          {day.label}
        </label>
      }
    </div>
    <div class="times">
      <input type="time" aria-label="From, line {number}" value={edit @line.from} required/>
      "to"
      <input type="time" aria-label="To, line {number}" value={edit @line.to} required/>
    </div>
    <button
      type="button"
      class="ghost icon"
      aria-label="Remove line {number}"
      on.click={on.remove()}
    >
      <Icon name={icons.x}/>
    </button>
    if @line.value() is some(typed) { <small class="reading muted">{shift_text(typed)}</small> }
  </div>
}
