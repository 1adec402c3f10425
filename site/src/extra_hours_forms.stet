// A keyholder's extra hours: the dialog that gives some, and the label that cancels them.
import editing { Draft }
import icons { Icon }
import widgets/dialog { AlertDialog }
import ../../share/bookings { Booking }
import ../../share/date_limits { earliest_date }
import ../../share/wall_clock { Minute, clock_of, date_of }
import ../../share/wording { extra_hours_text }
import ../../src/availability { Absence, ExtraHours }
import ../../src/cover { Gap }
import ../../src/extra_hours
import ../../src/keyholders { Listed, Standing }
import ./choosing_cover { CoverWarning, KeyholderOptions, overlap }
import ./layout { Field, FormButtons }

// The form starts with either the person or the times filled in.
pub type Opening = for_person(id: Text) | for_gap(Gap)

fn fill_in(edit draft: Draft<Booking>, opening: Opening) {
  match opening {
    :for_person(id) => draft.keyholder_id.set(id)
    :for_gap(gap) => {
      draft.start_day.set(date_of(gap.start))
      draft.starts_at.set(clock_of(gap.start))
      draft.end_day.set(date_of(gap.end))
      draft.ends_at.set(clock_of(gap.end))
    }
  }
}

pub view ExtraHoursDialog(
  building_id: Text,
  people: List<Standing>,
  opening: Opening,
  now: Minute,
  on.close,
) {
  var draft = Draft<Booking>.blank().preset((edit new) => fill_in(edit new, opening))
  live chosen = people.first_where(it => it.listed.id == @draft.keyholder_id.value())

  <AlertDialog aria-label="Extra hours" on.close={on.close()}>
    <form
      edits={edit @draft}
      key={match opening {
        :for_person(id) => "{id}"
        :for_gap(gap) => "{gap.start} {gap.end}"
      }}
      on.submit={
        await Server.extra_hours.add(building_id, form)
        on.close()
      }
    >
      <h2>"Give someone extra hours"</h2>
      <div>
        <label>
          "Who"
          <select value={edit @draft.keyholder_id} required>
            <option value="">
              {if people.is_empty() { "Add a keyholder first" } else { "Choose a keyholder" }}
            </option>
            <KeyholderOptions people={people} chosen_id={@draft.keyholder_id.text()}/>
          </select>
        </label>
      </div>
      <div class="pair">
        <Field
          label="Starts on"
          type="date"
          value={edit @draft.start_day}
          min={earliest_date}
          required
        />
        <Field label="Starts at" type="time" value={edit @draft.starts_at} required/>
      </div>
      <div class="pair">
        <Field label="Ends on" type="date" value={edit @draft.end_day} required/>
        <Field label="Ends at" type="time" value={edit @draft.ends_at} required/>
      </div>
      if @chosen is some(chosen) {
        <CoverWarning chosen={chosen} clashes={clashes(chosen, @draft.value(), now)} now={now}/>
      }
      <FormButtons save="Save" on.cancel={on.close()}/>
    </form>
  </AlertDialog>
}

fn clashes(chosen: Standing, typed: Booking?, now: Minute) -> List<Absence> {
  booking = typed else return []
  chosen.absences.filter(
    absence => overlap(absence, booking.start(), booking.end(), now) is not none
  )
}

pub view ExtraHoursLabel(building_id: Text, listed: Listed, extra: ExtraHours, now: Minute) {
  live times = extra_hours_text(extra.start, extra.end, now)

  fn cancel() {
    detail = "{listed.details.name} was given {@times}."
    if await dialog.confirm(
      "Cancel these extra hours?",
      detail,
      accept: "Yes, cancel them",
      decline: "Keep them",
    ) {
      await Server.extra_hours.cancel(building_id, listed.id, extra.id)
    }
  }

  <span class="dated extra">
    <Icon name={icons.clock_plus}/>
    "Extra hours {@times}"
    <button
      class="plain"
      aria-label="Cancel {listed.details.name}'s extra hours, {@times}"
      on.click={await cancel()}
    >
      <Icon name={icons.x}/>
    </button>
  </span>
}
