// A keyholder's time away: the dialogs that add some and change its stand-in, and its label.
import editing { Draft }
import icons { Icon }
import widgets/dialog { AlertDialog }
import ../../share/date_limits { earliest_date }
import ../../share/trips { Trip }
import ../../share/wall_clock { Minute }
import ../../share/wording { absence_text }
import ../../src/absences
import ../../src/availability { Absence }
import ../../src/keyholders { Listed, Standing }
import ./choosing_cover { CoverWarning, KeyholderOptions, stand_in_clashes }
import ./layout { Field, FormButtons }

pub view TimeAwayDialog(
  building_id: Text,
  listed: Listed,
  people: List<Standing>,
  now: Minute,
  on.close,
) {
  var draft = Draft<Trip>.blank()

  <AlertDialog aria-label="Time away" on.close={on.close()}>
    <form
      edits={edit @draft}
      key={listed.id}
      on.submit={
        await Server.absences.add(building_id, listed.id, form)
        on.close()
      }
    >
      <h2>"When is {listed.details.name} away?"</h2>
      <div class="pair">
        <Field
          label="First day away"
          type="date"
          value={edit @draft.first_day}
          min={earliest_date}
          required
        />
        <Field label="Leaves at" type="time" value={edit @draft.leaves_at}/>
      </div>
      <div class="pair">
        <Field label="Last day away" type="date" value={edit @draft.last_day} required/>
        <Field label="Back at" type="time" value={edit @draft.back_at}/>
      </div>
      <p class="muted">"Leave the times blank for whole days, from midnight to midnight."</p>
      <StandInField
        stand_in_id={edit @draft.stand_in_id}
        absent={listed}
        time_away={@draft.value().map(trip => (trip.start(), trip.end()))}
        people={people}
        now={now}
      />
      <FormButtons save="Save" on.cancel={on.close()}/>
    </form>
  </AlertDialog>
}

pub view StandInDialog(
  building_id: Text,
  listed: Listed,
  absence: Absence,
  people: List<Standing>,
  now: Minute,
  on.close,
) {
  var draft = Draft.of(absence.stand_in_id)

  <AlertDialog aria-label="Choosing a stand-in" on.close={on.close()}>
    <form
      edits={edit @draft}
      key={absence.id}
      on.submit={
        await Server.absences.set_stand_in(building_id, listed.id, absence.id, form)
        on.close()
      }
    >
      <h2>"Who stands in for {listed.details.name}?"</h2>
      <p>"Away {absence_text(absence.start, absence.end, now)}"</p>
      <StandInField
        stand_in_id={edit @draft}
        absent={listed}
        time_away={(absence.start, absence.end)}
        people={people}
        now={now}
      />
      <FormButtons save="Save" on.cancel={on.close()}/>
    </form>
  </AlertDialog>
}

// `time_away` is its start and end, once those have been typed.
view StandInField(
  edit stand_in_id: Draft<Text?>,
  absent: Listed,
  time_away: (Minute, Minute)?,
  people: List<Standing>,
  now: Minute,
) {
  live choice = people.first_where(it => it.listed.id == @stand_in_id.text())

  <div>
    <label>
      "Stand-in"
      <select value={edit @stand_in_id}>
        <option value="">"Nobody"</option>
        <KeyholderOptions
          people={people.filter(it => it.listed.id != absent.id)}
          chosen_id={@stand_in_id.text()}
        />
      </select>
    </label>
    if absent.details.hours.is_empty() {
      stand_in = @choice?.listed.details.name else "a stand-in"
      <small class="warning" role="status">
        "{absent.details.name} has no weekly hours, so {stand_in} gets none from them."
      </small>
    } else {
      <small class="muted">
        "They get {absent.details.name}'s weekly hours and place in the order for that time."
      </small>
    }
  </div>
  if @choice is some(chosen) {
    clashes = stand_in_clashes(chosen.absences, absent.details.hours, time_away, now)
    <CoverWarning chosen={chosen} clashes={clashes} now={now}/>
  }
}

pub view AbsenceLabel(
  building_id: Text,
  listed: Listed,
  absence: Absence,
  people: List<Standing>,
  now: Minute,
  on.choose_stand_in,
) {
  live dates = absence_text(absence.start, absence.end, now)
  live stand_in = people.first_where(it => it.listed.id == absence.stand_in_id)?.listed.details.name
  live choice = if @stand_in is some(name) { "Stand-in: {name}" } else { "Name a stand-in" }

  fn cancel() {
    var detail: Text = "{listed.details.name} will count as cover again for {@dates}."
    if @stand_in is some(name) { detail += " {name} will no longer stand in." }
    if await dialog.confirm(
      "Cancel this time away?",
      detail,
      accept: "Yes, cancel it",
      decline: "Keep it",
    ) {
      await Server.absences.cancel(building_id, listed.id, absence.id)
    }
  }

  <div class="time-away">
    <span class="dated absence">
      <Icon name={icons.plane}/>
      "Away {@dates}"
      <button
        class="plain"
        aria-label="Cancel {listed.details.name}'s time away, {@dates}"
        on.click={await cancel()}
      >
        <Icon name={icons.x}/>
      </button>
    </span>
    <button
      class="link stand-in"
      aria-label="{@choice} for {listed.details.name}, {@dates}"
      on.click={on.choose_stand_in()}
    >
      {@choice}
    </button>
  </div>
}
