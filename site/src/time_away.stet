// A keyholder's time away: the dialog that adds some, and the label that cancels it.
import icons { Icon }
import widgets/dialog { AlertDialog }
import ../../share/wall_clock { Minute }
import ../../share/wording { absence_text }
import ../../src/absences
import ../../src/availability { Absence }
import ../../src/keyholders { Listed }
import ./layout { Field, FormButtons }

pub view TimeAwayDialog(building_id: Text, listed: Listed, on.close) {
  <AlertDialog aria-label="Time away" on.close={on.close()}>
    <form
      key={listed.id}
      on.submit={
        await Server.absences.add(building_id, listed.id, form)
        on.close()
      }
    >
      <h2>"When is {listed.details.name} away?"</h2>
      <div class="pair">
        <Field label="First day away" name="first_day" type="date" required/>
        <Field label="Leaves at" name="leaves_at" type="time"/>
      </div>
      <div class="pair">
        <Field label="Last day away" name="last_day" type="date" required/>
        <Field label="Back at" name="back_at" type="time"/>
      </div>
      <p class="muted">"Leave the times blank for whole days, from midnight to midnight."</p>
      <FormButtons save="Save" on.cancel={on.close()}/>
    </form>
  </AlertDialog>
}

pub view AbsenceLabel(building_id: Text, listed: Listed, absence: Absence, now: Minute) {
  live dates = absence_text(absence.start, absence.end, now)

  fn cancel() {
    detail = "{listed.details.name} will count as cover again for {@dates}."
    if await dialog.confirm(
      "Cancel this time away?",
      detail,
      accept: "Yes, cancel it",
      decline: "Keep it",
    ) {
      await Server.absences.cancel(building_id, listed.id, absence.id)
    }
  }

  <span class="dated absence">
    <Icon name={icons.plane}/>
    "Away {@dates}"
    <button
      class="plain"
      aria-label="Cancel {listed.details.name}'s time away, {@dates}"
      on.click={await cancel()}
    >
      <Icon name={icons.x}/>
    </button>
  </span>
}
