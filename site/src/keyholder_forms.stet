// The dialogs that add a keyholder and edit one.
import editing { Draft }
import widgets/dialog { AlertDialog }
import ../../src/keyholder { Details }
import ../../src/keyholders { Listed }
import ./hours_fields { HoursFields }
import ./layout { Field, FormButtons }

pub view NewKeyholderDialog(building_id: Text, on.close) {
  var draft = Draft<Details>.blank()

  <AlertDialog class="roomy" aria-label="New keyholder" on.close={on.close()}>
    <form
      edits={edit @draft}
      key={building_id}
      on.submit={
        _ = await Server.keyholders.add(building_id, form)
        on.close()
      }
    >
      <h2>"Add a keyholder"</h2>
      <DetailsFields details={edit @draft}/>
      <FormButtons save="Save" on.cancel={on.close()}/>
    </form>
  </AlertDialog>
}

pub view EditKeyholderDialog(building_id: Text, listed: Listed, on.close) {
  var draft = Draft.of(listed.details)

  <AlertDialog class="roomy" aria-label="Keyholder's details" on.close={on.close()}>
    <form
      edits={edit @draft}
      key={listed.id}
      on.submit={
        await Server.keyholders.update(building_id, listed.id, form)
        on.close()
      }
    >
      <h2>"Edit {listed.details.name}"</h2>
      <DetailsFields details={edit @draft}/>
      <FormButtons save="Save" on.cancel={on.close()}/>
    </form>
  </AlertDialog>
}

view DetailsFields(edit details: Draft<Details>) {
  <div class="pair">
    <Field label="Name" value={edit @details.name} required autocomplete="off"/>
    <Field label="Phone" type="tel" value={edit @details.phone} required autocomplete="off"/>
  </div>
  <Field
    label="Note for the dispatcher"
    value={edit @details.note}
    placeholder="Night porter. Lives ten minutes away."
    autocomplete="off"
  />
  <HoursFields details={edit @details}/>
}
