// The dialogs that add a building and edit one.
import editing { Draft }
import router
import widgets/dialog { AlertDialog }
import ../../src/building { Premises }
import ../../src/buildings { OwnBuilding }
import ./layout { Field, FormButtons }

pub view NewBuildingDialog(on.close) {
  var draft = Draft<Premises>.blank()

  <AlertDialog aria-label="New building" on.close={on.close()}>
    <form
      edits={edit @draft}
      key={1}
      on.submit={
        id = await Server.buildings.add(form)
        router.push("/buildings/{id}")
      }
    >
      <h2>"Add a building"</h2>
      <PremisesFields premises={edit @draft}/>
      <FormButtons save="Save" on.cancel={on.close()}/>
    </form>
  </AlertDialog>
}

pub view EditBuildingDialog(building: OwnBuilding, on.close) {
  var draft = Draft.of(building.premises)

  <AlertDialog aria-label="Building details" on.close={on.close()}>
    <form
      edits={edit @draft}
      key={building.id}
      on.submit={
        await Server.buildings.update(building.id, form)
        on.close()
      }
    >
      <h2>"Edit the building"</h2>
      <PremisesFields premises={edit @draft}/>
      <FormButtons save="Save" on.cancel={on.close()}/>
    </form>
  </AlertDialog>
}

view PremisesFields(edit premises: Draft<Premises>) {
  <Field label="Building name" value={edit @premises.name} required autocomplete="off"/>
  <Field label="Address" value={edit @premises.address} required autocomplete="off"/>
  <label>
    "Directions for the crew"
    <textarea
      value={edit @premises.directions}
      placeholder="Which gate to use, and where the alarm panel is"
    ></textarea>
  </label>
}
