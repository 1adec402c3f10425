// One building, as its manager sees it.
import calls
import icons { Icon }
import router
import widgets/dialog
import widgets/menus { Menu, MenuItem }
import ../../src/buildings { OwnBuilding }
import ../../src/flags
import ../../src/keyholders
import ../../src/outlook
import ./building_forms { EditBuildingDialog }
import ./cover_chart { CoverChart }
import ./cover_figures { CoverFigures }
import ./gap_list { GapList }
import ./keyholder_list { KeyholderList }
import ./list_check { ListCheck }
import ./shell { Shell }
import ./wrong_numbers { WrongNumbers }

view BuildingScreen(id: Text) at "/buildings/{id}" in Shell {
  live building = await Server.buildings.one(id)
  live listed = await Server.keyholders.list(id)
  live two_weeks = await Server.outlook.two_weeks(id)
  live reports = await Server.flags.for_manager(id)
  live last_check = await Server.buildings.last_check(id)
  live now = @two_weeks.now

  <title>{@building.premises.name}</title>
  <Heading building={@building}/>
  <WrongNumbers building_id={id} reports={@reports}/>

  // Whatever the manager should do next comes first.
  if @last_check.is_due {
    <ListCheck building_id={id} last={@last_check} now={@now}/>
  }
  if @listed.is_empty() {
    <KeyholderList building_id={id} saved={@listed} now={@now}/>
  }
  <CoverFigures outlook={@two_weeks}/>
  <div class="with-aside">
    <CoverChart outlook={@two_weeks}/>
    <GapList building_id={id} outlook={@two_weeks} people={@listed}/>
  </div>
  if not @listed.is_empty() {
    <KeyholderList building_id={id} saved={@listed} now={@now}/>
  }
  if not @last_check.is_due {
    <ListCheck building_id={id} last={@last_check} now={@now}/>
  }
}

view Heading(building: OwnBuilding) {
  live decision = calls.deciding_on(building)
  var is_editing = false

  fn remove() {
    detail = "Its keyholders go too, and dispatch will have nobody to call for it."
    if await dialog.confirm(
      "Remove {building.premises.name}?",
      detail,
      accept: "Remove",
      is_destructive: true,
    ) {
      await Server.buildings.remove(@decision.seen)
      router.replace("/buildings")
    }
  }

  <header>
    <hgroup>
      <h1>{building.premises.name}</h1>
      <p>{building.premises.address}</p>
    </hgroup>
    <a class="button ghost" href="/buildings/{building.id}/history">"History"</a>
    <Menu aria-label="More about this building">
      view label() { "Building" <Icon name={icons.chevron_down}/> }
      <MenuItem on.click={@is_editing = true}>"Edit details"</MenuItem>
      <MenuItem on.click={await remove()}>"Remove building"</MenuItem>
    </Menu>
  </header>
  if @is_editing {
    <EditBuildingDialog building={building} on.close={@is_editing = false}/>
  }
}
