// A manager's buildings.
import icons { Icon }
import ../../src/outlook
import ./building_card { BuildingCard }
import ./building_forms { NewBuildingDialog }
import ./shell { Shell }

view BuildingsScreen() at "/buildings" in Shell {
  live own = await Server.outlook.summaries()
  var is_adding = false

  <title>"Your buildings"</title>
  <header>
    <hgroup>
      <h1>"Your buildings"</h1>
      <p>"Each column is a day, from midnight to midnight. Red is when nobody could open up."</p>
    </hgroup>
    <button class="primary" on.click={@is_adding = true}>
      <Icon name={icons.plus}/>"Add a building"
    </button>
  </header>
  if @own.is_empty() {
    <p class="empty">"Add your first building, and then the people who can unlock it."</p>
  }
  <ul class="cards">
    for summary in @own { <BuildingCard summary={summary}/> }
  </ul>
  if @is_adding { <NewBuildingDialog on.close={@is_adding = false}/> }
}
