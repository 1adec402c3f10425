// A manager's buildings.
import icons { Icon }
import ../../src/buildings
import ./building_forms { NewBuildingDialog }
import ./shell { Shell }

view BuildingsScreen() at "/buildings" in Shell {
  live own = await Server.buildings.mine()
  var is_adding = false

  <title>"Your buildings"</title>
  <header>
    <h1>"Your buildings"</h1>
    <button class="primary" on.click={@is_adding = true}>
      <Icon name={icons.plus}/>"Add a building"
    </button>
  </header>
  if @own.is_empty() {
    <p class="empty">"Add your first building, and then the people who can unlock it."</p>
  }
  <ul class="list">
    for building in @own {
      <li><a href="/buildings/{building.id}">{building.premises.name}</a></li>
    }
  </ul>
  if @is_adding { <NewBuildingDialog on.close={@is_adding = false}/> }
}
