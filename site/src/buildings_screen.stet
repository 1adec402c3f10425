// A manager's buildings.
import ../../src/buildings
import ./layout { Field }
import ./shell { Shell }

view BuildingsScreen() at "/buildings" in Shell {
  live cards = await Server.buildings.mine()

  <h1>"Your buildings"</h1>
  <ul class="list">
    for card in @cards { <li>"{card.premises.name}, {card.premises.address}"</li> }
  </ul>
  <form on.submit={_ = await Server.buildings.add(form)}>
    <Field label="Building name" name="name" required/>
    <Field label="Address" name="address" required/>
    <button class="primary">"Add building"</button>
  </form>
}
