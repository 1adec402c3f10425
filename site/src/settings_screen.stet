// The center's settings, which a supervisor chooses.
import editing { Draft }
import widgets/combobox { Option, SelectField }
import widgets/toasts
import ../../src/center
import ./shell { Shell }

view SettingsScreen() at "/settings" in Shell {
  live clock = await Server.center.clock()

  // Only a supervisor may ask for this, so anyone else is turned away before they see the form.
  live first_zones = await Server.center.zones("")
  var draft = Draft.of(@clock.zone_name)
  var typed = ""
  live matches = Server.center.zones(@typed)

  <title>"Settings"</title>
  <h1>"Settings"</h1>
  <form
    class="card compact"
    edits={edit @draft}
    key={1}
    on.submit={
      await Server.center.set_zone(form)
      toasts.show("The center's clock is set.", kind: :success)
    }
  >
    <label>
      "Time zone"
      <SelectField
        value={edit @draft}
        placeholder="Search for a large city near you"
        required
        options={(@matches else @first_zones).map(option_for)}
        saved={@clock.zone_name.map(name => option_for(name))}
        on.search={@typed = value}
      />
    </label>
    <p class="muted">
      "Every keyholder's hours go by this clock. If you change it, 22:00 stays 22:00 in the new zone."
    </p>
    <footer><button class="primary">"Save"</button></footer>
  </form>
}

fn option_for(name: Text) -> Option { Option { value: name, label: name } }
