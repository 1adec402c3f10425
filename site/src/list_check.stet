// When the manager last said that a list was right, and the button that says so again.
import icons { Icon }
import widgets/toasts
import ../../share/wall_clock { Minute }
import ../../share/wording { past_text }
import ../../src/buildings { LastCheck }

pub view ListCheck(building_id: Text, last: LastCheck, now: Minute) {
  <div class="row list-check" class.due={last.is_due}>
    <span>
      "This list was last checked on {past_text(last.at, now)}."
      if last.is_due { " Are the people, numbers and hours still right?" }
    </span>
    <button
      class="small end"
      on.click={
        await Server.buildings.confirm(building_id)
        toasts.show("Thank you. Dispatch can see that this list is current.", kind: :success)
      }
    >
      <Icon name={icons.check}/>"It's still right"
    </button>
  </div>
}
