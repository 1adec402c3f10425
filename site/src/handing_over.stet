// The dialog in which a supervisor gives a building to another manager.
import calls
import text_search
import widgets/combobox { Option, SearchableSelect }
import widgets/dialog { Dialog }
import widgets/toasts
import ../../src/handover { Charge }
import ../../src/people { Person }
import ../../src/watch_list { Row }
import ./layout { FormButtons }

pub view HandOverDialog(row: Row, on.close) {
  live everyone = Server.people.list()
  live decision = calls.deciding_on(Charge { building_id: row.id, manager_id: row.manager_id })
  var typed = ""

  <Dialog aria-label="Handover" on.close={on.close()}>
    <form
      key={row.id}
      on.submit={
        await Server.handover.hand_over(@decision.seen, form)
        toasts.show("{row.name} has a new manager.", kind: :success)
        on.close()
      }
    >
      <h2>"Hand over {row.name}"</h2>
      <p>
        "The new manager gets its keyholders, flags and history. {row.manager} will no longer see it."
      </p>
      <label>
        "New manager"
        <SearchableSelect
          placeholder="Search by name or email"
          name="successor_id"
          required
          options={@everyone.map(all => successors(all, row, @typed))}
          on.search={@typed = value}
        />
      </label>
      <FormButtons save="Hand it over" on.cancel={on.close()}/>
    </form>
  </Dialog>
}

fn successors(everyone: [Person], row: Row, typed: Str) -> List<Option> {
  var options = everyone
    .filter(it => it.role is :manager and not it.is_disabled and not it.is_invited)
    .filter(it => it.id != row.manager_id)
    .map(it => Option { value: it.id, label: "{it.name} ({it.email})" })
    .filter(option => text_search.contains(option.label, typed))
  options.truncate(50)
  options
}
