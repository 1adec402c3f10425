// These tests break each rule in `State.rules` on purpose. The mutations never do, so nothing else
// would notice if a rule were weakened or removed. The same works for a rule that you add.

import ./building { Premises }
import ./keyholders { details_of }

fn on_the_list(name: Str) -> Private<Keyholder> {
  Private("mill", Keyholder { details: details_of(name), rank: 0 })
}

fn zoes_flag() -> Private<Flag> {
  Private("mill", Flag {
    id: "1",
    keyholder_id: "zoe",
    name: "Zoe",
    phone: "555-0100",
    problem: :other,
    note: "",
    raised_by: "dee",
    raised_at: Moment.epoch(),
  })
}

fn mill_of(manager_id: Str) -> Building {
  Building { manager_id, premises: Premises { name: "Old Mill", address: "1 Race Street" } }
}

// Returns whether the rules let `user_id` make this edit, starting from a State in which Ann has
// one building, with one keyholder, who is flagged.
fn is_allowed(user_id: Str, role: Int = 0, make_edit: fn(edit State)) -> Bool {
  var before = State {}
  before.buildings.insert("mill", mill_of("ann"))
  before.keyholders.insert(("mill", "zoe"), on_the_list("Zoe"))
  before.flags.insert(("mill", "1"), zoes_flag())
  var after = copy before, tx = saved_state.fake_tx(user_id, Moment.epoch(), role)
  make_edit(edit after)
  saved_state.run_rules(before, after, edit tx)
  tx.broken_rule is none  // It's an Error, whose text() is the rule's message, or else its name.
}

test "only a supervisor can set someone else's name" {
  expect is_allowed("ann", current => current.names.put("ann", "Ann"))
  expect not is_allowed("bo", current => current.names.put("ann", "Ann"))
  expect is_allowed("bo", Role.supervisor.rank(), current => current.names.put("ann", "Ann"))
}

test "only its manager changes a building" {
  expect is_allowed("ann", current => current.buildings.remove("mill"))
  expect is_allowed("bo", current => current.buildings.put("new", mill_of("bo")))
  expect not is_allowed("bo", current => current.buildings.remove("mill"))
  expect not is_allowed("bo", current => current.buildings.put("mill", mill_of("bo")))
  expect not is_allowed("bo", current => current.buildings.put("new", mill_of("ann")))
  expect not is_allowed("ann", Role.dispatcher.rank(), current => current.buildings.remove("mill"))
}

test "only a supervisor sets the time zone" {
  role = each(Role.manager, Role.dispatcher, Role.supervisor)
  expect is_allowed("bo", role.rank(), current => { current.zone_name = "UTC" })
    == (role is :supervisor)
}

test "only its manager changes a building's keyholders" {
  (user_id, role) = (each("ann", "bo"), each(Role.manager, Role.dispatcher, Role.supervisor))
  may = user_id == "ann" and role is :manager
  key = ("mill", each("zoe", "new"))
  expect is_allowed(user_id, role.rank(), current => current.keyholders.put(key, on_the_list("Al")))
    == may
  expect is_allowed(user_id, role.rank(), current => current.keyholders.remove(("mill", "zoe")))
    == may
}

test "only dispatch raises a flag, or takes one back" {
  role = each(Role.manager, Role.dispatcher, Role.supervisor)
  may = role is not :manager
  expect is_allowed("ann", role.rank(), current => current.flags.put(("mill", "2"), zoes_flag()))
    == may
  expect is_allowed("ann", role.rank(), current => current.flags.remove(("mill", "1"))) == may
}
