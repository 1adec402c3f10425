// These tests break each rule in `State.rules` on purpose. The mutations never do, so nothing else
// would notice if a rule were weakened or removed. The same works for a rule that you add.

import ./building { Premises }

fn mill_of(manager_id: Str) -> Building {
  Building { manager_id, premises: Premises { name: "Old Mill", address: "1 Race Street" } }
}

// Returns whether the rules let `user_id` make this edit, starting from a State in which Ann has
// one building.
fn is_allowed(user_id: Str, role: Int = 0, make_edit: fn(edit State)) -> Bool {
  var before = State {}
  before.buildings.insert("mill", mill_of("ann"))
  var after = copy before, tx = saved_state.fake_tx(user_id, Moment.epoch(), role)
  make_edit(edit after)
  saved_state.run_rules(before, after, edit tx)
  tx.broken_rule is none  // It's an Error, whose text() is the rule's message, or else its name.
}

test "only a supervisor can set someone else's name" {
  expect is_allowed("ann", current => current.names.put("ann", "Ann"))
  expect not is_allowed("bo", current => current.names.put("ann", "Ann"))
  expect is_allowed("bo", Role.supervisor.rank(), current => current.names.put("ann", "Ann"))
}

test "only its manager changes a building" {
  expect is_allowed("ann", current => current.buildings.remove("mill"))
  expect is_allowed("bo", current => current.buildings.put("new", mill_of("bo")))
  expect not is_allowed("bo", current => current.buildings.remove("mill"))
  expect not is_allowed("bo", current => current.buildings.put("mill", mill_of("bo")))
  expect not is_allowed("bo", current => current.buildings.put("new", mill_of("ann")))
  expect not is_allowed("ann", Role.dispatcher.rank(), current => current.buildings.remove("mill"))
}

test "only a supervisor sets the time zone" {
  role = each(Role.manager, Role.dispatcher, Role.supervisor)
  expect is_allowed("bo", role.rank(), current => { current.zone_name = "UTC" })
    == (role is :supervisor)
}
