// These tests break each rule in `State.rules` on purpose. The mutations never do, so nothing else
// would notice if a rule were weakened or removed. The same works for a rule that you add.

import ./building { Premises }
import ./helpers/samples { details_of }

fn on_the_list(name: Str, phone: Str = "555-0100") -> Private<Keyholder> {
  Private("mill", Keyholder { details: details_of(name, phone), rank: 0 })
}

fn zoes_flag() -> Private<Flag> {
  Private("mill", Flag {
    id: "1",
    keyholder_id: "zoe",
    name: "Zoe",
    phone: "555-0100",
    problem: :other,
    note: "",
    raised_by: "dee",
    raised_at: Moment.epoch(),
  })
}

fn alias_of(name: Str) -> Private<Alias> {
  Private("mill", Alias { flag_id: "1", keyholder_id: "zoe", name })
}

fn mill_of(manager_id: Str) -> Building {
  Building {
    manager_id,
    premises: Premises { name: "Old Mill", address: "1 Race Street" },
    checked_at: Moment.epoch(),
  }
}

fn event_by(user_id: Str) -> Event {
  Event { user_id, at: Moment.epoch(), text: Private("mill", "Did something") }
}

fn notice_by(user_id: Str) -> Notice { Notice { user_id, at: Moment.epoch() } }

// Ann has one building, with one flagged keyholder, who is listed again under an alias. Dee has
// just told her about its gaps.
fn sample_state() -> State {
  var sample = State {}
  sample.buildings.insert("mill", mill_of("ann"))
  sample.keyholders.insert(("mill", "zoe"), on_the_list("Zoe"))
  sample.keyholders.insert(("mill", "again"), on_the_list("Zo"))
  sample.flags.insert(("mill", "1"), zoes_flag())
  sample.aliases.insert(("mill", "1"), alias_of("Zo"))
  sample.history.insert(("mill", "1"), event_by("ann"))
  sample.notices.insert("mill", notice_by("dee"))
  sample
}

fn remove_mill(edit current: State) {
  current.buildings.remove("mill")
  for id in ["zoe", "again"] { current.keyholders.remove(("mill", id)) }
  current.flags.remove(("mill", "1"))
  current.aliases.remove(("mill", "1"))
  current.history.remove(("mill", "1"))
  current.notices.remove("mill")
}

// Returns whether the rules let `user_id` make this edit, if they write it in the history.
fn is_allowed(user_id: Str, role: Int = 0, make_edit: fn(edit State)) -> Bool {
  is_allowed_unrecorded(user_id, role, current => {
    make_edit(edit current)
    for id in current.buildings.all().keys() {
      current.history.insert((id, "9"), event_by(user_id))
    }
  })
}

fn is_allowed_unrecorded(user_id: Str, role: Int, make_edit: fn(edit State)) -> Bool {
  before = sample_state()
  var after = copy before, tx = saved_state.fake_tx(user_id, Moment.epoch(), role)
  make_edit(edit after)
  saved_state.run_rules(before, after, edit tx)
  tx.broken_rule is none
}

test "only a supervisor can set someone else's name" {
  expect is_allowed("ann", current => current.names.put("ann", "Ann"))
  expect not is_allowed("bo", current => current.names.put("ann", "Ann"))
  expect is_allowed("bo", Role.supervisor.rank(), current => current.names.put("ann", "Ann"))
}

test "only its manager changes a building" {
  expect is_allowed("ann", remove_mill)
  expect is_allowed("bo", current => current.buildings.put("new", mill_of("bo")))
  expect not is_allowed("bo", remove_mill)
  expect not is_allowed("bo", current => current.buildings.put("mill", mill_of("bo")))
  expect not is_allowed("bo", current => current.buildings.put("new", mill_of("ann")))
  expect not is_allowed("ann", Role.dispatcher.rank(), remove_mill)
}

test "a supervisor can change a building's manager, and nothing else about it" {
  (supervisor, dispatcher) = (Role.supervisor.rank(), Role.dispatcher.rank())
  renamed = Building {
    ..mill_of("bo"),
    premises: Premises { name: "New Mill", address: "1 Race Street" },
  }

  expect is_allowed("sue", supervisor, current => current.buildings.put("mill", mill_of("bo")))
  expect not is_allowed("dee", dispatcher, current => current.buildings.put("mill", mill_of("bo")))
  expect not is_allowed("sue", supervisor, current => current.buildings.put("mill", renamed))
  expect not is_allowed("sue", supervisor, remove_mill)
}

test "only a supervisor sets the time zone" {
  role = each(Role.manager, Role.dispatcher, Role.supervisor)
  expect is_allowed("bo", role.rank(), current => { current.zone_name = "UTC" })
    == (role is :supervisor)
}

test "only its manager changes a building's keyholders" {
  (user_id, role) = (each("ann", "bo"), each(Role.manager, Role.dispatcher, Role.supervisor))
  may = user_id == "ann" and role is :manager
  key = ("mill", each("zoe", "new"))
  al = on_the_list("Al", "555-0199")
  expect is_allowed(user_id, role.rank(), current => current.keyholders.put(key, al)) == may
  expect is_allowed(user_id, role.rank(), current => current.keyholders.remove(("mill", "zoe")))
    == may
}

test "only dispatch raises a flag, or takes one back" {
  role = each(Role.manager, Role.dispatcher, Role.supervisor)
  may = role is not :manager
  expect is_allowed("ann", role.rank(), current => current.flags.put(("mill", "2"), zoes_flag()))
    == may
  expect is_allowed("ann", role.rank(), current => current.flags.remove(("mill", "1"))) == may
}

test "only its manager adds an alias to a building, and none is rewritten" {
  (user_id, role) = (each("ann", "bo"), each(Role.manager, Role.dispatcher, Role.supervisor))
  (rank, may) = (role.rank(), user_id == "ann" and role is :manager)
  expect is_allowed(user_id, rank, it => it.aliases.put(("mill", "2"), alias_of("Al"))) == may
  expect not is_allowed(user_id, rank, it => it.aliases.put(("mill", "1"), alias_of("Al")))
  expect not is_allowed(user_id, rank, it => it.aliases.remove(("mill", "1")))
}

test "only dispatch tells a manager, in their own name, and not twice in 12 hours" {
  role = each(Role.manager, Role.dispatcher, Role.supervisor)
  (rank, may) = (role.rank(), role is not :manager)
  backdated = Notice { user_id: "bo", at: Moment.epoch() - 12h }
  expect is_allowed("bo", rank, it => it.notices.put("yard", notice_by("bo"))) == may
  expect not is_allowed("bo", rank, it => it.notices.put("yard", notice_by("dee")))
  expect not is_allowed("bo", rank, it => it.notices.put("yard", backdated))
  expect not is_allowed("bo", rank, it => it.notices.put("mill", notice_by("bo")))
  expect is_allowed("ann", rank, it => it.notices.remove("mill")) == (role is :supervisor)
}

test "a notice can be marked as refused with no line of history, but not changed in any other way" {
  refused = Notice { ..notice_by("dee"), is_refused: true }
  expect is_allowed_unrecorded("", 0, it => it.notices.put("mill", refused))
  expect not is_allowed("ann", 0, it => it.notices.put("mill", refused))
  expect not is_allowed("", 0, it => it.notices.put("yard", refused))
  altered =
    each(Notice { ..refused, user_id: "bo" }, Notice { ..refused, at: Moment.epoch() - 12h })
  expect not is_allowed("", 0, it => it.notices.put("mill", altered))
}

test "a flag learns the id and the new name of someone who is renamed and keeps their number" {
  zoe = ("mill", "zoe")
  expect is_allowed("ann", it => it.keyholders.put(zoe, on_the_list("Zo")))
  expect is_allowed("ann", it => it.keyholders.put(zoe, on_the_list("Al", "555-0199")))
  expect not is_allowed("ann", it => it.keyholders.put(zoe, on_the_list("Al", "(555) 0100")))
  expect is_allowed("ann", current => {
    current.keyholders.put(zoe, on_the_list("Al"))
    current.aliases.put(("mill", "2"), alias_of("Al"))
  })

  // The flag only knows this row by its name, as when someone has been added again.
  expect not is_allowed("ann", current => {
    current.keyholders.put(("mill", "again"), on_the_list("Al"))
    current.aliases.put(("mill", "2"), alias_of("Al"))
  })
}

test "every change to a building is in its history" {
  expect not is_allowed_unrecorded("sue", Role.supervisor.rank(), it => it.notices.remove("mill"))
  expect not is_allowed_unrecorded("ann", 0, it => it.aliases.put(("mill", "2"), alias_of("Al")))
  expect not is_allowed_unrecorded(
    "ann",
    0,
    current => current.buildings.put("new", mill_of("ann")),
  )
  expect not is_allowed_unrecorded("ann", 0, current => current.keyholders.remove(("mill", "zoe")))
  expect not is_allowed_unrecorded(
    "dee",
    Role.dispatcher.rank(),
    current => current.flags.remove(("mill", "1")),
  )
}

test "history is in its author's name, and is never rewritten" {
  expect not is_allowed("ann", current => current.history.put(("mill", "2"), event_by("bo")))
  expect not is_allowed("bo", current => current.history.put(("mill", "1"), event_by("bo")))
  expect not is_allowed("ann", current => current.history.remove(("mill", "1")))
}

test "nothing is kept of a building that's removed" {
  left_behind = each(0..5)
  expect not is_allowed("ann", current => {
    remove_mill(edit current)
    match left_behind {
      0 => current.keyholders.put(("mill", "zoe"), on_the_list("Zoe"))
      1 => current.flags.put(("mill", "1"), zoes_flag())
      2 => current.aliases.put(("mill", "1"), alias_of("Zo"))
      3 => current.notices.put("mill", notice_by("dee"))
      else => current.history.put(("mill", "1"), event_by("ann"))
    }
  })
}
