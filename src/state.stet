// What the server saves, and the rules that it follows. Rows are held in memory, and each change is
// synced to a log on disk before the reply is sent.
import server/members
import server/private_rows { Private }
import server/saved_state
import server/store
import ./building { Building }
import ./flag { Flag }
import ./keyholder { Keyholder }
import ./roles { Role }

// A form shows the message that follows each `where`.
pub type UserName = Text
  where not it.is_blank() and it.char_count() <= 100, "Enter a name of up to 100 characters."

pub data BuildingIndexes { manager: store.Index<Text> }

pub BuildingIndexes is store.Indexes<Text, Building> {
  fn add_keys(edit self, _id: Text, saved: Building) { @manager.add(saved.manager_id) }
}

pub type State {
  // By user id. Show these to others, and not email addresses.
  pub names: store.Table<Text, UserName> = store.Table(),
  pub buildings: store.Table<Text, Building, store.InMemory, BuildingIndexes> = store.Table(),
  pub zone_name: Text? = none,

  // The keys of these begin with a building's id, which is also their rows' owner.
  pub keyholders: store.Table<(Text, Text), Private<Keyholder>> = store.Table(),
  pub flags: store.Table<(Text, Text), Private<Flag>> = store.Table(),
}

pub State is store.Tables

pub const database = saved_state.Database<State>.new()

// Users sign in with an email address that they've shown is theirs. Their session is in a cookie.
pub const store_options: saved_state.Options = saved_state.Options {
  members: members.Options {
    token_transport: :cookie,
    names: :confirmed_emails,
    // So that a supervisor who leaves can be removed by another.
    top_role: Role.supervisor.rank(),
  },
}

pub State is saved_state.Stored {
  keeps_members = true
  keeps_jobs = true
  staff_role = Role.supervisor.rank()  // The lowest rank for an export that takes `Staff`.

  // This runs after every change, whichever mutation, job or sign-up made it. If a rule is broken,
  // nothing is saved.
  fn rules(before: State, after: State, edit tx: saved_state.Tx) {
    // A new table won't compile until it's listed here. Give it a rule, or write `name: _`.
    State { names, buildings, zone_name, keyholders, flags } = after

    only_own_name = names.all_changes(before.names, (member_id, _, _) => member_id == tx.user_id)
    tx.guard_rule(
      "only a supervisor can set someone else's name",
      only_own_name or tx.role >= Role.supervisor.rank(),
    )

    zone_allowed = zone_name == before.zone_name or roles.with_rank(tx.role) is :supervisor
    kept_zone = tx.keeps_rule("only a supervisor sets the time zone", zone_allowed)
    proved require kept_zone

    only_own_buildings = buildings.all_changes(before.buildings, (_, was, now) => {
      (was is none or was?.manager_id == tx.user_id)
        and (now is none or now?.manager_id == tx.user_id)
        and roles.with_rank(tx.role) is :manager
    })

    kept_own_buildings = tx.keeps_rule("only its manager changes a building", only_own_buildings)
    proved require kept_own_buildings

    only_own_lists =
      keyholders.all_changes(before.keyholders, (key, _, _) => before.is_manager(tx, key.0))
    kept_own_lists =
      tx.keeps_rule("only its manager changes a building's keyholders", only_own_lists)
    proved require kept_own_lists

    is_at_dispatch = roles.with_rank(tx.role) is not :manager
    only_dispatch_flags = flags.all_changes(before.flags, (key, _, now) => {
      is_at_dispatch or (now is none and not buildings.has(key.0))
    })

    kept_flags =
      tx.keeps_rule("only dispatch raises a flag, or takes one back", only_dispatch_flags)
    proved require kept_flags
  }
}

fn State.is_manager(self, tx: saved_state.Tx, building_id: Str) -> Bool {
  roles.with_rank(tx.role) is :manager and @buildings.get(building_id)?.manager_id == tx.user_id
}
