// What the server saves. Rows are held in memory, and each change is synced to a log on disk before
// the reply is sent. rules.stet says how they may change.
part rules

import server/members
import server/private_rows { Private }
import server/saved_state { Tx }
import server/store
import ../share/phone { is_same_number }
import ./building { Building }
import ./flag { Alias, Flag }
import ./keyholder { Keyholder }
import ./notice { Notice }
import ./roles { Role }

// A form shows the message that follows each `where`.
pub type UserName = Text
  where not it.is_blank() and it.char_count() <= 100, "Enter a name of up to 100 characters."

// One line of a building's history.
pub data Event { user_id: Text, at: Moment, text: Private<Text> }

pub data BuildingIndexes { manager: store.Index<Text> }

pub BuildingIndexes is store.Indexes<Text, Building> {
  fn add_keys(edit self, _id: Text, saved: Building) { @manager.add(saved.manager_id) }
}

pub type State {
  // By user id. Show these to others, and not email addresses.
  pub names: store.Table<Text, UserName> = store.Table(),
  pub buildings: store.Table<Text, Building, store.InMemory, BuildingIndexes> = store.Table(),
  pub zone_name: Text? = none,
  pub notices: store.Table<Text, Notice> = store.Table(),  // by the building's id

  // The keys of these begin with a building's id, which is also their rows' owner.
  pub keyholders: store.Table<(Text, Text), Private<Keyholder>> = store.Table(),
  pub flags: store.Table<(Text, Text), Private<Flag>> = store.Table(),
  pub aliases: store.Table<(Text, Text), Private<Alias>> = store.Table(),
  pub history: store.Table<(Text, Text), Event> = store.Table(),
}

pub State is store.Tables

pub const database = saved_state.Database<State>.new()

// Users sign in with an email address that they've shown is theirs. Their session is in a cookie.
pub const store_options: saved_state.Options = saved_state.Options {
  members: members.Options {
    token_transport: :cookie,
    names: :confirmed_emails,
    // So that a supervisor who leaves can be removed by another.
    top_role: Role.supervisor.rank(),
  },
}

pub State is saved_state.Stored {
  keeps_members = true
  keeps_jobs = true
  staff_role = Role.supervisor.rank()  // The lowest rank for an export that takes `Staff`.

  // This runs after every change, whichever mutation, job or sign-up made it. If a rule is broken,
  // nothing is saved.
  fn rules(before: State, after: State, edit tx: Tx) {
    // A new table won't compile until it's listed here, as a reminder to give it a rule.
    State {
      names: _,
      buildings: _,
      zone_name: _,
      notices: _,
      keyholders: _,
      flags: _,
      aliases: _,
      history: _,
    } = after

    tx.guard_rule("only a supervisor can set someone else's name", only_own_name(before, after, tx))

    tx.guard_rule("renaming someone never lifts their flag", renames_keep_flags(before, after))

    zone_allowed = after.zone_name == before.zone_name or is_supervisor(tx)
    kept_zone = tx.keeps_rule("only a supervisor sets the time zone", zone_allowed)
    proved require kept_zone

    kept_buildings = tx.keeps_rule(
      "only its manager changes a building, apart from a handover",
      only_own_buildings(before, after, tx),
    )
    proved require kept_buildings

    kept_lists = tx.keeps_rule(
      "only its manager changes a building's keyholders",
      only_own_lists(before, after, tx),
    )
    proved require kept_lists

    kept_flags = tx.keeps_rule(
      "only dispatch raises a flag, or takes one back",
      only_dispatch_flags(before, after, tx),
    )
    proved require kept_flags

    kept_aliases = tx.keeps_rule(
      "only its manager adds an alias to a building, and none is rewritten",
      aliases_only_grow(before, after, tx),
    )
    proved require kept_aliases

    kept_notices = tx.keeps_rule(
      "only dispatch tells a manager, in their own name, and not twice in 12 hours",
      only_dispatch_tells(before, after, tx),
    )
    proved require kept_notices

    kept_record =
      tx.keeps_rule("every change to a building is in its history", all_is_recorded(before, after))
    proved require kept_record

    kept_history = tx.keeps_rule(
      "history is in its author's name, and is never rewritten",
      history_is_honest(before, after, tx),
    )
    proved require kept_history

    kept_clean = tx.keeps_rule(
      "nothing is kept of a building that's removed",
      leaves_nothing_behind(before, after),
    )
    proved require kept_clean
  }
}
