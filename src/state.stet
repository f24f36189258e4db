// The stored data, and the rules that every change to it has to pass.
import json { Json }
import server/saved_state { Tx }
import server/store
import ./site { Site }

pub type Duty = engineer | clerk | manager
pub Duty is Json

// The member library's role for those who manage people. Everyone else has role 0.
pub const admin_role = 1

// How many definitions of each kind there may be.
const max_definitions = 1_000

pub type State {
  pub duties: store.Table<Text, List<Duty>> = store.Table(),  // by member id
  pub sites: store.Table<Text, Site> = store.Table(),
}

pub State is store.Tables

pub const database = saved_state.Database<State>.new()

pub fn State.has_duty(self, member: Str, duty: Duty) -> Bool {
  @duties.get(member) is some(held) and held.has(duty)
}

pub State is saved_state.Stored {
  keeps_members = true

  fn rules(before: State, after: State, edit tx: Tx) {
    // A new table won't compile until it's listed here.
    State { duties, sites } = after

    by_admin = duties.all_changes(before.duties, (_, _, _) => tx.role >= admin_role)
    tx.guard_rule("only an admin gives out duties", by_admin)

    is_engineer = before.has_duty(tx.user_id, :engineer)
    by_engineer = sites.all_changes(before.sites, (_, _, _) => is_engineer)
    tx.guard_rule("only an engineer defines sites", by_engineer)

    tx.guard_rule(
      "definitions are limited",
      sites.size() <= max_definitions,
      message: "There can be at most 1,000 definitions of each kind.",
    )
  }
}
