// The stored data, and the rules that every change to it has to pass.
import json { Json }
import server/saved_state { Tx }
import server/store

pub type Duty = engineer | clerk | manager
pub Duty is Json

// The member library's role for those who manage people. Everyone else has role 0.
pub const admin_role = 1

pub type State {
  pub duties: store.Table<Text, List<Duty>> = store.Table(),  // by member id
}

pub State is store.Tables

pub const database = saved_state.Database<State>.new()

pub State is saved_state.Stored {
  keeps_members = true

  fn rules(before: State, after: State, edit tx: Tx) {
    // A new table won't compile until it's listed here.
    State { duties } = after

    by_admin = duties.all_changes(before.duties, (_, _, _) => tx.role >= admin_role)
    tx.guard_rule("only an admin gives out duties", by_admin)
  }
}
