// The stored data, and the rules that every change to it has to follow. Rows are kept in memory,
// and each change is synced to disk before its response is sent.
import server/saved_state { Tx }
import server/store
import ./names { Name }

// The sign-in role of administrators, whose tokens come from a setting.
pub const admin_role = 1

pub data Office { name: Name }

pub type State {
  pub offices: store.Table<Text, Office> = store.Table(),  // by code
}

pub State is store.Tables

pub const database = saved_state.Database<State>.new()

pub State is saved_state.Stored {
  fn rules(before: State, after: State, edit tx: Tx) {
    // A new table won't compile until it's listed here.
    State { offices } = after

    is_set_up_as_before = offices.all_changes(before.offices, (_, _, _) => false)
    tx.guard_rule(
      "only an administrator sets up the desk",
      tx.role >= admin_role or is_set_up_as_before,
    )
  }
}
