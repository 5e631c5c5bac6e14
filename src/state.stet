// The stored data, and the rules that every change to it follows.
import server/private_rows { Private }
import server/saved_state { Tx }
import server/store
import ./survey { Survey }

// The owner of each `Private` row is the id of its survey.
pub type State { pub surveys: store.Table<Text, Private<Survey>> = store.Table() }
pub State is store.Tables

pub const database = saved_state.Database<State>.new()

pub State is saved_state.Stored {
  keeps_members = true

  fn rules(before: State, after: State, edit tx: Tx) {
    // A new table won't compile until it's listed here.
    State { surveys } = after

    true_owner = surveys.all_changes(before.surveys, (id, _, row) => row?.owner == id)
    tx.guard_rule("a row belongs to the survey that it's filed under", true_owner)
  }
}
