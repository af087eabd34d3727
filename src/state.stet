// The stored data, and the rules that every change to it follows.
import server/private_rows { Private }
import server/saved_state { Tx }
import server/store
import ./plan { Plan }

// Each table's key is a run's id, which is also the owner of that run's Private rows.
pub type State { pub plans: store.Table<Text, Private<Plan>> = store.Table() }
pub State is store.Tables

pub const database = saved_state.Database<State>.new()

pub State is saved_state.Stored {
  keeps_members = true

  fn rules(before: State, after: State, edit tx: Tx) {
    // A new table won't compile until it's listed here.
    State { plans } = after

    is_fixed = plans.all_changes(before.plans, (_, was, now) => was is none or now is none)
    tx.guard_rule("a plan is never edited", is_fixed)
  }
}
