// The stored data, and the rules that every change has to follow.
import server/saved_state { Tx }
import server/store
import ./access
import ./office { Office }

pub type State { pub office: Office = Office() }
pub State is store.Tables

pub const database = saved_state.Database<State>.new()

pub State is saved_state.Stored {
  keeps_members = true

  fn rules(before: State, after: State, edit tx: Tx) {
    State { office } = after  // A new table won't compile until it's listed here.

    by_supervisor = access.is_by_supervisor(tx)
    tx.guard_rule(
      "only a supervisor changes the office's data",
      by_supervisor or office.is_same_as(before.office),
    )
  }
}
