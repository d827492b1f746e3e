// The stored data, and the rules that every change to it has to pass.
import server/saved_state { Tx }
import server/store
import ./people { admin_rank, Client }

pub type State { pub clients: store.Table<Text, Client> = store.Table() }
pub State is store.Tables

pub const database = saved_state.Database<State>.new()

pub State is saved_state.Stored {
  // This runs after every change, whichever route made it. If a rule is broken, nothing is saved.
  fn rules(before: State, after: State, edit tx: Tx) {
    State { clients } = after  // A new table won't compile until it's listed here.

    added_by_admin =
      clients.all_changes(before.clients, (_, was, _) => { was is none and tx.role == admin_rank })

    tx.guard_rule("only the administrator adds clients, and they stay", added_by_admin)
  }
}
