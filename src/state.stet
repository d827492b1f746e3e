// The stored data. rules.stet has the rules that every change to it has to pass.
import error
import server/saved_state { Tx }
import server/store
import ./people { admin_rank, Client, User }
import ./rules

pub type State {
  pub clients: store.Table<Text, Client> = store.Table(),
  pub users: store.Table<Text, User, store.InMemory, UserIndexes> = store.Table(),
}

pub State is store.Tables

pub const database = saved_state.Database<State>.new()

pub data UserIndexes { token_hash: store.Index<Text> }

UserIndexes is store.Indexes<Text, User> {
  fn add_keys(edit self, _id: Text, user: User) { @token_hash.add_unique(user.token_hash) }
}

pub State is saved_state.Stored {
  // Stops a request that was already under way when its user was deactivated.
  fn check_caller(self, user: saved_state.AppUser, _now: Moment) {
    if user.role != admin_rank and @users.get(user.id)?.is_active != true {
      fail error.new(401, "this token has been revoked", code: "token_revoked")
    }
  }

  // This runs after every change, whichever route made it. If a rule is broken, nothing is saved.
  fn rules(before: State, after: State, edit tx: Tx) {
    State { clients: _, users: _ } = after  // A new table won't compile until it's listed here.

    rules.guard_people(before, after, edit tx)
  }
}
