// The rules that every change to the stored data has to pass. Routes refuse bad requests with their
// own errors, so these are for the day that a route has a bug.
import server/saved_state { Tx }
import ./people { admin_rank, User }
import ./state { State }

pub fn guard_people(before: State, after: State, edit tx: Tx) {
  clients_ok =
    after.clients.all_changes(before.clients, (_, was, _) => was is none and tx.role == admin_rank)
  tx.guard_rule("only the administrator adds clients, and they stay", clients_ok)

  users_ok = after.users.all_changes(before.users, (_, was, now) => {
    tx.role == admin_rank and (was is not some(user) or now == User { ..user, is_active: false })
  })

  tx.guard_rule("only the administrator adds users, who can then only be deactivated", users_ok)
}
