// The rules that every change to the stored data has to pass. Routes refuse bad requests with their
// own errors, so these are for the day that a route has a bug.
import server/private_rows { Private }
import server/saved_state { Tx }
import ./attorney { Power }
import ./people { admin_rank, Role, User }
import ./state { State }

// The rules may read any client's rows. Keep this private, or a handler could too.
fn opened<T>(row: Private<T>) -> read T {
  row.read(private_rows.read_as(row.owner)) else panic("a row's owner can read it")
}

fn is_by(role: Role, state: State, tx: Tx) -> Bool {
  state.users.get(tx.user_id) is some(user) and user.is_active and user.role == role
}

pub fn guard_people(before: State, after: State, edit tx: Tx) {
  clients_ok =
    after.clients.all_changes(before.clients, (_, was, _) => was is none and tx.role == admin_rank)
  tx.guard_rule("only the administrator adds clients, and they stay", clients_ok)

  users_ok = after.users.all_changes(before.users, (_, was, now) => {
    tx.role == admin_rank and (was is not some(user) or now == User { ..user, is_active: false })
  })

  tx.guard_rule("only the administrator adds users, who can then only be deactivated", users_ok)
}

pub fn guard_invoices(before: State, after: State, edit tx: Tx) {
  invoices_ok = after.invoices.all_changes(before.invoices, ((client, _), was, now) => {
    was is none and now is some(row) and row.owner == client and is_by(:broker, before, tx)
  })

  tx.guard_rule("a broker records an invoice, and it never changes", invoices_ok)
}

pub fn guard_powers(before: State, after: State, edit tx: Tx) {
  powers_ok = after.powers.all_changes(before.powers, ((client, _), was, now) => {
    row = now else return false
    if row.owner != client { return false }
    old_row = was else return is_by(:supervisor, before, tx)
    opened(old_row) == Power { ..opened(row), revoked: none }
  })

  tx.guard_rule("a supervisor records a power, which can then only be revoked", powers_ok)
}

pub fn guard_drafts(before: State, after: State, edit tx: Tx) {
  drafts_stay =
    after.drafts.all_changes(before.drafts, ((client, _), _, now) => now?.owner == client)
  tx.guard_rule("a draft stays with its client", drafts_stay)

  statements_ok = after.drafts.all_changes(before.drafts, (_, was, now) => {
    draft = opened(now else return true)
    is_fresh = draft.status is :preparing and is_by(:broker, before, tx)
    earlier = opened(was else return is_fresh)
    draft.statement == earlier.statement or (is_fresh and draft.revision > earlier.revision)
  })

  tx.guard_rule("only a broker writes a statement, and then it's unapproved", statements_ok)

  approvals_ok = after.drafts.all_changes(before.drafts, (_, was, now) => {
    approval = opened(now else return true).approved else return true
    earlier = opened(was else return false)
    earlier.approved == approval
      or (earlier.status is :submitted
        and approval.by == tx.user_id
        and is_by(:supervisor, before, tx))
  })

  tx.guard_rule("only a supervisor approves, and only what was submitted", approvals_ok)
}

pub fn guard_versions(before: State, after: State, edit tx: Tx) {
  only_added = after.versions.all_changes(before.versions, ((client, _, _), was, now) => {
    was is none and now?.owner == client
  })

  tx.guard_rule("a lodged version is never changed or removed", only_added)

  authorized = after.versions.all_changes(before.versions, ((client, _, _), _, now) => {
    version = opened(now else return true)
    power = before.powers.get((client, version.power)) else return false
    opened(power).standing(tx.now) is :in_force
  })

  tx.guard_rule("lodging takes a power of attorney that's in force", authorized)

  as_approved = after.versions.all_changes(before.versions, ((client, _, _), _, now) => {
    version = opened(now else return true)
    row = before.drafts.get((client, version.draft)) else return false
    draft = opened(row)
    draft.status is :approved and draft.statement == version.statement
  })

  tx.guard_rule("what's lodged is what was approved", as_approved)

  in_sequence = after.versions.all_changes(
    before.versions,
    ((client, declaration, number), _, now) => {
      version = opened(now else return true)
      row = before.drafts.get((client, version.draft)) else return false
      match opened(row).amends {
        none => number == 0
        some(amends) => amends.declaration == declaration
          and number == amends.based_on + 1
          and before.versions.has((client, declaration, amends.based_on))
      }
    },
  )

  tx.guard_rule("an amendment directly follows the version that it was based on", in_sequence)
}
