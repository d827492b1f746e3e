// The rules that every change to the stored data has to pass, in the order that `State.rules`
// lists them. Routes refuse bad requests with their own errors, so these are for the day that a
// route has a bug.
import server/private_rows { Private }
import server/saved_state { Tx }
import ./attorney { Power }
import ./corrections
import ./parts { Allowance, Lot, lot_in, lot_of }
import ./parts_spec { has_currency, is_moved, is_part }
import ./people { admin_rank, Role, Stamp, User }
import ./state { Key, State, VersionKey }
import ./statement { Line, LineNumber, Source, Statement }
import ./version { Version }

// The rules may read any client's rows. Keep this private, or a handler could too.
fn opened<T>(row: Private<T>) -> read T {
  row.read(private_rows.read_as(row.owner)) else panic("a row's owner can read it")
}

fn is_by(role: Role, state: State, tx: Tx) -> Bool {
  state.users.get(tx.user_id) is some(user) and user.is_active and user.role == role
}

// Says whether the stamp names this change's user and time, and that user has the role.
fn is_stamped_by(role: Role, stamp: Stamp, state: State, tx: Tx) -> Bool {
  stamp.by == tx.user_id and stamp.at == tx.now and is_by(role, state, tx)
}

pub fn admin_adds_clients(before: State, after: State, tx: Tx) -> Bool {
  after.clients.all_changes(before.clients, (_, was, _) => was is none and tx.role == admin_rank)
}

pub fn admin_manages_users(before: State, after: State, tx: Tx) -> Bool {
  after.users.all_changes(before.users, (_, was, now) => {
    tx.role == admin_rank and (was is not some(user) or now == User { ..user, is_active: false })
  })
}

pub fn invoices_are_fixed(before: State, after: State, tx: Tx) -> Bool {
  after.invoices.all_changes(before.invoices, ((client, _), was, now) => {
    row = now else return false
    was is none and row.owner == client and is_stamped_by(:broker, opened(row).recorded, before, tx)
  })
}

pub fn invoices_are_replaced_once(before: State, after: State) -> Bool {
  after.invoices.all_changes(before.invoices, ((client, _), _, now) => {
    id = opened(now else return true).replaces else return true
    before.invoices.has((client, id)) and not corrections.is_replaced(before, (client, id))
  })
}

pub fn powers_are_only_revoked(before: State, after: State, tx: Tx) -> Bool {
  after.powers.all_changes(before.powers, ((client, _), was, now) => {
    row = now else return false
    if row.owner != client { return false }
    power = opened(row)
    is_fresh = power.revoked is none and is_stamped_by(:supervisor, power.recorded, before, tx)
    earlier = opened(was else return is_fresh)
    revoked = power.revoked else return false
    is_by_staff =
      is_stamped_by(:broker, revoked, before, tx) or is_stamped_by(:supervisor, revoked, before, tx)
    is_by_staff and earlier == Power { ..power, revoked: none }
  })
}

pub fn drafts_stay(before: State, after: State) -> Bool {
  after.drafts.all_changes(before.drafts, ((client, _), _, now) => now?.owner == client)
}

pub fn finished_drafts_are_final(before: State, after: State) -> Bool {
  after.drafts.all_old_rows(before.drafts, row => opened(row).status is not (:lodged | :withdrawn))
}

pub fn brokers_write_statements(before: State, after: State, tx: Tx) -> Bool {
  after.drafts.all_changes(before.drafts, (_, was, now) => {
    draft = opened(now else return true)
    is_fresh = draft.status is :preparing and is_stamped_by(:broker, draft.prepared, before, tx)
    earlier = opened(was else return is_fresh)

    // A revision's number always stands for the same statement, since each step names one.
    is_same = draft.revision == earlier.revision
      and draft.statement == earlier.statement
      and draft.prepared == earlier.prepared
    draft.amends == earlier.amends and (is_same or (is_fresh and draft.revision > earlier.revision))
  })
}

// Invoices never change, and a part's figures are fixed when its statement is written. So that's
// the only time that a statement has to be looked at.
pub fn lines_are_invoiced(before: State, after: State) -> Bool {
  after.drafts.all_changes(before.drafts, ((client, _), was, now) => {
    draft = opened(now else return true)
    if was is some(row) and opened(row).statement == draft.statement { return true }
    base = if draft.amends is some(amends) {
      statement_at(before, (client, amends.declaration, amends.based_on))
    } else {
      none
    }

    draft.statement.lines.all(
      line => is_invoiced(before, client, draft.statement.currency, base, line)
    )
  })
}

fn statement_at(state: State, key: VersionKey) -> Statement? {
  state.versions.read(key, row => copy opened(row).statement)
}

fn is_invoiced(state: State, client: Str, currency: Str, base: Statement?, line: Line) -> Bool {
  claim result
    == (has_currency(state, client, line.source, currency)
      and is_part(state, client, base, line.source, line.goods))

  balance = balance_of(state, client, line.source) else return false
  is_replaced = corrections.is_replaced(state, (client, line.source.invoice))
  allowance = Allowance(balance, lot_in(base, line.source), is_replaced)
  state.invoices.read((client, line.source.invoice), row => {
    invoice = opened(row)
    whole = invoice.lines.get(line.source.line - 1) else return false
    invoice.currency == currency and allowance.part(whole, line.goods.quantity) == line.goods
  }) else false
}

// Returns none if the client has no such invoice line.
fn balance_of(state: State, client: Str, source: Source) -> Lot? {
  claim result == parts_spec.balance(state, client, source)

  if state.balances.get((client, source.invoice, source.line)) is some(row) { return opened(row) }
  try state.invoices.read((client, source.invoice), row => {
    opened(row).lines.get(source.line - 1).map(goods => lot_of(goods))
  })
}

pub fn supervisors_approve(before: State, after: State, tx: Tx) -> Bool {
  after.drafts.all_changes(before.drafts, (_, was, now) => {
    approval = opened(now else return true).approved else return true
    earlier = opened(was else return false)
    is_supervisors_own = is_stamped_by(:supervisor, approval, before, tx)
    earlier.approved == approval or (earlier.status is :submitted and is_supervisors_own)
  })
}

pub fn steps_fit_roles(before: State, after: State, tx: Tx) -> Bool {
  after.drafts.all_changes(before.drafts, (_, _, now) => {
    match opened(now else return true).status {
      :preparing | :submitted | :lodged | :withdrawn => is_by(:broker, before, tx)
      :returned | :approved => is_by(:supervisor, before, tx)
    }
  })
}

pub fn supervisors_return(before: State, after: State, tx: Tx) -> Bool {
  after.drafts.all_changes(before.drafts, (_, was, now) => {
    draft = opened(now else return true)
    earlier = opened(was else return draft.returned is none)
    is_sent_back = draft.status is :returned and earlier.status is not :returned
    if draft.returned == earlier.returned and not is_sent_back { return true }
    returned = draft.returned else return false
    is_stamped_by(:supervisor, Stamp { by: returned.by, at: returned.at }, before, tx)
  })
}

pub fn versions_are_fixed(before: State, after: State) -> Bool {
  after.versions.all_changes(before.versions, ((client, _, _), was, now) => {
    was is none and now?.owner == client
  })
}

pub fn lodged_under_power(before: State, after: State, tx: Tx) -> Bool {
  after.versions.all_changes(before.versions, ((client, _, _), _, now) => {
    version = opened(now else return true)
    power = before.powers.get((client, version.power)) else return false
    opened(power).standing(tx.now) is :in_force
  })
}

pub fn lodged_as_approved(before: State, after: State) -> Bool {
  after.versions.all_changes(before.versions, ((client, _, _), _, now) => {
    // A new field won't compile until it's listed here.
    Version { statement, reason, draft: id, prepared, approved, power: _, lodged: _ } =
      opened(now else return true)
    draft = opened(before.drafts.get((client, id)) else return false)
    draft.status is :approved
      and draft.statement == statement
      and draft.amends?.reason == reason
      and draft.prepared == prepared
      and draft.approved == approved
  })
}

pub fn brokers_lodge(before: State, after: State, tx: Tx) -> Bool {
  after.versions.all_changes(before.versions, (_, _, now) => {
    is_stamped_by(:broker, opened(now else return true).lodged, before, tx)
  })
}

pub fn lodged_in_sequence(before: State, after: State) -> Bool {
  after.versions.all_changes(before.versions, (key, _, now) => {
    (client, declaration, number) = key
    version = opened(now else return true)
    row = before.drafts.get((client, version.draft)) else return false
    amends = opened(row).amends else return declaration == version.draft and number == 0
    amends.declaration == declaration
      and number == amends.based_on + 1
      and before.versions.has((client, declaration, amends.based_on))
  })
}

// A lodged draft is final, so this keeps one approval from being lodged twice.
pub fn lodging_ends_draft(before: State, after: State) -> Bool {
  after.versions.all_changes(before.versions, ((client, _, _), _, now) => {
    version = opened(now else return true)
    row = after.drafts.get((client, version.draft)) else return false
    opened(row).status is :lodged
  })
}

pub fn lodged_drafts_are_filed(before: State, after: State) -> Bool {
  after.drafts.all_changes(before.drafts, ((client, id), _, now) => {
    draft = opened(now else return true)
    if draft.status is not :lodged { return true }
    (declaration, number) = draft.target(id)
    row = after.versions.get((client, declaration, number)) else return false
    opened(row).draft == id
  })
}

// The count of old data is the only other thing that sets a balance.
pub fn only_lodging_moves_balances(before: State, after: State) -> Bool {
  if before.count is not :done { return true }
  is_lodging = after.versions.size() > before.versions.size()
  after.count is :done and after.balances.all_changes(before.balances, (_, _, _) => is_lodging)
}

pub fn balances_follow_versions(before: State, after: State) -> Bool {
  after.versions.all_changes(before.versions, ((client, declaration, number), _, now) => {
    lodged = some(copy opened(now else return true).statement)
    base = if number > 0 { statement_at(before, (client, declaration, number - 1)) } else { none }
    lines_follow(before, after, client, base, lodged, lodged)
      and lines_follow(before, after, client, base, lodged, base)
      and after.balances.all_changes(before.balances, ((owner, invoice, line), _, row) => {
        source = Source { invoice, line: LineNumber.of(line) else return false }
        owner == client
          and row?.owner == client
          and follows(before, after, client, base, lodged, source)
      })
  })
}

fn lines_follow(
  before: State,
  after: State,
  client: Str,
  base: Statement?,
  lodged: Statement?,
  checked: Statement?,
) -> Bool {
  lines = checked?.lines else return true
  lines.all(line => follows(before, after, client, base, lodged, line.source))
}

// Says that the line's balance got back what `base` had of it, and lost what `lodged` has.
fn follows(
  before: State,
  after: State,
  client: Str,
  base: Statement?,
  lodged: Statement?,
  source: Source,
) -> Bool {
  claim result
    == is_moved(before, client, base, lodged, source, parts_spec.balance(after, client, source))

  was = balance_of(before, client, source) else return false
  balance_of(after, client, source) == was.plus(lot_in(base, source)).minus(lot_in(lodged, source))
}

// A line that was lodged twice before that was refused is already below zero, and may stay there.
pub fn nothing_is_overdeclared(before: State, after: State) -> Bool {
  before.count is not :done
    or after.balances.all_changes(before.balances, ((client, invoice, line), _, row) => {
      source = Source { invoice, line: LineNumber.of(line) else return false }
      was = balance_of(before, client, source) else return false
      now = opened(row else return false)
      (takes_units, takes_value) = (now.quantity < was.quantity, now.value < was.value)
      if not takes_units and not takes_value { return true }
      now.quantity >= 0
        and now.value >= 0
        and (now.quantity > 0 or now.value == 0)
        and not corrections.is_replaced(before, (client, invoice))
    })
}

pub fn open_invoices_have_units_left(before: State, after: State) -> Bool {
  after.open_invoices.all_changes(
    before.open_invoices,
    (key, _, _) => is_listed_rightly(after, key),
  )
    and after.balances.all_changes(
      before.balances,
      ((client, id, _), _, _) => is_listed_rightly(after, (client, id)),
    )
    and after.invoices.all_changes(before.invoices, (key, _, now) => {
      replaces = opened(now else return true).replaces
      is_listed_rightly(after, key)
        and (replaces is not some(id) or is_listed_rightly(after, (key.0, id)))
    })
}

fn is_listed_rightly(state: State, key: Key) -> Bool {
  used_up = state.balances.count_by(it => it.used_up, key)
  has_units = state.invoices.read(key, row => used_up < opened(row).lines.size) else false
  state.open_invoices.has(key) == (has_units and not corrections.is_replaced(state, key))
}
