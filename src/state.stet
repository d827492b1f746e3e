// The stored data. rules.stet has the rules that every change to it has to pass.
import error
import server/private_rows { Private }
import server/saved_state { Tx }
import server/store
import ./attorney { Power }
import ./draft { Draft }
import ./forerunners_spec
import ./invoice { Invoice, Reference }
import ./ledger
import ./parts { Lot }
import ./people { admin_rank, Client, User }
import ./rules
import ./version { Version }

// The key of one of a client's records, which is the client's id and then its own.
pub type Key = (Text, Text)

// A client's id, a declaration's id and the version's number.
pub type VersionKey = (Text, Text, Int)

// A client's id, an invoice's id and the number of one of its lines.
pub type LineKey = (Text, Text, Int)

// Data that was saved before there were balances is counted in batches, before any request is
// served. `from` has the first invoice that's still to be counted.
pub type Count = from(Key) | done

pub type Invoices = store.Table<Key, Private<Invoice>, store.InMemory, InvoiceIndexes>

// A `Private` row belongs to a client, and a handler can only look inside it through access.stet.
pub type State {
  pub clients: store.Table<Text, Client> = store.Table(),
  pub users: store.Table<Text, User, store.InMemory, UserIndexes> = store.Table(),
  pub invoices: Invoices = store.Table(),
  pub powers: store.Table<Key, Private<Power>> = store.Table(),
  pub drafts: store.Table<Key, Private<Draft>, store.InMemory, DraftIndexes> = store.Table(),
  pub versions: store.Table<VersionKey, Private<Version>, store.InMemory, VersionIndexes> =
    store.Table(),
  // This follows from the versions, as balances.stet says. A line has no row until it's declared.
  pub balances: store.Table<LineKey, Private<Lot>, store.InMemory, BalanceIndexes> = store.Table(),
  // The invoices that have units left, so that listing them needn't pass over all the others.
  pub open_invoices: store.Table<Key, ()> = store.Table(),
  pub count: Count = :from(("", "")),
}

pub State is store.Tables

pub const database = saved_state.Database<State>.new()

pub data UserIndexes { token_hash: store.Index<Text> }

UserIndexes is store.Indexes<Text, User> {
  fn add_keys(edit self, _id: Text, user: User) { @token_hash.add_unique(user.token_hash) }
}

// `references` finds invoices by client, supplier and number. `replaces` finds an invoice's
// replacement, so the one that's replaced needn't change.
pub data InvoiceIndexes { references: store.Index<Reference>, replaces: store.Index<Key> }

pub InvoiceIndexes is store.Indexes<Key, Private<Invoice>> {
  fn add_keys(edit self, key: Key, row: Private<Invoice>) {
    invoice = row.read_for_index(@references)
    @references.add(invoice.reference(key.0))
    if invoice.replaces is some(id) { @replaces.add_unique((key.0, id)) }
  }
}

// Ids sort by time, so `submitted` has the drafts that await review in the order they were begun.
pub data DraftIndexes { submitted: store.Index<Text> }

DraftIndexes is store.Indexes<Key, Private<Draft>> {
  fn add_keys(edit self, key: Key, row: Private<Draft>) {
    if row.read_for_index(@submitted).status is :submitted { @submitted.add(key.1) }
  }
}

// `originals` finds version 0 of each of a client's declarations. `invoices` finds the versions
// that have any of an invoice's lines.
pub data VersionIndexes { originals: store.Index<Text>, invoices: store.Index<Key> }

VersionIndexes is store.Indexes<VersionKey, Private<Version>> {
  fn add_keys(edit self, key: VersionKey, row: Private<Version>) {
    claim every owner: Text {
      @originals.has(owner) == ((old @originals).has(owner) or (owner == key.0 and key.2 == 0))
    }

    claim every owner: Text, invoice: Text {
      @invoices.has((owner, invoice))
        == ((old @invoices).has((owner, invoice))
          or (owner == key.0 and any line in row.read_for_index(@invoices).statement.lines {
            line.source.invoice == invoice
          }))
    }

    (client, _, number) = key
    if number == 0 { @originals.add(client) }
    lines = row.read_for_index(@invoices).statement.lines
    for done, line in lines {
      invariant every owner: Text, invoice: Text {
        @invoices.has((owner, invoice))
          == ((old @invoices).has((owner, invoice))
            or (owner == client and any i in 0..done { lines[i].source.invoice == invoice }))
      }

      @invoices.add((client, line.source.invoice))
    }
  }
}

// `used_up` finds an invoice's lines whose units have all been declared.
pub data BalanceIndexes { used_up: store.Index<Key> }

BalanceIndexes is store.Indexes<LineKey, Private<Lot>> {
  fn add_keys(edit self, key: LineKey, row: Private<Lot>) {
    if row.read_for_index(@used_up).quantity <= 0 { @used_up.add((key.0, key.1)) }
  }
}

pub State is saved_state.Stored {
  // Stops a request that was already under way when its user was deactivated.
  fn check_caller(self, user: saved_state.AppUser, _now: Moment) {
    if user.role != admin_rank and @users.get(user.id)?.is_active != true {
      fail error.new(401, "this token has been revoked", code: "token_revoked")
    }
  }

  // This runs after every change, whichever route made it. If a rule is broken, nothing is saved.
  // The functions below list the rules table by table, under the names of their checks in
  // rules.stet. Each that has a `proved require` is also proved for every route.
  fn rules(before: State, after: State, edit tx: Tx) {
    // A new table won't compile until it's listed here.
    State {
      clients: _,
      users: _,
      invoices: _,
      powers: _,
      drafts: _,
      versions: _,
      balances: _,
      open_invoices: _,
      count: _,
    } = after

    keep_rules_on_people(before, after, edit tx)
    keep_rules_on_invoices(before, after, edit tx)
    keep_rules_on_powers(before, after, edit tx)
    keep_rules_on_drafts(before, after, edit tx)
    keep_rules_on_versions(before, after, edit tx)
    keep_rules_on_balances(before, after, edit tx)

    // These are proved, and never run. The `if` leaves out only the tests that break a rule on
    // purpose, as package.stet ensures.
    if not tx.skips_proof {
      // The ledger's are about every stored row, which is too much to read on each write.
      proved require if ledger.has_no_gaps(before) { ledger.has_no_gaps(after) }
      proved require if ledger.versions_match_drafts(before) { ledger.versions_match_drafts(after) }
      proved require if ledger.drafts_name_staff(before) { ledger.drafts_name_staff(after) }

      // Checking these would repeat the walk through the forerunners' whole history, which is
      // already what makes a replacement slow to lodge.
      proved require forerunners_spec.nothing_held_up_is_lodged(before, after)
      proved require forerunners_spec.new_declarations_wait(before, after)
    }
  }
}

// These are inline so that each `proved require` is proved where a route makes its change.
inline fn keep_rules_on_people(before: State, after: State, edit tx: Tx) {
  admin_adds_clients = tx.keeps_rule(
    "only the administrator adds clients, and they stay",
    rules.admin_adds_clients(before, after, tx),
  )
  proved require admin_adds_clients

  admin_manages_users = tx.keeps_rule(
    "only the administrator adds users, who can then only be deactivated",
    rules.admin_manages_users(before, after, tx),
  )
  proved require admin_manages_users
}

inline fn keep_rules_on_invoices(before: State, after: State, edit tx: Tx) {
  invoices_are_fixed = tx.keeps_rule(
    "a broker records an invoice, and it never changes",
    rules.invoices_are_fixed(before, after, tx),
  )
  proved require invoices_are_fixed

  invoices_are_replaced_once = tx.keeps_rule(
    "an invoice only replaces one of its client's, which no other has replaced",
    rules.invoices_are_replaced_once(before, after),
  )
  proved require invoices_are_replaced_once
}

inline fn keep_rules_on_powers(before: State, after: State, edit tx: Tx) {
  powers_are_only_revoked = tx.keeps_rule(
    "a supervisor records a power, and staff can then only revoke it",
    rules.powers_are_only_revoked(before, after, tx),
  )
  proved require powers_are_only_revoked
}

inline fn keep_rules_on_drafts(before: State, after: State, edit tx: Tx) {
  drafts_stay = tx.keeps_rule("a draft stays with its client", rules.drafts_stay(before, after))
  proved require drafts_stay

  finished_drafts_are_final = tx.keeps_rule(
    "a lodged or withdrawn draft is final",
    rules.finished_drafts_are_final(before, after),
  )
  proved require finished_drafts_are_final

  brokers_write_statements = tx.keeps_rule(
    "only a broker writes a statement, and then it's unapproved",
    rules.brokers_write_statements(before, after, tx),
  )
  proved require brokers_write_statements

  lines_are_invoiced = tx.keeps_rule(
    "a statement's lines are parts of its client's invoice lines, in its currency",
    rules.lines_are_invoiced(before, after),
  )
  proved require lines_are_invoiced

  supervisors_approve = tx.keeps_rule(
    "only a supervisor approves, and only what was submitted",
    rules.supervisors_approve(before, after, tx),
  )
  proved require supervisors_approve

  steps_fit_roles = tx.keeps_rule(
    "supervisors approve and return drafts, and brokers take the other steps",
    rules.steps_fit_roles(before, after, tx),
  )
  proved require steps_fit_roles

  supervisors_return = tx.keeps_rule(
    "a draft keeps its last return, in that supervisor's own name",
    rules.supervisors_return(before, after, tx),
  )
  proved require supervisors_return
}

inline fn keep_rules_on_versions(before: State, after: State, edit tx: Tx) {
  versions_are_fixed = tx.keeps_rule(
    "a lodged version is never changed or removed",
    rules.versions_are_fixed(before, after),
  )
  proved require versions_are_fixed

  lodged_under_power = tx.keeps_rule(
    "lodging takes a power of attorney that's in force",
    rules.lodged_under_power(before, after, tx),
  )
  proved require lodged_under_power

  lodged_as_approved =
    tx.keeps_rule("what's lodged is what was approved", rules.lodged_as_approved(before, after))
  proved require lodged_as_approved

  brokers_lodge =
    tx.keeps_rule("a broker lodges, in their own name", rules.brokers_lodge(before, after, tx))
  proved require brokers_lodge

  lodged_in_sequence = tx.keeps_rule(
    "a version is its draft's original, or directly follows the one that it amends",
    rules.lodged_in_sequence(before, after),
  )
  proved require lodged_in_sequence

  lodging_ends_draft =
    tx.keeps_rule("lodging a version ends its draft", rules.lodging_ends_draft(before, after))
  proved require lodging_ends_draft

  lodged_drafts_are_filed = tx.keeps_rule(
    "a draft is only marked lodged along with its version",
    rules.lodged_drafts_are_filed(before, after),
  )
  proved require lodged_drafts_are_filed
}

inline fn keep_rules_on_balances(before: State, after: State, edit tx: Tx) {
  only_lodging_moves_balances = tx.keeps_rule(
    "once old data is counted, only a lodging moves a balance",
    rules.only_lodging_moves_balances(before, after),
  )
  proved require only_lodging_moves_balances

  balances_follow_versions = tx.keeps_rule(
    "a lodging moves the balances by just what its version adds and drops",
    rules.balances_follow_versions(before, after),
  )
  proved require balances_follow_versions

  nothing_is_overdeclared = tx.keeps_rule(
    "no more is taken of a line than is left, and its last units take its last cents",
    rules.nothing_is_overdeclared(before, after),
  )
  proved require nothing_is_overdeclared

  // This one is only checked. It counts an invoice's used-up lines, and no claim says how storing,
  // lodging or counting changes that number, or the list. Only `open=true` reads the list, so a
  // slip in it couldn't let a wrong lodging through.
  tx.guard_rule(
    "the open invoices are those with units left",
    rules.open_invoices_have_units_left(before, after),
  )
}
