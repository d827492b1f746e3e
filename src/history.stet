// Looks up the stored versions of declarations, and says which are current.
import ./access { Viewer }
import ./draft { Amends }
import ./ledger
import ./state { Key, State, VersionKey }
import ./statement { Statement }

// This alone decides which version is current: it's the one that no other has followed.
pub fn is_superseded(state: State, key: VersionKey) -> Bool {
  next = key.2.checked_add(1) else return false
  state.versions.has((key.0, key.1, next))
}

pub fn is_current(state: State, key: VersionKey) -> Bool {
  state.versions.has(key) and not is_superseded(state, key)
}

// Finds the declaration's current version, or returns none if there's no such declaration.
pub fn current_key(state: State, declaration: Key) -> VersionKey? {
  claim if result is some(key) { (key.0, key.1) == declaration and is_current(state, key) }

  state.versions.all().under(declaration).reversed().limit(1).keys().first()
}

// Returns the current versions that have any of the invoice's lines, in the order of their keys.
pub fn current_with(state: State, invoice: Key) -> List<VersionKey> {
  claim result.strictly_sorted((one, other) => one < other)
  claim every key: VersionKey {
    result.has(key) == (has_invoice(state, key, invoice) and not is_superseded(state, key))
  }

  keys = state.versions.all_with_key(it => it.invoices, invoice).keys()
  prove every key: VersionKey { keys.has(key) == has_invoice(state, key, invoice) }
  keys.filter(key => not is_superseded(state, key))
}

spec fn has_invoice(state: State, key: VersionKey, invoice: Key) -> Bool {
  key.0 == invoice.0
    and ledger.contents(state.versions.row(key)) is some(version)
    and any line in version.statement.lines { line.source.invoice == invoice.1 }
}

pub spec fn stored_base(state: State, viewer: Viewer, amends: Amends?) -> Statement? {
  Amends { declaration, based_on, .. } = try amends
  viewer.seen(try state.versions.row((viewer.client(), declaration, based_on)))?.statement
}

// Returns the statement that an amendment is based on, or none for an original.
pub fn base_of(state: State, viewer: Viewer, amends: Amends?) -> Statement? {
  claim result == stored_base(state, viewer, amends)

  Amends { declaration, based_on, .. } = try amends
  state.versions.read(
    (viewer.client(), declaration, based_on),
    row => copy viewer.open(row).statement,
  )
}
