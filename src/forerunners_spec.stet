// What the stored rows say about an invoice's forerunners, which are the invoices that it replaces,
// directly or through other corrections. None of it ever runs.
import ./history { is_superseded }
import ./ledger { contents }
import ./parts { lot_in }
import ./state { Invoices, State, VersionKey }
import ./statement { Line, Statement }

// The id of the invoice that came so many corrections before this one.
pub spec fn earlier(invoices: Invoices, client: Str, id: Str, steps: Int) -> Text? {
  require client.size <= Size.max_items(), id.size <= Size.max_items()
  claim result is not some(found) or found.size <= Size.max_items()

  if steps <= 0 { return id }
  newer = try earlier(invoices, client, id, steps - 1)
  (try contents(invoices.row((client, newer)))).replaces
}

// Nothing comes before an invoice that replaces none.
pub proof fn stays_ended(invoices: Invoices, client: Str, id: Str, end: Int, steps: Int) {
  require client.size <= Size.max_items(), id.size <= Size.max_items()
  decreases max(steps - end, 0)
  claim if end <= steps and earlier(invoices, client, id, end) is none {
    earlier(invoices, client, id, steps) is none
  }

  if end < steps { stays_ended(invoices, client, id, end, steps - 1) }
}

pub spec fn corrects(state: State, client: Str, id: Str, forerunner: Str) -> Bool {
  any steps: Int {
    steps > 0 and earlier(state.invoices, client, id, steps) == forerunner
  }
}

// Says that the statement has a line of one of the invoice's forerunners.
pub spec fn has_forerunner(state: State, client: Str, stated: Statement?, id: Str) -> Bool {
  lines = stated?.lines else return false
  any line in lines { corrects(state, client, id, line.source.invoice) }
}

pub spec fn statement_at(state: State, key: VersionKey) -> Statement? {
  contents(state.versions.row(key))?.statement
}

// Says that a current version has a line of one of the invoice's forerunners.
pub spec fn is_pending(state: State, client: Str, id: Str) -> Bool {
  any key: VersionKey {
    key.0 == client
      and not is_superseded(state, key)
      and has_forerunner(state, client, statement_at(state, key), id)
  }
}

// Says that the invoice isn't pending, or that `stated` moves over to it from `base`, which is the
// statement that it amends.
pub spec fn may_add(
  state: State,
  client: Str,
  base: Statement?,
  stated: Statement,
  id: Str,
) -> Bool {
  not is_pending(state, client, id)
    or (has_forerunner(state, client, base, id) and not has_forerunner(state, client, stated, id))
}

// Says that this line of `stated` adds units when it may not.
pub spec fn is_held_up(
  state: State,
  client: Str,
  base: Statement?,
  stated: Statement,
  line: Line,
) -> Bool {
  line.goods.quantity > lot_in(base, line.source).quantity
    and not may_add(state, client, base, stated, line.source.invoice)
}

pub spec fn nothing_held_up_is_lodged(before: State, after: State) -> Bool {
  every key: VersionKey {
    if before.versions.row(key) is none and statement_at(after, key) is some(lodged) {
      base = if key.2 > 0 { statement_at(before, (key.0, key.1, key.2 - 1)) } else { none }
      every line in lodged.lines { not is_held_up(before, key.0, base, lodged, line) }
    }
  }
}

// What a client relies on, whatever exceptions the rule above makes: no new declaration takes goods
// from a corrected invoice while an invoice that it corrects is still declared.
pub spec fn new_declarations_wait(before: State, after: State) -> Bool {
  every client: Text, declaration: Text {
    if before.versions.row((client, declaration, 0)) is none
        and statement_at(after, (client, declaration, 0)) is some(lodged) {
      every line in lodged.lines { not is_pending(before, client, line.source.invoice) }
    }
  }
}
