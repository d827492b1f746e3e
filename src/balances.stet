// What's left to declare of each invoice line.
//
// A line's balance is the whole line, less what the declarations' current versions have of it. It's
// kept as a running total, so that nothing slows down as declarations pile up. It's below zero for
// a line that was lodged twice before that was refused.
import error
import server/private_rows { Private }
import ./access { Viewer }
import ./corrections
import ./invoice { Invoice }
import ./parts { Allowance, Lot, lot_in, lot_of, no_units }
import ./parts_spec { has_moved, only_moves }
import ./state { Key, LineKey, State }
import ./statement { Source, Statement }

fn key_of(viewer: Viewer, source: Source) -> LineKey {
  (viewer.client(), source.invoice, source.line)
}

fn whole_line(state: State, viewer: Viewer, source: Source) -> Lot {
  state.invoices.read(viewer.key(source.invoice), row => {
    lot_of(viewer.open(row).lines[source.line - 1])
  }) else panic("a statement's invoices are stored")
}

fn balance_of(state: State, viewer: Viewer, source: Source) -> Lot {
  claim parts_spec.balance(state, viewer.client(), source) == result

  state.balances.read(key_of(viewer, source), row => copy viewer.open(row))
    else whole_line(state, viewer, source)
}

// What's left of each of the invoice's lines, as it's shown.
pub fn left_of(state: State, viewer: Viewer, id: Str, invoice: Invoice) -> List<Lot> {
  claim result.size == invoice.lines.size
  claim every i in 0..invoice.lines.size {
    parts_spec.left(state, viewer.client(), Source { invoice: id, line: i + 1 }) == result[i]
  }

  is_replaced = corrections.is_replaced(state, viewer.key(id))
  List.filled_by(invoice.lines.size, i => {
    if is_replaced { return no_units }
    balance = balance_of(state, viewer, Source { invoice: id, line: i + 1 })
    Lot { quantity: max(balance.quantity, 0), value: max(balance.value, 0) }
  })
}

// `base` is the statement that the draft amends, if it does, and has to be the current version's.
pub fn allowance_for(state: State, viewer: Viewer, base: Statement?, source: Source) -> Allowance {
  is_replaced = corrections.is_replaced(state, viewer.key(source.invoice))
  Allowance(balance_of(state, viewer, source), lot_in(base, source), is_replaced)
}

// Fails unless each of the statement's parts fits what's left now.
pub fn check_lodging(state: State, viewer: Viewer, base: Statement?, stated: Statement) {
  claim succeeds
    == every line in stated.lines { parts_spec.fits(state, viewer.client(), base, line) }

  for line in stated.lines {
    if not allowance_for(state, viewer, base, line.source).has_units_for(lot_of(line.goods)) {
      fail not_enough_left(line.source)
    }
  }

  for done, line in stated.lines {
    // This step keeps the search for a proof short.
    invariant every i in 0..done {
      parts_spec.fits(state, viewer.client(), base, stated.lines[i])
    }

    if not allowance_for(state, viewer, base, line.source).has_value_for(lot_of(line.goods)) {
      changed = error.conflict(
        "the value that's left has changed, so revise the draft",
        code: "balance_changed",
      )
      fail about(line.source, changed)
    }
  }
}

pub fn not_enough_left(source: Source) -> error.Error {
  about(source, error.conflict("too few units are left", code: "not_enough_left"))
}

fn about(source: Source, take refusal: error.Error) -> error.Error {
  error.with_field(refusal, "invoice {source.invoice}, line {source.line}")
}

// Moves the balances for a declaration whose statement has gone from `base` to `lodged`.
pub fn record(edit state: State, viewer: Viewer, base: Statement?, lodged: Statement) {
  claim parts_spec.is_recorded(old state, state, viewer.client(), base, lodged)

  spec before = state
  var sources = lodged.lines.map(line => copy line.source)
  if base is some(earlier) { sources += earlier.lines.map(line => copy line.source) }

  // These are all worked out first, since a line that's in both statements comes twice.
  balances = sources.map(source => balance_after(state, viewer, base, lodged, source))
  for i, source in sources {
    invariant every j in 0..i {
      has_moved(before, state, viewer.client(), base, lodged, sources[j])
    }

    invariant only_moves(before, state, viewer.client(), base, lodged)

    state.balances.put(key_of(viewer, source), Private(viewer.client(), balances[i]))
  }

  for id in Set.of(sources.map(source => copy source.invoice)) {
    update_open(edit state, viewer, id)
  }
}

fn balance_after(
  state: State,
  viewer: Viewer,
  base: Statement?,
  lodged: Statement,
  source: Source,
) -> Lot {
  claim parts_spec.is_moved(state, viewer.client(), base, lodged, source, result)

  balance_of(state, viewer, source).plus(lot_in(base, source)).minus(lot_in(lodged, source))
}

// Lists the invoice as open just if it has units left. Call it when that may have changed.
pub fn update_open(edit state: State, viewer: Viewer, id: Str) {
  key = viewer.key(id)
  lines =
    state.invoices.read(key, row => viewer.open(row).lines.size) else panic("the invoice is stored")
  list_if_open(edit state, key, lines)
}

// Does the same for a caller that already knows how many lines the invoice has.
pub fn list_if_open(edit state: State, key: Key, lines: Size) {
  if corrections.is_replaced(state, key)
      or state.balances.count_by(it => it.used_up, key) == lines {
    state.open_invoices.remove(key)
  } else if not state.open_invoices.has(key) {
    state.open_invoices.put(key, ())
  }
}
