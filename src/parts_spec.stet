// What the stored rows say about parts, in exact arithmetic. The claims about drafting and lodging,
// and those about the rules that check them, are in these terms. None of it ever runs.
import ./corrections
import ./invoice { Goods }
import ./ledger { contents }
import ./parts { is_rounded_down, Lot, lot_in, lot_of, no_units }
import ./state { State }
import ./statement { Line, LineNumber, Source, Statement }

pub spec fn whole_goods(state: State, client: Str, source: Source) -> Goods? {
  (try contents(state.invoices.row((client, source.invoice)))).lines.get(source.line - 1)
}

pub spec fn has_currency(state: State, client: Str, source: Source, currency: Str) -> Bool {
  contents(state.invoices.row((client, source.invoice))) is some(invoice)
    and invoice.currency == currency
}

pub spec fn balance(state: State, client: Str, source: Source) -> Lot? {
  if contents(state.balances.row((client, source.invoice, source.line))) is some(lot) { return lot }
  lot_of(try whole_goods(state, client, source))
}

pub spec fn left(state: State, client: Str, source: Source) -> Lot? {
  if corrections.is_replaced(state, (client, source.invoice)) { return no_units }
  lot = try balance(state, client, source)
  Lot { quantity: max(lot.quantity, 0), value: max(lot.value, 0) }
}

// Says that the goods are a part of that line, with the figures that a draft gives it now. `base`
// is the statement that the draft amends.
pub spec fn is_part(
  state: State,
  client: Str,
  base: Statement?,
  source: Source,
  goods: Goods,
) -> Bool {
  whole = whole_goods(state, client, source) else return false
  stored = balance(state, client, source) else return false
  held = lot_in(base, source)
  (units, cents) = (stored.quantity + held.quantity, stored.value.units + held.value.units)
  goods.description == whole.description
    and is_rounded_down(
      goods.weight_kg.units,
      whole.weight_kg.units * goods.quantity,
      whole.quantity,
    )
    and if goods.quantity == held.quantity {
      goods.value == held.value
    } else {
      not corrections.is_replaced(state, (client, source.invoice))
        and goods.quantity <= units
        and is_rounded_down(goods.value.units, cents * goods.quantity, units)
    }
}

// Says that an amendment keeps the line as it was, or else that the part is within what's left, and
// takes the last cents if it takes the last units.
pub spec fn fits(state: State, client: Str, base: Statement?, line: Line) -> Bool {
  held = lot_in(base, line.source)
  if lot_of(line.goods) == held { return true }
  if corrections.is_replaced(state, (client, line.source.invoice)) { return false }
  stored = balance(state, client, line.source) else return false
  units_after = stored.quantity + held.quantity - line.goods.quantity
  cents_after = stored.value.units + held.value.units - line.goods.value.units
  units_after >= 0 and cents_after >= 0 and (units_after > 0 or cents_after == 0)
}

// Says that `now` is the line's balance in `before`, with what `base` had of it given back, and
// what `lodged` has taken.
pub spec fn is_moved(
  before: State,
  client: Str,
  base: Statement?,
  lodged: Statement?,
  source: Source,
  now: Lot?,
) -> Bool {
  (given, taken) = (lot_in(base, source), lot_in(lodged, source))
  balance(before, client, source) is some(was)
    and now is some(lot)
    and lot.quantity == was.quantity + given.quantity - taken.quantity
    and lot.value.units == was.value.units + given.value.units - taken.value.units
}

pub spec fn has_moved(
  before: State,
  after: State,
  client: Str,
  base: Statement?,
  lodged: Statement,
  source: Source,
) -> Bool {
  after.balances.row((client, source.invoice, source.line)) is some(row)
    and row.owner == client
    and is_moved(before, client, base, lodged, source, contents(row))
}

// Says that no balance has changed in any other way.
pub spec fn only_moves(
  before: State,
  after: State,
  client: Str,
  base: Statement?,
  lodged: Statement,
) -> Bool {
  every owner: Text, invoice: Text, line: Int {
    after.balances.row((owner, invoice, line)) == before.balances.row((owner, invoice, line))
      or (owner == client
        and LineNumber.of(line) is some(number)
        and has_moved(before, after, client, base, lodged, Source { invoice, line: number }))
  }
}

// Says that the balances have followed a declaration's statement from `base` to `lodged`.
pub spec fn is_recorded(
  before: State,
  after: State,
  client: Str,
  base: Statement?,
  lodged: Statement,
) -> Bool {
  only_moves(before, after, client, base, lodged)
    and every line in lodged.lines { has_moved(before, after, client, base, lodged, line.source) }
    and (base is not some(earlier) or every line in earlier.lines {
      has_moved(before, after, client, base, lodged, line.source)
    })
}
