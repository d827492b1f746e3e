// What a declaration says: which goods are entering, what they're worth, and each line's share of
// the freight charge.
import json { Json }
import server/store
import ./amounts { Amount, Currency, max_lines, Money }
import ./conversion { Conversion, Converted }
import ./invoice { Goods }

// What the freight is spread by.
pub type Basis = value | weight
pub Basis is Json

pub type LineNumber = Int where 1 <= it <= max_lines

// An invoice's id, and the number of one of its lines.
pub data Source is Json { invoice: Text, line: LineNumber }
pub Source is Ordered

// A line that a broker has picked for a declaration.
pub data Pick { source: Source, goods: Goods }

pub data Line { source: Source, goods: Goods, freight: Amount }

// Every amount is in `currency`, except those in `converted`.
pub type Statement {
  pub readonly currency: Currency,
  pub readonly freight: Amount,
  pub readonly basis: Basis,
  pub readonly lines: List<Line>,
  pub readonly converted: Converted? = none,
}
  claim 1 <= @lines.size <= max_lines
  // The shares add up to the charge, to the cent.
  claim @lines.sum(line => line.freight.units) == @freight.units
  claim is_spread_fairly(@freight, @basis, @lines)
  // The lines are in the order of their sources, so none is there twice.
  claim every i in 1..@lines.size { @lines[i - 1].source < @lines[i].source }
  claim if @converted is some(converted) {
    converted.conversion.currency != @currency
      and converted.is_at_rate(@freight, @lines)
      and converted.is_spread_fairly(@basis, @lines)
      and converted.is_within_limit()
  }

// Says that no line is over- or undercharged by as much as a cent. Lines that are all zero by the
// basis have no exact shares, so they can't carry a charge.
spec fn is_spread_fairly(charge: Amount, basis: Basis, lines: [Line]) -> Bool {
  whole = lines.sum(line => portion(line.goods, basis))
  if whole == 0 { return charge == 0 }
  every line in lines {
    -whole < line.freight.units * whole - charge.units * portion(line.goods, basis) < whole
  }
}

pub Statement is store.Row

pub type Refusal = repeated_line | nothing_to_spread_by

// A statement is refused only for a repeated line, or a charge with nothing to spread it by.
spec fn can_assemble(freight: Amount, basis: Basis, picks: [Pick]) -> Bool {
  picks.all_distinct(pick => pick.source)
    and (freight == 0 or picks.sum(pick => portion(pick.goods, basis)) > 0)
}

// Fails unless the picks would make a statement.
pub fn check_picks(freight: Amount, basis: Basis, picks: [Pick]) {
  claim succeeds == can_assemble(freight, basis, picks)

  var seen = Set<Source>()
  for done, pick in picks {
    invariant every source: Source {
      seen.has(source) == any i in 0..done { picks[i].source == source }
    }

    invariant every i in 0..done {
      every j in 0..i { picks[i].source != picks[j].source }
    }

    if seen.has(pick.source) { fail Refusal.repeated_line }
    seen.add(pick.source)
  }

  if freight > 0 and picks.all(pick => basis.measure(pick.goods) == 0) {
    fail Refusal.nothing_to_spread_by
  }
}

// The lines are put in the order of their sources, so that the order in which they were picked
// doesn't decide which of them gets a leftover cent.
pub fn assemble(currency: Currency, freight: Amount, basis: Basis, picks: [Pick]) -> Statement {
  require 1 <= picks.size <= max_lines

  claim succeeds == can_assemble(freight, basis, picks)
  claim if succeeds {
    result.currency == currency and result.freight == freight and result.basis == basis
  }

  claim if succeeds { result.converted is none }
  claim if succeeds { apportion(freight, basis, in_order(picks)) == result.lines }

  // It has just the lines that were picked.
  claim if succeeds { result.lines.size == picks.size }
  claim if succeeds {
    every line in result.lines {
      any pick in picks { line.source == pick.source and line.goods == pick.goods }
    }
  }

  claim if succeeds {
    every pick in picks {
      any line in result.lines { line.source == pick.source }
    }
  }

  check_picks(freight, basis, picks)
  sorted = in_order(picks)

  // This step keeps the search for a proof short.
  prove sorted.strictly_sorted((x, y) => x.source < y.source)

  // The panic can't happen.
  prove apportion(freight, basis, sorted) is not none
  lines = apportion(freight, basis, sorted) else panic("the picks were checked")

  // This step keeps the search short too.
  prove lines.sum(line => portion(line.goods, basis))
    == sorted.sum(pick => portion(pick.goods, basis))
  Statement { currency, freight, basis, lines }
}

fn in_order(picks: [Pick]) -> List<Pick> {
  claim is_permutation(result, picks)
  claim result.sorted((x, y) => x.source < y.source)

  picks.sorted_by(pick => pick.source)
}

// The same lines always get the same shares, in whatever order they're picked.
pub proof fn order_is_ignored(
  currency: Currency,
  freight: Amount,
  basis: Basis,
  one: [Pick],
  other: [Pick],
) {
  require 1 <= one.size <= max_lines, is_permutation(one, other)
  claim if assemble(currency, freight, basis, one) returns first
      and assemble(currency, freight, basis, other) returns second {
    first.lines == second.lines
  }

  (a, b) = (in_order(one), in_order(other))
  if one.all_distinct(pick => pick.source) { prove is_permutation(a, b) }
}

// A line's value in cents, or its weight in grams.
pub spec fn portion(goods: Goods, basis: Basis) -> Int {
  match basis {
    :value => goods.value.units
    :weight => goods.weight_kg.units
  }
}

pub fn Basis.measure(self, goods: Goods) -> Int {
  if self is :value { goods.value.units } else { goods.weight_kg.units }
}

// Spreads the charge by the largest remainder method. Each share is rounded down, and the leftover
// cents go to the lines that lost most by that, or to the earlier of two that lost the same.
pub fn spread(charge: Money, weights: [Int]) -> List<Money>? {
  if charge == 0 { List.filled(weights.size, Money(0)) } else { charge.split_by_weights(weights) }
}

fn apportion(charge: Amount, basis: Basis, picks: [Pick]) -> List<Line>? {
  spec whole = picks.sum(pick => portion(pick.goods, basis))
  claim (result is none) == (charge > 0 and whole == 0)
  claim if result is some(lines) {
    lines.size == picks.size
      and lines.sum(line => line.freight.units) == charge.units
      and every i in 0..picks.size {
        lines[i].source == picks[i].source and lines[i].goods == picks[i].goods
      }
  }

  // No line is over- or undercharged by as much as a cent.
  claim if result is some(lines) and whole > 0 {
    every line in lines {
      -whole < line.freight.units * whole - charge.units * portion(line.goods, basis) < whole
    }
  }

  shares = try spread(charge, picks.map(pick => basis.measure(pick.goods)))
  List.filled_by(picks.size, i => Line {
    source: picks[i].source,
    goods: picks[i].goods,
    freight: shares[i],
  })
}

pub fn Statement.with_conversion(take self, wanted: Conversion) -> Statement {
  // It's the conversion that was asked for, and no other figure changes.
  claim if succeeds {
    result.converted?.conversion == wanted
      and result.currency == @currency
      and result.freight == @freight
      and result.basis == @basis
      and result.lines == @lines
  }

  converted = conversion.convert(self, wanted)
  Statement { ..self, converted }
}

pub fn Line.customs_value(self) -> Money { @goods.value + @freight }

pub fn Statement.goods_value(self) -> Money { @lines.sum(line => line.goods.value) }

pub fn Statement.customs_value(self) -> Money { @goods_value() + @freight }
