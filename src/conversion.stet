// A statement's figures in the importing country's currency.
import json { Json }
import ./amounts { Amount, Currency, Money }
import ./statement { Basis, Line, portion, spread, Statement }

// What one unit of a statement's currency is worth in the other.
pub type Rate = Decimal(6) where 0.000001 <= it <= 999_999.999999

// Like every other total, a converted one stays within 15 digits.
pub type ConvertedAmount = Money where 0 <= it <= 9_999_999_999_999.99

pub data Conversion is Json { currency: Currency, rate: Rate }

pub data ConvertedLine { value: ConvertedAmount, freight: ConvertedAmount }

// `lines` has one for each of the statement's, in the same order. The figures are saved, and not
// worked out when they're read, so that no later release can change what was approved.
pub data Converted { conversion: Conversion, freight: ConvertedAmount, lines: List<ConvertedLine> }

// The amount times the rate, in cents. Adding half a cent and rounding down takes a half up.
pub spec fn nearest_cents(amount: Amount, rate: Rate) -> Int {
  (amount.units * rate.units + 500_000) / 1_000_000
}

// Says that the charge and each line's value are the statement's, at the rate.
pub spec fn Converted.is_at_rate(self, charge: Amount, lines: [Line]) -> Bool {
  @freight.units == nearest_cents(charge, @conversion.rate)
    and @lines.size == lines.size
    and every i in 0..lines.size {
      @lines[i].value.units == nearest_cents(lines[i].goods.value, @conversion.rate)
    }
}

// Says that the converted shares add up to the converted charge, and that no line is over- or
// undercharged by as much as a cent.
pub spec fn Converted.is_spread_fairly(self, basis: Basis, lines: [Line]) -> Bool {
  if @lines.size != lines.size or @lines.sum(line => line.freight.units) != @freight.units {
    return false
  }

  whole = lines.sum(line => portion(line.goods, basis))
  if whole == 0 { return @freight == 0 }
  every i in 0..lines.size {
    -whole
      < @lines[i].freight.units * whole - @freight.units * portion(lines[i].goods, basis)
      < whole
  }
}

pub spec fn Converted.is_within_limit(self) -> Bool {
  @lines.sum(line => line.value.units) + @freight.units <= 999_999_999_999_999
}

pub type Refusal = same_currency | too_large

pub fn convert(stated: Statement, conversion: Conversion) -> Converted {
  // It's refused for the two reasons, and for no other.
  spec total = stated.lines.sum(line => nearest_cents(line.goods.value, conversion.rate))
    + nearest_cents(stated.freight, conversion.rate)
  claim succeeds == (conversion.currency != stated.currency and total <= 999_999_999_999_999)
  claim if succeeds {
    result.conversion == conversion
      and result.is_at_rate(stated.freight, stated.lines)
      and result.is_spread_fairly(stated.basis, stated.lines)
      and result.is_within_limit()
  }

  if conversion.currency == stated.currency { fail Refusal.same_currency }

  freight = at_rate(stated.freight, conversion.rate)
  values = stated.lines.map(line => at_rate(line.goods.value, conversion.rate))
  prove every i in 0..values.size {
    values[i].units == nearest_cents(stated.lines[i].goods.value, conversion.rate)
  }

  if ConvertedAmount.of(values.sum(value => value) + freight) is none { fail Refusal.too_large }

  // Converting each share by itself could gain or lose cents, so the charge is spread afresh. That
  // goes by the unconverted values, since the converted ones may all have been rounded to zero.
  weights = stated.lines.map(line => stated.basis.measure(line.goods))
  spec whole = stated.lines.sum(line => portion(line.goods, stated.basis))
  prove weights.sum() == whole

  // The panic can't happen.
  prove whole > 0 or freight == 0
  shares =
    spread(freight, weights) else panic("a statement with a charge has something to spread it by")
  lines = List.filled_by(values.size, i => ConvertedLine { value: values[i], freight: shares[i] })
  prove lines.sum(line => line.freight.units) == shares.sum(share => share.units)
  prove if whole > 0 {
    every i in 0..lines.size {
      -whole
        < lines[i].freight.units * whole
          - freight.units * portion(stated.lines[i].goods, stated.basis)
        < whole
    }
  }

  Converted { conversion, freight, lines }
}

fn at_rate(amount: Amount, rate: Rate) -> ConvertedAmount {
  claim succeeds == (nearest_cents(amount, rate) <= 999_999_999_999_999)
  claim if succeeds { result.units == nearest_cents(amount, rate) }

  product = Money(amount).mul(rate, :half_up) else panic("the largest product has 18 digits")
  ConvertedAmount.of(product) else fail Refusal.too_large
}

// However a statement was converted, the client's customs value is off by no more than half a cent
// for each line, and half a cent for the freight.
pub proof fn rounding_stays_small(stated: Statement) {
  claim if stated.converted is some(converted) {
    shown = converted.lines.sum(line => line.value.units + line.freight.units)
    exact = stated.lines.sum(line => line.goods.value.units + line.freight.units)
      * converted.conversion.rate.units
    (shown * 1_000_000 - exact).abs() <= (stated.lines.size + 1) * 500_000
  }

  if stated.converted is some(converted) {
    errors_add_up(converted.lines, stated.lines, converted.conversion.rate)
  }
}

proof fn errors_add_up(converted: [ConvertedLine], lines: [Line], rate: Rate) {
  require converted.size == lines.size
  require every i in 0..lines.size {
    converted[i].value.units == nearest_cents(lines[i].goods.value, rate)
  }

  spec error = converted.sum(line => line.value.units) * 1_000_000
    - lines.sum(line => line.goods.value.units) * rate.units
  claim error.abs() <= lines.size * 500_000

  if lines.size > 0 { errors_add_up(converted[1..], lines[1..], rate) }
}

pub fn ConvertedLine.customs_value(self) -> Money { @value + @freight }

pub fn Converted.goods_value(self) -> Money { @lines.sum(line => line.value) }

pub fn Converted.customs_value(self) -> Money { @goods_value() + @freight }
