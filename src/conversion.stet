// A statement's figures in the importing country's currency.
import json { Json }
import ./amounts { Amount, Currency, Money }
import ./statement { spread, Statement }

// What one unit of a statement's currency is worth in the other.
pub type Rate = Decimal(6) where 0.000001 <= it <= 999_999.999999

// Like every other total, a converted one stays within 15 digits.
pub type ConvertedAmount = Money where 0 <= it <= 9_999_999_999_999.99

pub data Conversion is Json { currency: Currency, rate: Rate }

pub data ConvertedLine { value: ConvertedAmount, freight: ConvertedAmount }

// `lines` has one for each of the statement's, in the same order. The figures are saved, and not
// worked out when they're read, so that no later release can change what was approved.
pub data Converted { conversion: Conversion, freight: ConvertedAmount, lines: List<ConvertedLine> }

pub type Refusal = same_currency | too_large

pub fn convert(stated: Statement, conversion: Conversion) -> Converted {
  if conversion.currency == stated.currency { fail Refusal.same_currency }

  freight = at_rate(stated.freight, conversion.rate)
  values = stated.lines.map(line => at_rate(line.goods.value, conversion.rate))
  if ConvertedAmount.of(values.sum(value => value) + freight) is none { fail Refusal.too_large }

  // Converting each share by itself could gain or lose cents, so the charge is spread afresh. That
  // goes by the unconverted values, since the converted ones may all have been rounded to zero.
  shares = spread(freight, stated.lines.map(line => stated.basis.measure(line.goods)))
    else panic("a statement with a charge has something to spread it by")
  lines = List.filled_by(values.size, i => ConvertedLine { value: values[i], freight: shares[i] })
  Converted { conversion, freight, lines }
}

fn at_rate(amount: Amount, rate: Rate) -> ConvertedAmount {
  product = Money(amount).mul(rate, :half_up) else panic("the largest product has 18 digits")
  ConvertedAmount.of(product) else fail Refusal.too_large
}

pub fn ConvertedLine.customs_value(self) -> Money { @value + @freight }

pub fn Converted.goods_value(self) -> Money { @lines.sum(line => line.value) }

pub fn Converted.customs_value(self) -> Money { @goods_value() + @freight }
