import ./amounts { max_lines, Weight }
import ./samples { picks_of, plain_shares }
import ./statement { Basis }

fn in_euros(rate: Rate, charge: Amount, basis: Basis, sizes: [(Amount, Weight)]) -> Converted {
  stated = statement.assemble("USD", charge, basis, picks_of(sizes))
  convert(stated, Conversion { currency: "EUR", rate })
}

// Each line's converted value and freight.
fn cents(rate: Rate, charge: Amount, basis: Basis, sizes: [(Amount, Weight)]) -> List<(Int, Int)> {
  in_euros(rate, charge, basis, sizes).lines.map(line => (line.value.units, line.freight.units))
}

// A half goes up, whether the cent below is odd or even.
expect cents(0.5, 0.03, :value, [(10.01, 1)]) == [(501, 2)]
expect cents(0.499999, 0.03, :value, [(10.01, 1)]) == [(500, 1)]

// Converted one by one, these shares would add up to 0.03, and the next to 0.00.
expect cents(0.5, 0.03, :value, [(1, 1), (1, 1), (1, 1)]) == [(50, 1), (50, 1), (50, 0)]
expect cents(0.4, 0.03, :value, [(1, 1), (1, 1), (1, 1)]) == [(40, 1), (40, 0), (40, 0)]

// A leftover cent isn't multiplied by the rate.
expect cents(150, 100, :value, [(1, 1), (1, 2), (1, 7)]) == List.filled(3, (150_00, 5_000_00))

// The freight is still spread if the values are rounded away, and none needs nothing to spread by.
expect cents(0.1, 100, :value, [(0.01, 1), (0.04, 1)]) == [(0, 2_00), (0, 8_00)]
expect cents(2, 0, :weight, [(1, 0), (2, 0)]) == [(2_00, 0), (4_00, 0)]

test "a statement isn't converted to its own currency, however large that would be" {
  stated = statement.assemble("USD", 0, :value, picks_of([(9_999_999_999.99, 1)]))
  rate: Rate = each(1, 999_999.999999)
  expect convert(stated, Conversion { currency: "USD", rate }) fails :same_currency
}

test "the converted customs value may reach the limit, and not pass it" {
  // At 1.25, these come to 9,999,999,999,992.00, and the freight to 7.99 or 8.00.
  sizes = List<(Amount, Weight)>.filled(800, (9_999_999_999.99, 1))
  expect in_euros(1.25, 6.39, :value, sizes).customs_value() == 9_999_999_999_999.99
  expect in_euros(1.25, 6.40, :value, sizes) fails :too_large
}

test "the largest amounts are refused at the largest rate, and don't overflow" {
  sizes = List<(Amount, Weight)>.filled(each(1, max_lines), (each(0, 9_999_999_999.99), 1))
  expect in_euros(999_999.999999, 9_999_999_999.99, :weight, sizes) fails :too_large
}

test "a rate of 1 changes no figure" (
  charge: Amount,
  basis: Basis,
  some_sizes: List<(Amount, Weight)>,
) {
  sizes = some_sizes + [(0.01, 0.001)] + some_sizes
  lines = statement.assemble("USD", charge, basis, picks_of(sizes)).lines
  expect cents(1, charge, basis, sizes)
    == lines.map(line => (line.goods.value.units, line.freight.units))
}

fn plain_cents(amount: Amount, rate: Rate) -> i128 {
  millionths = i128(amount.units) * rate.units
  millionths / 1_000_000 + if millionths % 1_000_000 >= 500_000 { 1 } else { 0 }
}

test "the figures match a plain model" (
  rate: Rate,
  charge: Amount,
  basis: Basis,
  some_sizes: List<(Amount, Weight)>,
) {
  // Repeating the sizes makes ties.
  sizes = some_sizes + [(0.01, 0.001)] + some_sizes
  (values, freight) =
    (sizes.map(((value, _)) => plain_cents(value, rate)), plain_cents(charge, rate))
  if values.sum() + freight > 999_999_999_999_999 {
    expect in_euros(rate, charge, basis, sizes) fails :too_large
    return
  }

  weights = sizes.map(((value, kg)) => if basis is :value { value.units } else { kg.units })
  converted = in_euros(rate, charge, basis, sizes)
  expect converted.lines.map(line => i128(line.value.units)) == values
  expect converted.lines.map(line => line.freight.units) == plain_shares(Int(freight), weights)
  expect converted.customs_value().units == values.sum() + freight
}
