import random
import ./amounts { Weight }
import ./samples { picks_of, plain_shares }

fn cents(charge: Amount, basis: Basis, sizes: [(Amount, Weight)]) -> List<Int> {
  assemble("USD", charge, basis, picks_of(sizes)).lines.map(line => line.freight.units)
}

expect cents(100, :value, [(5, 1), (5, 2), (5, 7)]) == [3334, 3333, 3333]
expect cents(100, :weight, [(5, 1), (5, 2), (5, 7)]) == [1000, 2000, 7000]

// The leftover cent goes to the line that lost most, which needn't be the first or the largest.
expect cents(0.10, :value, [(4, 0), (1, 0), (2, 0)]) == [6, 1, 3]
expect cents(0.02, :weight, [(1, 0), (1, 1), (1, 1), (1, 1)]) == [0, 1, 1, 0]

// Weightless goods can only be declared by weight if there's no freight.
expect cents(0, :weight, [(1, 0), (1, 0)]) == [0, 0]
expect cents(0.01, :weight, [(1, 0), (1, 0)]) fails :nothing_to_spread_by

test "the largest amounts are spread exactly" {
  sizes = List<(Amount, Weight)>.filled(max_lines, (9_999_999_999.99, 999_999_999.999))
  largest = assemble("USD", 9_999_999_999.99, each(Basis.all), picks_of(sizes))
  expect largest.customs_value() == 9_999_999_999_990.00
  expect largest.lines.all(line => line.freight == 10_010_010.01 or line.freight == 10_010_010.00)
}

test "a line can't be declared twice" {
  picks = picks_of([(1, 1), (2, 2)])
  expect assemble("USD", 1, :value, picks + picks[..1]) fails :repeated_line
}

test "the shares match a plain model, in whatever order the lines are picked" (
  charge: Amount,
  basis: Basis,
  some_sizes: List<(Amount, Weight)>,
  seed: u32,
) {
  // Repeating the sizes makes ties.
  sizes = some_sizes + [(0.01, 0.001)] + some_sizes
  var picks = picks_of(sizes), rng = random.new(seed)
  rng.shuffle(edit picks)

  weights = sizes.map(((value, kg)) => if basis is :value { value.units } else { kg.units })
  lines = assemble("USD", charge, basis, picks).lines
  expect lines.map(line => line.freight.units) == plain_shares(charge.units, weights)
  expect lines.map(line => Pick { source: line.source, goods: line.goods }) == picks_of(sizes)
}
