type Few = Size where it <= 7
type Copies = Positive where it <= 7

// Two positions in either order, or else three in a row, or else none.
fn mixed(bounds: Bounds) -> Series {
  var budget = Budget.unlimited()
  one = Series.position()
  pair = in_a_group(one, 2, bounds, edit budget)
  pair.plus(in_a_row(one, 3, bounds, edit budget), bounds).plus(Series.constant(nat(1)), bounds)
}

test "a power is the same as multiplying in one copy at a time" (
  count: Copies,
  amounts: [Few; 3],
  slack: Few,
) {
  var budget = Budget.unlimited()
  bounds = Bounds { amounts: cell(amounts[0], amounts[1], amounts[2]).sorted(), slack }
  base = mixed(bounds)
  var product = Series.constant(nat(1))
  for _ in 0..count { product = product.times(base, bounds, edit budget) }
  expect in_a_row(base, count, bounds, edit budget) == product
}

test "a huge power only visits the cells that it needs" {
  var budget = Budget.unlimited()
  bounds = Bounds { amounts: cell(1, 1, (1 << 30) - 2), slack: 0 }
  expect in_a_row(Series.position(), 1 << 30, bounds, edit budget).at(bounds.amounts)
    == nat((1 << 60) - (1 << 30))
}

test "groups of pairs are counted" {
  var budget = Budget.unlimited()
  bounds = Bounds { amounts: cell(2, 2, 2), slack: 0 }
  pair = in_a_group(Series.position(), 2, bounds, edit budget)
  expect in_a_group(pair, 3, bounds, edit budget).at(bounds.amounts) == nat(5)
  expect in_a_group(pair, 0, bounds, edit budget) == Series.constant(nat(1))
}
