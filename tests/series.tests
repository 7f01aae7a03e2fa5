// The arithmetic that counts up to three amounts part by part.

import ../src/arithmetic/numbers { nat }
import ../src/by_parts/bounds { Bounds }
import ../src/by_parts/cells { cell }
import ../src/by_parts/groups { in_a_group }
import ../src/by_parts/powers { in_a_row }
import ../src/by_parts/products { times }
import ../src/by_parts/series { Series }
import ../src/polynomial/cycle_type { Positive }
import ../src/work/budget { Budget }

const everything = Bounds { amounts: cell(9, 9, 9), slack: 9 }

fn sum(take left: Series, right: Series) -> Series {
  var both = left
  both.add(right)
  both
}

fn pair() -> Series {
  var budget = Budget.unlimited()
  times(Series.position(), Series.position(), everything, edit budget)
}

test "each order of the amounts is listed once" {
  sorted = cell(each(0..3), each(0..3), each(0..3)).sorted()
  orders = sorted.orders()
  expect Set.of(orders).size == orders.size and orders.all(order => order.sorted() == sorted)
  expect orders.size == [1, 3, 6][Set.of([sorted.red, sorted.green, sorted.blue]).size - 1]
}

test "a product counts the ways to share each color between its two sides" {
  var budget = Budget.unlimited()
  four = times(pair(), pair(), everything, edit budget)
  expect four.at(cell(4, 0, 0)) == nat(1) and four.at(cell(1, 0, 3)) == nat(4)
  expect four.at(cell(2, 2, 0)) == nat(6) and four.at(cell(1, 2, 1)) == nat(12)
}

test "averaging a pair with two copies that are alike makes it unordered" {
  both = sum(pair(), Series.position().stretched(2, everything)).divided_by(nat(2))
  expect both.at(cell(2, 0, 0)) == nat(1) and both.at(cell(1, 0, 1)) == nat(1)
}

test "only the cells that can be part of the whole are worked out" {
  var budget = Budget.unlimited()
  either = sum(pair(), Series.position())
  whole = times(either, either, Bounds { amounts: cell(1, 1, 2), slack: 0 }, edit budget)
  expect whole.ways.keys() == [cell(1, 1, 2)] and whole.at(cell(1, 1, 2)) == nat(12)
}

type Few = Size where it <= 7
type Copies = Positive where it <= 7

// Two positions in either order, or else three in a row, or else none.
fn mixed(bounds: Bounds) -> Series {
  var budget = Budget.unlimited()
  one = Series.position()
  pair = in_a_group(one, 2, bounds, edit budget)
  sum(sum(pair, in_a_row(one, 3, bounds, edit budget)), Series.constant(nat(1)))
    .stretched(1, bounds)
}

test "a power is the same as multiplying in one copy at a time" (
  count: Copies,
  amounts: [Few; 3],
  slack: Few,
) {
  var budget = Budget.unlimited()
  bounds = Bounds { amounts: cell(amounts[0], amounts[1], amounts[2]).sorted(), slack }
  base = mixed(bounds)
  var product = Series.constant(nat(1))
  for _ in 0..count { product = times(product, base, bounds, edit budget) }
  expect in_a_row(base, count, bounds, edit budget).ways == product.ways
}

test "a huge power only visits the cells that it needs" {
  var budget = Budget.unlimited()
  bounds = Bounds { amounts: cell(1, 1, (1 << 30) - 2), slack: 0 }
  expect in_a_row(Series.position(), 1 << 30, bounds, edit budget).at(bounds.amounts)
    == nat((1 << 60) - (1 << 30))
}

test "groups of pairs are counted" {
  var budget = Budget.unlimited()
  bounds = Bounds { amounts: cell(2, 2, 2), slack: 0 }
  pair = in_a_group(Series.position(), 2, bounds, edit budget)
  expect in_a_group(pair, 3, bounds, edit budget).at(bounds.amounts) == nat(5)
  expect in_a_group(pair, 0, bounds, edit budget).ways == Series.constant(nat(1)).ways
}
