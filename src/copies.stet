// The series for many copies of one structure, in a row or in an unordered group.

import ./budget { Budget }
import ./cells { Bounds, Cell, cell, sorted_cells }
import ./cycle_type { Positive }
import ./numbers { divide_exactly, nat }
import ./running_total { RunningTotal }
import ./series { Factor, Monomial, Series, sum_of_products }

// Raises the series to a power.
pub fn in_a_row(base: Series, count: Positive, bounds: Bounds, edit budget: Budget) -> Series {
  // The recurrence takes as long as a few products do, however many copies there are.
  if count > 3 { return by_recurrence(base, count, bounds, edit budget) }

  var product = copy base
  for _ in 1..count { product = base.times(product, bounds, edit budget) }
  product
}

// This is J. C. P. Miller's method. If g is f to the power n, then f g' = n f' g, and that gives
// each count of g from those of lower rank. It starts where each copy is as small as can be, and
// all blue.
fn by_recurrence(base: Series, count: Positive, bounds: Bounds, edit budget: Budget) -> Series {
  var power = Series.zero(base.most * count)
  fewest = base.sizes.keys().min() else return power
  if fewest * count > bounds.amounts.size() { return power }

  leading = base.at(cell(0, 0, fewest))
  monomials = base.monomials()
  derivative = monomials.map(monomial => Monomial {
    ..monomial,
    ways: monomial.ways.mul(nat(rank(monomial.cell))),
  })

  products = 2 * monomials.size
  for size in fewest * count..min(power.most, bounds.amounts.size()) + 1 {
    // The way from all blue leads through cells that have too much blue.
    for next in sorted_cells(size, Cell { ..bounds.amounts, blue: size }, products, edit budget) {
      distance = rank(next) - fewest * count
      if distance == 0 {
        power.put(next, leading.pow(count))
        continue
      }

      // These leave out the leading monomial's share, since `next` isn't in the series yet.
      whole = Cell { ..next, blue: next.blue + fewest }
      var plain = RunningTotal(), ranked = RunningTotal()
      power.add_product_at(whole, monomials, edit plain)
      power.add_product_at(whole, derivative, edit ranked)
      share = ranked.total().mul(nat(count + 1)).checked_sub(plain.total().mul(nat(rank(whole))))
        else panic("a count is below 0")
      budget.spend_on_digits(products, share)
      power.put(next, divide_exactly(share, leading.mul(nat(distance))))
    }
  }

  power.stretched(1, bounds)
}

// The derivative multiplies each monomial by this. It's lowest for the smallest all-blue one.
fn rank(cell: Cell) -> Int { cell.size() + cell.red + cell.green }

// The series for copies whose order doesn't matter.
pub fn in_a_group(base: Series, count: Size, bounds: Bounds, edit budget: Budget) -> Series {
  // Single positions can be given any amounts in just one way.
  if base == Series.position() {
    var group = Series.zero(count)
    for amounts in sorted_cells(count, bounds.amounts, 0, edit budget) {
      group.put(amounts, nat(1))
    }

    return group
  }

  // This is Newton's identity. The cycle that holds the first copy may have any length, and its
  // copies are all alike. The others are a smaller group.
  var cycles = List<Factor>(), groups: List<Series> = [Series.constant(nat(1))]
  for size in 1..count + 1 {
    cycles.push(base.stretched(size, bounds).factor())
    groups.push(sum_of_products(cycles, groups, bounds, edit budget).divided_by(nat(size)))
  }

  groups[count]
}
