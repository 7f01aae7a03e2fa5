// Raises a series to a power, which puts many copies of a structure in a row.

part proofs/powers

import big { Nat, power }
import ../arithmetic/numbers { divide_exactly, nat }
import ../arithmetic/running_total { RunningTotal }
import ../polynomial/cycle_type { Positive }
import ../specs/agreement { agree, each_item_counts, is_symmetric }
import ../specs/formal_series {
  Item, Powers, Probe, are_same, coefficient, convolution, raised, scaled, value,
}
import ../work/budget { Budget }
import ./bounds { Bounds }
import ./cells { Cell, are_sorted_cells, cell, cell_for, sorted_cells }
import ./products { add_product_at, times }
import ./series { Monomial, Series, items_of }

pub fn in_a_row(base: Series, count: Positive, bounds: Bounds, edit budget: Budget) -> Series {
  claim if succeeds {
    result.most == base.most * count and result.stands_for(raised(base.formal(), count), bounds)
  }

  if suits_recurrence(base.sizes.keys(), count) {
    return by_recurrence(base, count, bounds, edit budget)
  }

  var product = copy base
  proof formal_series.same_values_same_coefficients(base.formal(), raised(base.formal(), 1))
  for done in 1..count {
    // The product is a row of the copies so far.
    invariant product.most == base.most * done
      and product.stands_for(raised(base.formal(), done), bounds)

    proof agreement.products_agree(
      base.formal(),
      base.formal(),
      product.formal(),
      raised(base.formal(), done),
      base.most,
      product.most,
      bounds,
    )
    product = times(base, product, bounds, edit budget)
  }

  product
}

// The recurrence takes as long as a few products do, however many copies there are. But unlike
// them, it goes through the sizes that fall in the gaps between a sum's alternatives.
pub fn suits_recurrence(sizes: [Int], count: Positive) -> Bool { count > 3 * average_gap(sizes) }

fn average_gap(sizes: [Int]) -> Int {
  if sizes.size <= 1 { return 1 }
  rising = sizes.sorted()
  (rising[sizes.size - 1] - rising[0]) / (sizes.size - 1)
}

// This is J. C. P. Miller's method. If g is f to the power n, then f g' = n f' g, and that gives
// each count of g from those of lower rank. It starts where each copy is as small as can be, and
// all blue.
fn by_recurrence(base: Series, count: Positive, bounds: Bounds, edit budget: Budget) -> Series {
  spec wanted = raised(base.formal(), count)

  claim if succeeds {
    result.most == base.most * count and result.stands_for(wanted, bounds)
  }

  var found = Series.zero(base.most * count)
  fewest = base.sizes.keys().min() else 0
  proof smallest_copies(base.formal(), fewest, count)
  proof agreement.powers_agree(base.formal(), base.formal(), count, base.most, bounds)
  proof agreement.power_is_symmetric(base.formal(), count)
  if base.ways.is_empty() {
    proof smallest_copies(base.formal(), bounds.amounts.size() + 1, count)
    return found
  }

  recurrence = Recurrence(base, fewest, count)
  products = 2 * recurrence.monomials.size
  largest = min(found.most, bounds.amounts.size())
  for size in fewest * count..largest + 1 {
    invariant every cell: Cell {
      found.kept(cell)
        == if is_done(cell, size, 0, 0, bounds) { coefficient(wanted, cell.powers()) } else { 0 }
    }

    // The way from all blue leads through cells that have too much blue.
    limit = Cell { ..bounds.amounts, blue: size }
    cells = sorted_cells(size, limit, products, edit budget)
    for at, next in cells {
      invariant every cell: Cell {
        found.kept(cell)
          == if is_done(cell, size, 0, 0, bounds) or cells[..at].has(cell) {
            coefficient(wanted, cell.powers())
          } else {
            0
          }
      }

      proof earlier_cells_are_done(cells, at, size, limit, bounds)
      prove is_ready_for(next, found, wanted, bounds)
      ways = recurrence.ways_at(next, found, proof_only(bounds))
      budget.spend_on_digits(products, ways)
      found.put(next, ways)
    }
  }

  prove found.stands_for(wanted, bounds)
  proof formal_series.same_values_same_coefficients(
    formal_series.stretched(found.formal(), 1),
    found.formal(),
  )
  found.stretched(1, bounds)
}

// `fewest` is the size of the base's smallest cells, of which `leading` counts the all-blue one.
type Recurrence {
  monomials: List<Monomial>,
  derivative: List<Monomial>,
  leading: Nat,
  fewest: Size,
  count: Positive,
  base: ProofOnly<List<Item>>,
}
  claim is_symmetric(@base) and is_at_least(@base, @fewest)
  claim are_same(items_of(@monomials), @base) and are_same(items_of(@derivative), derived(@base))
  claim @leading.value() == coefficient(@base, formal_series.powers(0, 0, @fewest))

fn Recurrence.new(base: Series, fewest: Size, count: Positive) -> Recurrence {
  proved require is_at_least(base.formal(), fewest)
  claim result.base == base.formal() and result.fewest == fewest and result.count == count

  monomials = base.monomials()
  derivative = monomials.map(monomial => Monomial {
    ..monomial,
    ways: monomial.ways.mul(nat(rank(monomial.cell))),
  })

  proof ranks_are_multiplied(items_of(monomials), items_of(derivative))
  Recurrence {
    monomials,
    derivative,
    leading: base.at(cell(0, 0, fewest)),
    fewest,
    count,
    base: proof_only(base.formal()),
  }
}

// `found` has to have the cells that come before this one, and no others.
fn Recurrence.ways_at(self, next: Cell, found: Series, bounds: ProofOnly<Bounds>) -> Nat {
  spec wanted = raised(@base, @count)

  proved require is_ready_for(next, found, wanted, bounds), next.size() >= @fewest * @count
  claim result.value() == coefficient(wanted, next.powers())

  distance = rank(next) - @fewest * @count
  proof smallest_copies(@base, @fewest, @count)
  if distance == 0 { return @leading.pow(@count) }

  // These leave out the leading monomial's share, since `next` isn't in the series yet.
  spec whole = formal_series.powers(next.red, next.green, next.blue + @fewest)
  whole_rank = rank(next) + @fewest
  var plain = RunningTotal(), ranked = RunningTotal()
  add_product_at(next, @monomials, found, edit plain, more_blue: @fewest)
  add_product_at(next, @derivative, found, edit ranked, more_blue: @fewest)
  proof {
    agreement.power_is_symmetric(@base, @count)
    only_the_leading_share_is_missing(
      items_of(@monomials),
      @base,
      @fewest,
      next,
      found,
      wanted,
      bounds,
    )
    only_the_leading_share_is_missing(
      items_of(@derivative),
      derived(@base),
      @fewest,
      next,
      found,
      wanted,
      bounds,
    )
    recurrence_holds(@base, @count, whole)
    ways = coefficient(wanted, next.powers())
    prove convolution(@base, wanted, whole) == plain.value() + @leading.value() * ways
    prove convolution(derived(@base), wanted, whole)
      == ranked.value() + @fewest * @leading.value() * ways
    leading_share(
      plain.value(),
      ranked.value(),
      @leading.value(),
      @fewest,
      @count,
      whole_rank,
      ways,
    )
  }

  share = ranked.total().mul(nat(@count + 1)).checked_sub(plain.total().mul(nat(whole_rank)))
    else panic("a count is below 0")
  divisor = @leading.mul(nat(distance))
  prove share.value() == coefficient(wanted, next.powers()) * divisor.value()
  divide_exactly(share, divisor)
}

// The derivative multiplies each monomial by this. It's lowest for the smallest all-blue one.
fn rank(cell: Cell) -> Int { cell.size() + cell.red + cell.green }
