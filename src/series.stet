// Counts of arrangements by their amounts of three colors, as a polynomial in x, y and z.
//
// Swapping two colors changes no count, so only sorted cells are kept. Each operation works out the
// cells that its bounds admit, and says nothing of the others.

import big { Nat }
import ./budget { Budget }
import ./cells { Bounds, Cell, cell, sorted_cells }
import ./cycle_type { Positive }
import ./numbers { divide_exactly, nat }
import ./running_total { RunningTotal }

// `most` is the number of positions in the largest arrangement, even if that one isn't kept.
pub type Series {
  pub readonly ways: Map<Cell, Nat>,
  pub readonly sizes: Set<Int>,  // The numbers of positions that the cells have
  pub readonly most: Size,
}

pub data Monomial { cell: Cell, ways: Nat }

pub fn Series.zero(most: Size) -> Series { Series { ways: Map(), sizes: Set(), most } }

pub fn Series.constant(ways: Nat) -> Series {
  var constant = Series.zero(0)
  constant.put(cell(0, 0, 0), ways)
  constant
}

// One position, which has any one of the colors: x + y + z.
pub fn Series.position() -> Series {
  var position = Series.zero(1)
  position.put(cell(0, 0, 1), nat(1))
  position
}

pub fn Series.at(self, cell: Cell) -> Nat { @ways.get(cell.sorted()) else Nat.zero() }

// The cell has to be sorted, and new.
pub fn Series.put(edit self, cell: Cell, take ways: Nat) {
  if ways.is_zero() { return }
  @ways[cell] = ways
  @sizes.add(cell.size())
}

// Returns a monomial for each order of each cell.
pub fn Series.monomials(self) -> List<Monomial> {
  var monomials = List<Monomial>()
  for sorted, ways in @ways {
    for cell in sorted.orders() { monomials.push(Monomial { cell, ways }) }
  }

  monomials
}

pub fn Series.plus(self, other: Series, bounds: Bounds) -> Series {
  var sum = Series.zero(max(@most, other.most))
  for cell in Set.of(@ways.keys() + other.ways.keys()) {
    if bounds.admit(cell, sum.most) { sum.put(cell, @at(cell).add(other.at(cell))) }
  }

  sum
}

// The divisor has to divide every count.
pub fn Series.divided_by(self, divisor: Nat) -> Series {
  var quotient = Series.zero(@most)
  for cell, ways in @ways { quotient.put(cell, divide_exactly(ways, divisor)) }
  quotient
}

// The arrangements of `copies` copies that all have to be alike.
pub fn Series.stretched(self, copies: Positive, bounds: Bounds) -> Series {
  var stretched = Series.zero(@most * copies)
  for cell, ways in @ways {
    all = cell.stretched(copies)
    if bounds.admit(all, stretched.most) { stretched.put(all, ways) }
  }

  stretched
}

pub fn Series.times(self, other: Series, bounds: Bounds, edit budget: Budget) -> Series {
  if @ways.size < other.ways.size {
    sum_of_products([@factor()], [copy other], bounds, edit budget)
  } else {
    sum_of_products([other.factor()], [copy self], bounds, edit budget)
  }
}

// A series that's ready to multiply others by.
pub data Factor { monomials: List<Monomial>, sizes: Set<Int>, most: Size }

pub fn Series.factor(self) -> Factor {
  Factor { monomials: @monomials(), sizes: @sizes, most: @most }
}

// Multiplies the first factor by the last series, the second by the one before it, and so on, and
// adds those up.
pub fn sum_of_products(
  factors: [Factor],
  others: [Series],
  bounds: Bounds,
  edit budget: Budget,
) -> Series {
  require factors.size == others.size

  var most: Size = 0, sizes = Set<Int>()
  for at, factor in factors {
    other = others[others.size - 1 - at]
    most = max(most, factor.most + other.most)
    for theirs in other.sizes {
      for ours in factor.sizes { sizes.add(ours + theirs) }
    }
  }

  var sum = Series.zero(most)
  products = factors.sum(factor => factor.monomials.size)
  for size in sizes {
    if size < most - bounds.slack { continue }
    cells = sorted_cells(size, bounds.amounts, products, edit budget)
    var totals = List.filled(cells.size, RunningTotal())

    // Going through one series at a time keeps it in the processor's cache.
    for at, factor in factors {
      other = others[others.size - 1 - at]
      for i, cell in cells { other.add_product_at(cell, factor.monomials, edit totals[i]) }
    }

    for i, cell in cells {
      total = totals[i].total()
      budget.spend_on_digits(products, total)
      sum.put(cell, total)
    }
  }

  sum
}

// Adds the count that this series times the monomials has for one cell.
pub fn Series.add_product_at(self, cell: Cell, monomials: [Monomial], edit running: RunningTotal) {
  for monomial in monomials {
    if monomial.cell.is_within(cell)
        and @ways.get(cell.minus(monomial.cell).sorted()) is some(ways) {
      running.add_product(monomial.ways, ways)
    }
  }
}
