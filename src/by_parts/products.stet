// Multiplies series.

import ../arithmetic/running_total { RunningTotal }
import ../specs/agreement { agree, is_at_most, is_symmetric }
import ../specs/formal_series { Item, Powers, are_same, coefficient, convolution }
import ../work/budget { Budget }
import ./bounds { Bounds }
import ./cells { Cell, admits, cell_for, sorted_cells }
import ./series { Monomial, Series, items_of }

pub fn times(left: Series, right: Series, bounds: Bounds, edit budget: Budget) -> Series {
  claim if succeeds {
    result.most == left.most + right.most
      and result.stands_for(formal_series.times(left.formal(), right.formal()), bounds)
  }

  // The work for each cell is in proportion to the factor's size.
  proof agreement.products_commute(left.formal(), right.formal())
  if left.ways.size < right.ways.size {
    times_factor(left, right, bounds, edit budget)
  } else {
    times_factor(right, left, bounds, edit budget)
  }
}

fn times_factor(factor: Series, other: Series, bounds: Bounds, edit budget: Budget) -> Series {
  claim if succeeds {
    result.most == factor.most + other.most
      and result.stands_for(formal_series.times(factor.formal(), other.formal()), bounds)
  }

  factors = [Factor(factor)]
  others = [copy other]
  proof one_pair(factors, others, factor.formal())
  sum_of_products(factors, others, factor.most + other.most, bounds, edit budget)
}

// A series that's ready to multiply others by.
pub type Factor { monomials: List<Monomial>, sizes: Set<Int>, pub readonly most: Size }
  claim is_symmetric(@formal()) and is_at_most(@formal(), @most)
  claim every monomial in @monomials { @sizes.has(monomial.cell.size()) }

pub fn Factor.new(series: Series) -> Factor {
  claim result.most == series.most and are_same(result.formal(), series.formal())

  Factor { monomials: series.monomials(), sizes: copy series.sizes, most: series.most }
}

// Says whether its product with the series has anything of this size.
fn Factor.can_reach(self, size: Size, other: Series) -> Bool {
  claim if not result { @misses(size, other) }

  @sizes.any(ours => other.sizes.has(size - ours))
}

// Multiplies the first factor by the last series, the second by the one before it, and so on, and
// adds those up. Each product has `most` positions in its largest arrangement.
pub fn sum_of_products(
  factors: [Factor],
  others: [Series],
  most: Size,
  bounds: Bounds,
  edit budget: Budget,
) -> Series {
  spec wanted = paired(factors, others, factors.size)

  proved require are_pairs(factors, others, most)
  claim if succeeds { result.most == most and result.stands_for(wanted, bounds) }

  sizes = sizes_of_products(factors, others)
  var sum = Series.zero(most)
  for size in sizes {
    invariant every cell: Cell {
      sum.kept(cell) == coefficient(wanted, cell.powers())
        or (sum.kept(cell) == 0 and not is_filled(cell, sizes, _rest, most, bounds))
    }

    if not max(most - bounds.slack, 0) <= size <= min(most, bounds.amounts.size()) { continue }
    products = products_for(size, factors, others)
    cells = sorted_cells(size, bounds.amounts, products, edit budget)
    totals = totals_at(cells, size, factors, others)
    spec before = sum
    for i, next in cells {
      invariant every cell: Cell {
        sum.kept(cell) == coefficient(wanted, cell.powers())
          or (sum.kept(cell) == before.kept(cell) and not cells[..i].has(cell))
      }

      total = totals[i].total()
      budget.spend_on_digits(products, total)
      sum.put(next, total)
    }
  }

  proof pairs_are_well_formed(factors, others, factors.size, most)
  prove every at: Powers {
    if agreement.matters(at, most, bounds) { sum.ways_for(at) == coefficient(wanted, at) }
  } by {
    if cell_for(at.sorted()) is some(cell) {
      if cell.size() <= most and not sizes.has(cell.size()) {
        other_sizes_have_nothing(factors, others, factors.size, sizes, cell)
      }
    }
  }

  sum
}

fn sizes_of_products(factors: [Factor], others: [Series]) -> Set<Int> {
  proved require factors.size == others.size
  claim every at in 0..factors.size {
    has_sums(result, factors[at].sizes, others[others.size - 1 - at].sizes)
  }

  var sizes = Set<Int>()
  for at, factor in factors {
    add_sums(edit sizes, factor.sizes, others[others.size - 1 - at].sizes)
  }

  sizes
}

pub fn add_sums(edit sums: Set<Int>, ours: Set<Int>, theirs: Set<Int>) {
  claim has_sums(sums, ours, theirs) and every sum in old sums { sums.has(sum) }

  for a in ours {
    for b in theirs { sums.add(a + b) }
  }
}

// How many products of two counts a cell of this size may take.
fn products_for(size: Size, factors: [Factor], others: [Series]) -> Int {
  var products = 0
  for at, factor in factors {
    if factor.can_reach(size, others[others.size - 1 - at]) { products += factor.monomials.size }
  }

  products
}

fn totals_at(cells: [Cell], size: Size, factors: [Factor], others: [Series]) -> List<RunningTotal> {
  proved require factors.size == others.size, every cell in cells { cell.size() == size }
  claim result.size == cells.size
  claim every i, cell in cells {
    result[i].value() == coefficient(paired(factors, others, factors.size), cell.powers())
  }

  // Going through one series at a time keeps it in the processor's cache.
  var totals = List.filled(cells.size, RunningTotal())
  for at, factor in factors {
    invariant totals.size == cells.size
    invariant every i, cell in cells {
      totals[i].value() == coefficient(paired(factors, others, at), cell.powers())
    }

    other = others[others.size - 1 - at]
    if not factor.can_reach(size, other) {
      prove every cell in cells {
        convolution(factor.formal(), other.formal(), cell.powers()) == 0
      } by {
        nothing_of_that_size(factor, other, cell)
      }

      continue
    }

    for done, next in cells {
      invariant totals.size == cells.size
      invariant every i, cell in cells {
        totals[i].value()
          == coefficient(paired(factors, others, if i < done { at + 1 } else { at }), cell.powers())
      }

      add_product_at(next, factor.monomials, other, edit totals[done])
    }
  }

  totals
}

// Adds the count that the monomials times the series has for one cell, with `more_blue` added.
pub fn add_product_at(
  cell: Cell,
  monomials: [Monomial],
  series: Series,
  edit running: RunningTotal,
  more_blue: Size = 0,
) {
  spec wanted = formal_series.powers(cell.red, cell.green, cell.blue + more_blue)

  claim running.value()
    == (old running).value() + convolution(items_of(monomials), series.formal(), wanted)

  for at, monomial in monomials {
    invariant running.value()
      == (old running).value() + convolution(items_of(monomials[..at]), series.formal(), wanted)

    if cell.minus(monomial.cell, more_blue) is some(rest)
        and series.ways.get(rest.sorted()) is some(ways) {
      running.add_product(monomial.ways, ways)
    }
  }
}

// The claims are written in terms of these definitions, which are never compiled.

pub spec fn Factor.formal(self) -> [Item] { items_of(@monomials) }

pub spec fn are_pairs(factors: [Factor], others: [Series], most: Int) -> Bool {
  factors.size == others.size
    and every at, factor in factors { factor.most + others[others.size - 1 - at].most == most }
}

// The sum of the first `count` products.
pub spec fn paired(factors: [Factor], others: [Series], count: Int) -> [Item] {
  decreases count

  if not 1 <= count <= min(factors.size, others.size) { return [] }
  product = formal_series.times(factors[count - 1].formal(), others[others.size - count].formal())
  formal_series.plus(paired(factors, others, count - 1), product)
}

spec fn Factor.misses(self, size: Int, other: Series) -> Bool {
  every ours in @sizes {
    every theirs in other.sizes { ours + theirs != size }
  }
}

pub spec fn has_sums(sums: Set<Int>, ours: Set<Int>, theirs: Set<Int>) -> Bool {
  every a in ours {
    every b in theirs {
      Int.min_value() <= a + b <= Int.max_value() and sums.has(a + b)
    }
  }
}

pub spec fn is_filled(
  cell: Cell,
  sizes: Set<Int>,
  rest: SpecSet<Int>,
  most: Size,
  bounds: Bounds,
) -> Bool {
  cell.is_sorted()
    and admits(bounds, cell.powers(), most)
    and cell.size() <= most
    and sizes.has(cell.size())
    and not rest.has(cell.size())
}

proof fn one_pair(factors: [Factor], others: [Series], first: [Item]) {
  require factors.size == 1, others.size == 1, are_same(factors[0].formal(), first)
  claim are_same(paired(factors, others, 1), formal_series.times(first, others[0].formal()))

  prove every at: Powers {
    convolution(factors[0].formal(), others[0].formal(), at)
      == convolution(first, others[0].formal(), at)
  } by {
    agreement.same_sides_same_product(factors[0].formal(), first, others[0].formal(), at)
  }
}

proof fn pairs_are_well_formed(factors: [Factor], others: [Series], count: Int, most: Int) {
  require are_pairs(factors, others, most), 0 <= count <= factors.size
  claim is_symmetric(paired(factors, others, count))
    and is_at_most(paired(factors, others, count), most)
  decreases count

  if count > 0 {
    pairs_are_well_formed(factors, others, count - 1, most)
    factor = factors[count - 1]
    other = others[others.size - count]
    agreement.product_is_symmetric(factor.formal(), other.formal())
    agreement.sizes_add(factor.formal(), other.formal(), factor.most, other.most)
  }
}

proof fn other_sizes_have_nothing(
  factors: [Factor],
  others: [Series],
  count: Int,
  sizes: Set<Int>,
  cell: Cell,
) {
  require factors.size == others.size, 0 <= count <= factors.size, not sizes.has(cell.size())
  require every at in 0..factors.size {
    has_sums(sizes, factors[at].sizes, others[others.size - 1 - at].sizes)
  }

  claim coefficient(paired(factors, others, count), cell.powers()) == 0
  decreases count

  if count > 0 {
    other_sizes_have_nothing(factors, others, count - 1, sizes, cell)
    factor = factors[count - 1]
    other = others[others.size - count]
    nothing_of_that_size(factor, other, cell)
  }
}

proof fn nothing_of_that_size(factor: Factor, other: Series, cell: Cell) {
  require factor.misses(cell.size(), other)
  claim convolution(factor.formal(), other.formal(), cell.powers()) == 0

  prove every monomial in factor.monomials {
    other.ways_for(cell.powers().minus(monomial.cell.powers())) == 0
  }
}
