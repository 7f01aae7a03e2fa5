// Lemmas that show that Miller's recurrence gives a power's coefficients.

part of powers

spec fn rank_of(at: Powers) -> Int { at.size() + at.red + at.green }

spec fn derived(list: [Item]) -> [Item] {
  opaque

  claim every at: Powers {
    coefficient(result, at) == rank_of(at) * coefficient(list, at)
  }

  claim every probe: Probe { value(result, probe) == slope(list, probe) }
  decreases list.size

  last = list.last() else return []
  derived(list[..list.size - 1]) + [Item { ..last, weight: rank_of(last.powers) * last.weight }]
}

spec fn slope(list: [Item], probe: Probe) -> Int {
  list.sum(item => rank_of(item.powers) * item.value(probe))
}

proof fn ranks_are_multiplied(list: [Item], ranked: [Item]) {
  require ranked.size == list.size
  require every i, item in list {
    ranked[i].powers == item.powers and ranked[i].weight == item.weight * rank_of(item.powers)
  }

  claim every at: Powers {
    coefficient(ranked, at) == rank_of(at) * coefficient(list, at)
  }

  decreases list.size

  if list.size > 0 {
    ranks_are_multiplied(list[..list.size - 1], ranked[..list.size - 1])
  }
}

proof fn slope_of_shifted(list: [Item], by: Item, probe: Probe) {
  claim slope(formal_series.shifted(list, by), probe)
    == by.value(probe) * (rank_of(by.powers) * value(list, probe) + slope(list, probe))
  decreases list.size

  if list.last() is some(last) {
    earlier = list[..list.size - 1]
    slope_of_shifted(earlier, by, probe)
    prove slope(formal_series.shifted(list, by), probe)
      == slope(formal_series.shifted(earlier, by), probe)
        + rank_of(by.times(last).powers) * by.times(last).value(probe)
    prove slope(list, probe) == slope(earlier, probe) + rank_of(last.powers) * last.value(probe)
    formal_series.item_values_multiply(by, last, probe)
  }
}

proof fn slope_of_product(left: [Item], right: [Item], probe: Probe) {
  claim slope(formal_series.times(left, right), probe)
    == slope(left, probe) * value(right, probe) + value(left, probe) * slope(right, probe)
  decreases left.size

  unfold formal_series.times(left, right)
  if left.last() is some(last) {
    slope_of_product(left[..left.size - 1], right, probe)
    slope_of_shifted(right, last, probe)
  }
}

proof fn slope_of_power(base: [Item], count: Int, probe: Probe) {
  require count >= 0
  claim value(base, probe) * slope(raised(base, count), probe)
    == count * slope(base, probe) * value(raised(base, count), probe)
  decreases count

  if count > 0 {
    slope_of_power(base, count - 1, probe)
    slope_of_product(base, raised(base, count - 1), probe)
  }
}

proof fn rank_is_shared(left: [Item], right: [Item], at: Powers) {
  claim rank_of(at) * convolution(left, right, at)
    == convolution(derived(left), right, at) + convolution(left, derived(right), at)
  decreases left.size

  unfold derived(left)
  if left.last() is some(last) {
    earlier = left[..left.size - 1]
    rest = at.minus(last.powers)
    rank_is_shared(earlier, right, at)
    prove convolution(left, right, at)
      == convolution(earlier, right, at) + last.weight * coefficient(right, rest)
    prove convolution(derived(left), right, at)
      == convolution(derived(earlier), right, at)
        + rank_of(last.powers) * last.weight * coefficient(right, rest)
    prove convolution(left, derived(right), at)
      == convolution(earlier, derived(right), at)
        + last.weight * (rank_of(rest) * coefficient(right, rest))
    prove rank_of(at) == rank_of(last.powers) + rank_of(at.minus(last.powers))
  }
}

proof fn recurrence_holds(base: [Item], count: Int, at: Powers) {
  spec whole = raised(base, count)

  require count >= 0

  claim rank_of(at) * convolution(base, whole, at)
    == (count + 1) * convolution(derived(base), whole, at)

  left = formal_series.times(base, derived(whole))
  right = scaled(formal_series.times(derived(base), whole), count)
  prove every probe: Probe { value(left, probe) == value(right, probe) } by {
    slope_of_power(base, count, probe)
  }

  formal_series.same_values_same_coefficients(left, right)
  rank_is_shared(base, whole, at)
}

proof fn leading_share(
  plain: Int,
  ranked: Int,
  leading: Int,
  fewest: Int,
  count: Int,
  rank: Int,
  ways: Int,
) {
  require rank * (plain + leading * ways) == (count + 1) * (ranked + fewest * leading * ways)
  claim ranked * (count + 1) - plain * rank == ways * (leading * (rank - fewest - fewest * count))
}

// No arrangement has fewer than `fewest` positions.
spec fn is_at_least(list: [Item], fewest: Int) -> Bool {
  every at: Powers {
    if at.size() < fewest { coefficient(list, at) == 0 }
  }
}

proof fn smallest_copies(base: [Item], fewest: Int, count: Int) {
  require is_at_least(base, fewest), count >= 0
  claim is_at_least(raised(base, count), fewest * count)
  claim coefficient(raised(base, count), formal_series.powers(0, 0, fewest * count))
    == power(coefficient(base, formal_series.powers(0, 0, fewest)), count)
  decreases count

  if count > 0 {
    smallest_copies(base, fewest, count - 1)
    smallest_product(base, raised(base, count - 1), fewest, fewest * (count - 1))
  }
}

proof fn smallest_product(left: [Item], right: [Item], ours: Int, theirs: Int) {
  spec corner = formal_series.powers(0, 0, ours + theirs)

  require is_at_least(left, ours), is_at_least(right, theirs)

  claim is_at_least(formal_series.times(left, right), ours + theirs)
  claim convolution(left, right, corner)
    == coefficient(left, formal_series.powers(0, 0, ours))
      * coefficient(right, formal_series.powers(0, 0, theirs))

  each_item_counts(left)
  prove every at: Powers {
    if at.size() < ours + theirs { convolution(left, right, at) == 0 }
  }

  one_item_differs(left, right, [], corner, formal_series.powers(0, 0, ours))
  prove convolution(left, [], corner) == 0
}

// The two right sides are the same wherever the product looks, apart from one place.
proof fn one_item_differs(
  left: [Item],
  whole: [Item],
  partial: [Item],
  at: Powers,
  special: Powers,
) {
  require coefficient(partial, at.minus(special)) == 0
  require every item in left {
    item.weight == 0
      or item.powers == special
      or coefficient(whole, at.minus(item.powers)) == coefficient(partial, at.minus(item.powers))
  }

  claim convolution(left, whole, at)
    == convolution(left, partial, at)
      + coefficient(left, special) * coefficient(whole, at.minus(special))
  decreases left.size

  if left.size > 0 {
    one_item_differs(left[..left.size - 1], whole, partial, at, special)
  }
}

// The recurrence visits this cell before the one that has that size, red and green.
spec fn is_done(cell: Cell, size: Int, red: Int, green: Int, bounds: Bounds) -> Bool {
  cell.is_sorted()
    and cell.red <= bounds.amounts.red
    and cell.green <= bounds.amounts.green
    and (cell.size() < size or (cell.size() == size and cell.comes_before(red, green)))
}

spec fn is_ready_for(next: Cell, found: Series, wanted: [Item], bounds: Bounds) -> Bool {
  next.is_sorted()
    and next.size() <= 1 << 56
    and next.red <= bounds.amounts.red
    and next.green <= bounds.amounts.green
    and every cell: Cell {
      found.kept(cell)
        == if is_done(cell, next.size(), next.red, next.green, bounds) {
          coefficient(wanted, cell.powers())
        } else {
          0
        }
    }
}

proof fn earlier_cells_are_done(cells: [Cell], at: Int, size: Size, limit: Cell, bounds: Bounds) {
  require are_sorted_cells(cells, size, limit),
    0 <= at < cells.size,
    limit == Cell { ..bounds.amounts, blue: size }
  claim cells[at].belongs(size, limit)
  claim every cell: Cell {
    is_done(cell, size, cells[at].red, cells[at].green, bounds)
      == (is_done(cell, size, 0, 0, bounds) or cells[..at].has(cell))
  }
}

proof fn only_the_leading_share_is_missing(
  items: [Item],
  base: [Item],
  fewest: Size,
  next: Cell,
  found: Series,
  wanted: [Item],
  bounds: Bounds,
) {
  spec leading = formal_series.powers(0, 0, fewest)
  spec whole = next.powers().plus(leading)

  require are_same(items, base),
    is_at_least(base, fewest),
    is_symmetric(wanted),
    is_ready_for(next, found, wanted, bounds)

  claim convolution(base, wanted, whole)
    == convolution(items, found.formal(), whole)
      + coefficient(base, leading) * coefficient(wanted, next.powers())

  each_item_counts(items)
  prove every item in items {
    item.weight == 0
      or item.powers == leading
      or coefficient(wanted, whole.minus(item.powers)) == found.ways_for(whole.minus(item.powers))
  }

  one_item_differs(items, wanted, found.formal(), whole, leading)
  agreement.same_sides_same_product(items, base, wanted, whole)
}
