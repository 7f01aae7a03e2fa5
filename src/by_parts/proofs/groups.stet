// Lemmas that show that each step toward a group's series agrees with the sum over its reorderings.

part of groups

proof fn first_cycles_add_up(
  cycles: [Factor],
  groups: [Series],
  base: Series,
  longest: Int,
  bounds: Bounds,
) {
  spec size = groups.size

  require cycles.size == size, size >= 1, 0 <= longest <= size
  require are_cycles_of(cycles, base, bounds), are_groups_of(groups, base, bounds)

  claim products.are_pairs(cycles, groups, base.most * size)
  claim agree(
    by_first_cycle(size, longest, base.formal()),
    scaled(paired(cycles, groups, longest), factorial(size - 1)),
    base.most * size,
    bounds,
  )

  decreases longest

  if longest == 0 { return }

  first_cycles_add_up(cycles, groups, base, longest - 1, bounds)
  cycle = cycles[longest - 1]
  others = groups[size - longest]
  falling_splits(size - 1, longest - 1, size - 1)
  one_more_product(
    by_first_cycle(size, longest - 1, base.formal()),
    paired(cycles, groups, longest - 1),
    falling(size - 1, longest - 1),
    Side {
      wanted: stretched(base.formal(), longest),
      ours: cycle.formal(),
      scale: 1,
      most: cycle.most,
    },
    Side {
      wanted: reordered(size - longest, base.formal()),
      ours: others.formal(),
      scale: factorial(size - longest),
      most: others.most,
    },
    bounds,
  )
}

// One side of a product, whose series is `scale` times too small.
spec data Side { wanted: List<Item>, ours: List<Item>, scale: Int, most: Int } where scale >= 1

spec fn Side.scaled_up(self) -> [Item] { scaled(@ours, @scale) }

proof fn one_more_product(
  earlier: [Item],
  our_earlier: [Item],
  ways: Int,
  left: Side,
  right: Side,
  bounds: Bounds,
) {
  spec most = left.most + right.most
  spec scale = ways * left.scale * right.scale
  spec wanted =
    formal_series.plus(earlier, scaled(formal_series.times(left.wanted, right.wanted), ways))
  spec ours =
    scaled(formal_series.plus(our_earlier, formal_series.times(left.ours, right.ours)), scale)

  require ways >= 1, agree(earlier, scaled(our_earlier, scale), most, bounds)
  require agree(left.wanted, left.scaled_up(), left.most, bounds),
    agree(right.wanted, right.scaled_up(), right.most, bounds)

  claim agree(wanted, ours, most, bounds)

  product = formal_series.times(left.scaled_up(), right.scaled_up())
  agreement.products_agree(
    left.wanted,
    left.scaled_up(),
    right.wanted,
    right.scaled_up(),
    left.most,
    right.most,
    bounds,
  )
  agreement.multiples_agree(
    formal_series.times(left.wanted, right.wanted),
    product,
    ways,
    most,
    bounds,
  )
  sum = formal_series.plus(scaled(our_earlier, scale), scaled(product, ways))
  agreement.rewritten(wanted, sum, wanted, ours, most, bounds)
}

// The series has the groups in which fewer than `limit` copies are of the smaller kind.
spec fn has_halves(
  group: Series,
  limit: Int,
  smaller: Series,
  larger: Series,
  size: Int,
  bounds: Bounds,
) -> Bool {
  agree(
    of_two_kinds(size, limit, smaller.formal(), larger.formal()),
    scaled(group.formal(), factorial(size)),
    group.most,
    bounds,
  )
}

proof fn one_more_pair(
  group: Series,
  product: Series,
  first: Series,
  second: Series,
  count: Int,
  smaller: Series,
  larger: Series,
  size: Int,
  bounds: Bounds,
) {
  spec wanted = of_two_kinds(size, count + 1, smaller.formal(), larger.formal())
  spec exact =
    formal_series.plus(group.formal(), formal_series.times(first.formal(), second.formal()))
  spec ours = formal_series.plus(group.formal(), product.formal())

  require 0 <= count <= size, smaller.most == larger.most, group.most == smaller.most * size
  require is_group_of(first, smaller, count, bounds),
    is_group_of(second, larger, size - count, bounds)
  require has_halves(group, count, smaller, larger, size, bounds)
  require product.most == first.most + second.most,
    product.stands_for(formal_series.times(first.formal(), second.formal()), bounds)

  claim product.most == group.most
    and agree(wanted, scaled(ours, factorial(size)), group.most, bounds)

  numbers.binomial_from_factorials(size, count)
  falling_splits(size, count, size)
  one_more_product(
    of_two_kinds(size, count, smaller.formal(), larger.formal()),
    group.formal(),
    binomial(size, count),
    Side {
      wanted: reordered(count, smaller.formal()),
      ours: first.formal(),
      scale: factorial(count),
      most: first.most,
    },
    Side {
      wanted: reordered(size - count, larger.formal()),
      ours: second.formal(),
      scale: factorial(size - count),
      most: second.most,
    },
    bounds,
  )
  prove agree(wanted, scaled(exact, factorial(size)), group.most, bounds)
}

proof fn halves_make_the_group(
  group: Series,
  base: Series,
  smaller: Series,
  larger: Series,
  size: Int,
  bounds: Bounds,
) {
  spec both = formal_series.plus(smaller.formal(), larger.formal())
  spec halves = of_two_kinds(size, size + 1, smaller.formal(), larger.formal())

  require size >= 0, are_same(both, base.formal()), group.most == base.most * size
  require has_halves(group, size + 1, smaller, larger, size, bounds)

  claim is_group_of(group, base, size, bounds)

  prove every probe: Probe {
    formal_series.value(halves, probe) == formal_series.value(reordered(size, both), probe)
  } by {
    reorderings.kinds_can_be_split(size, smaller.formal(), larger.formal(), probe)
  }

  formal_series.same_values_same_coefficients(halves, reordered(size, both))
  groups_agree(size, size, both, base.formal(), base.most, bounds)
}

pub proof fn groups_agree(
  size: Int,
  longest: Int,
  ours: [Item],
  theirs: [Item],
  most: Int,
  bounds: Bounds,
) {
  require 0 <= longest <= size, agree(ours, theirs, most, bounds)
  claim agree(
    by_first_cycle(size, longest, ours),
    by_first_cycle(size, longest, theirs),
    most * size,
    bounds,
  )
  decreases (size, longest)

  unfold by_first_cycle(size, longest, ours)
  unfold by_first_cycle(size, longest, theirs)
  if longest > 0 {
    rest = size - longest
    groups_agree(size, longest - 1, ours, theirs, most, bounds)
    groups_agree(rest, rest, ours, theirs, most, bounds)
    agreement.stretches_agree_alike(ours, theirs, longest, most, bounds)
    agreement.products_agree(
      stretched(ours, longest),
      stretched(theirs, longest),
      reordered(rest, ours),
      reordered(rest, theirs),
      most * longest,
      most * rest,
      bounds,
    )
    prove most * longest + most * rest == most * size
  }
}

proof fn one_copy_is_a_group(base: Series, bounds: Bounds) {
  claim is_group_of(base, base, 1, bounds)

  formal_series.same_values_same_coefficients(reordered(1, base.formal()), base.formal())
}

proof fn next_group(group: Series, sum: [Item], base: Series, size: Int, bounds: Bounds) {
  require size >= 1,
    group.most == base.most * size,
    agree(scaled(group.formal(), size), sum, group.most, bounds)
  require agree(
    reordered(size, base.formal()),
    scaled(sum, factorial(size - 1)),
    group.most,
    bounds,
  )
  claim is_group_of(group, base, size, bounds)
}

// The first cycle may have any color that has enough positions for it.
proof fn positions_have_one_way(size: Int, longest: Int, held: [Item]) {
  require 0 <= longest <= size, are_same(held, formal_series.position())
  claim every at: Powers {
    coefficient(by_first_cycle(size, longest, held), at) == first_cycles_within(at, size, longest)
  }

  claim if longest == size {
    every at: Powers {
      coefficient(reordered(size, held), at)
        == factorial(size) * Int(at.is_natural() and at.size() == size)
    }
  }

  decreases (size, longest)

  unfold by_first_cycle(size, longest, held)
  if longest > 0 {
    positions_have_one_way(size, longest - 1, held)
    positions_have_one_way(size - longest, size - longest, held)
    falling_runs_out(size - 1, longest - 1)
    falling_splits(size - 1, longest - 1, size - 1)
    prove factorial(size - 1) == falling(size - 1, longest - 1) * factorial(size - longest)
    prove every at: Powers {
      coefficient(by_first_cycle(size, longest, held), at) == first_cycles_within(at, size, longest)
    } by {
      agreement.cycle_takes_one_color(held, longest, reordered(size - longest, held), at)
      colors = if at.is_natural() and at.size() == size {
        Int(at.red >= longest) + Int(at.green >= longest) + Int(at.blue >= longest)
      } else {
        0
      }

      prove formal_series.convolution(stretched(held, longest), reordered(size - longest, held), at)
        == factorial(size - longest) * colors
      prove first_cycles_within(at, size, longest)
        == first_cycles_within(at, size, longest - 1) + factorial(size - 1) * colors
    }

    prove factorial(size) == size * factorial(size - 1)
  }
}

spec fn first_cycles_within(at: Powers, size: Int, longest: Int) -> Int {
  if not at.is_natural() or at.size() != size { return 0 }
  if size == 0 { return 1 }
  factorial(size - 1) * (min(at.red, longest) + min(at.green, longest) + min(at.blue, longest))
}
