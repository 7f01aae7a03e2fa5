// The series for an unordered group of copies of one structure.

import ./agreement { agree }
import ./budget { Budget }
import ./cells { Bounds, Cell, sorted_cells }
import ./formal { Item, Powers, are_same, coefficient, scaled, stretched }
import ./numbers { falling, falling_runs_out, falling_splits, nat }
import ./products { Factor, paired, sum_of_products }
import ./reorderings { by_first_cycle, reordered }
import ./series { Series }

pub fn in_a_group(base: Series, count: Size, bounds: Bounds, edit budget: Budget) -> Series {
  claim if succeeds { is_group_of(result, base, count, bounds) }

  if base.is_position() { return of_positions(base, count, bounds, edit budget) }

  // This is Newton's identity. The cycle that holds the first copy may have any length, and its
  // copies are all alike. The others are a smaller group.
  var cycles = List<Factor>(), groups: List<Series> = [Series.constant(nat(1))]
  proof unfold by_first_cycle(0, 0, base.formal())
  for size in 1..count + 1 {
    invariant cycles.size == size - 1 and groups.size == size
    invariant are_cycles_of(cycles, base, bounds) and are_groups_of(groups, base, bounds)

    cycles.push(Factor(base.stretched(size, bounds)))
    prove are_cycles_of(cycles, base, bounds)
    proof first_cycles_add_up(cycles, groups, base, size, bounds)
    group =
      sum_of_products(cycles, groups, base.most * size, bounds, edit budget).divided_by(nat(size))
    proof next_group(group, paired(cycles, groups, size), base, size, bounds)
    groups.push(group)
  }

  groups[count]
}

// Single positions can be given any amounts in just one way.
fn of_positions(base: Series, count: Size, bounds: Bounds, edit budget: Budget) -> Series {
  proved require base.most == 1, are_same(base.formal(), formal.position())
  claim if succeeds { is_group_of(result, base, count, bounds) }

  var group = Series.zero(count)
  cells = sorted_cells(count, bounds.amounts, 0, edit budget)
  for at, amounts in cells {
    invariant group.most == count
      and every cell: Cell { group.kept(cell) == Int(cells[..at].has(cell)) }

    prove cells.has(amounts)
    group.put(amounts, nat(1))
  }

  proof positions_have_one_way(count, count, base.formal())
  prove every at: Powers {
    if agreement.matters(at, count, bounds) {
      group.ways_for(at) == Int(at.is_natural() and at.size() == count)
    }
  }

  group
}

// The claims are written in terms of these definitions, which are never compiled.

pub spec fn is_group_of(group: Series, base: Series, count: Int, bounds: Bounds) -> Bool {
  group.most == base.most * count
    and agree(
      reordered(count, base.formal()),
      scaled(group.formal(), factorial(count)),
      group.most,
      bounds,
    )
}

pub spec fn factorial(count: Int) -> Int {
  opaque

  claim result >= 1
  claim if count >= 0 { result == falling(count, count) } by { falling_runs_out(count, count) }
  claim if count <= 0 { result == 1 }

  max(falling(count, count), 1)
}

spec fn are_groups_of(groups: [Series], base: Series, bounds: Bounds) -> Bool {
  every count, group in groups { is_group_of(group, base, count, bounds) }
}

spec fn are_cycles_of(cycles: [Factor], base: Series, bounds: Bounds) -> Bool {
  every at, cycle in cycles {
    cycle.most == base.most * (at + 1)
      and agree(stretched(base.formal(), at + 1), cycle.formal(), cycle.most, bounds)
  }
}

proof fn first_cycles_add_up(
  cycles: [Factor],
  groups: [Series],
  base: Series,
  longest: Int,
  bounds: Bounds,
) {
  spec size = groups.size

  require cycles.size == size, size >= 1, 0 <= longest <= size
  require are_cycles_of(cycles, base, bounds), are_groups_of(groups, base, bounds)

  claim products.are_pairs(cycles, groups, base.most * size)
  claim agree(
    by_first_cycle(size, longest, base.formal()),
    scaled(paired(cycles, groups, longest), factorial(size - 1)),
    base.most * size,
    bounds,
  )

  decreases longest

  prove every at, cycle in cycles {
    cycle.most + groups[size - 1 - at].most == base.most * size
  } by {
    prove is_group_of(groups[size - 1 - at], base, size - 1 - at, bounds)
  }

  unfold by_first_cycle(size, longest, base.formal())
  if longest == 0 { return }

  first_cycles_add_up(cycles, groups, base, longest - 1, bounds)
  cycle = cycles[longest - 1]
  others = groups[size - longest]
  prove is_group_of(others, base, size - longest, bounds)
  falling_runs_out(size - 1, longest - 1)
  falling_splits(size - 1, longest - 1, size - 1)
  one_more_length(
    by_first_cycle(size, longest - 1, base.formal()),
    paired(cycles, groups, longest - 1),
    stretched(base.formal(), longest),
    cycle.formal(),
    reordered(size - longest, base.formal()),
    others.formal(),
    falling(size - 1, longest - 1),
    factorial(size - longest),
    cycle.most,
    others.most,
    bounds,
  )
}

proof fn one_more_length(
  shorter: [Item],
  our_shorter: [Item],
  cycle: [Item],
  our_cycle: [Item],
  others: [Item],
  our_others: [Item],
  layouts: Int,
  orders: Int,
  cycle_most: Int,
  others_most: Int,
  bounds: Bounds,
) {
  spec most = cycle_most + others_most
  spec wanted = formal.plus(shorter, scaled(formal.times(cycle, others), layouts))
  spec ours =
    scaled(formal.plus(our_shorter, formal.times(our_cycle, our_others)), layouts * orders)

  require layouts >= 1,
    orders >= 1,
    agree(shorter, scaled(our_shorter, layouts * orders), most, bounds)
  require agree(cycle, our_cycle, cycle_most, bounds),
    agree(others, scaled(our_others, orders), others_most, bounds)

  claim agree(wanted, ours, most, bounds)

  product = formal.times(our_cycle, scaled(our_others, orders))
  agreement.products_agree(
    cycle,
    our_cycle,
    others,
    scaled(our_others, orders),
    cycle_most,
    others_most,
    bounds,
  )
  agreement.multiples_agree(formal.times(cycle, others), product, layouts, most, bounds)
  sum = formal.plus(scaled(our_shorter, layouts * orders), scaled(product, layouts))
  agreement.rewritten(wanted, sum, wanted, ours, most, bounds)
}

proof fn next_group(group: Series, sum: [Item], base: Series, size: Int, bounds: Bounds) {
  require size >= 1,
    group.most == base.most * size,
    agree(scaled(group.formal(), size), sum, group.most, bounds)
  require agree(
    reordered(size, base.formal()),
    scaled(sum, factorial(size - 1)),
    group.most,
    bounds,
  )
  claim is_group_of(group, base, size, bounds)

  wanted = reordered(size, base.formal())
  agreement.multiples_agree(
    scaled(group.formal(), size),
    sum,
    factorial(size - 1),
    group.most,
    bounds,
  )
  prove factorial(size) == size * factorial(size - 1)
  agreement.rewritten(
    wanted,
    scaled(scaled(group.formal(), size), factorial(size - 1)),
    wanted,
    scaled(group.formal(), factorial(size)),
    group.most,
    bounds,
  )
}

// The first cycle may have any color that has enough positions for it.
proof fn positions_have_one_way(size: Int, longest: Int, held: [Item]) {
  require 0 <= longest <= size, are_same(held, formal.position())
  claim every at: Powers {
    coefficient(by_first_cycle(size, longest, held), at) == first_cycles_within(at, size, longest)
  }

  claim if longest == size {
    every at: Powers {
      coefficient(reordered(size, held), at)
        == factorial(size) * Int(at.is_natural() and at.size() == size)
    }
  }

  decreases (size, longest)

  unfold by_first_cycle(size, longest, held)
  if longest > 0 {
    positions_have_one_way(size, longest - 1, held)
    positions_have_one_way(size - longest, size - longest, held)
    falling_runs_out(size - 1, longest - 1)
    falling_splits(size - 1, longest - 1, size - 1)
    prove factorial(size - 1) == falling(size - 1, longest - 1) * factorial(size - longest)
    prove every at: Powers {
      coefficient(by_first_cycle(size, longest, held), at) == first_cycles_within(at, size, longest)
    } by {
      agreement.cycle_takes_one_color(held, longest, reordered(size - longest, held), at)
      colors = if at.is_natural() and at.size() == size {
        Int(at.red >= longest) + Int(at.green >= longest) + Int(at.blue >= longest)
      } else {
        0
      }

      prove formal.convolution(stretched(held, longest), reordered(size - longest, held), at)
        == factorial(size - longest) * colors
      prove first_cycles_within(at, size, longest)
        == first_cycles_within(at, size, longest - 1) + factorial(size - 1) * colors
    }

    prove factorial(size) == size * factorial(size - 1)
  }
}

spec fn first_cycles_within(at: Powers, size: Int, longest: Int) -> Int {
  if not at.is_natural() or at.size() != size { return 0 }
  if size == 0 { return 1 }
  factorial(size - 1) * (min(at.red, longest) + min(at.green, longest) + min(at.blue, longest))
}
