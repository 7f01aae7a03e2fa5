// Lemmas that show that counting how often each arrangement appears gives Newton's identity.

part of crowds

// The share of the appearances that Newton's identity gives to first cycles of at most `longest`.
spec fn by_longest(count: Int, longest: Int, held: [Item], added: Powers, at: Powers) -> Int {
  decreases longest

  if longest <= 0 { return 0 }
  by_longest(count, longest - 1, held, added, at)
    + falling(count - 1, longest - 1) * groups_at(
      count - longest,
      held,
      at.minus(added.stretched(longest)),
    )
}

proof fn one_copy_is_taken_out(count: Int, longest: Int, held: [Item], added: Powers, at: Powers) {
  spec rest = at.minus(added)

  require longest >= 1

  claim by_longest(count, longest, held, added, at)
    == groups_at(count - 1, held, rest)
      + (count - 1) * by_longest(count - 1, longest - 1, held, added, rest)

  decreases longest

  if longest > 1 { one_copy_is_taken_out(count, longest - 1, held, added, at) }
}

proof fn every_length_gives_the_appearances(count: Int, held: [Item], added: Powers, at: Powers) {
  claim by_longest(count, count, held, added, at) == appearances_at(count, held, added, at)
  decreases count

  if count > 0 {
    one_copy_is_taken_out(count, count, held, added, at)
    every_length_gives_the_appearances(count - 1, held, added, at.minus(added))
  }
}

spec fn all_by_longest(items: [Item], count: Int, longest: Int, held: [Item], at: Powers) -> Int {
  items.sum(item => item.weight * by_longest(count, longest, held, item.powers, at))
}

proof fn one_more_length(items: [Item], count: Int, longest: Int, held: [Item], at: Powers) {
  spec others = reordered(count - longest, held)

  require longest >= 1

  claim all_by_longest(items, count, longest, held, at)
    == all_by_longest(items, count, longest - 1, held, at)
      + falling(count - 1, longest - 1) * convolution(stretched(items, longest), others, at)

  decreases items.size

  if items.last() is some(last) {
    earlier = items[..items.size - 1]
    one_more_length(earlier, count, longest, held, at)
    added = groups_at(count - longest, held, at.minus(last.powers.stretched(longest)))
    prove convolution(stretched(items, longest), others, at)
      == convolution(stretched(earlier, longest), others, at) + last.weight * added
    prove by_longest(count, longest, held, last.powers, at)
      == by_longest(count, longest - 1, held, last.powers, at)
        + falling(count - 1, longest - 1) * added
  }
}

proof fn first_cycles_are_gathered(
  items: [Item],
  count: Int,
  longest: Int,
  held: [Item],
  at: Powers,
) {
  require are_same(items, held), 0 <= longest <= count, count >= 1
  claim coefficient(by_first_cycle(count, longest, held), at)
    == all_by_longest(items, count, longest, held, at)
  decreases longest

  if longest > 0 {
    first_cycles_are_gathered(items, count, longest - 1, held, at)
    one_more_length(items, count, longest, held, at)
    numbers.falling_runs_out(count - 1, longest - 1)
    agreement.same_sides_same_product(
      stretched(items, longest),
      stretched(held, longest),
      reordered(count - longest, held),
      at,
    )
  }
}

pub proof fn copies_add_up(items: [Item], count: Int, held: [Item], at: Powers) {
  require are_same(items, held), count >= 1
  claim copies_at(items, count, held, at) == groups_at(count, held, at)
  claim factorial(count) == count * factorial(count - 1)

  first_cycles_are_gathered(items, count, count, held, at)
  prove every item in items {
    by_longest(count, count, held, item.powers, at) == appearances_at(count, held, item.powers, at)
  } by {
    every_length_gives_the_appearances(count, held, item.powers, at)
  }
}

proof fn one_arrangement_appears_no_more(items: [Item], count: Int, held: [Item], at: Powers) {
  claim copies_at(items, count, held, at) >= 0
  claim every item in items {
    if item.weight > 0 {
      appearances_at(count, held, item.powers, at) <= copies_at(items, count, held, at)
    }
  }

  decreases items.size

  if items.size > 0 {
    one_arrangement_appears_no_more(items[..items.size - 1], count, held, at)
  }
}

proof fn groups_are_symmetric(count: Int, longest: Int, held: [Item]) {
  require is_symmetric(held), 0 <= longest <= count
  claim is_symmetric(by_first_cycle(count, longest, held))
  decreases (count, longest)

  unfold by_first_cycle(count, longest, held)
  if longest > 0 {
    groups_are_symmetric(count, longest - 1, held)
    groups_are_symmetric(count - longest, count - longest, held)
    stretching_keeps_symmetry(held, longest)
    agreement.product_is_symmetric(stretched(held, longest), reordered(count - longest, held))
  }
}

proof fn stretching_keeps_symmetry(held: [Item], factor: Int) {
  require is_symmetric(held), factor >= 1
  claim is_symmetric(stretched(held, factor))

  prove every at: Powers {
    coefficient(stretched(held, factor), at) == coefficient(stretched(held, factor), at.sorted())
  } by {
    formal_series.stretching_keeps_order(at.shrunk(factor), factor)
    prove at.is_multiple_of(factor) == at.sorted().is_multiple_of(factor)
  }
}

proof fn swapping_changes_no_appearances(
  count: Int,
  held: [Item],
  added: Powers,
  at: Powers,
  with_red: Bool,
) {
  require is_symmetric(held)
  claim appearances_at(count, held, swapped(added, with_red), swapped(at, with_red))
    == appearances_at(count, held, added, at)
  decreases count

  if count > 0 {
    rest = at.minus(added)
    swapping_changes_no_appearances(count - 1, held, added, rest, with_red)
    groups_are_symmetric(count - 1, count - 1, held)
    prove swapped(rest, with_red).sorted() == rest.sorted()
  }
}

// The smaller crowd has all that's needed of it, and where it has no group, nothing appears.
proof fn one_copy_is_added(crowd: Crowd, choices: Choices, index: Int, at: Powers, bounds: Bounds) {
  require 0 <= index < choices.monomials.size, crowd.is_of(choices, bounds)
  require matters(at, crowd.group.most + choices.base.most, bounds)

  spec held = choices.base.formal()
  spec added = choices.monomials[index].cell.powers()
  spec rest = at.minus(added)

  claim appearances_at(crowd.count + 1, held, added, at)
    == factorial(crowd.count) * crowd.group.ways_for(rest)
      + crowd.count * appearances_at(crowd.count, held, added, rest)
  claim if crowd.group.ways_for(rest) == 0 { appearances_at(crowd.count, held, added, rest) == 0 }
  claim if crowd.count > 0 {
    factorial(crowd.count) == crowd.count * factorial(crowd.count - 1)
  }

  claim if crowd.count == 0 { appearances_at(crowd.count, held, added, rest) == 0 }

  items = items_of(choices.monomials)
  agreement.each_item_counts(items)
  prove items[index].weight > 0 and items[index].powers == added
  prove matters(rest, crowd.group.most, bounds)
  prove groups_at(crowd.count, held, rest) == factorial(crowd.count) * crowd.group.ways_for(rest)
  if crowd.count > 0 {
    copies_add_up(items, crowd.count, held, rest)
    one_arrangement_appears_no_more(items, crowd.count, held, rest)
  }
}

proof fn other_sizes_have_no_group(
  crowd: Crowd,
  sizes: Set<Int>,
  choices: Choices,
  cell: Cell,
  bounds: Bounds,
) {
  spec held = choices.base.formal()

  require crowd.is_of(choices, bounds), has_sums(sizes, choices.base.sizes, crowd.group.sizes)
  require matters(cell.powers(), crowd.group.most + choices.base.most, bounds),
    not sizes.has(cell.size())

  claim groups_at(crowd.count + 1, held, cell.powers()) == 0

  items = items_of(choices.monomials)
  copies_add_up(items, crowd.count + 1, held, cell.powers())
  prove every index in 0..items.size {
    appearances_at(crowd.count + 1, held, items[index].powers, cell.powers()) == 0
  } by {
    one_copy_is_added(crowd, choices, index, cell.powers(), bounds)
    prove crowd.group.ways_for(cell.powers().minus(choices.monomials[index].cell.powers())) == 0
  }
}

proof fn every_cell_is_filled(
  crowd: Crowd,
  group: Series,
  sizes: Set<Int>,
  choices: Choices,
  bounds: Bounds,
) {
  spec held = choices.base.formal()
  spec count = crowd.count + 1

  require crowd.is_of(choices, bounds), has_sums(sizes, choices.base.sizes, crowd.group.sizes)
  require group.most == crowd.group.most + choices.base.most
  require every cell: Cell {
    if cell.is_sorted()
        and admits(bounds, cell.powers(), group.most)
        and cell.size() <= group.most {
      is_kept(group, cell, count, held) or (group.kept(cell) == 0 and not sizes.has(cell.size()))
    }
  }

  claim is_group_of(group, choices.base, count, bounds)

  prove every cell: Cell {
    if cell.is_sorted()
        and admits(bounds, cell.powers(), group.most)
        and cell.size() <= group.most {
      is_kept(group, cell, count, held)
    }
  } by {
    if not sizes.has(cell.size()) {
      other_sizes_have_no_group(crowd, sizes, choices, cell, bounds)
    }
  }

  sorted_cells_are_enough(group, choices.base, count, bounds)
}

pub proof fn sorted_cells_are_enough(group: Series, base: Series, count: Int, bounds: Bounds) {
  spec held = base.formal()

  require count >= 0, group.most == base.most * count
  require every cell: Cell {
    if cell.is_sorted()
        and admits(bounds, cell.powers(), group.most)
        and cell.size() <= group.most {
      is_kept(group, cell, count, held)
    }
  }

  claim is_group_of(group, base, count, bounds)

  groups.groups_agree(count, count, held, held, base.most, bounds)
  groups_are_symmetric(count, count, held)
  prove every at: Powers {
    if matters(at, group.most, bounds) {
      groups_at(count, held, at) == factorial(count) * group.ways_for(at)
    }
  }
}
