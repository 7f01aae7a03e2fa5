// Lemmas that show that a crowd's last copies can be all blue, and added all at once.

part of crowds

// There are more copies than could have any red or green, and the blue ones have no choice.
spec fn has_a_blue_copy(count: Int, held: [Item], size: Int, at: Powers) -> Bool {
  has_one_size(held, size)
    and count >= 1
    and count > at.red + at.green
    and (at.red + at.green <= 0 or coefficient(held, all_blue(size)) == 1)
}

proof fn others_appear_as_often(count: Int, held: [Item], size: Int, added: Powers, at: Powers) {
  require has_a_blue_copy(count, held, size, at), added.is_natural(), added.red + added.green > 0
  claim appearances_at(count, held, added, at)
    == (count - 1) * appearances_at(count - 1, held, added, at.minus(all_blue(size)))
  decreases (count, 0)

  (rest, fewer) = (at.minus(added), at.minus(all_blue(size)))
  if at.red + at.green <= 0 { return }

  others_appear_as_often(count - 1, held, size, added, rest)
  one_blue_copy_is_added(count - 1, held, size, rest)
}

proof fn copies_are_one_more(items: [Item], count: Int, held: [Item], size: Int, at: Powers) {
  spec fewer = at.minus(all_blue(size))

  require has_a_blue_copy(count, held, size, at)
  require every item in items { item.weight == 0 or item.powers.size() == size }

  claim copies_at(items, count, held, at)
    == coefficient(items, all_blue(size)) * groups_at(count - 1, held, fewer)
      + (count - 1) * copies_at(items, count - 1, held, fewer)

  decreases (count, 1, items.size)

  last = items.last() else return
  earlier = items[..items.size - 1]
  copies_are_one_more(earlier, count, held, size, at)
  if last.powers.red + last.powers.green > 0 {
    others_appear_as_often(count, held, size, last.powers, at)
  }

  blue = if last.powers == all_blue(size) { last.weight } else { 0 }
  prove last.weight * appearances_at(count, held, last.powers, at)
    == blue * groups_at(count - 1, held, fewer)
      + (count - 1) * (last.weight * appearances_at(count - 1, held, last.powers, fewer))
}

proof fn one_blue_copy_is_added(count: Int, held: [Item], size: Int, at: Powers) {
  spec fewer = at.minus(all_blue(size))

  require has_a_blue_copy(count, held, size, at)

  claim groups_at(count, held, at)
    == (coefficient(held, all_blue(size)) + count - 1) * groups_at(count - 1, held, fewer)

  decreases (count, 2)

  copies_are_one_more(held, count, held, size, at)
  copies_add_up(held, count, held, at)
  if count > 1 { copies_add_up(held, count - 1, held, fewer) }
}

proof fn blue_copies_are_added(first: Int, count: Int, held: [Item], size: Int, at: Powers) {
  spec blues = coefficient(held, all_blue(size))

  require 0 <= first <= count, has_a_blue_copy(first + 1, held, size, at)

  claim groups_at(count, held, at)
    == falling(blues + count - 1, count - first)
      * groups_at(first, held, at.minus(all_blue(size * (count - first))))

  decreases count

  if count > first {
    fewer = at.minus(all_blue(size))
    one_blue_copy_is_added(count, held, size, at)
    blue_copies_are_added(first, count - 1, held, size, fewer)
  }
}

proof fn blue_copies_fill_the_crowd(
  crowd: Crowd,
  count: Size,
  choices: Choices,
  cell: Cell,
  bounds: Bounds,
) {
  spec base = choices.base
  spec blues = coefficient(base.formal(), all_blue(base.most))
  spec rest = cell.powers().minus(all_blue(base.most * (count - crowd.count)))

  require crowd.is_of(choices, bounds),
    crowd.count <= count,
    can_be_filled(crowd.count, base, bounds)
  require cell.belongs(base.most * count, bounds.amounts)

  claim groups_at(count, base.formal(), cell.powers())
    == crowd.group.ways_for(rest) * multiset_count(count, blues) * factorial(count)

  blue_copies_are_added(crowd.count, count, base.formal(), base.most, cell.powers())
  prove matters(rest, crowd.group.most, bounds)
  prove groups_at(crowd.count, base.formal(), rest)
    == factorial(crowd.count) * crowd.group.ways_for(rest)
  numbers.multisets_from_factorials(count, blues)
  numbers.falling_splits(blues + count - 1, count - crowd.count, count)
  prove falling(blues + count - 1, count - crowd.count) * factorial(crowd.count)
    == multiset_count(count, blues) * factorial(count)
}

proof fn groups_have_one_size(count: Int, held: [Item], size: Int, at: Powers) {
  require has_one_size(held, size), count >= 0, at.size() != size * count
  claim groups_at(count, held, at) == 0
  decreases count

  if count == 0 { return }

  copies_add_up(held, count, held, at)
  prove every item in held {
    item.weight == 0 or appearances_at(count, held, item.powers, at) == 0
  } by {
    if item.weight > 0 {
      rest = at.minus(item.powers)
      groups_have_one_size(count - 1, held, size, rest)
      if count > 1 {
        copies_add_up(held, count - 1, held, rest)
        one_arrangement_appears_no_more(held, count - 1, held, rest)
      }
    }
  }
}

proof fn one_size_is_enough(
  group: Series,
  cells: [Cell],
  count: Size,
  base: Series,
  bounds: Bounds,
) {
  require has_one_size(base.formal(), base.most), group.most == base.most * count
  require are_sorted_cells(cells, group.most, bounds.amounts)
  require every cell: Cell {
    if cells.has(cell) { is_kept(group, cell, count, base.formal()) } else { group.kept(cell) == 0 }
  }

  claim is_group_of(group, base, count, bounds)

  prove every cell: Cell {
    if cell.size() != group.most { groups_at(count, base.formal(), cell.powers()) == 0 }
  } by {
    groups_have_one_size(count, base.formal(), base.most, cell.powers())
  }

  sorted_cells_are_enough(group, base, count, bounds)
}
