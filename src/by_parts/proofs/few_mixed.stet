// Lemmas that show that a group's copies can be chosen one kind at a time.

part of few_mixed

spec fn are_same_up_to(ours: [Item], theirs: [Item], limit: Powers) -> Bool {
  every at: Powers {
    if at.is_within(limit) { coefficient(ours, at) == coefficient(theirs, at) }
  }
}

proof fn one_side_is_the_same(
  fixed: [Item],
  ours: [Item],
  theirs: [Item],
  limit: Powers,
  at: Powers,
) {
  require are_same_up_to(ours, theirs, limit), at.is_within(limit)
  claim convolution(fixed, ours, at) == convolution(fixed, theirs, at)

  prove every item in fixed {
    coefficient(ours, at.minus(item.powers)) == coefficient(theirs, at.minus(item.powers))
  }
}

proof fn same_kinds_same_groups(
  count: Int,
  longest: Int,
  ours: [Item],
  theirs: [Item],
  limit: Powers,
) {
  require 0 <= longest <= count, are_same_up_to(ours, theirs, limit)
  claim are_same_up_to(
    by_first_cycle(count, longest, ours),
    by_first_cycle(count, longest, theirs),
    limit,
  )
  decreases (count, longest)

  unfold by_first_cycle(count, longest, ours)
  unfold by_first_cycle(count, longest, theirs)
  if longest == 0 { return }

  rest = count - longest
  same_kinds_same_groups(count, longest - 1, ours, theirs, limit)
  same_kinds_same_groups(rest, rest, ours, theirs, limit)
  (our_cycle, their_cycle) = (stretched(ours, longest), stretched(theirs, longest))
  prove every at: Powers {
    if at.is_within(limit) { coefficient(our_cycle, at) == coefficient(their_cycle, at) }
  }

  agreement.products_commute(our_cycle, reordered(rest, theirs))
  agreement.products_commute(their_cycle, reordered(rest, theirs))
  prove every at: Powers {
    if at.is_within(limit) {
      convolution(our_cycle, reordered(rest, ours), at)
        == convolution(their_cycle, reordered(rest, theirs), at)
    }
  } by {
    one_side_is_the_same(our_cycle, reordered(rest, ours), reordered(rest, theirs), limit, at)
    one_side_is_the_same(reordered(rest, theirs), our_cycle, their_cycle, limit, at)
  }
}

proof fn blue_copies_stay_blue(count: Int, longest: Int, held: [Item], at: Powers) {
  require 0 <= longest <= count, is_mixed(at)
  require every other: Powers {
    if is_mixed(other) { coefficient(held, other) == 0 }
  }

  claim coefficient(by_first_cycle(count, longest, held), at) == 0
  decreases (count, longest)

  if longest == 0 { return }

  blue_copies_stay_blue(count, longest - 1, held, at)
  (cycle, others) = (stretched(held, longest), reordered(count - longest, held))
  agreement.each_item_counts(cycle)
  prove every item in cycle {
    item.weight == 0 or coefficient(others, at.minus(item.powers)) == 0
  } by {
    if item.weight > 0 {
      blue_copies_stay_blue(count - longest, count - longest, held, at.minus(item.powers))
    }
  }

  prove convolution(cycle, others, at) == 0
}

proof fn blue_kinds_give_blue_groups(count: Int, held: [Item], at: Powers) {
  require count >= 0
  claim groups_at(count, only_blue(held), at)
    == if is_mixed(at) { 0 } else { groups_at(count, held, at) }

  if is_mixed(at) {
    blue_copies_stay_blue(count, count, only_blue(held), at)
  } else {
    same_kinds_same_groups(count, count, only_blue(held), held, at)
  }
}

proof fn one_kind_has_one_cell(count: Int, item: Item, at: Powers) {
  require count >= 0
  claim groups_at(count, [item], at)
    == if at == item.powers.stretched(count) { falling(item.weight + count - 1, count) } else { 0 }
  decreases count

  if count == 0 { return }

  rest = at.minus(item.powers)
  one_kind_has_one_cell(count - 1, item, rest)
  copies_add_up([item], count, [item], at)
  if count > 1 { copies_add_up([item], count - 1, [item], rest) }
}

// The share of a group's reorderings in which fewer than `limit` copies are of the item's kind.
spec fn with_kind(count: Int, limit: Int, others: [Item], item: Item, at: Powers) -> Int {
  decreases limit

  if limit <= 0 { return 0 }
  chosen = limit - 1
  with_kind(count, chosen, others, item, at)
    + falling(count, chosen) * multiset_count(chosen, item.weight)
      * groups_at(count - chosen, others, at.minus(item.powers.stretched(chosen)))
}

proof fn two_kinds_are_one_and_the_others(
  count: Int,
  limit: Int,
  others: [Item],
  item: Item,
  at: Powers,
) {
  require 0 <= limit <= count + 1
  claim coefficient(of_two_kinds(count, limit, [item], others), at)
    == with_kind(count, limit, others, item, at)
  decreases limit

  unfold of_two_kinds(count, limit, [item], others)
  if limit == 0 { return }

  chosen = limit - 1
  two_kinds_are_one_and_the_others(count, chosen, others, item, at)
  numbers.multisets_from_factorials(chosen, item.weight)
  numbers.binomial_from_factorials(count, chosen)
  ways = falling(item.weight + chosen - 1, chosen)
  all = Item { powers: item.powers.stretched(chosen), weight: ways }
  prove every cell: Powers { groups_at(chosen, [item], cell) == coefficient([all], cell) } by {
    one_kind_has_one_cell(chosen, item, cell)
  }

  rest = groups_at(count - chosen, others, at.minus(all.powers))
  agreement.same_sides_same_product(
    reordered(chosen, [item]),
    [all],
    reordered(count - chosen, others),
    at,
  )
  prove convolution(reordered(chosen, [item]), reordered(count - chosen, others), at) == ways * rest
  prove binomial(count, chosen) * ways
    == falling(count, chosen) * multiset_count(chosen, item.weight)
}

proof fn no_more_copies_fit(
  count: Int,
  enough: Int,
  limit: Int,
  others: [Item],
  item: Item,
  at: Powers,
) {
  require 0 <= enough <= limit, enough == limit or not item.powers.stretched(enough).is_within(at)
  claim with_kind(count, limit, others, item, at) == with_kind(count, enough, others, item, at)
  decreases limit

  if enough < limit {
    no_more_copies_fit(count, enough, limit - 1, others, item, at)
    prove groups_at(count - (limit - 1), others, at.minus(item.powers.stretched(limit - 1))) == 0
  }
}

proof fn one_kind_is_split_off(count: Int, limit: Int, kinds: Kinds, item: Item, at: Powers) {
  require has_one_more(kinds.before, kinds.after, item), count >= 0, 0 <= limit <= count + 1
  claim if limit == count + 1 or not item.powers.stretched(limit).is_within(at) {
    with_kind(count, limit, kinds.after, item, at) == groups_at(count, kinds.before, at)
  }

  if limit <= count and item.powers.stretched(limit).is_within(at) { return }

  both = formal_series.plus([item], kinds.after)
  halves = of_two_kinds(count, count + 1, [item], kinds.after)
  prove every probe: Probe {
    formal_series.value(halves, probe) == formal_series.value(reordered(count, both), probe)
  } by {
    reorderings.kinds_can_be_split(count, [item], kinds.after, probe)
  }

  formal_series.same_values_same_coefficients(halves, reordered(count, both))
  same_kinds_same_groups(count, count, both, kinds.before, at)
  two_kinds_are_one_and_the_others(count, count + 1, kinds.after, item, at)
  no_more_copies_fit(count, limit, count + 1, kinds.after, item, at)
}

proof fn one_more_is_chosen(
  mixed: Mixed,
  both: Mixed,
  ways: Int,
  added: Int,
  others: [Item],
  item: Item,
  count: Int,
  at: Powers,
) {
  spec rest = at.minus(mixed.cell.powers())
  spec scale = ways * falling(count, mixed.copies)

  require added >= 0, both.copies == mixed.copies + added
  require both.cell.powers() == mixed.cell.powers().plus(item.powers.stretched(added))

  claim ways * multiset_count(added, item.weight) * both.completed(others, count, at)
      + scale * with_kind(count - mixed.copies, added, others, item, rest)
    == scale * with_kind(count - mixed.copies, added + 1, others, item, rest)

  numbers.falling_splits(count, mixed.copies, both.copies)
  prove at.minus(both.cell.powers()) == rest.minus(item.powers.stretched(added))
}

proof fn nothing_is_chosen_yet(
  groups: Map<Mixed, Nat>,
  left: [Item],
  count: Size,
  held: [Item],
  amounts: Cell,
) {
  require are_same(left, held), groups.size == 1
  require groups.entry_list()[0].key == Mixed { copies: 0, cell: cell(0, 0, 0) },
    groups.entry_list()[0].value.value() == 1
  claim make_up(groups, left, count, held, amounts)

  same_kinds_same_groups(count, count, left, held, amounts.powers())
  prove every at: Powers {
    completed(groups.entry_list(), left, count, at) == groups_at(count, left, at)
  }
}

proof fn the_blue_kinds_are_left(
  groups: Map<Mixed, Nat>,
  left: [Item],
  blue: [Item],
  count: Size,
  held: [Item],
  amounts: Cell,
) {
  require are_same(left, blue), make_up(groups, left, count, held, amounts)
  require every mixed, _ in groups { mixed.copies <= count }
  claim make_up(groups, blue, count, held, amounts)

  prove every at: Powers {
    completed(groups.entry_list(), left, count, at)
      == completed(groups.entry_list(), blue, count, at)
  } by {
    prove every entry in groups.entry_list() {
      entry.key.completed(left, count, at) == entry.key.completed(blue, count, at)
    } by {
      rest = count - entry.key.copies
      same_kinds_same_groups(rest, rest, left, blue, at.minus(entry.key.cell.powers()))
    }
  }
}

proof fn other_cells_change_nothing(
  group: Series,
  kept: Series,
  base: Series,
  count: Size,
  bounds: Bounds,
) {
  require kept.most == base.most, kept.stands_for(stretched(base.formal(), 1), bounds)
  require is_group_of(group, kept, count, bounds)
  claim is_group_of(group, base, count, bounds)

  groups.groups_agree(count, count, kept.formal(), base.formal(), base.most, bounds)
}

proof fn blue_groups_complete_it(
  mixed: Mixed,
  others: Series,
  next: Cell,
  count: Size,
  base: Series,
  bounds: Bounds,
) {
  spec rest = next.powers().minus(mixed.cell.powers())

  require mixed.copies <= count, mixed.cell.powers().size() <= base.most * mixed.copies
  require is_group_of(others, base, count - mixed.copies, all_blue(bounds))
  require admits(bounds, next.powers(), base.most * count), rest.is_natural(), not is_mixed(rest)

  claim mixed.completed(only_blue(base.formal()), count, next.powers())
    == others.ways_for(rest) * factorial(count)

  blue_kinds_give_blue_groups(count - mixed.copies, base.formal(), rest)
  numbers.falling_splits(count, mixed.copies, count)
  prove matters(rest, others.most, all_blue(bounds))
  prove groups_at(count - mixed.copies, base.formal(), rest)
    == factorial(count - mixed.copies) * others.ways_for(rest)
}
