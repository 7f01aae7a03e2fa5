// The series for a large group of copies of several sizes, when nearly every position is blue.
//
// Only a few of the copies are mixed, which here means that they have any red or green. The others
// are all blue, and are counted by their sizes alone. The two are put together at the end, so the
// amounts of red and green aren't carried through every mix of sizes.

part proofs/few_mixed

import big { Nat }
import ../arithmetic/numbers { binomial, factorial, falling, multiset_count, multisets, nat }
import ../arithmetic/running_total { RunningTotal }
import ../specs/agreement { agree, matters }
import ../specs/formal_series { Item, Powers, Probe, are_same, coefficient, convolution, stretched }
import ../specs/reorderings { by_first_cycle, of_two_kinds, reordered }
import ../work/budget { Budget }
import ./bounds { Bounds }
import ./cells { Cell, admits, cell, sorted_cells }
import ./crowds { Choices, Crowd, copies_add_up, groups_at, is_kept, sorted_cells_are_enough }
import ./groups { is_group_of }
import ./series { Monomial, Series, items_of }

pub fn group_of(base: Series, count: Size, bounds: Bounds, edit budget: Budget) -> Series {
  spec held = base.formal()

  claim if succeeds { is_group_of(result, base, count, bounds) }

  mixed = mixed_groups(base, count, bounds.amounts, edit budget)
  blue = blue_groups(base, count, bounds, edit budget)
  var group = Series.zero(base.most * count)
  fewest = max(group.most - bounds.slack, 0)
  for size in fewest..min(group.most, bounds.amounts.size()) + 1 {
    cells = sorted_cells(size, bounds.amounts, mixed.size, edit budget)
    for at, next in cells {
      invariant group.most == base.most * count and is_kept_below(group, size, count, held, bounds)
      invariant every done in cells[..at] { is_kept(group, done, count, held) }

      group.put(next, ways_at(next, count, mixed, blue, proof_only(base), proof_only(bounds)))
    }
  }

  proof sorted_cells_are_enough(group, base, count, bounds)
  group
}

// Some mixed copies, and their amounts in all.
data Mixed { copies: Size, cell: Cell }

// Returns how many groups of mixed copies there are, within the count and the amounts.
fn mixed_groups(base: Series, count: Size, amounts: Cell, edit budget: Budget) -> Map<Mixed, Nat> {
  claim if succeeds {
    are_within(result, count, base.most)
      and make_up(result, only_blue(base.formal()), count, base.formal(), amounts)
  }

  monomials = base.monomials()
  var groups = Map<Mixed, Nat>()
  groups[Mixed { copies: 0, cell: cell(0, 0, 0) }] = nat(1)
  spec var left = items_of(monomials)
  proof nothing_is_chosen_yet(groups, left, count, base.formal(), amounts)
  for at, monomial in reverse monomials {
    invariant are_within(groups, count, base.most)
      and make_up(groups, left, count, base.formal(), amounts)
    invariant is_left(left, items_of(monomials[..at]), base.formal())

    if monomial.cell.red == 0 and monomial.cell.green == 0 { continue }
    proof agreement.each_item_counts(items_of(monomials))
    prove items_of(monomials)[at] == monomial.item() and monomial.cell.size() <= base.most
    spec fewer = formal_series.plus(only_blue(base.formal()), only_mixed(items_of(monomials[..at])))
    groups = with_some_of(
      monomial,
      groups,
      count,
      amounts,
      proof_only(Kinds { before: left, after: fewer, most: base.most }),
      edit budget,
    )
    spec left = fewer
  }

  proof the_blue_kinds_are_left(
    groups,
    left,
    only_blue(base.formal()),
    count,
    base.formal(),
    amounts,
  )
  groups
}

// Adds each number of copies that have one monomial's amounts.
fn with_some_of(
  monomial: Monomial,
  groups: Map<Mixed, Nat>,
  count: Size,
  amounts: Cell,
  kinds: ProofOnly<Kinds>,
  edit budget: Budget,
) -> Map<Mixed, Nat> {
  spec item = monomial.item()

  proved require has_one_more(kinds.before, kinds.after, item)
  proved require are_within(groups, count, kinds.most), monomial.cell.size() <= kinds.most
  claim if succeeds { are_within(result, count, kinds.most) }
  claim if succeeds {
    every at: Powers {
      if at.is_within(amounts.powers()) {
        completed(result.entry_list(), kinds.after, count, at)
          == completed(groups.entry_list(), kinds.before, count, at)
      }
    }
  }

  var larger = Map<Mixed, Nat>()
  for mixed, ways in groups {
    invariant are_within(larger, count, kinds.most)
    invariant every at: Powers {
      if at.is_within(amounts.powers()) {
        completed(larger.entry_list(), kinds.after, count, at)
            + completed(_rest.entry_list(), kinds.before, count, at)
          == completed(groups.entry_list(), kinds.before, count, at)
      }
    }

    spec earlier = larger.entry_list()
    most = most_copies(monomial.cell, mixed, count, amounts)
    budget.spend(4.0 * F64(max(most + 1, 1)))
    for added in 0..most + 1 {
      invariant are_within(larger, count, kinds.most)
      invariant every at: Powers {
        completed(larger.entry_list(), kinds.after, count, at)
          == completed(earlier, kinds.after, count, at)
            + ways.value() * falling(count, mixed.copies)
              * with_kind(
                count - mixed.copies,
                added,
                kinds.after,
                item,
                at.minus(mixed.cell.powers()),
              )
      }

      both = Mixed {
        copies: mixed.copies + added,
        cell: mixed.cell.plus(monomial.cell.stretched(added)),
      }

      both_ways = ways.mul(multisets(added, monomial.ways))
      prove every at: Powers {
        both_ways.value() * both.completed(kinds.after, count, at)
            + ways.value() * falling(count, mixed.copies)
              * with_kind(
                count - mixed.copies,
                added,
                kinds.after,
                item,
                at.minus(mixed.cell.powers()),
              )
          == ways.value() * falling(count, mixed.copies)
            * with_kind(
              count - mixed.copies,
              added + 1,
              kinds.after,
              item,
              at.minus(mixed.cell.powers()),
            )
      } by {
        one_more_is_chosen(mixed, both, ways.value(), added, kinds.after, item, count, at)
      }

      add_ways(edit larger, both, both_ways, proof_only(kinds.after), count)
    }

    prove every at: Powers {
      if at.is_within(amounts.powers()) {
        with_kind(
          count - mixed.copies,
          max(most + 1, 0),
          kinds.after,
          item,
          at.minus(mixed.cell.powers()),
        ) == groups_at(count - mixed.copies, kinds.before, at.minus(mixed.cell.powers()))
      }
    } by {
      one_kind_is_split_off(
        count - mixed.copies,
        max(most + 1, 0),
        kinds,
        item,
        at.minus(mixed.cell.powers()),
      )
    }
  }

  larger
}

// Returns how many more copies with these amounts there's room for. It's -1 if there's no room even
// as it is.
fn most_copies(copy_amounts: Cell, mixed: Mixed, count: Size, amounts: Cell) -> Int {
  proved require mixed.copies <= count
  claim -1 <= result <= count - mixed.copies
  claim result == count - mixed.copies
    or not copy_amounts.powers()
      .stretched(result + 1)
      .is_within(amounts.powers().minus(mixed.cell.powers()))

  room = amounts.minus(mixed.cell) else return -1
  var most = count - mixed.copies
  if copy_amounts.red > 0 { most = min(most, room.red / copy_amounts.red) }
  if copy_amounts.green > 0 { most = min(most, room.green / copy_amounts.green) }
  if copy_amounts.blue > 0 { most = min(most, room.blue / copy_amounts.blue) }
  most
}

fn add_ways(
  edit groups: Map<Mixed, Nat>,
  mixed: Mixed,
  ways: Nat,
  left: ProofOnly<List<Item>>,
  count: Size,
) {
  claim every other, _ in groups { other == mixed or (old groups).has(other) }
  claim every at: Powers {
    completed(groups.entry_list(), left, count, at)
      == completed((old groups).entry_list(), left, count, at)
        + ways.value() * mixed.completed(left, count, at)
  }

  edit total = groups.get_or_insert(mixed, Nat.zero())
  total = total.add(ways)
  prove identical(
    groups.entry_list(),
    map_with_entry((old groups).entry_list(), mixed, groups[mixed]),
  )
}

// Returns the groups of blue copies that leave room for no more than the mixed ones, by their
// count.
fn blue_groups(
  base: Series,
  count: Size,
  bounds: Bounds,
  edit budget: Budget,
) -> Map<Size, Series> {
  claim if succeeds { are_blue_groups(result, base, bounds) }

  limits = all_blue(bounds)
  choices = Choices(base.stretched(1, limits))
  var crowd = Crowd.empty(choices), groups = Map<Size, Series>()
  loop {
    invariant crowd.is_of(choices, limits) and are_blue_groups(groups, base, bounds)

    proof other_cells_change_nothing(crowd.group, choices.base, base, crowd.count, limits)
    if count - crowd.count <= bounds.amounts.red + bounds.amounts.green {
      groups[crowd.count] = crowd.group
    }

    if crowd.count >= count { return groups }
    crowd = crowd.grown(choices, limits, edit budget)
  }
}

fn all_blue(bounds: Bounds) -> Bounds {
  Bounds { ..bounds, amounts: cell(0, 0, bounds.amounts.blue) }
}

fn ways_at(
  next: Cell,
  count: Size,
  mixed_groups: Map<Mixed, Nat>,
  blue: Map<Size, Series>,
  base: ProofOnly<Series>,
  bounds: ProofOnly<Bounds>,
) -> Nat {
  spec left = only_blue(base.formal())

  proved require are_within(mixed_groups, count, base.most), are_blue_groups(blue, base, bounds)
  proved require make_up(mixed_groups, left, count, base.formal(), bounds.amounts)
  proved require admits(bounds, next.powers(), base.most * count)
  claim result.value() * factorial(count) == groups_at(count, base.formal(), next.powers())

  var total = RunningTotal()
  for mixed, ways in mixed_groups {
    invariant total.value() * factorial(count)
        + completed(_rest.entry_list(), left, count, next.powers())
      == completed(mixed_groups.entry_list(), left, count, next.powers())

    proof blue_kinds_give_blue_groups(
      count - mixed.copies,
      base.formal(),
      next.powers().minus(mixed.cell.powers()),
    )
    if next.minus(mixed.cell) is some(rest) and rest.red == 0 and rest.green == 0 {
      others = blue[count - mixed.copies]
      proof blue_groups_complete_it(mixed, others, next, count, base, bounds)
      total.add_product(ways, others.at(rest))
    } else {
      prove mixed.completed(left, count, next.powers()) == 0
    }
  }

  total.total()
}

// The claims are written in terms of these definitions, which are never compiled.

// What a copy may be, before and after those with one monomial's amounts are taken out.
spec data Kinds { before: List<Item>, after: List<Item>, most: Int }

spec fn is_mixed(at: Powers) -> Bool { at.red > 0 or at.green > 0 }

spec fn only_blue(list: [Item]) -> [Item] {
  opaque

  claim every at: Powers {
    coefficient(result, at) == if is_mixed(at) { 0 } else { coefficient(list, at) }
  }

  decreases list.size

  last = list.last() else return []
  only_blue(list[..list.size - 1]) + if is_mixed(last.powers) { [] } else { [last] }
}

spec fn only_mixed(list: [Item]) -> [Item] {
  opaque

  claim every at: Powers {
    coefficient(result, at) == if is_mixed(at) { coefficient(list, at) } else { 0 }
  }

  decreases list.size

  last = list.last() else return []
  only_mixed(list[..list.size - 1]) + if is_mixed(last.powers) { [last] } else { [] }
}

// The blue kinds are left, and the mixed ones among those that are `waiting`.
spec fn is_left(left: [Item], waiting: [Item], held: [Item]) -> Bool {
  every at: Powers {
    coefficient(left, at)
      == if is_mixed(at) { coefficient(waiting, at) } else { coefficient(held, at) }
  }
}

spec fn has_one_more(before: [Item], after: [Item], item: Item) -> Bool {
  every at: Powers {
    coefficient(before, at)
      == coefficient(after, at) + if at == item.powers { item.weight } else { 0 }
  }
}

// The ways to fill the rest of the group from the kinds that are `left`, times the reorderings.
spec fn Mixed.completed(self, left: [Item], count: Int, at: Powers) -> Int {
  falling(count, @copies) * groups_at(count - @copies, left, at.minus(@cell.powers()))
}

spec fn completed(groups: [MapEntry<Mixed, Nat>], left: [Item], count: Int, at: Powers) -> Int {
  groups.sum(entry => entry.value.value() * entry.key.completed(left, count, at))
}

spec fn make_up(
  groups: Map<Mixed, Nat>,
  left: [Item],
  count: Int,
  held: [Item],
  amounts: Cell,
) -> Bool {
  every at: Powers {
    if at.is_within(amounts.powers()) {
      completed(groups.entry_list(), left, count, at) == groups_at(count, held, at)
    }
  }
}

spec fn are_within(groups: Map<Mixed, Nat>, count: Int, most: Int) -> Bool {
  every mixed, _ in groups {
    mixed.copies <= count and mixed.cell.powers().size() <= most * mixed.copies
  }
}

spec fn are_blue_groups(groups: Map<Size, Series>, base: Series, bounds: Bounds) -> Bool {
  every count, group in groups { is_group_of(group, base, count, all_blue(bounds)) }
}

spec fn is_kept_below(group: Series, size: Int, count: Int, held: [Item], bounds: Bounds) -> Bool {
  every cell: Cell {
    if cell.is_sorted() and admits(bounds, cell.powers(), group.most) and cell.size() < size {
      is_kept(group, cell, count, held)
    } else {
      group.kept(cell) == 0 or is_kept(group, cell, count, held)
    }
  }
}
