// Grows an unordered group one copy at a time, so that the work is in proportion to the copies.
//
// Take every group that has some amounts, and count all of their copies. That's the number of
// groups times the copies in each. It's also how often each of a copy's arrangements appears in
// them, added up. And an arrangement appears once for each smaller group that it can be added to,
// and again for each time that it's there already.

part proofs/crowds_appearances, proofs/crowds_blue_copies

import big { Nat }
import ../arithmetic/numbers { divide_exactly, factorial, falling, multiset_count, multisets, nat }
import ../arithmetic/running_total { RunningTotal }
import ../specs/agreement { agree, is_at_most, is_symmetric, matters, swapped }
import ../specs/formal_series {
  Item, Powers, are_same, coefficient, convolution, scaled, stretched,
}
import ../specs/reorderings { by_first_cycle, reordered }
import ../work/budget { Budget }
import ./bounds { Bounds }
import ./cells { Cell, admits, are_sorted_cells, cell_for, sorted_cells }
import ./groups { is_group_of }
import ./products { add_sums, has_sums, is_filled }
import ./series { Monomial, Series, items_of }

// It adds the first `grown` copies one at a time. The others are all blue, and are added at once.
pub fn group_of(
  base: Series,
  count: Size,
  grown: Size,
  bounds: Bounds,
  edit budget: Budget,
) -> Series {
  proved require grown == count or (grown < count and can_be_filled(grown, base, bounds))
  claim if succeeds { is_group_of(result, base, count, bounds) }

  choices = Choices(base)
  var crowd = Crowd.empty(choices)
  for size in 0..grown {
    invariant crowd.count == size and crowd.is_of(choices, bounds)

    crowd = crowd.grown(choices, bounds, edit budget)
  }

  if grown == count { return crowd.group }
  crowd.filled_with_blue(count, choices, bounds, edit budget)
}

// What each copy may be: the `base` series, with its monomials and the index of each.
pub type Choices { pub readonly base: Series, monomials: List<Monomial>, indexes: Map<Cell, Size> }
  claim are_same(items_of(@monomials), @base.formal())
  claim every monomial in @monomials {
    monomial.ways.value() > 0 and @base.sizes.has(monomial.cell.size())
  }

  claim every cell, at in @indexes { at < @monomials.size and @monomials[at].cell == cell }

pub fn Choices.new(base: Series) -> Choices {
  claim identical(result.base, base)

  monomials = base.monomials()
  var indexes = Map<Cell, Size>()
  for at, monomial in monomials { indexes[monomial.cell] = at }
  Choices { base, monomials, indexes }
}

// For each of the group's cells, `appearances` has how often one arrangement of each monomial
// appears.
pub type Crowd {
  pub readonly group: Series,
  pub readonly count: Size,
  appearances: Map<Cell, List<Nat>>,
}

pub fn Crowd.empty(choices: Choices) -> Crowd {
  claim result.count == 0 and every bounds: Bounds { result.is_of(choices, bounds) }

  var appearances = Map<Cell, List<Nat>>()
  appearances[cells.cell(0, 0, 0)] = List.filled(choices.monomials.size, Nat.zero())
  proof unfold by_first_cycle(0, 0, choices.base.formal())
  Crowd { group: Series.constant(nat(1)), count: 0, appearances }
}

// Returns the crowd that has one more copy.
pub fn Crowd.grown(self, choices: Choices, bounds: Bounds, edit budget: Budget) -> Crowd {
  spec held = choices.base.formal()

  proved require @is_of(choices, bounds)
  claim if succeeds { result.count == @count + 1 and result.is_of(choices, bounds) }

  count = Size(@count + 1)
  most = Size(@group.most + choices.base.most)
  products = 3 * choices.monomials.size
  var group = Series.zero(most), appearances = Map<Cell, List<Nat>>(), sizes = Set<Int>()
  add_sums(edit sizes, choices.base.sizes, @group.sizes)
  for size in sizes {
    invariant group.most == most and are_all_appearances(appearances, count, choices)
    invariant every cell: Cell {
      is_kept(group, cell, count, held)
        or (group.kept(cell) == 0 and not is_filled(cell, sizes, _rest, most, bounds))
    }

    if not max(most - bounds.slack, 0) <= size <= most { continue }
    cells = sorted_cells(size, bounds.amounts, products, edit budget)
    spec before = group
    for at, next in cells {
      invariant every cell: Cell {
        is_kept(group, cell, count, held)
          or (group.kept(cell) == before.kept(cell) and not cells[..at].has(cell))
      }

      times = @appearances_in(next, choices, proof_only(bounds))
      ways = groups_with(times, count, choices, proof_only(next))
      budget.spend_on_digits(products, ways)
      group.put(next, ways)
      appearances[next] = times
    }
  }

  proof every_cell_is_filled(self, group, sizes, choices, bounds)
  Crowd { group, count, appearances }
}

// Returns the group of `count` copies, of which all but this crowd's are blue.
fn Crowd.filled_with_blue(
  self,
  count: Size,
  choices: Choices,
  bounds: Bounds,
  edit budget: Budget,
) -> Series {
  spec held = choices.base.formal()

  proved require @is_of(choices, bounds),
    @count <= count,
    can_be_filled(@count, choices.base, bounds)
  claim if succeeds { is_group_of(result, choices.base, count, bounds) }

  copy_size = choices.base.most
  added = cells.cell(0, 0, copy_size * (count - @count))
  blue_ways = multisets(count, choices.base.at(cells.cell(0, 0, copy_size)))
  var group = Series.zero(copy_size * count)
  cells = sorted_cells(group.most, bounds.amounts, 1, edit budget)
  for at, next in cells {
    invariant every cell: Cell {
      if cells[..at].has(cell) { is_kept(group, cell, count, held) } else { group.kept(cell) == 0 }
    }

    proof blue_copies_fill_the_crowd(self, count, choices, next, bounds)
    if next.minus(added) is some(rest) { group.put(next, @group.at(rest).mul(blue_ways)) }
  }

  proof one_size_is_enough(group, cells, count, choices.base, bounds)
  group
}

// Returns how often each monomial's arrangement appears in one cell of the next larger crowd.
fn Crowd.appearances_in(
  self,
  next: Cell,
  choices: Choices,
  bounds: ProofOnly<Bounds>,
) -> List<Nat> {
  proved require @is_of(choices, bounds),
    matters(next.powers(), @group.most + choices.base.most, bounds)
  claim are_appearances(result, next, @count + 1, choices)

  var all = List<Nat>()
  all.reserve(choices.monomials.size)
  for at, added in choices.monomials {
    invariant all.size == at
    invariant every i in 0..at { is_appearances(all[i], i, next, @count + 1, choices) }

    proof one_copy_is_added(self, choices, at, next.powers(), bounds)
    all.push(@appearances_of(added.cell, next, choices))
  }

  all
}

fn Crowd.appearances_of(self, added: Cell, next: Cell, choices: Choices) -> Nat {
  spec rest = next.powers().minus(added.powers())

  proved require are_all_appearances(@appearances, @count, choices)
  claim if @group.ways_for(rest) == 0 { result.value() == 0 }
  claim if @group.ways_for(rest) > 0 {
    (result.value() - @group.ways_for(rest)) * factorial(@count - 1)
      == appearances_at(@count, choices.base.formal(), added.powers(), rest)
  }

  others = next.minus(added) else return Nat.zero()
  ways = @group.ways.get(others.sorted()) else return Nat.zero()

  // Only sorted cells are kept, so the copy's colors are swapped along with the others'.
  var sorted = Inside { whole: others, piece: added }
  for with_red in [true, false, true] {
    invariant sorted.appearances(@count, choices)
      == appearances_at(@count, choices.base.formal(), added.powers(), rest)

    proof swapping_changes_no_appearances(
      @count,
      choices.base.formal(),
      sorted.piece.powers(),
      sorted.whole.powers(),
      with_red,
    )
    sorted = sorted.in_order(with_red)
  }

  ways.add(@appearances[sorted.whole][choices.indexes[sorted.piece]])
}

data Inside { whole: Cell, piece: Cell }

// Swaps green with red, or else with blue, if the whole has them out of order.
fn Inside.in_order(self, with_red: Bool) -> Inside {
  is_in_order = if with_red { @whole.red <= @whole.green } else { @whole.green <= @whole.blue }
  if is_in_order { return self }
  Inside { whole: @whole.swapped(with_red), piece: @piece.swapped(with_red) }
}

// Returns how many groups have `count` copies each, from how often the arrangements appear in them.
fn groups_with(times: [Nat], count: Size, choices: Choices, cell: ProofOnly<Cell>) -> Nat {
  spec held = choices.base.formal()

  proved require count >= 1, are_appearances(times, cell, count, choices)
  claim result.value() * factorial(count) == groups_at(count, held, cell.powers())

  var copies = RunningTotal()
  for at, monomial in choices.monomials {
    invariant copies.value() * factorial(count - 1)
      == copies_at(items_of(choices.monomials[..at]), count, held, cell.powers())

    if not times[at].is_zero() { copies.add_product(monomial.ways, times[at]) }
  }

  proof copies_add_up(items_of(choices.monomials), count, held, cell.powers())
  divide_exactly(copies.total(), nat(count))
}

// The claims are written in terms of these definitions, which are never compiled. Those that take
// `held` add up over the reorderings, so they're a factorial times the counts.

pub spec fn Crowd.is_of(self, choices: Choices, bounds: Bounds) -> Bool {
  is_group_of(@group, choices.base, @count, bounds)
    and are_all_appearances(@appearances, @count, choices)
}

pub spec fn can_be_filled(count: Int, base: Series, bounds: Bounds) -> Bool {
  has_one_size(base.formal(), base.most)
    and (base.most == 0 or count >= bounds.amounts.red + bounds.amounts.green)
    and (count == 0 or coefficient(base.formal(), all_blue(base.most)) == 1)
}

spec fn all_blue(size: Int) -> Powers { formal_series.powers(0, 0, size) }

spec fn has_one_size(list: [Item], size: Int) -> Bool {
  every at: Powers {
    if at.size() != size { coefficient(list, at) == 0 }
  }
}

pub spec fn groups_at(count: Int, held: [Item], at: Powers) -> Int {
  coefficient(reordered(count, held), at)
}

spec fn appearances_at(count: Int, held: [Item], added: Powers, at: Powers) -> Int {
  claim result >= 0
  decreases count

  if count <= 0 { return 0 }
  groups_at(count - 1, held, at.minus(added))
    + (count - 1) * appearances_at(count - 1, held, added, at.minus(added))
}

spec fn copies_at(items: [Item], count: Int, held: [Item], at: Powers) -> Int {
  items.sum(item => item.weight * appearances_at(count, held, item.powers, at))
}

spec fn Inside.appearances(self, count: Int, choices: Choices) -> Int {
  appearances_at(count, choices.base.formal(), @piece.powers(), @whole.powers())
}

pub spec fn is_kept(group: Series, cell: Cell, count: Int, held: [Item]) -> Bool {
  group.kept(cell) * factorial(count) == groups_at(count, held, cell.powers())
}

spec fn is_appearances(times: Nat, at: Int, cell: Cell, count: Int, choices: Choices) -> Bool {
  choices.monomials.get(at) is some(added)
    and times.value() * factorial(count - 1)
      == appearances_at(count, choices.base.formal(), added.cell.powers(), cell.powers())
}

spec fn are_appearances(all: [Nat], cell: Cell, count: Int, choices: Choices) -> Bool {
  all.size == choices.monomials.size
    and every at, times in all { is_appearances(times, at, cell, count, choices) }
}

spec fn are_all_appearances(by_cell: Map<Cell, List<Nat>>, count: Int, choices: Choices) -> Bool {
  every cell, all in by_cell { are_appearances(all, cell, count, choices) }
}
