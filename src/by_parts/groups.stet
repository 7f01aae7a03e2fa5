// The series for an unordered group of copies of one structure.

part proofs/groups

import ../arithmetic/numbers { binomial, factorial, falling, falling_runs_out, falling_splits, nat }
import ../specs/agreement { agree }
import ../specs/formal_series { Item, Powers, Probe, are_same, coefficient, scaled, stretched }
import ../specs/reorderings { by_first_cycle, of_two_kinds, reordered }
import ../work/budget { Budget }
import ./bounds { Bounds }
import ./cells { Cell, sorted_cells }
import ./crowds { Choices, Crowd }
import ./few_mixed
import ./group_methods { Group, is_crowd }
import ./products { Factor, paired, sum_of_products, times }
import ./series { Series }

pub fn in_a_group(base: Series, count: Size, bounds: Bounds, edit budget: Budget) -> Series {
  claim if succeeds { is_group_of(result, base, count, bounds) }

  if base.is_position() { return of_positions(base, count, bounds, edit budget) }

  group = Group {
    count,
    most: base.most,
    sizes: base.sizes,
    terms: base.ways.size,
    most_mixed: bounds.amounts.red + bounds.amounts.green,
    has_one_plain_copy: base.at(cells.cell(0, 0, base.most)) == nat(1),
  }

  match group.method(bounds.amounts.size(), bounds.slack) {
    :few_mixed => few_mixed.group_of(base, count, bounds, edit budget)
    :two_halves(middle) => in_two_halves(base, middle, count, bounds, edit budget)
    :newton => by_newton(base, count, bounds, edit budget)[count]
    :crowd(grown) => crowds.group_of(base, count, grown, bounds, edit budget)
  }
}

// Any number of the copies may have fewer than `middle` positions, and the rest have more.
fn in_two_halves(
  base: Series,
  middle: Int,
  count: Size,
  bounds: Bounds,
  edit budget: Budget,
) -> Series {
  claim if succeeds { is_group_of(result, base, count, bounds) }

  (smaller, larger) = base.split_at(middle)
  firsts = groups_up_to(smaller, count, bounds, edit budget)
  seconds = groups_up_to(larger, count, bounds, edit budget)
  var group = Series.zero(base.most * count)
  for taken in 0..count + 1 {
    invariant group.most == base.most * count
      and has_halves(group, taken, smaller, larger, count, bounds)

    product = times(firsts[taken], seconds[count - taken], bounds, edit budget)
    proof one_more_pair(
      group,
      product,
      firsts[taken],
      seconds[count - taken],
      taken,
      smaller,
      larger,
      count,
      bounds,
    )
    group.add(product)
  }

  proof halves_make_the_group(group, base, smaller, larger, count, bounds)
  group
}

// Returns the series for a group of each size up to `count`.
fn groups_up_to(base: Series, count: Size, bounds: Bounds, edit budget: Budget) -> List<Series> {
  claim if succeeds {
    result.size == count + 1 and are_groups_of(result, base, bounds)
  }

  if not is_crowd(count, base.ways.size) { return by_newton(base, count, bounds, edit budget) }

  choices = Choices(base)
  var crowd = Crowd.empty(choices), groups: List<Series> = [crowd.group]
  for size in 0..count {
    invariant crowd.count == size and crowd.is_of(choices, bounds)
    invariant groups.size == size + 1 and are_groups_of(groups, base, bounds)

    crowd = crowd.grown(choices, bounds, edit budget)
    groups.push(crowd.group)
  }

  groups
}

// This is Newton's identity. The cycle that holds the first copy may have any length, and its
// copies are all alike. The others are a smaller group.
fn by_newton(base: Series, count: Size, bounds: Bounds, edit budget: Budget) -> List<Series> {
  claim if succeeds {
    result.size == count + 1 and are_groups_of(result, base, bounds)
  }

  var cycles = List<Factor>(), groups: List<Series> = [Series.constant(nat(1))]
  proof unfold by_first_cycle(0, 0, base.formal())
  for size in 1..count + 1 {
    invariant cycles.size == size - 1 and groups.size == size
    invariant are_cycles_of(cycles, base, bounds) and are_groups_of(groups, base, bounds)

    cycles.push(Factor(base.stretched(size, bounds)))

    // Multiplying by 1 would try every monomial for every cell.
    if size == 1 {
      proof one_copy_is_a_group(base, bounds)
      groups.push(base)
      continue
    }

    proof first_cycles_add_up(cycles, groups, base, size, bounds)
    group =
      sum_of_products(cycles, groups, base.most * size, bounds, edit budget).divided_by(nat(size))
    proof next_group(group, paired(cycles, groups, size), base, size, bounds)
    groups.push(group)
  }

  groups
}

// Single positions can be given any amounts in just one way.
fn of_positions(base: Series, count: Size, bounds: Bounds, edit budget: Budget) -> Series {
  proved require base.most == 1, are_same(base.formal(), formal_series.position())
  claim if succeeds { is_group_of(result, base, count, bounds) }

  var group = Series.zero(count)
  cells = sorted_cells(count, bounds.amounts, 0, edit budget)
  for at, amounts in cells {
    invariant group.most == count
      and every cell: Cell { group.kept(cell) == Int(cells[..at].has(cell)) }

    group.put(amounts, nat(1))
  }

  proof positions_have_one_way(count, count, base.formal())
  prove every at: Powers {
    if agreement.matters(at, count, bounds) {
      group.ways_for(at) == Int(at.is_natural() and at.size() == count)
    }
  }

  group
}

// The claims are written in terms of these definitions, which are never compiled.

pub spec fn is_group_of(group: Series, base: Series, count: Int, bounds: Bounds) -> Bool {
  group.most == base.most * count
    and agree(
      reordered(count, base.formal()),
      scaled(group.formal(), factorial(count)),
      group.most,
      bounds,
    )
}

spec fn are_groups_of(groups: [Series], base: Series, bounds: Bounds) -> Bool {
  every count, group in groups { is_group_of(group, base, count, bounds) }
}

spec fn are_cycles_of(cycles: [Factor], base: Series, bounds: Bounds) -> Bool {
  every at, cycle in cycles {
    cycle.most == base.most * (at + 1)
      and agree(stretched(base.formal(), at + 1), cycle.formal(), cycle.most, bounds)
  }
}
