// Counts the arrangements of an unordered group that a renaming leaves unchanged.
//
// It has each of the methods that groups.stet has for named colors, and group_methods.stet chooses
// for both.

import big { Nat }
import ../arithmetic/numbers { multisets, nat }
import ../polynomial/cycle_type { Positive }
import ../work/budget { Budget }
import ./bounds { Bounds }
import ./group_methods { Group, is_crowd }
import ./splits { Split, Splits }
import ./trades_by_parts { Arrangements, position }

// The renaming is used `repeats` times.
pub fn in_a_group(
  count: Size,
  held: Arrangements,
  repeats: Positive,
  bounds: Bounds<Split>,
  edit budget: Budget,
) -> Splits {
  if held == position(held.colors) {
    return of_positions(count, held.colors, repeats, bounds, edit budget)
  }

  each_copy = held.repeated(repeats)
  sizes = each_copy.sizes()
  group = Group {
    count,
    most: each_copy.all.most,
    sizes,
    terms: each_copy.size(),
    most_mixed: bounds.amounts.moving,
    has_one_plain_copy: each_copy.plain_ways() == nat(1),
  }

  match group.method(bounds.amounts.size(), bounds.slack) {
    :few_mixed => with_few_mixed(count, each_copy, bounds, edit budget)
    :two_halves(middle) => in_two_halves(count, each_copy, middle, bounds, edit budget)
    :newton => by_newton(count, each_copy, bounds, edit budget)[count]
    :crowd(grown) => as_a_crowd(count, each_copy, grown, bounds, edit budget)
  }
}

// It adds the first `grown` copies one at a time. The others have no color that moves, and are
// added at once.
fn as_a_crowd(
  count: Size,
  each_copy: Arrangements,
  grown: Size,
  bounds: Bounds<Split>,
  edit budget: Budget,
) -> Splits {
  var crowd = UnchangedCrowd(each_copy, bounds)
  for _ in 0..grown { crowd.grow(bounds, edit budget) }
  if grown == count { return crowd.group }

  var rest = Splits.zero(each_copy.all.most * (count - grown))
  rest.add_at(Split { moving: 0, staying: rest.most }, multisets(count, each_copy.plain_ways()))
  crowd.group.times(rest, bounds, edit budget)
}

// A few of the copies have a color that moves, and the rest are counted by their sizes alone.
fn with_few_mixed(
  count: Size,
  each_copy: Arrangements,
  bounds: Bounds<Split>,
  edit budget: Budget,
) -> Splits {
  most_mixed = min(bounds.amounts.moving, count)
  mixed =
    groups_up_to(most_mixed, each_copy.with_splits(split => split.moving > 0), bounds, edit budget)
  var plain = UnchangedCrowd(each_copy.with_splits(split => split.moving == 0), bounds)
  var group = Splits.zero(each_copy.all.most * count)
  for taken, first in reverse mixed {
    while plain.count < count - taken { plain.grow(bounds, edit budget) }
    group.add_product(first, plain.group, bounds, edit budget)
  }

  group
}

// Any number of the copies may have fewer than `middle` positions, and the rest have more.
fn in_two_halves(
  count: Size,
  each_copy: Arrangements,
  middle: Int,
  bounds: Bounds<Split>,
  edit budget: Budget,
) -> Splits {
  smaller = each_copy.with_splits(split => split.size() < middle)
  larger = each_copy.with_splits(split => split.size() >= middle)
  firsts = groups_up_to(count, smaller, bounds, edit budget)
  seconds = groups_up_to(count, larger, bounds, edit budget)
  var group = Splits.zero(each_copy.all.most * count)
  for taken, first in firsts {
    group.add_product(first, seconds[count - taken], bounds, edit budget)
  }

  group
}

fn groups_up_to(
  count: Size,
  each_copy: Arrangements,
  bounds: Bounds<Split>,
  edit budget: Budget,
) -> List<Splits> {
  if not is_crowd(count, each_copy.size()) {
    return by_newton(count, each_copy, bounds, edit budget)
  }

  var crowd = UnchangedCrowd(each_copy, bounds), groups: List<Splits> = [crowd.group]
  for _ in 0..count {
    crowd.grow(bounds, edit budget)
    groups.push(crowd.group)
  }

  groups
}

// This is Newton's identity. The cycle that holds the first copy may have any length, and the other
// copies are a smaller group.
fn by_newton(
  count: Size,
  each_copy: Arrangements,
  bounds: Bounds<Split>,
  edit budget: Budget,
) -> List<Splits> {
  var cycles = List<Splits>(), groups: List<Splits> = [Splits.constant(nat(1))]
  for size in 1..=count {
    cycles.push(each_copy.around(size).stretched(size, bounds))
    var total = Splits.zero(size * each_copy.all.most)
    for at, cycle in cycles {
      total.add_product(cycle, groups[size - 1 - at], bounds, edit budget)
    }

    groups.push(total.divided_by(nat(size)))
  }

  groups
}

// A group that's unchanged has whole orbits of a copy's arrangements. These `members` are in orbits
// of one length, each of which has that split in all.
//
// `added_to` has an entry for each of the latest sizes of group, by its remainder. It counts each
// group once, and again for each time that it has one of these orbits already.
data OrbitTally { split: Split, members: Nat, added_to: List<Splits> }

// The groups of `count` copies that the renaming leaves unchanged. It grows as a Crowd does.
type UnchangedCrowd { group: Splits, count: Size, copy_size: Size, tallies: List<OrbitTally> }

fn UnchangedCrowd.new(each_copy: Arrangements, bounds: Bounds<Split>) -> UnchangedCrowd {
  group = Splits.constant(nat(1))
  var tallies = List<OrbitTally>()
  for split, members in each_copy.unchanged.ways {
    tallies.push(OrbitTally { split, members, added_to: [group] })
  }

  length = each_copy.colors
  unchanged = each_copy.unchanged.stretched(length, bounds)
  for split, all in each_copy.all.stretched(length, bounds).ways {
    members = all.checked_sub(unchanged.at(split)) else panic("a count is below 0")
    added_to = List.filled_by(length, size => if size == 0 { group } else { Splits.zero(0) })
    if not members.is_zero() { tallies.push(OrbitTally { split, members, added_to }) }
  }

  UnchangedCrowd { group, count: 0, copy_size: each_copy.all.most, tallies }
}

// Adds one copy. The groups times the copies in each is how often each arrangement appears, added
// up.
fn UnchangedCrowd.grow(edit self, bounds: Bounds<Split>, edit budget: Budget) {
  @count += 1
  var copies = Splits.zero(@count * @copy_size)
  for edit tally in @tallies {
    edit appearances = tally.added_to[@count % tally.added_to.size]
    appearances = appearances.shifted(tally.split, copies.most, bounds)
    budget.spend(1.0 + 3.0 * F64(appearances.ways.size))
    for split, times in appearances.ways { copies.add_at(split, times.mul(tally.members)) }
  }

  @group = copies.divided_by(nat(@count))
  for edit tally in @tallies { tally.added_to[@count % tally.added_to.size].add(@group) }
}

// A group of single positions is unchanged if the colors that move share theirs equally.
fn of_positions(
  count: Size,
  colors: Positive,
  repeats: Positive,
  bounds: Bounds<Split>,
  edit budget: Budget,
) -> Splits {
  var group = Splits.zero(count)
  for moving in max(count - bounds.amounts.staying, 0)..=min(count, bounds.amounts.moving) {
    budget.spend(1.0)
    ways = if repeats == colors {
      multisets(moving, nat(colors))
    } else {
      nat(Int(moving % colors == 0))
    }

    group.add_at(Split { moving, staying: count - moving }, ways)
  }

  group
}
