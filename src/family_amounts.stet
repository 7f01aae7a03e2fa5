// Counts a structure's arrangements for given amounts in families of colors.
//
// An arrangement can be renamed to have its amounts in the order that they were given. Then only
// colors that have the same amount can still trade places, and the count is the average, over those
// renamings, of the arrangements that each leaves unchanged.

import big { Nat }
import ./budget { Budget }
import ./cells { cell }
import ./estimates
import ./numbers { divide_exactly, nat }
import ./renamings { renaming_count }
import ./restricted
import ./splits { Split }
import ./structure { Structure }
import ./trades { Alike, unchanged_by_trades }
import ./trades_by_parts
import ./writing { write_out, write_out_within }
import ./written_out { WrittenOut }

pub fn count(structure: Structure, families: [List<Int>]) -> Nat {
  proved require every family in families {
    every amount in family { amount >= 0 }
  }

  amounts = families.flat_map(family => family)
  named = restricted.count(structure, amounts)
  if named.is_zero() { return named }

  groups = groups_in(families)
  if groups.all(group => group.colors == 1) { return named }

  others = unchanged_by_the_others(structure, groups, amounts.sum())
  divide_exactly(named.add(others), renaming_count(groups.map(group => Int(group.colors))))
}

// Small amounts come first, since they leave the fewest choices of cycles to keep track of.
fn groups_in(families: [List<Int>]) -> List<Alike> {
  var groups = List<Alike>()
  for family in families {
    for amount, alike in family.filter(amount => amount > 0).group_by(amount => amount) {
      groups.push(Alike { colors: alike.size, amount })
    }
  }

  groups.sorted_by(group => group.amount)
}

// Adds up the arrangements that each renaming leaves unchanged, but for the one that does nothing.
// A sum's alternatives are counted separately, so those of other sizes cost nothing.
fn unchanged_by_the_others(structure: Structure, groups: [Alike], positions: Size) -> Nat {
  var counts = Map<Size, Nat>()
  for visit in structure.visits_to_alternatives() {
    part = structure.part(visit.at)
    counts[visit.at] = if not part.can_fill(positions) {
      Nat.zero()
    } else if part.step is :sum(left, right) {
      counts[left].add(counts[right])
    } else {
      unchanged_in_alternative(structure, visit.at, groups, positions)
    }

    for at in visit.finished { counts.swap_remove(at) }
  }

  counts[structure.root]
}

// The polynomial and the parts take turns, as they do for named colors.
fn unchanged_in_alternative(
  structure: Structure,
  root: Size,
  groups: [Alike],
  positions: Size,
) -> Nat {
  if groups.sum(group => group.colors) > 3 {
    return from_polynomial(write_out(structure, root), groups)
  }

  trading = groups.first_where(group => group.colors > 1) else return Nat.zero()
  swapped = Split { moving: 2 * trading.amount, staying: positions - 2 * trading.amount }
  var limit = 100_000.0
  loop {
    {
      var budget = Budget(limit)
      whole = write_out_within(structure, root, edit budget)
      budget.spend(estimates.to_count(whole.numerator, cell(swapped.moving, 0, swapped.staying)))
      return from_polynomial(whole, groups)
    } catch over {
      limit = 3.0 * over.needed
    }

    {
      var budget = Budget(limit)
      by_swap = trades_by_parts.unchanged(structure, root, 2, swapped, edit budget)
      if trading.colors == 2 { return by_swap }

      // Three colors have three swaps, and two ways to go around.
      all_moving = Split { moving: positions, staying: 0 }
      by_turn = trades_by_parts.unchanged(structure, root, 3, all_moving, edit budget)
      return by_swap.mul(nat(3)).add(by_turn.mul(nat(2)))
    } catch over {
      limit = 3.0 * over.needed
    }
  }
}

fn from_polynomial(whole: WrittenOut, groups: [Alike]) -> Nat {
  divide_exactly(unchanged_by_trades(whole.numerator, groups), whole.denominator)
}
