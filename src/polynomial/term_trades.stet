// Counts the colorings with given amounts that a symmetry and a renaming leave unchanged together,
// from a polynomial.
//
// If the renaming takes some colors around in a cycle, they can only share a cycle of positions
// whose length is a multiple of theirs, and any of them may come first. The colors that it leaves
// alone then take their turns as named colors do.

import big { Nat }
import ../arithmetic/numbers { Binomials, falling_factorial, nat }
import ./cycle_type { Positive, cycle_count, position_count, positions_in }
import ./polynomial { Polynomial, Span }
import ./term_amounts { color_cycles, unchanged_colorings }

pub type Amount = Int where it >= 1

// Some colors of one family that have the same amount, and so may trade places.
pub data Alike { colors: Positive, amount: Amount }

// Adds those up over the terms, and over every renaming but the one that does nothing.
pub fn unchanged_by_trades(polynomial: Polynomial, groups: [Alike]) -> Nat {
  positions = groups.sum(group => group.colors * group.amount)
  var filling = Polynomial.zero(), binomials = Binomials()
  for cycle_type, coefficient in polynomial.terms {
    invariant fits(filling)

    if position_count(cycle_type) == positions { filling.add_term(cycle_type, coefficient) }
  }

  // What the colors that have moved leave uncolored, by the amounts of those that have stayed.
  var by_staying = Map<List<Amount>, Polynomial>()
  by_staying[[]] = filling
  for group in groups.filter(group => group.colors > 1) {
    invariant every _, uncolored in by_staying { fits(uncolored) }

    by_staying = move_some(group, by_staying, edit binomials)
  }

  loners = groups.filter(group => group.colors == 1).map(group => group.amount)
  var total = Nat.zero()
  for staying, uncolored in by_staying {
    amounts = (staying + copy loners).map(amount => Int(amount))
    if amounts.sum() < positions { total = total.add(unchanged_colorings(uncolored, amounts)) }
  }

  total
}

// Any of the group's colors may move, and the rest stay.
fn move_some(
  group: Alike,
  before: Map<List<Amount>, Polynomial>,
  edit binomials: Binomials,
) -> Map<List<Amount>, Polynomial> {
  claim if every _, uncolored in before { fits(uncolored) } {
    every _, uncolored in result { fits(uncolored) }
  }

  var after = Map<List<Amount>, Polynomial>()
  for staying, uncolored in before {
    for moved, left in move_all(group, uncolored, edit binomials) {
      if left.terms.is_empty() { continue }
      amounts = (copy staying + List.filled(group.colors - moved, group.amount)).sorted()
      after.get_or_insert(amounts, Polynomial.zero())
        .add_scaled(left, binomials.choose(group.colors, moved))
    }
  }

  after
}

// Returns what's left uncolored by each number of the group's colors, if none keeps its name. The
// last one is in a cycle with some of the others, and the rest are a smaller number.
fn move_all(group: Alike, uncolored: Polynomial, edit binomials: Binomials) -> List<Polynomial> {
  claim if fits(uncolored) {
    every left in result { fits(left) }
  }

  var found: List<Polynomial> = [uncolored]
  for moved in 1..=group.colors {
    var left = Polynomial.zero()
    for length in 2..=moved {
      shared = share_cycles(length, group.amount, found[moved - length], edit binomials)
      if not shared.terms.is_empty() {
        left.add_scaled(shared, falling_factorial(moved - 1, length - 1))
      }
    }

    found.push(left)
  }

  found
}

// Gives a cycle of colors `amount` positions each in every term, and returns the cycles that are
// left.
fn share_cycles(
  colors: Positive,
  amount: Amount,
  before: Polynomial,
  edit binomials: Binomials,
) -> Polynomial {
  claim if fits(before) { fits(result) }

  var uncolored = Polynomial.zero()
  for cycle_type, coefficient in before.terms {
    invariant if fits(before) { fits(uncolored) }

    open = cycle_type.filter(cycles => cycles.length % colors == 0)
    closed = cycle_type.filter(cycles => cycles.length % colors != 0)
    var choices = Polynomial.zero()
    color_cycles(colors * amount, open, closed, coefficient, edit choices, edit binomials)
    prove positions_in(open) + positions_in(closed) == positions_in(cycle_type)
    for left, ways in choices.terms {
      prove 0 <= positions_in(left) <= positions_in(cycle_type)
      taken = cycle_count(cycle_type) - cycle_count(left)
      uncolored.add_term(left, ways.mul(nat(colors).pow(taken)))
    }
  }

  uncolored
}

spec fn fits(polynomial: Polynomial) -> Bool { polynomial.spans(Span { fewest: 0, most: 1 << 56 }) }
