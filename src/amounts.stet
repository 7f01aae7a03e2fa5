// Counts the colorings that use each color a required number of times.
//
// A symmetry leaves a coloring unchanged when each of its cycles is all one color. So the colors
// take turns to claim whole cycles, and a polynomial tracks the cycles that are still uncolored.
// Terms that leave the same cycles merge, so the work for the later colors is shared.

import big { Nat }
import ./cycle_type { Cycles, combine, position_count, uniform }
import ./numbers { Binomials, nat }
import ./polynomial { Polynomial }

// Returns the sum, over the terms, of the coefficient times the number of colorings with these
// amounts that a symmetry of that cycle type leaves unchanged.
pub fn unchanged_colorings(polynomial: Polynomial, amounts: [Int]) -> Nat {
  total = total_of(amounts) else return Nat.zero()
  var uncolored = Polynomial.zero(), binomials = Binomials()
  for cycle_type, coefficient in polynomial.terms {
    if position_count(cycle_type) == total { uncolored.add_term(cycle_type, coefficient) }
  }

  // The last color has no choice but to take what's left, so the largest is saved for last.
  var turns = amounts.filter(amount => amount > 0).sorted()
  _ = turns.pop()
  for amount in turns {
    before = replace(edit uncolored, Polynomial.zero())
    for cycle_type, coefficient in before.terms {
      color_cycles(amount, cycle_type, [], coefficient, edit uncolored, edit binomials)
    }
  }

  uncolored.evaluate(nat(1))
}

// Returns none if the total is more than any structure has positions.
pub fn total_of(amounts: [Int]) -> Size? {
  var total: Size = 0
  for amount in amounts { total = try Size.of(try total.checked_add(amount)) }
  total
}

// Gives one color exactly `amount` more positions from the `undecided` cycles, in every way that it
// can. The cycles that each way leaves over, with those already `passed` over, go in `uncolored`.
fn color_cycles(
  amount: Size,
  undecided: [Cycles],
  passed: [Cycles],
  ways: Nat,
  edit uncolored: Polynomial,
  edit binomials: Binomials,
) {
  decreases undecided.size

  if amount == 0 {
    uncolored.add_term(combine(undecided, passed), ways)
    return
  }

  longest = undecided.last() else return
  shorter = undecided[..undecided.size - 1]
  fewest = max(amount - position_count(shorter), 0).ceil_div(longest.length)
  most = min(longest.count, amount / longest.length)
  for taken in fewest..=most {
    // allow(deep-input): There's a level for each distinct length in one cycle type.
    color_cycles(
      amount - taken * longest.length,
      shorter,
      combine(uniform(longest.length, longest.count - taken), passed),
      ways.mul(binomials.choose(longest.count, taken)),
      edit uncolored,
      edit binomials,
    )
  }
}
