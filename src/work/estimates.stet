// Guesses how much work a polynomial will take, before any of it is done.

import ../by_parts/cells { Cell }
import ../polynomial/cycle_type { Cycles, position_count }
import ../polynomial/polynomial { Polynomial }

// A term takes far less time to make than this, but it also takes memory, and has to be counted.
const making_a_term = 200.0

const choosing_some_cycles = 8.0

pub fn to_add(left: Polynomial, right: Polynomial) -> F64 {
  making_a_term * F64(left.terms.size + right.terms.size)
}

pub fn to_multiply(left: Polynomial, right: Polynomial) -> F64 {
  making_a_term * F64(left.terms.size) * F64(right.terms.size)
}

// Each outer cycle chooses an inner term, and the order of equally long cycles doesn't matter.
pub fn to_nest(outer: Polynomial, inner: Polynomial) -> F64 {
  var total = 0.0
  for cycle_type, _ in outer.terms {
    var terms = 1.0
    for cycles in cycle_type {
      for chosen in 1..=min(cycles.count, inner.terms.size - 1) {
        terms *= F64(cycles.count + inner.terms.size - chosen) / F64(chosen)
        if not terms.is_finite() { return terms }
      }
    }

    total += terms
  }

  making_a_term * total
}

// There's a term for each partition of the size. This is Hardy and Ramanujan's estimate of those.
pub fn to_list_reorderings(size: Size) -> F64 {
  making_a_term * (2.565 * F64(size).sqrt()).exp() / F64(7 * size + 1)
}

// Red chooses its cycles, and then what it leaves is split between green and blue. Green has few
// choices, or else a tally of its amounts is cheaper, and is shared between what red left.
pub fn to_count(polynomial: Polynomial, amounts: Cell) -> F64 {
  var total = 0.0
  for cycle_type, _ in polynomial.terms {
    if position_count(cycle_type) != amounts.size() { continue }
    left_by_red = choices(cycle_type, amounts.red)
    steps = F64(cycle_type.sum(cycles => choices_among(cycles, amounts.green)))
    total += min(
      left_by_red * choices(cycle_type, amounts.green),
      (left_by_red + steps) * F64(amounts.green + 1),
    )
  }

  choosing_some_cycles * total
}

// A color may take any number of cycles of each length but one, which has to make up its amount.
fn choices(cycle_type: [Cycles], amount: Size) -> F64 {
  var all = 1.0, most = 1.0
  for cycles in cycle_type {
    these = F64(choices_among(cycles, amount))
    all *= these
    most = max(most, these)
  }

  all / most
}

fn choices_among(cycles: Cycles, amount: Size) -> Int {
  min(cycles.count, amount / cycles.length) + 1
}
