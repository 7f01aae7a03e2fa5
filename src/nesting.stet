// Substitutes one polynomial into another, which is called plethysm.
//
// Where an outer symmetry moves some copies of the inner structure around a cycle of length n, an
// inner cycle only closes after n times as many steps. So each outer variable a(n) is replaced by
// the inner polynomial with every cycle stretched n times.

import big { Nat }
import ./cycle_type { CycleType, Cycles, Positive, cycle_count }
import ./polynomial { Polynomial }

pub data Fraction { numerator: Polynomial, denominator: Nat }

// An outer term, or what's left of it once its shortest cycles have been factored out.
data Term { cycles: [Cycles], coefficient: Nat }

// Substitutes `inner / inner_denominator` into `outer`.
pub fn nest(outer: Polynomial, inner: Polynomial, inner_denominator: Nat) -> Fraction {
  // Each cycle brings one factor of the denominator, so terms with fewer cycles are scaled up.
  var most_cycles: Size = 0
  for cycle_type, _ in outer.terms { most_cycles = max(most_cycles, cycle_count(cycle_type)) }

  var terms = List<Term>()
  for cycles, coefficient in outer.terms {
    scale = inner_denominator.pow(most_cycles - cycle_count(cycles))
    terms.push(Term { cycles, coefficient: coefficient.mul(scale) })
  }

  Fraction { numerator: substitute(terms, inner), denominator: inner_denominator.pow(most_cycles) }
}

// This is Horner's rule in each variable in turn. Like terms merge early, and each multiplication
// has the small inner polynomial on one side, so it's much faster than expanding each term alone.
fn substitute(terms: [Term], inner: Polynomial) -> Polynomial {
  var total = Polynomial.zero(), rests = Map<Positive, Map<Size, List<Term>>>()
  for term in terms {
    if term.cycles.first() is some(shortest) {
      rest = Term { cycles: term.cycles[1..], coefficient: term.coefficient }
      rests.get_or_insert(shortest.length, Map()).get_or_insert(shortest.count, []).push(rest)
    } else {
      total.add_term([], term.coefficient)
    }
  }

  for length, rests_by_count in rests {
    stretched = inner.stretched(length)
    counts = rests_by_count.keys().sorted()
    var sum = Polynomial.zero()
    for at, count in reverse counts {
      // allow(may-not-terminate): Each level takes one cycle length off every term.
      sum.add(substitute(rests_by_count[count], inner))
      sum = sum.times_power(stretched, count - if at == 0 { 0 } else { counts[at - 1] })
    }

    total.add(sum)
  }

  total
}
