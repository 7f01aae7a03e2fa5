// Substitutes one polynomial into another, which is called plethysm.
//
// Where an outer symmetry moves some copies of the inner structure around a cycle of length n, an
// inner cycle only closes after n times as many steps. So each outer variable a(n) is replaced by
// the inner polynomial with every cycle stretched n times.

part proofs/horner

import big { Nat, power }
import ./cycle_type { CycleType, Cycles, Positive, cycle_count, cycles_in, positions_in }
import ./polynomial { Polynomial, Span, exactly, sum_at, term_at }

pub data Fraction { numerator: Polynomial, denominator: Nat }

// An outer term, or what's left of it once its shortest cycles have been factored out.
data Term { cycles: [Cycles], coefficient: Nat }

// Terms that had cycles of one length factored out, by how many of those cycles they had.
type Rests = Map<Size, List<Term>>

// Substitutes `inner / inner_denominator` into `outer`.
pub fn nest(outer: Polynomial, inner: Polynomial, inner_denominator: Nat) -> Fraction {
  claim if inner_denominator.value() > 0 { result.denominator.value() > 0 }
  claim every x: Int {
    every y: Nat {
      if inner.value_at(x) == y.value() * inner_denominator.value() {
        result.numerator.value_at(x) == outer.value_at(y.value()) * result.denominator.value()
      }
    }
  }

  claim every copies: Span {
    every each_copy: Span {
      if outer.spans(copies) and is_span_of(inner, each_copy) {
        result.numerator.spans(copies.times(each_copy))
      }
    }
  }

  // Each cycle brings one factor of the denominator, so terms with fewer cycles are scaled up.
  var most_cycles: Size = 0
  for cycle_type, _ in outer.terms { most_cycles = max(most_cycles, cycle_count(cycle_type)) }

  var terms = List<Term>()
  for cycles, coefficient in outer.terms {
    // This is what clears the denominator below.
    invariant are_scaled(terms, outer.terms.entry_list(), inner_denominator.value(), most_cycles)

    scale = inner_denominator.pow(most_cycles - cycle_count(cycles))
    terms.push(Term { cycles, coefficient: coefficient.mul(scale) })
  }

  denominator = inner_denominator.pow(most_cycles)
  prove every y: Nat {
    total_at(terms, y.value() * inner_denominator.value())
      == outer.value_at(y.value()) * denominator.value()
  } by {
    scaling_clears_denominator(
      terms,
      outer.terms.entry_list(),
      y.value(),
      inner_denominator.value(),
      most_cycles,
    )
  }

  Fraction { numerator: substitute(terms, inner), denominator }
}

// This is Horner's rule in each variable in turn. Like terms merge early, and each multiplication
// has the small inner polynomial on one side, so it's much faster than expanding each term alone.
fn substitute(terms: [Term], inner: Polynomial) -> Polynomial {
  claim every x: Int { result.value_at(x) == total_at(terms, inner.value_at(x)) }
  claim every copies: Span {
    every each_copy: Span {
      if all_span(terms, copies) and is_span_of(inner, each_copy) {
        result.spans(copies.times(each_copy))
      }
    }
  }

  var total = Polynomial.zero(), rests = Map<Positive, Rests>()
  for at, term in terms {
    invariant every x: Int {
      total.value_at(x) + all_rests_at(rests.entry_list(), inner.value_at(x))
        == total_at(terms[..at], inner.value_at(x))
    }

    invariant every copies: Span {
      every each_copy: Span {
        if all_span(terms, copies) and is_span_of(inner, each_copy) {
          total.spans(copies.times(each_copy))
        }
      }
    }

    invariant every copies: Span {
      if all_span(terms, copies) {
        every length, group in rests { rests_span(length, group, copies) }
      }
    }

    if term.cycles.first() is some(shortest) {
      rest = Term { cycles: term.cycles[1..], coefficient: term.coefficient }
      spec before = rests
      rests.get_or_insert(shortest.length, Map()).get_or_insert(shortest.count, []).push(rest)
      prove every x: Int {
        all_rests_at(rests.entry_list(), inner.value_at(x))
          == all_rests_at(before.entry_list(), inner.value_at(x))
            + term_at(term.cycles, term.coefficient, inner.value_at(x))
      } by {
        rest_is_filed(before, rests, term, inner.value_at(x))
      }
    } else {
      total.add_term([], term.coefficient)
    }
  }

  for length, rests_by_count in rests {
    invariant every x: Int {
      total.value_at(x) + all_rests_at(_rest.entry_list(), inner.value_at(x))
        == total_at(terms, inner.value_at(x))
    }

    invariant every copies: Span {
      every each_copy: Span {
        if all_span(terms, copies) and is_span_of(inner, each_copy) {
          total.spans(copies.times(each_copy))
        }
      }
    }

    // allow(may-not-terminate): Each level takes one cycle length off every term.
    total.add(substitute_powers(length, rests_by_count, inner))
  }

  total
}

// Multiplies the rests by the powers of the variable for this length that were factored out of
// them.
fn substitute_powers(length: Positive, rests: Rests, inner: Polynomial) -> Polynomial {
  claim every x: Int { result.value_at(x) == rests_at(rests, inner.value_at(x)) }
  claim every copies: Span {
    every each_copy: Span {
      if rests_span(length, rests, copies) and is_span_of(inner, each_copy) {
        result.spans(copies.times(each_copy))
      }
    }
  }

  stretched = inner.stretched(length)
  counts = rests.keys().sorted()
  var sum = Polynomial.zero()
  for at, count in reverse counts {
    invariant every x: Int {
      sum.value_at(x) * power(inner.value_at(x), if at == 0 { 0 } else { counts[at - 1] })
        == some_rests_at(rests, counts[at..], inner.value_at(x))
    }

    invariant every copies: Span {
      every each_copy: Span {
        if rests_span(length, rests, copies) and is_span_of(inner, each_copy) {
          sum.spans(
            without(copies, length, if at == 0 { 0 } else { counts[at - 1] }).times(each_copy)
          )
        }
      }
    }

    lower = if at == 0 { 0 } else { counts[at - 1] }
    spec higher = sum
    sum.add(substitute(rests[count], inner))
    spec added = sum
    sum = sum.times_power(stretched, count - lower)
    prove every copies: Span {
      every each_copy: Span {
        if rests_span(length, rests, copies) and is_span_of(inner, each_copy) {
          sum.spans(without(copies, length, lower).times(each_copy))
        }
      }
    } by {
      prove added.spans(without(copies, length, count).times(each_copy))
      spans_move_down(copies, each_copy, length, count, lower)
    }

    prove every x: Int {
      sum.value_at(x) * power(inner.value_at(x), lower)
        == some_rests_at(rests, counts[at..], inner.value_at(x))
    } by {
      horner_step(
        rests,
        counts[at..],
        inner.value_at(x),
        higher.value_at(x),
        sum.value_at(x),
        lower,
      )
    }
  }

  prove every x: Int {
    some_rests_at(rests, counts, inner.value_at(x)) == rests_at(rests, inner.value_at(x))
  } by {
    every_count_is_visited(rests, counts, inner.value_at(x))
  }

  sum
}

// The claims are written in terms of these definitions, which are never compiled. Each is a value
// when every outer variable is y.

spec fn total_at(terms: [Term], y: Int) -> Int {
  terms.sum(term => term_at(term.cycles, term.coefficient, y))
}

spec fn rests_at(rests: Rests, y: Int) -> Int {
  rests.entry_list().sum(entry => power(y, entry.key) * total_at(entry.value, y))
}

spec fn all_rests_at(all: [MapEntry<Positive, Rests>], y: Int) -> Int {
  all.sum(entry => rests_at(entry.value, y))
}

pub spec fn is_span_of(inner: Polynomial, span: Span) -> Bool {
  0 <= span.fewest <= span.most and inner.spans(span)
}

spec fn all_span(terms: [Term], span: Span) -> Bool {
  every term in terms { span.has(positions_in(term.cycles)) }
}

// What's left of the span once some cycles have been factored out.
spec fn without(span: Span, length: Int, count: Int) -> Span { span.plus(exactly(-length * count)) }

spec fn rests_span(length: Int, rests: Rests, span: Span) -> Bool {
  every count, terms in rests { all_span(terms, without(span, length, count)) }
}
