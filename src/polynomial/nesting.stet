// Substitutes one polynomial into another, which is called plethysm.
//
// Where an outer symmetry moves some copies of the inner structure around a cycle of length n, an
// inner cycle only closes after n times as many steps. So each outer variable a(n) is replaced by
// the inner polynomial with every cycle stretched n times.

part proofs/nesting

import big { Nat, power }
import ../specs/substitution {
  Point, any_power_clears, cleared_on, first_cycles_factor_out, have_few_cycles, term_on,
  variable_around,
}
import ./cycle_type { CycleType, Cycles, Positive, cycle_count, cycles_in, positions_in }
import ./polynomial { Polynomial, Span, exactly }

pub data Fraction { numerator: Polynomial, denominator: Nat }

// An outer term, or what's left of it once its shortest cycles have been factored out.
data Term { cycles: [Cycles], coefficient: Nat }

// Terms that had cycles of one length factored out, by how many of those cycles they had.
type Rests = Map<Size, List<Term>>

// Substitutes `inner / inner_denominator` into `outer`.
pub fn nest(outer: Polynomial, inner: Polynomial, inner_denominator: Nat) -> Fraction {
  claim if inner_denominator.value() > 0 { result.denominator.value() > 0 }
  claim every x: Point {
    every most: Size {
      if have_few_cycles(outer.terms.entry_list(), most) and inner_denominator.value() > 0 {
        result.numerator.value_on(x) * power(inner_denominator.value(), most)
          == cleared_on(outer.terms.entry_list(), around(inner, x), inner_denominator.value(), most)
            * result.denominator.value()
      }
    }
  }

  claim every copies: Span {
    every copy_span: Span {
      if outer.spans(copies) and is_span_of(inner, copy_span) {
        result.numerator.spans(copies.times(copy_span))
      }
    }
  }

  // Each cycle brings one factor of the denominator, so terms with fewer cycles are scaled up.
  var most_cycles: Size = 0
  for cycle_type, _ in outer.terms { most_cycles = max(most_cycles, cycle_count(cycle_type)) }

  var terms = List<Term>()
  for cycles, coefficient in outer.terms {
    // This is what clears the denominator below.
    invariant are_scaled(terms, outer.terms.entry_list(), inner_denominator.value(), most_cycles)

    scale = inner_denominator.pow(most_cycles - cycle_count(cycles))
    terms.push(Term { cycles, coefficient: coefficient.mul(scale) })
  }

  denominator = inner_denominator.pow(most_cycles)
  prove every y: Point {
    every most: Size {
      if have_few_cycles(outer.terms.entry_list(), most) {
        total_on(terms, y) * power(inner_denominator.value(), most)
          == cleared_on(outer.terms.entry_list(), y, inner_denominator.value(), most)
            * denominator.value()
      }
    }
  } by {
    scaling_clears_denominator(
      terms,
      outer.terms.entry_list(),
      y,
      inner_denominator.value(),
      most_cycles,
    )
    any_power_clears(outer.terms.entry_list(), y, inner_denominator.value(), most_cycles, most)
  }

  Fraction { numerator: substitute(terms, inner), denominator }
}

// This is Horner's rule in each variable in turn. Like terms merge early, and each multiplication
// has the small inner polynomial on one side, so it's much faster than expanding each term alone.
fn substitute(terms: [Term], inner: Polynomial) -> Polynomial {
  claim every x: Point { result.value_on(x) == total_on(terms, around(inner, x)) }
  claim every copies: Span {
    every copy_span: Span {
      if all_span(terms, copies) and is_span_of(inner, copy_span) {
        result.spans(copies.times(copy_span))
      }
    }
  }

  var total = Polynomial.zero(), rests = Map<Positive, Rests>()
  for at, term in terms {
    invariant every x: Point {
      total.value_on(x) + all_rests_on(rests.entry_list(), around(inner, x))
        == total_on(terms[..at], around(inner, x))
    }

    invariant every copies: Span {
      every copy_span: Span {
        if all_span(terms, copies) and is_span_of(inner, copy_span) {
          total.spans(copies.times(copy_span))
        }
      }
    }

    invariant every copies: Span {
      if all_span(terms, copies) {
        every length, group in rests { rests_span(length, group, copies) }
      }
    }

    if term.cycles.first() is some(shortest) {
      rest = Term { cycles: term.cycles[1..], coefficient: term.coefficient }
      spec before = rests
      rests.get_or_insert(shortest.length, Map()).get_or_insert(shortest.count, []).push(rest)
      prove every x: Point {
        all_rests_on(rests.entry_list(), around(inner, x))
          == all_rests_on(before.entry_list(), around(inner, x))
            + term_on(term.cycles, term.coefficient, around(inner, x))
      } by {
        rest_is_filed(before, rests, term, around(inner, x))
      }
    } else {
      total.add_term([], term.coefficient)
    }
  }

  for length, rests_by_count in rests {
    invariant every x: Point {
      total.value_on(x) + all_rests_on(_rest.entry_list(), around(inner, x))
        == total_on(terms, around(inner, x))
    }

    invariant every copies: Span {
      every copy_span: Span {
        if all_span(terms, copies) and is_span_of(inner, copy_span) {
          total.spans(copies.times(copy_span))
        }
      }
    }

    // allow(may-not-terminate): Each level takes one cycle length off every term.
    total.add(substitute_powers(length, rests_by_count, inner))
  }

  total
}

// Multiplies the rests by the powers of the variable for this length that were factored out of
// them.
fn substitute_powers(length: Positive, rests: Rests, inner: Polynomial) -> Polynomial {
  claim every x: Point {
    result.value_on(x) == rests_on(length, rests, around(inner, x))
  }

  claim every copies: Span {
    every copy_span: Span {
      if rests_span(length, rests, copies) and is_span_of(inner, copy_span) {
        result.spans(copies.times(copy_span))
      }
    }
  }

  stretched = inner.stretched(length)
  prove every x: Point { stretched.value_on(x) == around(inner, x).variable(length) } by {
    variable_around(x, inner.terms.entry_list(), length)
  }

  counts = rests.keys().sorted()
  var sum = Polynomial.zero()
  for at, count in reverse counts {
    invariant every x: Point {
      sum.value_on(x)
          * power(around(inner, x).variable(length), if at == 0 { 0 } else { counts[at - 1] })
        == some_rests_on(length, rests, counts[at..], around(inner, x))
    }

    invariant every copies: Span {
      every copy_span: Span {
        if rests_span(length, rests, copies) and is_span_of(inner, copy_span) {
          sum.spans(
            without(copies, length, if at == 0 { 0 } else { counts[at - 1] }).times(copy_span)
          )
        }
      }
    }

    lower = if at == 0 { 0 } else { counts[at - 1] }
    spec higher = sum
    sum.add(substitute(rests[count], inner))
    spec added = sum
    sum = sum.times_power(stretched, count - lower)
    prove every copies: Span {
      every copy_span: Span {
        if rests_span(length, rests, copies) and is_span_of(inner, copy_span) {
          sum.spans(without(copies, length, lower).times(copy_span))
        }
      }
    } by {
      prove added.spans(without(copies, length, count).times(copy_span))
      spans_move_down(copies, copy_span, length, count, lower)
    }

    prove every x: Point {
      sum.value_on(x) * power(around(inner, x).variable(length), lower)
        == some_rests_on(length, rests, counts[at..], around(inner, x))
    } by {
      horner_step(
        length,
        rests,
        counts[at..],
        around(inner, x),
        higher.value_on(x),
        sum.value_on(x),
        lower,
      )
    }
  }

  prove every x: Point {
    some_rests_on(length, rests, counts, around(inner, x))
      == rests_on(length, rests, around(inner, x))
  } by {
    every_count_is_visited(length, rests, counts, around(inner, x))
  }

  sum
}

// The claims are written in terms of these definitions, which are never compiled. Each is a value
// when the outer variables are y's.

pub spec fn around(inner: Polynomial, x: Point) -> Point { x.around(inner.terms.entry_list()) }

spec fn total_on(terms: [Term], y: Point) -> Int {
  terms.sum(term => term_on(term.cycles, term.coefficient, y))
}

spec fn filed_on(length: Int, entry: MapEntry<Size, List<Term>>, y: Point) -> Int {
  power(y.variable(length), entry.key) * total_on(entry.value, y)
}

spec fn rests_on(length: Int, rests: Rests, y: Point) -> Int {
  rests.entry_list().sum(entry => filed_on(length, entry, y))
}

spec fn all_rests_on(all: [MapEntry<Positive, Rests>], y: Point) -> Int {
  all.sum(entry => rests_on(entry.key, entry.value, y))
}

pub spec fn is_span_of(inner: Polynomial, span: Span) -> Bool {
  0 <= span.fewest <= span.most and inner.spans(span)
}

spec fn all_span(terms: [Term], span: Span) -> Bool {
  every term in terms { span.has(positions_in(term.cycles)) }
}

// What's left of the span once some cycles have been factored out.
spec fn without(span: Span, length: Int, count: Int) -> Span { span.plus(exactly(-length * count)) }

spec fn rests_span(length: Int, rests: Rests, span: Span) -> Bool {
  every count, terms in rests { all_span(terms, without(span, length, count)) }
}
