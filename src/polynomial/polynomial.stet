// Polynomials in a1, a2, a3 and so on, whose coefficients are whole numbers of any size.

part proofs/polynomial

import big { Nat, power }
import ../arithmetic/numbers { Binomials, binomial, divide_exactly, nat }
import ../specs/colorings { colorings }
import ../specs/substitution {
  Point, monomial_on, monomials_multiply, power_of_both, repeating_raises,
  stretching_moves_the_point, sum_on, term_on, uniform_monomial,
}
import ./cycle_type {
  CycleType, Cycles, Positive, combine, cycle_count, cycles_in, lengths_in, positions_in, repeat,
  stretch,
}

// No coefficient is 0, so equal polynomials have equal maps.
pub type Polynomial { pub readonly terms: Map<CycleType, Nat> }
  claim every _, coefficient in @terms { coefficient.value() > 0 }

pub fn Polynomial.zero() -> Polynomial { Polynomial { terms: Map() } }

pub fn Polynomial.single(cycle_type: CycleType, coefficient: Nat) -> Polynomial {
  claim every x: Point { result.value_on(x) == term_on(cycle_type, coefficient, x) }
  claim result.spans(exactly(positions_in(cycle_type)))

  var single = Polynomial.zero()
  single.add_term(cycle_type, coefficient)
  single
}

pub fn Polynomial.add_term(edit self, cycle_type: CycleType, coefficient: Nat) {
  claim every x: Point {
    @value_on(x) == (old self).value_on(x) + term_on(cycle_type, coefficient, x)
  }

  claim every span: Span {
    if (old self).spans(span) and span.has(positions_in(cycle_type)) { @spans(span) }
  }

  claim every amounts: List<Int> {
    @with_amounts(amounts)
      == (old self).with_amounts(amounts) + term_with(cycle_type, coefficient, amounts)
  }

  if coefficient.is_zero() { return }
  spec before = @terms.entry_list()
  edit total = @terms.get_or_insert(cycle_type, Nat.zero())
  total = total.add(coefficient)

  spec after = @terms[cycle_type]
  prove identical(@terms.entry_list(), map_with_entry(before, cycle_type, after))
  prove every x: Point {
    @value_on(x) == sum_on(before, x) + term_on(cycle_type, coefficient, x)
  } by {
    map_sum_with(before, cycle_type, after, term => term_on(term.key, term.value, x))
  }

  prove every amounts: List<Int> {
    @with_amounts(amounts)
      == sum_with_amounts(before, amounts) + term_with(cycle_type, coefficient, amounts)
  } by {
    map_sum_with(before, cycle_type, after, term => term_with(term.key, term.value, amounts))
  }
}

pub fn Polynomial.add(edit self, other: Polynomial) {
  claim every x: Point { @value_on(x) == (old self).value_on(x) + other.value_on(x) }
  claim every span: Span {
    if (old self).spans(span) and other.spans(span) { @spans(span) }
  }

  for cycle_type, coefficient in other.terms {
    invariant every x: Point {
      @value_on(x) == (old self).value_on(x) + other.value_on(x) - sum_on(_rest.entry_list(), x)
    }

    @add_term(cycle_type, coefficient)
  }
}

// Adds `other` times `factor`.
pub fn Polynomial.add_scaled(edit self, other: Polynomial, factor: Nat) {
  claim every x: Point {
    @value_on(x) == (old self).value_on(x) + factor.value() * other.value_on(x)
  }

  claim every amounts: List<Int> {
    @with_amounts(amounts)
      == (old self).with_amounts(amounts) + factor.value() * other.with_amounts(amounts)
  }

  claim every span: Span {
    if (old self).spans(span) and other.spans(span) { @spans(span) }
  }

  for cycle_type, coefficient in other.terms {
    invariant every x: Point {
      @value_on(x)
        == (old self).value_on(x)
          + factor.value() * (other.value_on(x) - sum_on(_rest.entry_list(), x))
    }

    invariant every amounts: List<Int> {
      @with_amounts(amounts)
        == (old self).with_amounts(amounts) + factor.value() * (
          other.with_amounts(amounts) - sum_with_amounts(_rest.entry_list(), amounts)
        )
    }

    // Without this step, the proof takes a long search.
    scaled = coefficient.mul(factor)
    prove every x: Point {
      term_on(cycle_type, scaled, x) == factor.value() * term_on(cycle_type, coefficient, x)
    }

    @add_term(cycle_type, scaled)
  }
}

pub fn Polynomial.times(self, other: Polynomial) -> Polynomial {
  claim every x: Point { result.value_on(x) == @value_on(x) * other.value_on(x) }
  claim every ours: Span {
    every theirs: Span {
      if @spans(ours) and other.spans(theirs) { result.spans(ours.plus(theirs)) }
    }
  }

  var product = Polynomial.zero()
  for cycle_type, coefficient in @terms {
    invariant every x: Point {
      product.value_on(x) == (@value_on(x) - sum_on(_rest.entry_list(), x)) * other.value_on(x)
    }

    product.add_times_term(other, cycle_type, coefficient)
  }

  product
}

// Adds `other` times one term.
fn Polynomial.add_times_term(edit self, other: Polynomial, monomial: CycleType, factor: Nat) {
  claim every x: Point {
    @value_on(x) == (old self).value_on(x) + term_on(monomial, factor, x) * other.value_on(x)
  }

  claim every ours: Span {
    every theirs: Span {
      if (old self).spans(ours.plus(theirs))
          and ours.has(positions_in(monomial))
          and other.spans(theirs) {
        @spans(ours.plus(theirs))
      }
    }
  }

  for cycle_type, coefficient in other.terms {
    invariant every x: Point {
      @value_on(x)
        == (old self).value_on(x)
          + term_on(monomial, factor, x) * (other.value_on(x) - sum_on(_rest.entry_list(), x))
    }

    combined = combine(cycle_type, monomial)
    product = coefficient.mul(factor)
    prove every x: Point {
      term_on(combined, product, x)
        == term_on(monomial, factor, x) * term_on(cycle_type, coefficient, x)
    } by {
      monomials_multiply(combined, cycle_type, monomial, x)
    }

    @add_term(combined, product)
  }
}

pub fn Polynomial.times_power(take self, base: Polynomial, exponent: Positive) -> Polynomial {
  claim every x: Point {
    result.value_on(x) == (old self).value_on(x) * power(base.value_on(x), exponent)
  }

  claim every ours: Span {
    every theirs: Span {
      if (old self).spans(ours) and base.spans(theirs) {
        result.spans(ours.plus(theirs.times(exactly(exponent))))
      }
    }
  }

  // The power of one term is one term, and its exponent may be far too large to count up to.
  if base.terms.size == 1 {
    return @times(term_power(base.terms.key_at(0), base.terms.value_at(0), exponent))
  }

  if @terms.size < exponent { return @times(base.raised(exponent)) }

  // With many terms and few factors, this multiplies fewer pairs of terms than raising the base
  // does.
  var product = self
  for done in 0..exponent {
    invariant every x: Point {
      product.value_on(x) == (old self).value_on(x) * power(base.value_on(x), done)
    }

    product = product.times(base)
  }

  product
}

// Raises a polynomial of several terms to a power, by the binomial theorem. The term that's set
// apart has the longest cycle. Usually no other has one as long, so each product is a new term of
// the result, and the work is in proportion to the result's size.
fn Polynomial.raised(self, exponent: Positive) -> Polynomial {
  claim every x: Point { result.value_on(x) == power(@value_on(x), exponent) }
  claim every span: Span {
    if @spans(span) { result.spans(span.times(exactly(exponent))) }
  }

  apart = @terms.keys().max_by(cycle_type => cycle_type.last()?.length else 0) else return self
  coefficient = @terms[apart]
  others = @without(apart)

  var sum = Polynomial.zero(), others_power = Polynomial.single([], nat(1)), binomials = Binomials()
  for taken in 0..exponent {
    invariant every x: Point {
      others_power.value_on(x) == power(others.value_on(x), taken)
        and sum.value_on(x)
          == expansion(taken, exponent, term_on(apart, coefficient, x), others.value_on(x))
    }

    invariant every span: Span {
      if @spans(span) {
        others_power.spans(span.times(exactly(taken))) and sum.spans(span.times(exactly(exponent)))
      }
    }

    left = exponent - taken
    monomial = repeat(apart, left)
    factor = coefficient.pow(left).mul(binomials.choose(exponent, taken))
    prove every x: Point {
      term_on(monomial, factor, x)
        == binomial(exponent, taken) * power(term_on(apart, coefficient, x), left)
    } by {
      repeating_raises(monomial, apart, left, x)
      power_of_both(coefficient.value(), monomial_on(apart, x), left)
    }

    prove every span: Span {
      span.times(exactly(left)).plus(span.times(exactly(taken))) == span.times(exactly(exponent))
        and if @spans(span) { span.times(exactly(left)).has(positions_in(monomial)) }
    }

    sum.add_times_term(others_power, monomial, factor)
    others_power = others_power.times(others)
  }

  sum.add(others_power)
  prove every x: Point { sum.value_on(x) == power(@value_on(x), exponent) } by {
    binomial_theorem(exponent, term_on(apart, coefficient, x), others.value_on(x))
  }

  sum
}

fn Polynomial.without(self, cycle_type: CycleType) -> Polynomial {
  proved require @terms.has(cycle_type)
  claim every x: Point {
    result.value_on(x) == @value_on(x) - term_on(cycle_type, @terms[cycle_type], x)
  }

  claim every span: Span {
    if @spans(span) { result.spans(span) }
  }

  var terms = copy @terms
  _ = terms.swap_remove(cycle_type)
  Polynomial { terms }
}

fn term_power(cycle_type: CycleType, coefficient: Nat, exponent: Positive) -> Polynomial {
  claim every x: Point {
    result.value_on(x) == power(term_on(cycle_type, coefficient, x), exponent)
  }

  claim every span: Span {
    if span.has(positions_in(cycle_type)) { result.spans(span.times(exactly(exponent))) }
  }

  raised = repeat(cycle_type, exponent)
  prove every x: Point {
    power(term_on(cycle_type, coefficient, x), exponent)
      == power(coefficient.value(), exponent) * monomial_on(raised, x)
  } by {
    repeating_raises(raised, cycle_type, exponent, x)
    power_of_both(coefficient.value(), monomial_on(cycle_type, x), exponent)
  }

  Polynomial.single(raised, coefficient.pow(exponent))
}

// Returns this polynomial with every cycle `factor` times as long.
pub fn Polynomial.stretched(self, factor: Positive) -> Polynomial {
  claim every x: Point { result.value_on(x) == @value_on(x.stretched(factor)) }
  claim every span: Span {
    if @spans(span) { result.spans(span.times(exactly(factor))) }
  }

  var stretched = Polynomial.zero()
  for cycle_type, coefficient in @terms {
    invariant every x: Point {
      stretched.value_on(x)
        == @value_on(x.stretched(factor)) - sum_on(_rest.entry_list(), x.stretched(factor))
    }

    longer = stretch(cycle_type, factor)
    prove every x: Point {
      monomial_on(longer, x) == monomial_on(cycle_type, x.stretched(factor))
    } by {
      stretching_moves_the_point(longer, cycle_type, factor, x)
    }

    stretched.add_term(longer, coefficient)
  }

  stretched
}

// Returns the value when every variable is x.
pub fn Polynomial.evaluate(self, x: Nat) -> Nat {
  claim result.value() == @value_at(x.value())

  var total = Nat.zero()
  for cycle_type, coefficient in @terms {
    total = total.add(coefficient.mul(x.pow(cycle_count(cycle_type))))
  }

  total
}

// Returns the largest number that divides `number` and every coefficient.
pub fn Polynomial.common_factor(self, number: Nat) -> Nat {
  one = nat(1)
  var factor = number
  for _, coefficient in @terms {
    if factor == one { break }
    factor = factor.gcd(coefficient)
  }

  factor
}

// The divisor has to divide every coefficient.
pub fn Polynomial.divided_by(self, divisor: Nat) -> Polynomial {
  claim every x: Point { result.value_on(x) * divisor.value() == @value_on(x) }
  claim every amounts: List<Int> {
    result.with_amounts(amounts) * divisor.value() == @with_amounts(amounts)
  }

  claim every span: Span {
    if @spans(span) { result.spans(span) }
  }

  var quotient = Polynomial.zero()
  for cycle_type, coefficient in @terms {
    invariant every x: Point {
      quotient.value_on(x) * divisor.value() == @value_on(x) - sum_on(_rest.entry_list(), x)
    }

    invariant every amounts: List<Int> {
      quotient.with_amounts(amounts) * divisor.value()
        == @with_amounts(amounts) - sum_with_amounts(_rest.entry_list(), amounts)
    }

    divided = divide_exactly(coefficient, divisor)
    prove every x: Point {
      term_on(cycle_type, divided, x) * divisor.value() == term_on(cycle_type, coefficient, x)
    }

    prove every amounts: List<Int> {
      term_with(cycle_type, divided, amounts) * divisor.value()
        == term_with(cycle_type, coefficient, amounts)
    }

    quotient.add_term(cycle_type, divided)
  }

  quotient
}

// The claims are written in terms of these definitions, which are never compiled.

// The value when each variable has its own.
pub spec fn Polynomial.value_on(self, point: Point) -> Int { sum_on(@terms.entry_list(), point) }

// The value when every variable is x.
pub spec fn Polynomial.value_at(self, x: Int) -> Int { sum_at(@terms.entry_list(), x) }

pub spec fn sum_at(terms: [MapEntry<CycleType, Nat>], x: Int) -> Int {
  terms.sum(term => term_at(term.key, term.value, x))
}

pub spec fn term_at(cycle_type: [Cycles], coefficient: Nat, x: Int) -> Int {
  coefficient.value() * power(x, cycles_in(cycle_type))
}

// The sum, over the terms, of the coefficient times the colorings of its cycles that have these
// amounts. It's the coefficient of x^amounts[0] y^amounts[1] … when each a(n) is x^n + y^n + ….
pub spec fn Polynomial.with_amounts(self, amounts: [Int]) -> Int {
  sum_with_amounts(@terms.entry_list(), amounts)
}

pub spec fn sum_with_amounts(terms: [MapEntry<CycleType, Nat>], amounts: [Int]) -> Int {
  terms.sum(term => term_with(term.key, term.value, amounts))
}

pub spec fn term_with(cycle_type: [Cycles], coefficient: Nat, amounts: [Int]) -> Int {
  coefficient.value() * colorings(lengths_in(cycle_type), amounts)
}

// A range for the number of positions that a term has. Only a sum's terms differ in that.
pub spec data Span { fewest: Int, most: Int }

pub spec fn exactly(positions: Int) -> Span { Span { fewest: positions, most: positions } }

pub spec fn Span.has(self, positions: Int) -> Bool { @fewest <= positions <= @most }

pub spec fn Span.plus(self, other: Span) -> Span {
  Span { fewest: @fewest + other.fewest, most: @most + other.most }
}

pub spec fn Span.times(self, other: Span) -> Span {
  Span { fewest: @fewest * other.fewest, most: @most * other.most }
}

pub spec fn Polynomial.spans(self, span: Span) -> Bool {
  every cycle_type, _ in @terms { span.has(positions_in(cycle_type)) }
}

pub proof fn uniform_sum(terms: [MapEntry<CycleType, Nat>], point: Point, x: Int) {
  require point.is_uniform(x)
  claim sum_on(terms, point) == sum_at(terms, x)

  prove every term in terms {
    term_on(term.key, term.value, point) == term_at(term.key, term.value, x)
  } by {
    uniform_monomial(term.key, point, x)
  }
}
