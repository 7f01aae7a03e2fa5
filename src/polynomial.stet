// Polynomials in a1, a2, a3 and so on, whose coefficients are whole numbers of any size.

import big { Nat, power }
import ./cycle_type { CycleType, Cycles, Positive, combine, cycle_count }
import ./numbers { divide_exactly, nat }

// No coefficient is 0, so equal polynomials have equal maps.
pub type Polynomial { pub readonly terms: Map<CycleType, Nat> }
  claim every _, coefficient in @terms { coefficient.value() > 0 }

pub fn Polynomial.zero() -> Polynomial { Polynomial { terms: Map() } }

pub fn Polynomial.single(cycle_type: CycleType, coefficient: Nat) -> Polynomial {
  var single = Polynomial.zero()
  single.add_term(cycle_type, coefficient)
  single
}

pub fn Polynomial.add_term(edit self, cycle_type: CycleType, coefficient: Nat) {
  if coefficient.is_zero() { return }
  edit total = @terms.get_or_insert(cycle_type, Nat.zero())
  total = total.add(coefficient)
}

pub fn Polynomial.add(edit self, other: Polynomial) {
  for cycle_type, coefficient in other.terms { @add_term(cycle_type, coefficient) }
}

// Adds `other` times `factor`.
pub fn Polynomial.add_scaled(edit self, other: Polynomial, factor: Nat) {
  for cycle_type, coefficient in other.terms { @add_term(cycle_type, coefficient.mul(factor)) }
}

pub fn Polynomial.times(self, other: Polynomial) -> Polynomial {
  var product = Polynomial.zero()
  for cycle_type, coefficient in @terms { product.add_times_term(other, cycle_type, coefficient) }
  product
}

// Adds `other` times one term.
fn Polynomial.add_times_term(edit self, other: Polynomial, monomial: CycleType, factor: Nat) {
  for cycle_type, coefficient in other.terms {
    @add_term(combine(cycle_type, monomial), coefficient.mul(factor))
  }
}

pub fn Polynomial.times_power(take self, base: Polynomial, exponent: Positive) -> Polynomial {
  // The power of one term is one term, and its exponent may be far too large to count up to.
  if base.terms.size == 1 {
    raised = base.terms.key_at(0).map(cycles => Cycles { ..cycles, count: cycles.count * exponent })
    return @times(Polynomial.single(raised, base.terms.value_at(0).pow(exponent)))
  }

  // With several variables, squaring multiplies more pairs of terms than this does.
  var product = self
  for _ in 0..exponent { product = product.times(base) }
  product
}

// Returns this polynomial with every cycle `factor` times as long.
pub fn Polynomial.stretched(self, factor: Positive) -> Polynomial {
  var stretched = Polynomial.zero()
  for cycle_type, coefficient in @terms {
    longer = cycle_type.map(cycles => Cycles { ..cycles, length: cycles.length * factor })
    stretched.add_term(longer, coefficient)
  }

  stretched
}

// Returns the value when every variable is x.
pub fn Polynomial.evaluate(self, x: Nat) -> Nat {
  claim result.value() == @value_at(x.value())

  var total = Nat.zero()
  for cycle_type, coefficient in @terms {
    total = total.add(coefficient.mul(x.pow(cycle_count(cycle_type))))
  }

  total
}

// Returns the largest number that divides `number` and every coefficient.
pub fn Polynomial.common_factor(self, number: Nat) -> Nat {
  one = nat(1)
  var factor = number
  for _, coefficient in @terms {
    if factor == one { break }
    factor = factor.gcd(coefficient)
  }

  factor
}

// The divisor has to divide every coefficient.
pub fn Polynomial.divided_by(self, divisor: Nat) -> Polynomial {
  var quotient = Polynomial.zero()
  for cycle_type, coefficient in @terms {
    quotient.add_term(cycle_type, divide_exactly(coefficient, divisor))
  }

  quotient
}

// The value when every variable is x. It's for claims, and is never compiled.
pub spec fn Polynomial.value_at(self, x: Int) -> Int {
  @terms.entry_list().sum(term => term.value.value() * monomial_at(term.key, x))
}

pub spec fn monomial_at(cycle_type: [Cycles], x: Int) -> Int {
  power(x, cycle_type.sum(cycles => cycles.count))
}

pub proof fn Polynomial.is_at_least_its_term(self, cycle_type: CycleType, x: Int) {
  require @terms.has(cycle_type), x >= 0
  claim @value_at(x) >= monomial_at(cycle_type, x)
}
