// The arithmetic that cycle indexes need and big.Nat doesn't have.

import big { Nat, power }

pub fn nat(number: Int) -> Nat {
  require number >= 0
  claim result.value() == number

  Nat.from_u64(u64(number))
}

// For divisions that the mathematics says leave nothing over. A remainder means a bug in this
// package, so it panics and never rounds.
pub fn divide_exactly(number: Nat, divisor: Nat) -> Nat {
  claim divisor.value() > 0 and result.value() * divisor.value() == number.value()

  division = number.div_rem(divisor) else panic("an exact division was by zero")
  if not division.remainder.is_zero() { panic("an exact division left a remainder") }
  division.quotient
}

// Returns top * (top - 1) * ..., with `count` factors. Splitting them in halves keeps the two sides
// of each multiplication about the same size, which is much faster for a long product.
pub fn falling_factorial(top: Size, count: Size) -> Nat {
  require count <= top
  decreases count

  if count == 0 { return nat(1) }
  if count == 1 { return nat(top) }
  half = count / 2
  falling_factorial(top, half).mul(falling_factorial(top - half, count - half))
}

// Remembers the binomial coefficients that have been asked for, by (total, chosen).
pub data Binomials { known: Map<(Size, Size), Nat> = Map() }

// Returns the number of ways to choose `chosen` things out of `total`.
pub fn Binomials.choose(edit self, total: Size, chosen: Size) -> Nat {
  require chosen <= total

  fewer = min(chosen, total - chosen)
  if fewer == 0 { return nat(1) }
  if @known.get((total, fewer)) is some(ways) { return ways }

  // They're often wanted in runs, and a step from a neighbor is far cheaper than starting afresh.
  ways = if @known.get((total, fewer - 1)) is some(below) {
    divide_exactly(below.mul(nat(total - fewer + 1)), nat(fewer))
  } else if @known.get((total, fewer + 1)) is some(above) {
    divide_exactly(above.mul(nat(fewer + 1)), nat(total - fewer))
  } else {
    divide_exactly(falling_factorial(total, fewer), falling_factorial(fewer, fewer))
  }

  @known[(total, fewer)] = ways
  ways
}

pub proof fn power_is_large(base: Int, exponent: Int, bits: Int) {
  require base >= 2, bits >= 0, exponent >= bits + 63
  claim power(base, exponent) >= (1 << 63) * power(2, bits)

  power_grows_with_base(base, exponent)
  big.power_of_two_is_monotonic(bits + 63, exponent)
}

proof fn power_grows_with_base(base: Int, exponent: Int) {
  require base >= 2
  claim power(base, exponent) >= power(2, exponent)
}

pub proof fn power_of_term(coefficient: Int, x: Int, degree: Int, exponent: Int) {
  require degree >= 0, exponent >= 0
  claim power(coefficient * power(x, degree), exponent)
    == power(coefficient, exponent) * power(x, degree * exponent)
  decreases exponent

  if exponent > 0 {
    power_of_term(coefficient, x, degree, exponent - 1)
    big.exponents_add(x, degree * (exponent - 1), degree)
  }
}
