// The arithmetic that cycle indexes need and big.Nat doesn't have.

import big { Nat, power }

pub fn nat(number: Int) -> Nat {
  require number >= 0
  claim result.value() == number

  Nat.from_u64(u64(number))
}

// For divisions that the mathematics says leave nothing over. A remainder means a bug in this
// package, so it panics and never rounds.
pub fn divide_exactly(number: Nat, divisor: Nat) -> Nat {
  claim divisor.value() > 0 and result.value() * divisor.value() == number.value()

  division = number.div_rem(divisor) else panic("an exact division was by zero")
  if not division.remainder.is_zero() { panic("an exact division left a remainder") }
  division.quotient
}

// Returns the least number that both divide.
pub fn common_multiple(a: Int, b: Int) -> Int { a / a.gcd(b) * b }

// Returns none if the total is more than any structure has positions.
pub fn total_of(amounts: [Int]) -> Size? {
  claim if result is some(total) { total == amounts.sum() }
  claim if every amount in amounts { amount >= 0 } { (result is none) == (amounts.sum() > 1 << 56) }

  var total: Size = 0
  for amount in amounts { total = try Size.of(try total.checked_add(amount)) }
  total
}

// Returns top * (top - 1) * ..., with `count` factors. Splitting them in halves keeps the two sides
// of each multiplication about the same size, which is much faster for a long product.
pub fn falling_factorial(top: Size, count: Size) -> Nat {
  require count <= top
  claim result.value() == falling(top, count)
  decreases count

  if count == 0 { return nat(1) }
  if count == 1 { return nat(top) }
  half = count / 2
  proof falling_splits(top, half, count)
  falling_factorial(top, half).mul(falling_factorial(top - half, count - half))
}

// Returns (base + 1) * (base + 2) * ..., with `count` factors, split in halves in the same way.
fn product_above(base: Nat, count: Size) -> Nat {
  claim result.value() == falling(base.value() + count, count)
  decreases count

  if count == 0 { return nat(1) }
  if count == 1 { return base.add(nat(1)) }
  half = count / 2
  proof falling_splits(base.value() + count, count - half, count)
  product_above(base, half).mul(product_above(base.add(nat(half)), count - half))
}

// Returns the number of ways to choose how many of `size` things get each color. That's the ways to
// put the things in a row with a divider between one color and the next.
pub fn multisets(size: Size, colors: Nat) -> Nat {
  claim result.value() == multiset_count(size, colors.value())

  dividers = colors.checked_sub(nat(1)) else return nat(Int(size == 0))
  proof binomial_is_symmetric(size + dividers.value(), size)
  if dividers.to_integer().to_int() is some(few) and few < size {
    proof binomial_from_factorials(size + few, few)
    divide_exactly(product_above(nat(size), few), falling_factorial(few, few))
  } else {
    proof binomial_from_factorials(size + dividers.value(), size)
    divide_exactly(product_above(dividers, size), falling_factorial(size, size))
  }
}

// Remembers the binomial coefficients that have been asked for, by (total, chosen).
pub type Binomials { known: Map<(Size, Size), Nat> }
  claim every key, ways in @known { ways.value() == binomial(key.0, key.1) }

pub fn Binomials.new() -> Binomials { Binomials { known: Map() } }

// Returns the number of ways to choose `chosen` things out of `total`.
pub fn Binomials.choose(edit self, total: Size, chosen: Size) -> Nat {
  require chosen <= total
  claim result.value() == binomial(total, chosen)

  fewer = min(chosen, total - chosen)
  proof binomial_is_symmetric(total, chosen)
  if fewer == 0 { return nat(1) }
  if @known.get((total, fewer)) is some(ways) { return ways }

  // They're often wanted in runs, and a step from a neighbor is far cheaper than starting afresh.
  ways = if @known.get((total, fewer - 1)) is some(below) {
    // Neighbors in a row of the triangle differ by this ratio.
    proof binomial_step(total, fewer)
    prove below.value() * (total - fewer + 1) == binomial(total, fewer) * fewer
    divide_exactly(below.mul(nat(total - fewer + 1)), nat(fewer))
  } else if @known.get((total, fewer + 1)) is some(above) {
    proof binomial_step(total, fewer + 1)
    prove above.value() * (fewer + 1) == binomial(total, fewer) * (total - fewer)
    divide_exactly(above.mul(nat(fewer + 1)), nat(total - fewer))
  } else {
    proof binomial_from_factorials(total, fewer)
    divide_exactly(falling_factorial(total, fewer), falling_factorial(fewer, fewer))
  }

  @known[(total, fewer)] = ways
  ways
}

// Pascal's triangle: the last thing is either chosen or it isn't.
pub spec fn binomial(total: Int, chosen: Int) -> Int {
  opaque

  claim result >= 0
  claim if not 0 <= chosen <= total { result == 0 }
  decreases total

  if not 0 <= chosen <= total { return 0 }
  if chosen == 0 { return 1 }
  binomial(total - 1, chosen - 1) + binomial(total - 1, chosen)
}

pub spec fn multiset_count(size: Int, colors: Int) -> Int {
  if size == 0 { 1 } else { binomial(size + colors - 1, size) }
}

pub spec fn falling(top: Int, count: Int) -> Int {
  decreases count

  if count <= 0 { 1 } else { top * falling(top - 1, count - 1) }
}

pub spec fn factorial(count: Int) -> Int {
  opaque

  claim result >= 1
  claim if count >= 0 { result == falling(count, count) } by { falling_runs_out(count, count) }
  claim if count <= 0 { result == 1 }

  max(falling(count, count), 1)
}

pub proof fn falling_splits(top: Int, first: Int, count: Int) {
  require 0 <= first <= count
  claim falling(top, count) == falling(top, first) * falling(top - first, count - first)
  decreases first

  if first > 0 { falling_splits(top - 1, first - 1, count - 1) }
}

pub proof fn falling_runs_out(top: Int, count: Int) {
  require top >= 0
  claim if count > top { falling(top, count) == 0 } else { falling(top, count) > 0 }
  decreases count

  if count > 0 and top > 0 { falling_runs_out(top - 1, count - 1) }
}

pub proof fn binomial_is_symmetric(total: Int, chosen: Int) {
  claim binomial(total, chosen) == binomial(total, total - chosen)
  decreases total

  if total > 0 {
    binomial_is_symmetric(total - 1, chosen - 1)
    binomial_is_symmetric(total - 1, chosen)
  }
}

proof fn binomial_step(total: Int, chosen: Int) {
  claim binomial(total, chosen) * chosen == binomial(total, chosen - 1) * (total - chosen + 1)
  decreases total

  if total > 0 {
    binomial_step(total - 1, chosen - 1)
    binomial_step(total - 1, chosen)
  }
}

pub proof fn binomial_from_factorials(total: Int, chosen: Int) {
  require 0 <= chosen <= total
  claim binomial(total, chosen) * falling(chosen, chosen) == falling(total, chosen)
  decreases chosen

  if chosen > 0 {
    binomial_from_factorials(total, chosen - 1)
    binomial_step(total, chosen)
  }
}

pub proof fn multisets_from_factorials(size: Int, colors: Int) {
  require size >= 0, colors >= 0
  claim falling(size, size) > 0
  claim multiset_count(size, colors) * falling(size, size) == falling(colors + size - 1, size)

  if colors > 0 { binomial_from_factorials(colors + size - 1, size) }
}

pub proof fn choosing_one(total: Int) {
  require total >= 0
  claim binomial(total, 1) == total
}

pub proof fn binomial_is_large(chosen: Int, left: Int, bits: Int) {
  require 0 <= bits <= chosen, bits <= left
  claim binomial(chosen + left, chosen) >= power(2, bits)
  decreases chosen + left

  if chosen > 0 { binomial_is_large(chosen - 1, left, max(bits - 1, 0)) }
  if bits > 0 { binomial_is_large(chosen, left - 1, bits - 1) }
}

pub proof fn powers_of_one(exponent: Int) { claim power(1, exponent) == 1 }

pub proof fn power_is_large(base: Int, exponent: Int, bits: Int) {
  require base >= 2, bits >= 0, exponent >= bits + 63
  claim power(base, exponent) >= (1 << 63) * power(2, bits)

  power_grows_with_base(base, exponent)
  big.power_of_two_is_monotonic(bits + 63, exponent)
}

proof fn power_grows_with_base(base: Int, exponent: Int) {
  require base >= 2
  claim power(base, exponent) >= power(2, exponent)
}

pub proof fn power_of_term(coefficient: Int, x: Int, degree: Int, exponent: Int) {
  require degree >= 0, exponent >= 0
  claim power(coefficient * power(x, degree), exponent)
    == power(coefficient, exponent) * power(x, degree * exponent)
  decreases exponent

  if exponent > 0 {
    power_of_term(coefficient, x, degree, exponent - 1)
    big.exponents_add(x, degree * (exponent - 1), degree)
  }
}
