// Numbers that are rounded to their leading bits, always up or always down. So each is a bound on
// an exact fraction, which may have far too many digits to write out.

part proofs/rounded

import big { Integer, Nat, power }
import ../arithmetic/numbers { falling, falling_factorial, falling_runs_out, falling_splits, nat }
import ../specs/tree

// More `effort` gives closer bounds, without limit.
pub data Rounding { is_up: Bool, effort: Size }

pub fn Rounding.opposite(self) -> Rounding { Rounding { ..self, is_up: not @is_up } }

fn Rounding.bits(self) -> Int { 32 + 32 * @effort }

// The digits times two to the power of the exponent.
pub type Rounded { digits: Nat, exponent: Integer }

pub fn zero() -> Rounded {
  claim every a: Ratio {
    every rounding: Rounding { result.bounds(a, rounding) == rounding.allows(0, a.top) }
  }

  exactly(Nat.zero())
}

pub fn exactly(number: Nat) -> Rounded {
  claim every rounding: Rounding { result.bounds(whole(number.value()), rounding) }

  Rounded { digits: number, exponent: Integer.from_int(0) }
}

pub fn Rounded.plus(self, other: Rounded, rounding: Rounding) -> Rounded {
  claim every a: Ratio {
    every b: Ratio {
      if @bounds(a, rounding) and other.bounds(b, rounding) and a.bottom == b.bottom {
        result.bounds(Ratio { ..a, top: a.top + b.top }, rounding)
      }
    }
  }

  is_larger =
    other.digits.is_zero() or (not @digits.is_zero() and @length().compare(other.length()) > 0)
  exponent = (if is_larger { @length() } else { other.length() }).sub_int(rounding.bits())
  Rounded {
    digits: @digits_at(exponent, rounding).add(other.digits_at(exponent, rounding)),
    exponent,
  }
}

pub fn Rounded.times(self, other: Rounded, rounding: Rounding) -> Rounded {
  claim every a: Ratio {
    every b: Ratio {
      if @bounds(a, rounding) and other.bounds(b, rounding) { result.bounds(a.times(b), rounding) }
    }
  }

  product = Rounded { digits: @digits.mul(other.digits), exponent: @exponent.add(other.exponent) }
  prove every a: Ratio {
    every b: Ratio {
      if @bounds(a, rounding) and other.bounds(b, rounding) { product.bounds(a.times(b), rounding) }
    }
  } by {
    bounds_multiply(self, other, product, a, b, rounding)
  }

  if product.digits.bit_length() <= rounding.bits() { return product }
  exponent = product.length().sub_int(rounding.bits())
  Rounded { digits: product.digits_at(exponent, rounding), exponent }
}

// Returns one over a number that was rounded the opposite way, and isn't 0.
pub fn Rounded.inverse(self, rounding: Rounding) -> Rounded {
  claim every a: Ratio {
    if a.top > 0 and @bounds(a, rounding.opposite()) {
      result.bounds(Ratio { top: a.bottom, bottom: a.top }, rounding)
    }
  }

  shift = @digits.bit_length() + rounding.bits()
  division = nat(1).shl(shift).div_rem(@digits) else panic("0 has no inverse")
  inverse = Rounded {
    digits: division.quotient.add(nat(Int(rounding.is_up))),
    exponent: @exponent.add_int(shift).neg(),
  }

  prove every a: Ratio {
    if a.top > 0 and @bounds(a, rounding.opposite()) {
      inverse.bounds(Ratio { top: a.bottom, bottom: a.top }, rounding)
    }
  } by {
    bounds_turn_over(self, inverse, shift, a, rounding)
  }

  inverse
}

pub fn Rounded.is_at_least_one(self) -> Bool {
  claim every a: Ratio {
    every rounding: Rounding {
      if @bounds(a, rounding) and result != rounding.is_up { result == (a.top >= a.bottom) }
    }
  }

  proof length_settles_it(self, @digits.bit_length())
  not @digits.is_zero() and @length().sign() > 0
}

// Says whether it's at least this many halves.
pub fn Rounded.reaches(self, halves: Nat, rounding: Rounding) -> Bool {
  proved require halves.value() > 0
  claim every a: Ratio {
    if @bounds(a, rounding) and result != rounding.is_up {
      result == (2 * a.top >= halves.value() * a.bottom)
    }
  }

  part = exactly(nat(2)).times(exactly(halves).inverse(rounding), rounding)
  prove part.bounds(Ratio { top: 2, bottom: halves.value() }, rounding)
  @times(part, rounding).is_at_least_one()
}

// How many bits it has before the point.
fn Rounded.length(self) -> Integer { @exponent.add_int(@digits.bit_length()) }

// Returns the digits that go with another exponent, which mustn't be very much lower.
fn Rounded.digits_at(self, exponent: Integer, rounding: Rounding) -> Nat {
  claim every a: Ratio {
    if @bounds(a, rounding) { is_bound(result.value(), exponent.value(), a, rounding) }
  }

  if @digits.is_zero() { return Nat.zero() }

  shift = exponent.sub(@exponent)
  if shift.sign() <= 0 {
    added = -(shift.to_int() else panic("the digits wouldn't fit in memory"))
    proof digits_are_added(@digits.value(), @exponent.value(), added, rounding)
    return @digits.shl(added)
  }

  kept = if shift.to_int() is some(dropped) and dropped < @digits.bit_length() {
    @digits.shr(dropped)
  } else {
    proof big.power_of_two_is_monotonic(@digits.bit_length(), shift.value())
    Nat.zero()
  }

  proof digits_are_dropped(
    @digits.value(),
    @exponent.value(),
    shift.value(),
    kept.value(),
    rounding,
  )
  if rounding.is_up { kept.add(nat(1)) } else { kept }
}

// Returns top * (top - 1) * ..., with `count` factors. The work doesn't grow with the count.
pub fn falling_product(top: Size, count: Size, rounding: Rounding) -> Rounded {
  require count <= top
  claim falling(top, count) > 0 and result.bounds(whole(falling(top, count)), rounding)

  product_in_halves(top, count, 3 + 2 * rounding.effort, rounding)
}

// After `halvings`, all of a run's factors are taken to be its largest, or its smallest.
fn product_in_halves(top: Size, count: Size, halvings: Int, rounding: Rounding) -> Rounded {
  require count <= top
  claim falling(top, count) > 0 and result.bounds(whole(falling(top, count)), rounding)
  decreases count

  if count <= 32 { return exactly(falling_factorial(top, count)) }
  if halvings <= 0 {
    factor = if rounding.is_up { top } else { top - count + 1 }
    bound = power_of(factor, count, rounding)
    proof falling_is_between(top, count)
    return bound
  }

  half = count / 2
  proof falling_splits(top, half, count)
  product_in_halves(top, half, halvings - 1, rounding)
    .times(product_in_halves(top - half, count - half, halvings - 1, rounding), rounding)
}

pub fn power_of(base: Size, exponent: Size, rounding: Rounding) -> Rounded {
  proved require base >= 1
  claim result.bounds(whole(power(base, exponent)), rounding)
  decreases exponent

  proof numbers.powers_of_one(exponent)
  if exponent == 0 or base == 1 { return exactly(nat(1)) }
  half = power_of(base, exponent / 2, rounding)
  square = half.times(half, rounding)
  proof big.exponents_add(base, exponent / 2, exponent / 2)

  // Without these steps, the proof takes a long search.
  spec even = power(base, exponent / 2 + exponent / 2)
  prove square.bounds(whole(even), rounding)
  prove whole(power(base, exponent))
    == if exponent % 2 == 0 { whole(even) } else { whole(even).times(whole(base)) }
  if exponent % 2 == 0 { square } else { square.times(exactly(nat(base)), rounding) }
}

// The claims are written in terms of these definitions, which are never compiled.

pub spec data Ratio { top: Int, bottom: Int } where top >= 0 and bottom >= 1

pub spec fn whole(number: Int) -> Ratio {
  require number >= 0

  Ratio { top: number, bottom: 1 }
}

pub spec fn Ratio.plus(self, other: Ratio) -> Ratio {
  Ratio { top: @top * other.bottom + other.top * @bottom, bottom: @bottom * other.bottom }
}

pub spec fn Ratio.times(self, other: Ratio) -> Ratio {
  Ratio { top: @top * other.top, bottom: @bottom * other.bottom }
}

pub spec fn Ratio.equals(self, other: Ratio) -> Bool { @top * other.bottom == other.top * @bottom }

// It's at least the ratio if it was rounded up, and otherwise at most.
pub spec fn Rounded.bounds(self, ratio: Ratio, rounding: Rounding) -> Bool {
  is_bound(@digits.value(), @exponent.value(), ratio, rounding)
}

spec fn is_bound(digits: Int, exponent: Int, ratio: Ratio, rounding: Rounding) -> Bool {
  rounding.allows(digits * power(2, exponent) * ratio.bottom, ratio.top * power(2, -exponent))
}

pub spec fn Rounding.allows(self, rounded: Int, exact: Int) -> Bool {
  if @is_up { rounded >= exact } else { rounded <= exact }
}
