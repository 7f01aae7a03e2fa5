// The arithmetic that cycle indexes need and big.Nat doesn't have.

import big { Nat }

pub fn nat(number: Int) -> Nat {
  require number >= 0
  claim result.value() == number

  Nat.from_u64(u64(number))
}

// For divisions that the mathematics says leave nothing over. A remainder means a bug in this
// package, so it panics and never rounds.
pub fn divide_exactly(number: Nat, divisor: Nat) -> Nat {
  claim divisor.value() > 0 and result.value() * divisor.value() == number.value()

  division = number.div_rem(divisor) else panic("an exact division was by zero")
  if not division.remainder.is_zero() { panic("an exact division left a remainder") }
  division.quotient
}
