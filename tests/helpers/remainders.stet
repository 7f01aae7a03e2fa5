// Short forms of counts that are too long to write in a test. This isn't a .tests file, since a
// script in test/ imports it too.

import big { Nat }

pub const prime = 1_000_000_007

pub fn remainder(count: Nat, divisor: u64 = prime) -> Int {
  division = count.div_rem(Nat.from_u64(divisor)) else panic("the divisor isn't 0")
  Int(division.remainder.to_u64() else panic("a remainder is below its divisor"))
}

// How many digits the count has, the first twelve, and its remainder.
pub fn outline(count: Nat) -> Text {
  digits = "{count}"
  "{digits.size} {digits.first_bytes(12)} {remainder(count)}"
}
