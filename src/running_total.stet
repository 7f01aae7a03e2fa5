// Adds up many products of big numbers. It's a few times faster than Nat's `mul` and `add`, which
// each make a new number.

import big { Nat }

// Column i counts in units of 2^(64 i). Nothing is carried until the end.
pub type RunningTotal { columns: List<i128> }

pub fn RunningTotal.new() -> RunningTotal { RunningTotal { columns: [] } }

pub fn RunningTotal.add_product(edit self, left: Nat, right: Nat) {
  size = left.limbs.size + right.limbs.size
  if @columns.size < size { @columns.grow_to(size, 0) }
  for i, ours in left.limbs {
    for j, theirs in right.limbs {
      @columns[i + j] += ours *% theirs
      @columns[i + j + 1] += ours.mul_high(theirs)
    }
  }
}

pub fn RunningTotal.total(self) -> Nat {
  var limbs = List<u64>(), carry: i128 = 0
  for column in @columns {
    carry += column
    limbs.push(u64.wrap(carry))
    carry >>= 64
  }

  limbs.push(u64(carry))
  Nat.from_limbs(limbs)
}
