// Adds up many products of big numbers. It's a few times faster than Nat's `mul` and `add`, which
// each make a new number.

import big { Nat, limbs_value, place_value }

// Column i counts in units of 2^(64 i). Nothing is carried until the end.
pub type RunningTotal { columns: List<i128> }

pub fn RunningTotal.new() -> RunningTotal {
  claim result.value() == 0

  RunningTotal { columns: [] }
}

pub fn RunningTotal.add_product(edit self, left: Nat, right: Nat) {
  claim @value() == (old self).value() + left.value() * right.value()

  size = left.limbs.size + right.limbs.size
  while @columns.size < size {
    invariant @value() == (old self).value()

    @columns.push(0)
  }

  for i, ours in left.limbs {
    invariant @value() == (old self).value() + limbs_value(left.limbs[..i]) * right.value()

    spec before = @value()
    for j, theirs in right.limbs {
      invariant @value() == before + place_value(2 * i) * ours * limbs_value(right.limbs[..j])

      @add_at(i + j, ours *% theirs)
      @add_at(i + j + 1, ours.mul_high(theirs))
      proof halves_make_the_product(ours, theirs, i, j)
      proof big.prefix_value_step(right.limbs, j)
    }

    proof big.prefix_value_step(left.limbs, i)
  }
}

fn RunningTotal.add_at(edit self, column: Int, limb: u64) {
  claim @value() == (old self).value() + place_value(2 * column) * limb
  claim @columns.size == (old @columns).size

  spec before = @columns
  @columns[column] += limb
  proof column_changes(before, column, before[column] + limb)
}

pub fn RunningTotal.total(self) -> Nat {
  claim result.value() == @value()

  var limbs = List<u64>(), carry: i128 = 0
  for at, column in @columns {
    invariant limbs.size == at
    invariant limbs_value(limbs) + place_value(2 * at) * carry == columns_value(@columns[..at])

    carry += column
    proof big.value_after_push(limbs, u64.wrap(carry))
    proof big.limb_place_value(at)
    limbs.push(u64.wrap(carry))
    carry >>= 64
  }

  top = u64(carry)
  limbs.push(top)
  Nat.from_limbs(limbs)
}

pub spec fn RunningTotal.value(self) -> Int { columns_value(@columns) }

spec fn columns_value(columns: [Int]) -> Int {
  decreases columns.size

  last = columns.last() else return 0
  columns_value(columns[..columns.size - 1]) + place_value(2 * (columns.size - 1)) * last
}

proof fn column_changes(columns: [Int], at: Int, new: Int) {
  require 0 <= at < columns.size
  claim columns_value(columns.with_item_at(at, new))
    == columns_value(columns) + place_value(2 * at) * (new - columns[at])
  decreases columns.size

  if at < columns.size - 1 { column_changes(columns[..columns.size - 1], at, new) }
}

proof fn halves_make_the_product(a: u64, b: u64, i: Int, j: Int) {
  require i >= 0, j >= 0
  claim place_value(2 * (i + j)) * (a *% b) + place_value(2 * (i + j + 1)) * a.mul_high(b)
    == place_value(2 * i) * a * (place_value(2 * j) * b)

  big.place_value_of_sum(2 * i, 2 * j)
}
