// Questions that have to be answered quickly. A test fails at its time limit, so these catch work
// that grows much faster than the polynomial and the answer do.

import big { Nat }
import symmetry { CycleIndex }
import ./model

// Gears that mesh, so that each moves on by one tooth when any does. Their teeth are the positions.
fn gears(tooth_counts: [Int]) -> CycleIndex {
  var turn = List<Int>()
  for teeth in tooth_counts {
    first = turn.size
    for tooth in 0..teeth { turn.push(first + (tooth + 1) % teeth) }
  }

  symmetry.from_symmetries(model.generated_by(turn.size, [turn]).symmetries)
}

fn divisors_of(number: Size) -> List<Int> {
  List.filled_by(number, i => i + 1).filter(divisor => number % divisor == 0)
}

// The remainder is enough to recognize a count that has hundreds of digits.
fn fingerprint(count: Nat) -> Text {
  division = count.div_rem(Nat.from_u64(1_000_000_007)) else panic("the divisor isn't 0")
  "{division.remainder}"
}

test "two amounts are counted when a symmetry has cycles of many lengths" {
  train = gears(divisors_of(360))
  expect train.terms().size == 24
  expect fingerprint(train.big_count_with([585, 585])) == "134539620"
}
