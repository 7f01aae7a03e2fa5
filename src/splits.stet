// Counts of arrangements by how they split their positions between the colors that a renaming
// moves, and one that it leaves alone.

import big { Nat }
import ./budget { Budget }
import ./cycle_type { Positive }
import ./numbers { divide_exactly }

pub data Split { moving: Int, staying: Int }

// A piece of an arrangement has no more of either than the `whole` does, and falls short of its own
// most positions by no more than the `slack`.
pub data Limits { whole: Split, slack: Int }

// The limits for each of several copies that are alike.
pub fn Limits.shrunk(self, copies: Positive) -> Limits {
  whole = Split { moving: @whole.moving / copies, staying: @whole.staying / copies }
  Limits { whole, slack: @slack / copies }
}

fn Limits.admit(self, split: Split, most: Size) -> Bool {
  split.moving <= @whole.moving
    and split.staying <= @whole.staying
    and split.moving + split.staying >= most - @slack
}

// `most` is the number of positions in the largest arrangement, even if that one isn't kept.
pub data Splits { ways: Map<Split, Nat>, most: Size }

pub fn Splits.zero(most: Size) -> Splits { Splits { ways: Map(), most } }

pub fn Splits.constant(ways: Nat) -> Splits {
  Splits { ways: Map.of_pairs([(Split { moving: 0, staying: 0 }, ways)]), most: 0 }
}

// A count of 0 isn't kept.
pub fn Splits.add_at(edit self, split: Split, ways: Nat) {
  if ways.is_zero() { return }
  edit total = @ways.get_or_insert(split, Nat.zero())
  total = total.add(ways)
}

pub fn Splits.add(edit self, other: Splits) {
  @most = max(@most, other.most)
  for split, ways in other.ways { @add_at(split, ways) }
}

pub fn Splits.add_product(
  edit self,
  left: Splits,
  right: Splits,
  limits: Limits,
  edit budget: Budget,
) {
  budget.spend(1.0 + F64(left.ways.size) * F64(right.ways.size))
  for ours, our_ways in left.ways {
    for theirs, their_ways in right.ways {
      both = Split { moving: ours.moving + theirs.moving, staying: ours.staying + theirs.staying }
      if limits.admit(both, @most) {
        ways = our_ways.mul(their_ways)
        budget.spend_on_digits(1, ways)
        @add_at(both, ways)
      }
    }
  }
}

pub fn Splits.times(self, other: Splits, limits: Limits, edit budget: Budget) -> Splits {
  var product = Splits.zero(@most + other.most)
  product.add_product(self, other, limits, edit budget)
  product
}

pub fn Splits.raised(self, count: Positive, limits: Limits, edit budget: Budget) -> Splits {
  decreases count

  if count == 1 { return copy self }
  half = @raised(count / 2, limits, edit budget)
  square = half.times(half, limits, edit budget)
  if count % 2 == 0 { square } else { square.times(self, limits, edit budget) }
}

// The arrangements of `copies` copies that each follow from the first.
pub fn Splits.stretched(self, copies: Positive, limits: Limits) -> Splits {
  var stretched = Splits.zero(@most * copies)
  for split, ways in @ways {
    all = Split { moving: split.moving * copies, staying: split.staying * copies }
    if limits.admit(all, stretched.most) { stretched.add_at(all, ways) }
  }

  stretched
}

// The divisor has to divide every count.
pub fn Splits.divided_by(self, divisor: Nat) -> Splits {
  var quotient = Splits.zero(@most)
  for split, ways in @ways { quotient.add_at(split, divide_exactly(ways, divisor)) }
  quotient
}
