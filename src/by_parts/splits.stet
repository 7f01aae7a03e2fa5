// Counts of arrangements by how they split their positions between the colors that a renaming
// moves, and one that it leaves alone.

import big { Integer, Nat }
import ../arithmetic/numbers { divide_exactly, nat }
import ../polynomial/cycle_type { Positive }
import ../work/budget { Budget }
import ./bounds { Amounts, Bounds }
import ./powers { suits_recurrence }

pub data Split { moving: Int, staying: Int }

pub Split is Amounts {
  fn size(self) -> Int { @moving + @staying }

  fn is_within(self, other: Split) -> Bool { @moving <= other.moving and @staying <= other.staying }

  fn shrunk(self, factor: Positive) -> Split {
    Split { moving: @moving / factor, staying: @staying / factor }
  }
}

fn Split.plus(self, other: Split) -> Split {
  Split { moving: @moving + other.moving, staying: @staying + other.staying }
}

fn Split.minus(self, other: Split) -> Split {
  Split { moving: @moving - other.moving, staying: @staying - other.staying }
}

// `most` is the number of positions in the largest arrangement, even if that one isn't kept.
pub data Splits { ways: Map<Split, Nat>, most: Size }

pub fn Splits.zero(most: Size) -> Splits { Splits { ways: Map(), most } }

pub fn Splits.constant(ways: Nat) -> Splits {
  Splits { ways: Map.of_pairs([(Split { moving: 0, staying: 0 }, ways)]), most: 0 }
}

pub fn Splits.at(self, split: Split) -> Nat { @ways.get(split) else Nat.zero() }

pub fn Splits.sizes(self) -> Set<Int> { Set.of(@ways.map((split, _) => split.size())) }

// A count of 0 isn't kept.
pub fn Splits.add_at(edit self, split: Split, ways: Nat) {
  if ways.is_zero() { return }
  edit total = @ways.get_or_insert(split, Nat.zero())
  total = total.add(ways)
}

pub fn Splits.add(edit self, other: Splits) {
  @most = max(@most, other.most)
  for split, ways in other.ways { @add_at(split, ways) }
}

pub fn Splits.add_product(
  edit self,
  left: Splits,
  right: Splits,
  bounds: Bounds<Split>,
  edit budget: Budget,
) {
  // allow(may-not-terminate): Once the sides have swapped, the left one isn't larger.
  if left.ways.size > right.ways.size { return @add_product(right, left, bounds, edit budget) }

  // Each split on the left is paired with each on the right, or else with each that the product may
  // have, if those are fewer.
  budget.spend(1.0 + F64(right.ways.size))
  wanted = splits_between(left, right, @most, bounds)
  budget.spend(F64(left.ways.size) * F64(wanted?.size else right.ways.size))
  for ours, our_ways in left.ways {
    if wanted is some(splits) {
      for both in splits {
        if right.ways.get(both.minus(ours)) is some(their_ways) {
          @add_pairs(both, our_ways, their_ways, edit budget)
        }
      }
    } else {
      for theirs, their_ways in right.ways {
        both = ours.plus(theirs)
        if bounds.admit(both, @most) { @add_pairs(both, our_ways, their_ways, edit budget) }
      }
    }
  }
}

fn Splits.add_pairs(edit self, both: Split, our_ways: Nat, their_ways: Nat, edit budget: Budget) {
  ways = our_ways.mul(their_ways)
  budget.spend_on_digits(1, ways)
  @add_at(both, ways)
}

// Returns the splits that the product may have and the bounds admit, or none if they outnumber the
// right side's.
fn splits_between(left: Splits, right: Splits, most: Size, bounds: Bounds<Split>) -> List<Split>? {
  var splits = List<Split>()
  (our_fewest, our_most) = left.size_range() else return splits
  (their_fewest, their_most) = right.size_range() else return splits
  for size in max(our_fewest + their_fewest, most - bounds.slack)..=min(
    our_most + their_most,
    bounds.amounts.size(),
  ) {
    for moving in max(size - bounds.amounts.staying, 0)..=min(size, bounds.amounts.moving) {
      if splits.size == right.ways.size { return none }
      splits.push(Split { moving, staying: size - moving })
    }
  }

  splits
}

fn Splits.size_range(self) -> (Int, Int)? {
  sizes = @ways.map((split, _) => split.size())
  (try sizes.min(), try sizes.max())
}

pub fn Splits.times(self, other: Splits, bounds: Bounds<Split>, edit budget: Budget) -> Splits {
  var product = Splits.zero(@most + other.most)
  product.add_product(self, other, bounds, edit budget)
  product
}

pub fn Splits.raised(self, count: Positive, bounds: Bounds<Split>, edit budget: Budget) -> Splits {
  decreases count

  if count == 1 { return copy self }
  sizes = @sizes().keys()
  leading = Split { moving: 0, staying: sizes.min() else 0 }
  if suits_recurrence(sizes, count) and @ways.has(leading) {
    return @by_recurrence(leading, count, bounds, edit budget)
  }

  half = @raised(count / 2, bounds, edit budget)
  square = half.times(half, bounds, edit budget)
  if count % 2 == 0 { square } else { square.times(self, bounds, edit budget) }
}

// This is Miller's method, as for named colors in powers.stet. It starts where each copy is
// `leading`, which is the smallest and has no color that moves.
fn Splits.by_recurrence(
  self,
  leading: Split,
  count: Positive,
  bounds: Bounds<Split>,
  edit budget: Budget,
) -> Splits {
  first = Split { moving: 0, staying: leading.staying * count }
  var found = Splits.zero(@most * count)
  for size in first.size()..=min(found.most, bounds.amounts.size()) {
    most_moving = min(size, bounds.amounts.moving)
    budget.spend(F64(most_moving + 1) * F64(2 * @ways.size))
    for moving in 0..=most_moving {
      next = Split { moving, staying: size - moving }
      distance = rank(next.minus(first))
      if distance == 0 {
        found.add_at(next, @at(leading).pow(count))
        continue
      }

      var total = Integer.from_int(0)
      for split, ways in @ways {
        step = split.minus(leading)
        earlier = found.ways.get(next.minus(step)) else continue
        weight = Integer.from_i128(i128(count + 1) * rank(step) - distance)
        total = total.add(earlier.mul(ways).to_integer().mul(weight))
      }

      if total.negative { panic("a count is below 0") }
      budget.spend_on_digits(2 * @ways.size, total.magnitude)
      found.add_at(next, divide_exactly(total.magnitude, @at(leading).mul(nat(distance))))
    }
  }

  found.stretched(1, bounds)
}

fn rank(split: Split) -> Int { split.size() + split.moving }

// The same arrangements with one more piece, after which the largest has `most` positions.
pub fn Splits.shifted(self, added: Split, most: Size, bounds: Bounds<Split>) -> Splits {
  var shifted = Splits.zero(most)
  for split, ways in @ways {
    if bounds.admit(split.plus(added), most) { shifted.add_at(split.plus(added), ways) }
  }

  shifted
}

// The arrangements of `copies` copies that each follow from the first.
pub fn Splits.stretched(self, copies: Positive, bounds: Bounds<Split>) -> Splits {
  var stretched = Splits.zero(@most * copies)
  for split, ways in @ways {
    all = Split { moving: split.moving * copies, staying: split.staying * copies }
    if bounds.admit(all, stretched.most) { stretched.add_at(all, ways) }
  }

  stretched
}

// The divisor has to divide every count.
pub fn Splits.divided_by(self, divisor: Nat) -> Splits {
  var quotient = Splits.zero(@most)
  for split, ways in @ways { quotient.add_at(split, divide_exactly(ways, divisor)) }
  quotient
}
