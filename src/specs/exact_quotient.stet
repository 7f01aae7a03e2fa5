// Says what the colorings divided by the symmetries are, for a structure as it was described.
// It's all for claims, and none of it is compiled.
//
// Only the symmetry that moves nothing is counted, so a1 is the variable and every other is 0. But
// copies that have no positions can be moved without moving any. So in an outer structure, a longer
// cycle stands for the inner alternatives that are empty.

part proofs/exact_quotient

import big { Nat, power }
import ../arithmetic/numbers { factorial }
import ../overflow/rounded { Ratio }
import ../polynomial/cycle_type {
  CycleType, Cycles, copies_of, cycles_in, fixed_in, lengths_in, longer_cycles_have_more_positions,
  uniform,
}
import ../polynomial/polynomial { term_with }
import ../polynomial/writing { written }
import ../polynomial/written_out { WrittenOut }
import ./colorings { colorings }
import ./formal_series { Item, Probe }
import ./fraction_values { Values }
import ./fractions { Fraction, nowhere, only_the_constant_is_left, sized }
import ./substitution { have_few_cycles }
import ./tree { Tree }

// The colorings with these amounts, divided by the symmetries, added up over the alternatives that
// the amounts fill.
pub spec fn quotient(tree: Tree, amounts: [Int]) -> Ratio {
  rounded.whole(colorings(copies_of(1, amounts.sum()), amounts))
    .times(share_of(tree, amounts.sum()))
}

// One over the number of symmetries, added up over the alternatives of this size.
pub spec fn share_of(tree: Tree, size: Int) -> Ratio {
  if not tree.span().has(size) { return rounded.whole(0) }
  :sum(left, right) = tree else return unmoved(tree, Fraction.position()).at(size)
  share_of(left, size).plus(share_of(right, size))
}

// The same for every size at once, when each position holds something with the shares in `held`.
pub spec fn unmoved(tree: Tree, held: Fraction) -> Fraction {
  match tree {
    :listed(listing) => terms_on(listing.terms, held).over(listing.symmetries())
    :unordered(size) => reordered(size, held).over(factorial(size))
    :sum(left, right) => unmoved(left, held).plus(unmoved(right, held))
    :product(left, right) => unmoved(left, held).times(unmoved(right, held))
    :nest(outer, inner) => unmoved(outer, unmoved(inner, held))
  }
}

pub spec fn terms_on(terms: [MapEntry<CycleType, Nat>], held: Fraction) -> Fraction {
  decreases terms.size

  last = terms.last() else return Fraction.zero()
  terms_on(terms[..terms.size - 1], held).plus(term_on(last.key, last.value, held))
}

pub spec fn term_on(cycle_type: [Cycles], symmetries: Nat, held: Fraction) -> Fraction {
  Fraction.whole(symmetries.value())
    .times(held.raised(fixed_in(cycle_type)))
    .times(held.empty().raised(cycles_in(cycle_type) - fixed_in(cycle_type)))
}

// The sum over every reordering. Its last position stays where it is, or else it's moved.
pub spec fn reordered(size: Int, held: Fraction) -> Fraction {
  decreases (size, 1)

  if size <= 0 { return Fraction.whole(1) }
  held.times(reordered(size - 1, held)).plus(with_last_moved(size, held))
}

// It trades places with one of the others, or follows one in a longer cycle.
pub spec fn with_last_moved(size: Int, held: Fraction) -> Fraction {
  decreases (size, 0)

  if size <= 1 { return Fraction.zero() }
  traded = held.empty().times(reordered(size - 2, held))
  Fraction.whole(size - 1).times(traded.plus(with_last_moved(size - 1, held)))
}

// It's at least what the written-out polynomial's term for moving nothing gives, and at most the
// count.
pub proof fn quotient_lies_between(tree: Tree, whole: WrittenOut, amounts: [Int]) {
  spec exact = quotient(tree, amounts)

  require identical(written(tree), some(whole))

  claim whole.unmoved_with(amounts) * exact.bottom <= exact.top * whole.denominator.value()
  claim exact.top * whole.denominator.value() <= whole.numerator_with(amounts) * exact.bottom

  size = amounts.sum()
  (share, equal) = (share_of(tree, size), unmoved(tree, Fraction.position()).at(size))
  weight = weight_of_size(whole.terms(), size)
  share_is_unmoved(tree, whole, size)
  unmoved_is_a_coefficient(tree, whole, size)
  fractions_are_equal(
    share.top,
    share.bottom,
    equal.top,
    equal.bottom,
    weight,
    whole.denominator.value(),
  )
  identities_lie_between(whole, amounts)
  prove exact.top * whole.denominator.value()
    == colorings(copies_of(1, size), amounts) * weight * exact.bottom
}

pub proof fn count_is_no_smaller(tree: Tree, amounts: [Int], limit: Int) {
  spec exact = quotient(tree, amounts)

  claim if written(tree) is some(whole) and exact.top > limit * exact.bottom {
    whole.numerator_with(amounts) > limit * whole.denominator.value()
  }

  whole = written(tree) else return
  quotient_lies_between(tree, whole, amounts)
}

// Without empty alternatives, a symmetry that moves any copies moves some positions.
pub proof fn moving_adds_nothing(
  sum: Fraction,
  cycle_type: [Cycles],
  symmetries: Nat,
  held: Fraction,
) {
  require held.at(0).top == 0, cycles_in(cycle_type) > fixed_in(cycle_type)
  claim sum.equals(sum.plus(term_on(cycle_type, symmetries, held)))

  prove every probe: Probe { term_on(cycle_type, symmetries, held).top_at(probe) == 0 }
}

pub proof fn only_one_reordering_counts(size: Size, held: Fraction) {
  require held.at(0).top == 0
  claim held.raised(size).equals(reordered(size, held))
  claim every probe: Probe { with_last_moved(size, held).top_at(probe) == 0 }
  decreases size

  if size > 0 {
    only_one_reordering_counts(size - 1, held)
    prove every probe: Probe { with_last_moved(size, held).top_at(probe) == 0 }
    (fewer, moved) = (reordered(size - 1, held), with_last_moved(size, held))
    prove reordered(size, held).bottom == held.bottom * fewer.bottom * moved.bottom
    prove every probe: Probe {
      held.raised(size).top_at(probe) * reordered(size, held).bottom
        == reordered(size, held).top_at(probe) * power(held.bottom, size)
    } by {
      prove power(held.top_at(probe), size - 1) * fewer.bottom
        == fewer.top_at(probe) * power(held.bottom, size - 1)
      prove reordered(size, held).top_at(probe)
        == held.top_at(probe) * fewer.top_at(probe) * moved.bottom
    }
  }
}
