// Says what a polynomial comes to when a1 is one fraction, and every other variable is another.
// It's all for claims, and none of it is compiled.
//
// What's proved of writing a polynomial out is for whole numbers. It carries over to fractions,
// because a fraction is a whole number modulo anything that's one less than a multiple of its
// denominator, and that modulus can be larger than any difference.

part proofs/fraction_values

import big { Nat, power }
import ../arithmetic/numbers { falling }
import ../polynomial/cycle_type { CycleType, Cycles, cycles_in, fixed_in }
import ../polynomial/written_out { WrittenOut }
import ./reorderings { by_first_cycle_on, one_more_length, reordered_on }
import ./substitution {
  Point, cleared_on, have_few_cycles, monomial_on, sum_on, term_on, uniform_point,
}

// a1 is `first` over `scale`, and every other variable is `rest` over `scale`.
pub spec data Values { first: Int, rest: Int, scale: Int }

// The sum of the terms, times the scale to the power `most`.
pub spec fn Values.of(self, terms: [MapEntry<CycleType, Nat>], most: Int) -> Int {
  opaque

  decreases terms.size

  last = terms.last() else return 0
  @of(terms[..terms.size - 1], most) + last.value.value() * @of_monomial(last.key, most)
}

pub spec fn Values.of_monomial(self, cycle_type: [Cycles], most: Int) -> Int {
  power(@first, fixed_in(cycle_type)) * power(@rest, cycles_in(cycle_type) - fixed_in(cycle_type))
    * power(@scale, most - cycles_in(cycle_type))
}

// The same for the sum over every reordering of this many positions.
pub spec fn Values.of_reorderings(self, size: Int) -> Int {
  decreases (size, 1)

  if size <= 0 { 1 } else { @first * @of_reorderings(size - 1) + @with_last_moved(size) }
}

pub spec fn Values.with_last_moved(self, size: Int) -> Int {
  decreases (size, 0)

  if size <= 1 { return 0 }
  (size - 1) * @scale * (@rest * @of_reorderings(size - 2) + @with_last_moved(size - 1))
}

// The values for an outer structure, each of whose positions holds the inner one.
pub spec fn Values.around(self, inner: WrittenOut) -> Values {
  Values {
    first: @of(inner.terms(), inner.positions),
    rest: Values { ..self, first: @rest }.of(inner.terms(), inner.positions),
    scale: power(@scale, inner.positions) * inner.denominator.value(),
  }
}

pub spec fn Values.times(self, factor: Int) -> Values {
  Values { first: @first * factor, rest: @rest * factor, scale: @scale * factor }
}

pub spec fn Values.are_shares(self) -> Bool { @rest >= 0 and @scale >= 1 }

pub proof fn factors_come_out(
  values: Values,
  factor: Int,
  terms: [MapEntry<CycleType, Nat>],
  most: Int,
) {
  require have_few_cycles(terms, most)
  claim values.times(factor).of(terms, most) == power(factor, most) * values.of(terms, most)

  sums_are_alike(values.times(factor), values, factor, 0, terms, most)
}

pub proof fn any_power_clears(
  values: Values,
  terms: [MapEntry<CycleType, Nat>],
  most: Int,
  more: Int,
) {
  require have_few_cycles(terms, most), most <= more
  claim values.of(terms, more) == power(values.scale, more - most) * values.of(terms, most)
  decreases terms.size

  if terms.last() is some(last) {
    any_power_clears(values, terms[..terms.size - 1], most, more)
    big.exponents_add(values.scale, more - most, most - cycles_in(last.key))
  }
}

pub proof fn averages_carry_over(
  values: Values,
  whole: WrittenOut,
  terms: [MapEntry<CycleType, Nat>],
  symmetries: Int,
) {
  spec left = values.of(whole.terms(), whole.positions) * symmetries
  spec right = values.of(terms, whole.positions) * whole.denominator.value()

  require values.are_shares(), have_few_cycles(terms, whole.positions)
  require every x: Point {
    whole.numerator.value_on(x) * symmetries == sum_on(terms, x) * whole.denominator.value()
  }

  claim left == right

  stand_in = StandIn { values, multiple: (left - right).abs() + 2 }
  stand_in.gives(whole.terms(), whole.positions, symmetries)
  stand_in.gives(terms, whole.positions, whole.denominator.value())
  prove whole.numerator.value_on(stand_in.point()) * symmetries
    == sum_on(terms, stand_in.point()) * whole.denominator.value()
  stand_in.settles(
    left,
    right,
    power(values.scale, whole.positions)
      * (sum_on(terms, stand_in.point()) * whole.denominator.value()),
  )
}

pub proof fn groups_carry_over(values: Values, whole: WrittenOut, symmetries: Int) {
  spec size = whole.positions
  spec left = values.of(whole.terms(), size) * symmetries
  spec right = values.of_reorderings(size) * whole.denominator.value()

  require values.are_shares()
  require every x: Point {
    whole.numerator.value_on(x) * symmetries == reordered_on(size, x) * whole.denominator.value()
  }

  claim left == right

  stand_in = StandIn { values, multiple: (left - right).abs() + 2 }
  (point, modulus, clearing) = (stand_in.point(), stand_in.modulus(), power(values.scale, size))
  stand_in.gives(whole.terms(), size, symmetries)
  stand_in.is_alike()
  reorderings_are_alike(values, stand_in.whole(), values.scale, modulus, size)
  still_reorderings(point, stand_in.whole(), size)
  multiples_are_congruent(
    values.of_reorderings(size),
    clearing * reordered_on(size, point),
    whole.denominator.value(),
    modulus,
  )
  prove whole.numerator.value_on(point) * symmetries
    == reordered_on(size, point) * whole.denominator.value()
  stand_in.settles(left, right, clearing * (reordered_on(size, point) * whole.denominator.value()))
}

pub proof fn sums_carry_over(values: Values, whole: WrittenOut, a: WrittenOut, b: WrittenOut) {
  spec size = whole.positions
  spec bottom = whole.denominator.value()
  spec left = values.of(whole.terms(), size) * (a.denominator.value() * b.denominator.value())
  spec ours = values.of(a.terms(), size) * (b.denominator.value() * bottom)
  spec theirs = values.of(b.terms(), size) * (a.denominator.value() * bottom)

  require values.are_shares(), whole.is_sum_of(a, b), max(a.positions, b.positions) <= size

  claim left == ours + theirs

  stand_in = StandIn { values, multiple: (left - (ours + theirs)).abs() + 2 }
  (point, clearing) = (stand_in.point(), power(values.scale, size))
  whole.has_few_cycles()
  stand_in.gives(whole.terms(), size, a.denominator.value() * b.denominator.value())
  stand_in.gives(a.terms(), size, b.denominator.value() * bottom)
  stand_in.gives(b.terms(), size, a.denominator.value() * bottom)
  our_share = sum_on(a.terms(), point) * (b.denominator.value() * bottom)
  their_share = sum_on(b.terms(), point) * (a.denominator.value() * bottom)
  sums_are_congruent(ours, clearing * our_share, theirs, clearing * their_share, stand_in.modulus())
  prove whole.numerator.value_on(point) * (a.denominator.value() * b.denominator.value())
    == our_share + their_share
  stand_in.settles(left, ours + theirs, clearing * (our_share + their_share))
}

pub proof fn products_carry_over(values: Values, whole: WrittenOut, a: WrittenOut, b: WrittenOut) {
  spec bottom = whole.denominator.value()
  spec left =
    values.of(whole.terms(), whole.positions) * (a.denominator.value() * b.denominator.value())
  spec ours = values.of(a.terms(), a.positions)
  spec theirs = values.of(b.terms(), b.positions) * bottom

  require values.are_shares(),
    whole.is_product_of(a, b),
    whole.positions == a.positions + b.positions

  claim left == ours * theirs

  stand_in = StandIn { values, multiple: (left - ours * theirs).abs() + 2 }
  point = stand_in.point()
  stand_in.gives(whole.terms(), whole.positions, a.denominator.value() * b.denominator.value())
  stand_in.gives(a.terms(), a.positions, 1)
  stand_in.gives(b.terms(), b.positions, bottom)
  our_share = power(values.scale, a.positions) * sum_on(a.terms(), point)
  their_share = power(values.scale, b.positions) * (sum_on(b.terms(), point) * bottom)
  products_are_congruent(ours, our_share, theirs, their_share, stand_in.modulus())
  big.exponents_add(values.scale, a.positions, b.positions)
  prove whole.numerator.value_on(point) * (a.denominator.value() * b.denominator.value())
    == sum_on(a.terms(), point) * sum_on(b.terms(), point) * bottom
  stand_in.settles(left, ours * theirs, our_share * their_share)
}

pub proof fn nests_carry_over(
  values: Values,
  whole: WrittenOut,
  outer: WrittenOut,
  inner: WrittenOut,
) {
  spec bottoms = outer.denominator.value() * power(inner.denominator.value(), outer.positions)
  spec left = values.of(whole.terms(), whole.positions) * bottoms
  spec nested = values.around(inner).of(outer.terms(), outer.positions)
  spec right = nested * whole.denominator.value()

  require values.are_shares(),
    whole.is_nesting_of(outer, inner),
    whole.positions == outer.positions * inner.positions

  claim left == right

  stand_in = StandIn { values, multiple: (left - right).abs() + 2 }
  (point, modulus, plain) = (stand_in.point(), stand_in.modulus(), stand_in.whole().around(inner))
  whole.has_few_cycles()
  stand_in.gives(whole.terms(), whole.positions, bottoms)
  stand_in.is_alike()
  nests_are_alike(values, stand_in.whole(), modulus, inner)
  sums_are_alike(
    values.around(inner),
    plain,
    power(values.scale, inner.positions),
    modulus,
    outer.terms(),
    outer.positions,
  )
  still_around(point, stand_in.whole(), inner)
  still_sum(point.around(inner.terms()), plain, outer.terms(), outer.positions)
  numbers.power_of_term(1, values.scale, inner.positions, outer.positions)
  (clearing, cleared) =
    (power(values.scale, whole.positions), plain.of(outer.terms(), outer.positions))
  prove power(power(values.scale, inner.positions), outer.positions) == clearing
  prove sum_on(whole.terms(), point) * bottoms == cleared * whole.denominator.value()
  stand_in.settles(left, right, clearing * (cleared * whole.denominator.value()))
}
