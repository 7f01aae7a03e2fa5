// Lemmas that show that whole numbers can stand in for fractions, up to a modulus.

part of fraction_values

// With a modulus of 0, they're equal.
spec fn are_congruent(a: Int, b: Int, modulus: Int) -> Bool {
  opaque

  claim if modulus == 0 { result == (a == b) }
  claim if a == b { result }

  a == b + modulus * excess(a, b, modulus)
}

spec fn excess(a: Int, b: Int, modulus: Int) -> Int {
  if modulus == 0 { 0 } else { (a - b) / modulus }
}

proof fn differ_by_a_multiple(a: Int, b: Int, modulus: Int, times: Int) {
  require a == b + modulus * times
  claim are_congruent(a, b, modulus)
}

proof fn sums_are_congruent(a: Int, other_a: Int, b: Int, other_b: Int, modulus: Int) {
  require are_congruent(a, other_a, modulus), are_congruent(b, other_b, modulus)
  claim are_congruent(a + b, other_a + other_b, modulus)

  differ_by_a_multiple(
    a + b,
    other_a + other_b,
    modulus,
    excess(a, other_a, modulus) + excess(b, other_b, modulus),
  )
}

proof fn products_are_congruent(a: Int, other_a: Int, b: Int, other_b: Int, modulus: Int) {
  require are_congruent(a, other_a, modulus), are_congruent(b, other_b, modulus)
  claim are_congruent(a * b, other_a * other_b, modulus)

  differ_by_a_multiple(
    a * b,
    other_a * other_b,
    modulus,
    excess(a, other_a, modulus) * b + other_a * excess(b, other_b, modulus),
  )
}

proof fn multiples_are_congruent(a: Int, b: Int, factor: Int, modulus: Int) {
  require are_congruent(a, b, modulus)
  claim are_congruent(a * factor, b * factor, modulus)

  products_are_congruent(a, b, factor, factor, modulus)
}

proof fn powers_are_congruent(a: Int, b: Int, factor: Int, exponent: Int, modulus: Int) {
  require are_congruent(a, factor * b, modulus)
  claim are_congruent(power(a, exponent), power(factor, exponent) * power(b, exponent), modulus)
  decreases exponent

  if exponent > 0 {
    powers_are_congruent(a, b, factor, exponent - 1, modulus)
    products_are_congruent(
      a,
      factor * b,
      power(a, exponent - 1),
      power(factor, exponent - 1) * power(b, exponent - 1),
      modulus,
    )
  }
}

// Our values are `factor` times theirs, up to the modulus.
spec fn are_alike(ours: Values, theirs: Values, factor: Int, modulus: Int) -> Bool {
  are_congruent(ours.first, factor * theirs.first, modulus)
    and are_congruent(ours.rest, factor * theirs.rest, modulus)
    and are_congruent(ours.scale, factor * theirs.scale, modulus)
}

proof fn monomials_are_alike(
  ours: Values,
  theirs: Values,
  factor: Int,
  modulus: Int,
  cycle_type: [Cycles],
  most: Int,
) {
  require are_alike(ours, theirs, factor, modulus), cycles_in(cycle_type) <= most
  claim are_congruent(
    ours.of_monomial(cycle_type, most),
    power(factor, most) * theirs.of_monomial(cycle_type, most),
    modulus,
  )

  (fixed, cycles) = (fixed_in(cycle_type), cycles_in(cycle_type))
  powers_are_congruent(ours.scale, theirs.scale, factor, most - cycles, modulus)
  firsts = power(factor, fixed) * power(theirs.first, fixed)
  rests = power(factor, cycles - fixed) * power(theirs.rest, cycles - fixed)
  scales = power(factor, most - cycles) * power(theirs.scale, most - cycles)
  products_are_congruent(
    power(ours.first, fixed),
    firsts,
    power(ours.rest, cycles - fixed),
    rests,
    modulus,
  )
  big.exponents_add(factor, fixed, cycles - fixed)
  big.exponents_add(factor, cycles, most - cycles)
  prove firsts * rests * scales == power(factor, most) * theirs.of_monomial(cycle_type, most)
}

proof fn sums_are_alike(
  ours: Values,
  theirs: Values,
  factor: Int,
  modulus: Int,
  terms: [MapEntry<CycleType, Nat>],
  most: Int,
) {
  require are_alike(ours, theirs, factor, modulus), have_few_cycles(terms, most)
  claim are_congruent(ours.of(terms, most), power(factor, most) * theirs.of(terms, most), modulus)
  decreases terms.size

  unfold theirs.of(terms, most)
  if terms.last() is some(last) {
    earlier = terms[..terms.size - 1]
    (all, weight) = (power(factor, most), last.value.value())
    (our_last, their_last) = (ours.of_monomial(last.key, most), theirs.of_monomial(last.key, most))
    sums_are_alike(ours, theirs, factor, modulus, earlier, most)
    monomials_are_alike(ours, theirs, factor, modulus, last.key, most)
    products_are_congruent(weight, weight, our_last, all * their_last, modulus)
    sums_are_congruent(
      ours.of(earlier, most),
      all * theirs.of(earlier, most),
      weight * our_last,
      weight * (all * their_last),
      modulus,
    )
  }
}

proof fn reorderings_are_alike(ours: Values, theirs: Values, factor: Int, modulus: Int, size: Int) {
  require are_alike(ours, theirs, factor, modulus)
  claim are_congruent(
    ours.of_reorderings(size),
    power(factor, size) * theirs.of_reorderings(size),
    modulus,
  )
  decreases (size, 1)

  if size > 0 {
    reorderings_are_alike(ours, theirs, factor, modulus, size - 1)
    moves_are_alike(ours, theirs, factor, modulus, size)
    others = power(factor, size - 1) * theirs.of_reorderings(size - 1)
    moved = power(factor, size) * theirs.with_last_moved(size)
    products_are_congruent(
      ours.first,
      factor * theirs.first,
      ours.of_reorderings(size - 1),
      others,
      modulus,
    )
    sums_are_congruent(
      ours.first * ours.of_reorderings(size - 1),
      factor * theirs.first * others,
      ours.with_last_moved(size),
      moved,
      modulus,
    )
    prove power(factor, size) * theirs.of_reorderings(size)
      == factor * theirs.first * others + moved
  }
}

proof fn moves_are_alike(ours: Values, theirs: Values, factor: Int, modulus: Int, size: Int) {
  require are_alike(ours, theirs, factor, modulus)
  claim are_congruent(
    ours.with_last_moved(size),
    power(factor, size) * theirs.with_last_moved(size),
    modulus,
  )
  decreases (size, 0)

  if size > 1 {
    reorderings_are_alike(ours, theirs, factor, modulus, size - 2)
    moves_are_alike(ours, theirs, factor, modulus, size - 1)
    others = power(factor, size - 2) * theirs.of_reorderings(size - 2)
    longer = power(factor, size - 1) * theirs.with_last_moved(size - 1)
    (our_trades, their_trades) =
      (ours.rest * ours.of_reorderings(size - 2), factor * theirs.rest * others)
    products_are_congruent(
      ours.rest,
      factor * theirs.rest,
      ours.of_reorderings(size - 2),
      others,
      modulus,
    )
    sums_are_congruent(our_trades, their_trades, ours.with_last_moved(size - 1), longer, modulus)
    products_are_congruent(size - 1, size - 1, ours.scale, factor * theirs.scale, modulus)
    products_are_congruent(
      (size - 1) * ours.scale,
      (size - 1) * (factor * theirs.scale),
      our_trades + ours.with_last_moved(size - 1),
      their_trades + longer,
      modulus,
    )
    prove power(factor, size - 1) == factor * power(factor, size - 2)
      and power(factor, size) == factor * power(factor, size - 1)
    prove power(factor, size) * theirs.with_last_moved(size)
      == (size - 1) * (factor * theirs.scale) * (their_trades + longer)
  }
}

proof fn nests_are_alike(ours: Values, theirs: Values, modulus: Int, inner: WrittenOut) {
  require are_alike(ours, theirs, ours.scale, modulus), theirs.scale == 1
  claim are_alike(
    ours.around(inner),
    theirs.around(inner),
    power(ours.scale, inner.positions),
    modulus,
  )

  sums_are_alike(ours, theirs, ours.scale, modulus, inner.terms(), inner.positions)
  sums_are_alike(
    Values { ..ours, first: ours.rest },
    Values { ..theirs, first: theirs.rest },
    ours.scale,
    modulus,
    inner.terms(),
    inner.positions,
  )
  prove power(1, inner.positions) == 1
}

// The point's variables are the values, before they're divided by their scale.
spec fn is_still(point: Point, values: Values) -> Bool {
  point.variable(1) == values.first and point.is_uniform_past_one(values.rest)
}

proof fn still_monomial(point: Point, values: Values, cycle_type: [Cycles]) {
  require is_still(point, values)
  claim monomial_on(cycle_type, point)
    == power(values.first, fixed_in(cycle_type))
      * power(values.rest, cycles_in(cycle_type) - fixed_in(cycle_type))
  decreases cycle_type.size

  if cycle_type.last() is some(last) {
    earlier = cycle_type[..cycle_type.size - 1]
    still_monomial(point, values, earlier)
    if last.length == 1 {
      big.exponents_add(values.first, fixed_in(earlier), last.count)
    } else {
      big.exponents_add(values.rest, cycles_in(earlier) - fixed_in(earlier), last.count)
    }
  }
}

proof fn still_sum(point: Point, values: Values, terms: [MapEntry<CycleType, Nat>], most: Int) {
  require is_still(point, values)
  claim values.of(terms, most) == cleared_on(terms, point, values.scale, most)
  claim if values.scale == 1 { values.of(terms, most) == sum_on(terms, point) }
  decreases terms.size

  if terms.last() is some(last) {
    still_sum(point, values, terms[..terms.size - 1], most)
    still_monomial(point, values, last.key)
    prove power(1, most - cycles_in(last.key)) == 1
  }
}

proof fn still_around(point: Point, values: Values, inner: WrittenOut) {
  require is_still(point, values), values.scale == 1, point.is_constant(values.rest)
  claim is_still(point.around(inner.terms()), values.around(inner))
  claim values.around(inner).scale == inner.denominator.value()

  prove power(1, inner.positions) == 1

  substitution.variable_around(point, inner.terms(), 1)
  still_sum(point.stretched(1), values, inner.terms(), inner.positions)
  prove every length: Size {
    if length >= 2 {
      point.around(inner.terms()).variable(length) == values.around(inner).rest
    }
  } by {
    still_sum(
      point.stretched(length),
      Values { ..values, first: values.rest },
      inner.terms(),
      inner.positions,
    )
  }
}

proof fn still_reorderings(point: Point, values: Values, size: Size) {
  require is_still(point, values), values.scale == 1
  claim reordered_on(size, point) == values.of_reorderings(size)
  decreases size

  if size > 1 {
    still_reorderings(point, values, size - 1)
    still_reorderings(point, values, size - 2)
    longer_cycles_follow(point, values, size, size)
  }
}

proof fn longer_cycles_follow(point: Point, values: Values, size: Size, longest: Int) {
  require is_still(point, values), 2 <= longest <= size
  claim by_first_cycle_on(size, longest, point)
    == values.first * reordered_on(size - 1, point) + (size - 1) * (
      (values.rest - values.first) * reordered_on(size - 2, point)
        + by_first_cycle_on(size - 1, longest - 1, point)
    )
  decreases longest

  one_more_length(size, longest, point)
  prove falling(size - 1, longest - 1) == (size - 1) * falling(size - 2, longest - 2)
  if longest == 2 {
    one_more_length(size, 1, point)
  } else {
    longer_cycles_follow(point, values, size, longest - 1)
  }
}

// Whole numbers that stand in for the values. Up to the modulus, `multiple` is one over the scale.
spec data StandIn { values: Values, multiple: Int } where values.are_shares() and multiple >= 2

spec fn StandIn.modulus(self) -> Int { @values.scale * @multiple - 1 }

spec fn StandIn.whole(self) -> Values { Values { ..@values.times(@multiple), scale: 1 } }

spec fn StandIn.point(self) -> Point {
  Point { ..uniform_point(@whole().rest), first: @whole().first }
}

proof fn StandIn.is_alike(self) {
  claim are_alike(@values, @whole(), @values.scale, @modulus())
  claim is_still(@point(), @whole()) and @point().is_constant(@whole().rest)

  differ_by_a_multiple(@values.first, @values.scale * @whole().first, @modulus(), -@values.first)
  differ_by_a_multiple(@values.rest, @values.scale * @whole().rest, @modulus(), -@values.rest)
}

proof fn StandIn.gives(self, terms: [MapEntry<CycleType, Nat>], most: Int, factor: Int) {
  require have_few_cycles(terms, most)
  claim are_congruent(
    @values.of(terms, most) * factor,
    power(@values.scale, most) * (sum_on(terms, @point()) * factor),
    @modulus(),
  )

  @is_alike()
  sums_are_alike(@values, @whole(), @values.scale, @modulus(), terms, most)
  still_sum(@point(), @whole(), terms, most)
}

proof fn StandIn.settles(self, left: Int, right: Int, both: Int) {
  require are_congruent(left, both, @modulus()), are_congruent(right, both, @modulus())
  require @multiple == (left - right).abs() + 2
  claim left == right

  // The difference is a multiple of the modulus, and smaller than it.
  prove @modulus() > (left - right).abs()
}
