// Lemmas that show that a structure's shares are its written-out polynomial's coefficients for the
// powers of a1.

part of exact_quotient

spec fn values_of(held: Fraction, probe: Probe) -> Values {
  Values { first: held.top_at(probe), rest: held.at(0).top, scale: held.bottom }
}

// Its value at the probe is `top` over `bottom`.
spec fn comes_to(fraction: Fraction, probe: Probe, top: Int, bottom: Int) -> Bool {
  fraction.top_at(probe) * bottom == top * fraction.bottom
}

spec fn is_value_of(fraction: Fraction, whole: WrittenOut, held: Fraction, probe: Probe) -> Bool {
  top = values_of(held, probe).of(whole.terms(), whole.positions)
  comes_to(fraction, probe, top, power(held.bottom, whole.positions) * whole.denominator.value())
}

proof fn values_add(a: Fraction, b: Fraction, probe: Probe, a_top: Int, b_top: Int, bottom: Int) {
  require comes_to(a, probe, a_top, bottom), comes_to(b, probe, b_top, bottom)
  claim comes_to(a.plus(b), probe, a_top + b_top, bottom)
}

proof fn values_multiply(
  a: Fraction,
  b: Fraction,
  probe: Probe,
  a_top: Int,
  a_bottom: Int,
  b_top: Int,
  b_bottom: Int,
) {
  require comes_to(a, probe, a_top, a_bottom), comes_to(b, probe, b_top, b_bottom)
  claim comes_to(a.times(b), probe, a_top * b_top, a_bottom * b_bottom)
}

proof fn value_is_rewritten(
  a: Fraction,
  probe: Probe,
  top: Int,
  bottom: Int,
  other_top: Int,
  other_bottom: Int,
) {
  require comes_to(a, probe, top, bottom), bottom >= 1, top * other_bottom == other_top * bottom
  claim comes_to(a, probe, other_top, other_bottom)
}

proof fn fractions_are_equal(a: Int, a_bottom: Int, b: Int, b_bottom: Int, c: Int, c_bottom: Int) {
  require b_bottom >= 1, a * b_bottom == b * a_bottom, b * c_bottom == c * b_bottom
  claim a * c_bottom == c * a_bottom
}

// This is a lemma of its own because the search fails among the facts that its caller has.
proof fn term_has_its_top(cycle_type: [Cycles], symmetries: Nat, held: Fraction, probe: Probe) {
  spec fixed = fixed_in(cycle_type)
  spec longer = cycles_in(cycle_type) - fixed

  require 0 <= fixed <= cycles_in(cycle_type)

  claim term_on(cycle_type, symmetries, held).top_at(probe)
    == symmetries.value() * power(held.top_at(probe), fixed) * power(held.at(0).top, longer)

  // These give the value of each factor in turn.
  prove held.raised(fixed).top_at(probe) == power(held.top_at(probe), fixed)
  prove held.empty().top_at(probe) == held.at(0).top
  prove held.empty().raised(longer).top_at(probe) == power(held.at(0).top, longer)
  prove Fraction.whole(symmetries.value()).times(held.raised(fixed)).top_at(probe)
    == symmetries.value() * power(held.top_at(probe), fixed)
}

proof fn terms_have_their_value(
  terms: [MapEntry<CycleType, Nat>],
  held: Fraction,
  probe: Probe,
  most: Int,
) {
  require have_few_cycles(terms, most)
  claim comes_to(
    terms_on(terms, held),
    probe,
    values_of(held, probe).of(terms, most),
    power(held.bottom, most),
  )
  decreases terms.size

  values = values_of(held, probe)
  unfold values.of(terms, most)
  last = terms.last() else return
  earlier = terms[..terms.size - 1]
  (fixed, cycles, term) =
    (fixed_in(last.key), cycles_in(last.key), term_on(last.key, last.value, held))
  terms_have_their_value(earlier, held, probe, most)
  big.exponents_add(held.bottom, fixed, cycles - fixed)
  big.exponents_add(held.bottom, cycles, most - cycles)
  prove term.bottom == power(held.bottom, cycles)
  term_has_its_top(last.key, last.value, held, probe)
  values_add(
    terms_on(earlier, held),
    term,
    probe,
    values.of(earlier, most),
    last.value.value() * values.of_monomial(last.key, most),
    power(held.bottom, most),
  )
}

proof fn reorderings_have_their_value(size: Int, held: Fraction, probe: Probe) {
  claim comes_to(
    reordered(size, held),
    probe,
    values_of(held, probe).of_reorderings(size),
    power(held.bottom, size),
  )
  decreases (size, 1)

  if size <= 0 { return }
  (values, others) = (values_of(held, probe), reordered(size - 1, held))
  reorderings_have_their_value(size - 1, held, probe)
  moves_have_their_value(size, held, probe)
  values_multiply(
    held,
    others,
    probe,
    values.first,
    held.bottom,
    values.of_reorderings(size - 1),
    power(held.bottom, size - 1),
  )
  values_add(
    held.times(others),
    with_last_moved(size, held),
    probe,
    values.first * values.of_reorderings(size - 1),
    values.with_last_moved(size),
    power(held.bottom, size),
  )
}

proof fn moves_have_their_value(size: Int, held: Fraction, probe: Probe) {
  claim comes_to(
    with_last_moved(size, held),
    probe,
    values_of(held, probe).with_last_moved(size),
    power(held.bottom, size),
  )
  decreases (size, 0)

  if size <= 1 { return }
  (values, others, longer) =
    (values_of(held, probe), reordered(size - 2, held), with_last_moved(size - 1, held))
  (traded, bottom) = (values.rest * values.of_reorderings(size - 2), power(held.bottom, size - 1))
  reorderings_have_their_value(size - 2, held, probe)
  moves_have_their_value(size - 1, held, probe)
  values_multiply(
    held.empty(),
    others,
    probe,
    values.rest,
    held.bottom,
    values.of_reorderings(size - 2),
    power(held.bottom, size - 2),
  )
  values_add(
    held.empty().times(others),
    longer,
    probe,
    traded,
    values.with_last_moved(size - 1),
    bottom,
  )
  values_multiply(
    Fraction.whole(size - 1),
    held.empty().times(others).plus(longer),
    probe,
    (size - 1) * held.bottom,
    held.bottom,
    traded + values.with_last_moved(size - 1),
    bottom,
  )
}

proof fn average_has_its_value(
  sum: Fraction,
  top: Int,
  symmetries: Int,
  whole: WrittenOut,
  held: Fraction,
  probe: Probe,
) {
  spec clearing = power(held.bottom, whole.positions)
  spec wanted = values_of(held, probe).of(whole.terms(), whole.positions)

  require symmetries >= 1,
    comes_to(sum, probe, top, clearing),
    wanted * symmetries == top * whole.denominator.value()

  claim is_value_of(sum.over(symmetries), whole, held, probe)

  values_multiply(
    sum,
    Fraction.constant(Ratio { top: 1, bottom: symmetries }),
    probe,
    top,
    clearing,
    1,
    symmetries,
  )
}

proof fn side_has_its_value(
  side: Fraction,
  whole: WrittenOut,
  held: Fraction,
  probe: Probe,
  most: Int,
  factor: Int,
) {
  spec top = values_of(held, probe).of(whole.terms(), most) * factor
  spec bottom = power(held.bottom, most) * (whole.denominator.value() * factor)

  require is_value_of(side, whole, held, probe), whole.positions <= most

  claim comes_to(side, probe, top, bottom)

  fraction_values.any_power_clears(values_of(held, probe), whole.terms(), whole.positions, most)
  big.exponents_add(held.bottom, most - whole.positions, whole.positions)
}

proof fn sum_has_its_value(
  ours: Fraction,
  theirs: Fraction,
  whole: WrittenOut,
  a: WrittenOut,
  b: WrittenOut,
  held: Fraction,
  probe: Probe,
) {
  require is_value_of(ours, a, held, probe), is_value_of(theirs, b, held, probe)
  require whole.is_sum_of(a, b), whole.positions == max(a.positions, b.positions)
  claim is_value_of(ours.plus(theirs), whole, held, probe)

  (values, size) = (values_of(held, probe), whole.positions)
  our_top = values.of(a.terms(), size) * b.denominator.value()
  their_top = values.of(b.terms(), size) * a.denominator.value()
  bottom = power(held.bottom, size) * (a.denominator.value() * b.denominator.value())
  side_has_its_value(ours, a, held, probe, size, b.denominator.value())
  side_has_its_value(theirs, b, held, probe, size, a.denominator.value())
  values_add(ours, theirs, probe, our_top, their_top, bottom)
  fraction_values.sums_carry_over(values, whole, a, b)
  value_is_rewritten(
    ours.plus(theirs),
    probe,
    our_top + their_top,
    bottom,
    values.of(whole.terms(), size),
    power(held.bottom, size) * whole.denominator.value(),
  )
}

proof fn product_has_its_value(
  ours: Fraction,
  theirs: Fraction,
  whole: WrittenOut,
  a: WrittenOut,
  b: WrittenOut,
  held: Fraction,
  probe: Probe,
) {
  require is_value_of(ours, a, held, probe), is_value_of(theirs, b, held, probe)
  require whole.is_product_of(a, b), whole.positions == a.positions + b.positions
  claim is_value_of(ours.times(theirs), whole, held, probe)

  values = values_of(held, probe)
  (our_top, our_bottom) =
    (values.of(a.terms(), a.positions), power(held.bottom, a.positions) * a.denominator.value())
  (their_top, their_bottom) =
    (values.of(b.terms(), b.positions), power(held.bottom, b.positions) * b.denominator.value())
  values_multiply(ours, theirs, probe, our_top, our_bottom, their_top, their_bottom)
  fraction_values.products_carry_over(values, whole, a, b)
  big.exponents_add(held.bottom, a.positions, b.positions)
  value_is_rewritten(
    ours.times(theirs),
    probe,
    our_top * their_top,
    our_bottom * their_bottom,
    values.of(whole.terms(), whole.positions),
    power(held.bottom, whole.positions) * whole.denominator.value(),
  )
}

proof fn nest_has_its_value(
  nested: Fraction,
  each_copy: Fraction,
  whole: WrittenOut,
  outer: WrittenOut,
  inner: WrittenOut,
  held: Fraction,
  probe: Probe,
) {
  require is_value_of(each_copy, inner, held, probe), is_value_of(each_copy, inner, held, nowhere())
  require is_value_of(nested, outer, each_copy, probe)
  require whole.is_nesting_of(outer, inner), whole.positions == outer.positions * inner.positions
  claim is_value_of(nested, whole, held, probe)

  (values, copies) = (values_of(held, probe), outer.positions)
  (ours, theirs) = (values_of(each_copy, probe), values.around(inner))
  only_the_constant_is_left(each_copy.top)
  prove values_of(held, nowhere()) == Values { ..values, first: values.rest }
  prove ours.times(theirs.scale) == theirs.times(ours.scale)
  fraction_values.factors_come_out(ours, theirs.scale, outer.terms(), copies)
  fraction_values.factors_come_out(theirs, ours.scale, outer.terms(), copies)
  (top, bottom) =
    (theirs.of(outer.terms(), copies), power(theirs.scale, copies) * outer.denominator.value())
  value_is_rewritten(
    nested,
    probe,
    ours.of(outer.terms(), copies),
    power(ours.scale, copies) * outer.denominator.value(),
    top,
    bottom,
  )
  fraction_values.nests_carry_over(values, whole, outer, inner)
  numbers.power_of_term(inner.denominator.value(), held.bottom, inner.positions, copies)
  prove power(theirs.scale, copies)
    == power(inner.denominator.value(), copies) * power(held.bottom, whole.positions)
  value_is_rewritten(
    nested,
    probe,
    top,
    bottom,
    values.of(whole.terms(), whole.positions),
    power(held.bottom, whole.positions) * whole.denominator.value(),
  )
}

proof fn tree_has_its_value(tree: Tree, whole: WrittenOut, held: Fraction, probe: Probe) {
  require identical(written(tree), some(whole))
  claim is_value_of(unmoved(tree, held), whole, held, probe)

  values = values_of(held, probe)
  writing.written_has_its_sizes(tree, whole)
  match tree {
    :listed(listing) => {
      writing.listed_is_average(listing, whole)
      prove have_few_cycles(listing.terms, listing.size)
      terms_have_their_value(listing.terms, held, probe, listing.size)
      fraction_values.averages_carry_over(values, whole, listing.terms, listing.symmetries())
      average_has_its_value(
        terms_on(listing.terms, held),
        values.of(listing.terms, listing.size),
        listing.symmetries(),
        whole,
        held,
        probe,
      )
    }
    :unordered(size) => {
      writing.unordered_is_average(size, whole)
      reorderings_have_their_value(size, held, probe)
      fraction_values.groups_carry_over(values, whole, factorial(size))
      average_has_its_value(
        reordered(size, held),
        values.of_reorderings(size),
        factorial(size),
        whole,
        held,
        probe,
      )
    }
    :sum(left, right) | :product(left, right) => {
      a = written(left) else return
      b = written(right) else return
      tree_has_its_value(left, a, held, probe)
      tree_has_its_value(right, b, held, probe)
      if tree is :sum(_, _) {
        sum_has_its_value(unmoved(left, held), unmoved(right, held), whole, a, b, held, probe)
      } else {
        product_has_its_value(unmoved(left, held), unmoved(right, held), whole, a, b, held, probe)
      }
    }
    :nest(outer, inner) => {
      a = written(outer) else return
      b = written(inner) else return
      each_copy = unmoved(inner, held)
      tree_has_its_value(inner, b, held, probe)
      tree_has_its_value(inner, b, held, nowhere())
      tree_has_its_value(outer, a, each_copy, probe)
      nest_has_its_value(unmoved(outer, each_copy), each_copy, whole, a, b, held, probe)
    }
  }
}

// The terms that are powers of a1.
spec fn identities(terms: [MapEntry<CycleType, Nat>]) -> [Item] {
  terms.map(term => Item { powers: sized(fixed_in(term.key)), weight: weight_if_unmoved(term) })
}

spec fn weight_if_unmoved(term: MapEntry<CycleType, Nat>) -> Int {
  if fixed_in(term.key) == cycles_in(term.key) { term.value.value() } else { 0 }
}

spec fn weight_of_size(terms: [MapEntry<CycleType, Nat>], size: Int) -> Int {
  terms.sum(term => if fixed_in(term.key) == size { weight_if_unmoved(term) } else { 0 })
}

proof fn identities_have_their_value(terms: [MapEntry<CycleType, Nat>], probe: Probe, most: Int) {
  claim formal_series.value(identities(terms), probe)
    == values_of(Fraction.position(), probe).of(terms, most)
  decreases terms.size

  values = values_of(Fraction.position(), probe)
  prove values == Values { first: power(probe.base, probe.scales.blue), rest: 0, scale: 1 }
  last = terms.last() else return
  item = Item { powers: sized(fixed_in(last.key)), weight: weight_if_unmoved(last) }
  identities_have_their_value(terms[..terms.size - 1], probe, most)
  numbers.power_of_term(1, probe.base, probe.scales.blue, fixed_in(last.key))
  prove power(1, most - cycles_in(last.key)) == 1 and power(1, fixed_in(last.key)) == 1
  prove item.value(probe) == last.value.value() * values.of_monomial(last.key, most)
}

proof fn unmoved_is_a_coefficient(tree: Tree, whole: WrittenOut, size: Int) {
  spec share = unmoved(tree, Fraction.position()).at(size)

  require identical(written(tree), some(whole))

  claim share.top * whole.denominator.value() == weight_of_size(whole.terms(), size) * share.bottom

  ours = unmoved(tree, Fraction.position())
  theirs = Fraction { top: identities(whole.terms()), bottom: whole.denominator.value() }
  prove every probe: Probe {
    ours.top_at(probe) * theirs.bottom == theirs.top_at(probe) * ours.bottom
  } by {
    tree_has_its_value(tree, whole, Fraction.position(), probe)
    identities_have_their_value(whole.terms(), probe, whole.positions)
    numbers.powers_of_one(whole.positions)
  }

  fractions.equal_fractions_have_equal_shares(ours, theirs)
  prove theirs.at(size).top == weight_of_size(whole.terms(), size)
}

proof fn share_is_unmoved(tree: Tree, whole: WrittenOut, size: Int) {
  require identical(written(tree), some(whole))
  claim share_of(tree, size).equals(unmoved(tree, Fraction.position()).at(size))

  if not tree.span().has(size) {
    writing.written_has_its_sizes(tree, whole)
    unmoved_is_a_coefficient(tree, whole, size)
    prove every term in whole.terms() {
      fixed_in(term.key) != size or weight_if_unmoved(term) == 0
    } by {
      longer_cycles_have_more_positions(term.key)
    }

    prove weight_of_size(whole.terms(), size) == 0
  } else if tree is :sum(left, right) {
    a = written(left) else return
    b = written(right) else return
    share_is_unmoved(left, a, size)
    share_is_unmoved(right, b, size)
    (ours, theirs) = (unmoved(left, Fraction.position()), unmoved(right, Fraction.position()))
    prove ours.plus(theirs).at(size) == ours.at(size).plus(theirs.at(size))
    equal_ratios_add(share_of(left, size), ours.at(size), share_of(right, size), theirs.at(size))
  }
}

pub proof fn whole_has_the_same_share(tree: Tree, size: Int) {
  require tree.can_all_fill(size)
  claim share_of(tree, size).equals(unmoved(tree, Fraction.position()).at(size))

  if tree is :sum(left, right) {
    whole_has_the_same_share(left, size)
    whole_has_the_same_share(right, size)
    (ours, theirs) = (unmoved(left, Fraction.position()), unmoved(right, Fraction.position()))
    prove ours.plus(theirs).at(size) == ours.at(size).plus(theirs.at(size))
    equal_ratios_add(share_of(left, size), ours.at(size), share_of(right, size), theirs.at(size))
  }
}

proof fn equal_ratios_add(a: Ratio, other_a: Ratio, b: Ratio, other_b: Ratio) {
  require a.equals(other_a), b.equals(other_b)
  claim a.plus(b).equals(other_a.plus(other_b))
}

proof fn fixed_positions_are_alike(cycle_type: [Cycles]) {
  require fixed_in(cycle_type) == cycles_in(cycle_type)
  claim lengths_in(cycle_type) == copies_of(1, fixed_in(cycle_type))
}

proof fn identities_lie_between(whole: WrittenOut, amounts: [Int]) {
  spec all = colorings(copies_of(1, amounts.sum()), amounts)

  claim whole.unmoved_with(amounts)
    <= all * weight_of_size(whole.terms(), amounts.sum())
    <= whole.numerator_with(amounts)

  (terms, size) = (whole.terms(), amounts.sum())
  prove every term in terms {
    all * (if fixed_in(term.key) == size { weight_if_unmoved(term) } else { 0 })
      <= term_with(term.key, term.value, amounts)
  } by {
    if fixed_in(term.key) == cycles_in(term.key) { fixed_positions_are_alike(term.key) }
  }

  sum_scaled(
    terms,
    all,
    term => if fixed_in(term.key) == size { weight_if_unmoved(term) } else { 0 },
    term => all * (if fixed_in(term.key) == size { weight_if_unmoved(term) } else { 0 }),
  )
  prove weight_of_size(terms, size) >= 0
  if Size.of(size) is some(total) and whole.numerator.terms.get(uniform(1, total)) is some(weight) {
    prove fixed_in(uniform(1, total)) == size and cycles_in(uniform(1, total)) == size
  }
}
