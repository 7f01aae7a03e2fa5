// Lemmas that show that each part's series is what its written-out polynomial gives.

part of by_parts

spec fn is_series_of(series: Series, tree: Tree, held: Series, bounds: Bounds) -> Bool {
  series.most == tree.positions() * held.most
    and if written(tree) is some(whole) { yields(whole, held.formal(), series, bounds) }
}

// With less than no slack, a part is left out.
spec fn is_enough(series: Series, tree: Tree, held: Series, amounts: Cell, slack: Int) -> Bool {
  if slack < 0 {
    return series.most == tree.positions() * held.most and series.ways.is_empty()
  }

  Size.of(slack) is some(some_slack)
    and is_series_of(series, tree, held, Bounds { amounts, slack: some_slack })
}

spec fn are_enough(
  found: Map<Size, Series>,
  structure: Structure,
  held: Series,
  amounts: Cell,
  slacks: Map<Size, Int>,
) -> Bool {
  every at, series in found {
    slacks.has(at) and is_enough(series, structure.tree_at(at), held, amounts, slacks[at])
  }
}

// The series is right as one side of a sum that has `most` positions.
spec fn is_side_of(series: Series, tree: Tree, held: Series, most: Int, bounds: Bounds) -> Bool {
  series.most == tree.positions() * held.most
    and if written(tree) is some(whole) {
      agree(
        substituted(whole.terms(), held.formal()),
        scaled(series.formal(), whole.denominator.value()),
        most,
        bounds,
      )
    }
}

proof fn side_is_enough(
  series: Series,
  tree: Tree,
  held: Series,
  slack: Int,
  most: Int,
  bounds: Bounds,
) {
  require is_enough(series, tree, held, bounds.amounts, slack),
    most >= series.most,
    slack >= bounds.slack - (most - series.most)
  claim is_side_of(series, tree, held, most, bounds)

  if slack < 0 and written(tree) is some(whole) {
    writing.written_has_its_sizes(tree, whole)
    substitutions_agree(
      whole.terms(),
      held.formal(),
      held.formal(),
      1,
      0,
      whole.positions,
      held.most,
      bounds,
    )
  }
}

// Substituting `held` into the polynomial gives the series.
spec fn yields(whole: WrittenOut, held: [Item], series: Series, bounds: Bounds) -> Bool {
  agree(
    substituted(whole.terms(), held),
    scaled(series.formal(), whole.denominator.value()),
    series.most,
    bounds,
  )
}

// It's enough that a fraction that equals the polynomial gives the series.
proof fn equal_fraction_yields(
  whole: WrittenOut,
  held: [Item],
  top: [Item],
  bottom: Int,
  series: Series,
  bounds: Bounds,
) {
  require bottom >= 1, agree(top, scaled(series.formal(), bottom), series.most, bounds)
  require every probe: Probe {
    whole.numerator.value_on(Point { held, probe }) * bottom
      == value(top, probe) * whole.denominator.value()
  }

  claim yields(whole, held, series, bounds)

  denominator = whole.denominator.value()
  ours = substituted(whole.terms(), held)
  prove every probe: Probe {
    value(scaled(top, denominator), probe) == value(scaled(ours, bottom), probe)
  } by {
    substituted_value(whole.terms(), held, probe)
  }

  multiples_agree(top, scaled(series.formal(), bottom), denominator, series.most, bounds)
  rewritten(
    scaled(top, denominator),
    scaled(scaled(series.formal(), bottom), denominator),
    scaled(ours, bottom),
    scaled(scaled(series.formal(), denominator), bottom),
    series.most,
    bounds,
  )
}

proof fn average_is_right(mean: Series, listing: Listing, held: Series, bounds: Bounds) {
  spec top = substituted(listing.terms, held.formal())

  require mean.most == listing.size * held.most,
    agree(top, scaled(mean.formal(), listing.symmetries()), mean.most, bounds)

  claim is_series_of(mean, :listed(listing), held, bounds)

  whole = written(:listed(listing)) else return
  writing.listed_is_average(listing, whole)
  prove every probe: Probe {
    value(top, probe) == substitution.sum_on(listing.terms, Point { held: held.formal(), probe })
  } by {
    substituted_value(listing.terms, held.formal(), probe)
  }

  equal_fraction_yields(whole, held.formal(), top, listing.symmetries(), mean, bounds)
}

proof fn group_is_right(group: Series, size: Size, held: Series, bounds: Bounds) {
  require is_group_of(group, held, size, bounds)
  claim is_series_of(group, :unordered(size), held, bounds)

  whole = written(:unordered(size)) else return
  writing.unordered_is_average(size, whole)
  equal_fraction_yields(
    whole,
    held.formal(),
    reorderings.reordered(size, held.formal()),
    factorial(size),
    group,
    bounds,
  )
}

proof fn sum_is_right(
  sum: Series,
  ours: Series,
  theirs: Series,
  left: Tree,
  right: Tree,
  held: Series,
  bounds: Bounds,
) {
  require is_side_of(ours, left, held, sum.most, bounds),
    is_side_of(theirs, right, held, sum.most, bounds)
  require sum.most == max(ours.most, theirs.most),
    sum.stands_for(plus(ours.formal(), theirs.formal()), bounds)
  claim is_series_of(sum, :sum(left, right), held, bounds)

  whole = written(:sum(left, right)) else return
  a = written(left) else return
  b = written(right) else return
  prove whole.is_sum_of(a, b)
  a_bottom = a.denominator.value()
  b_bottom = b.denominator.value()
  a_top = substituted(a.terms(), held.formal())
  b_top = substituted(b.terms(), held.formal())
  top = plus(scaled(a_top, b_bottom), scaled(b_top, a_bottom))
  multiples_agree(a_top, scaled(ours.formal(), a_bottom), b_bottom, sum.most, bounds)
  multiples_agree(b_top, scaled(theirs.formal(), b_bottom), a_bottom, sum.most, bounds)
  crosswise = plus(
    scaled(scaled(ours.formal(), a_bottom), b_bottom),
    scaled(scaled(theirs.formal(), b_bottom), a_bottom),
  )
  rewritten(
    top,
    crosswise,
    top,
    scaled(plus(ours.formal(), theirs.formal()), a_bottom * b_bottom),
    sum.most,
    bounds,
  )
  prove every probe: Probe {
    value(top, probe)
      == a.numerator.value_on(Point { held: held.formal(), probe }) * b_bottom
        + b.numerator.value_on(Point { held: held.formal(), probe }) * a_bottom
  } by {
    substituted_value(b.terms(), held.formal(), probe)
  }

  equal_fraction_yields(whole, held.formal(), top, a_bottom * b_bottom, sum, bounds)
}

proof fn product_is_right(
  product: Series,
  ours: Series,
  theirs: Series,
  left: Tree,
  right: Tree,
  held: Series,
  bounds: Bounds,
) {
  spec plain = formal_series.times(ours.formal(), theirs.formal())

  require is_series_of(ours, left, held, bounds), is_series_of(theirs, right, held, bounds)
  require product.most == ours.most + theirs.most, product.stands_for(plain, bounds)

  claim is_series_of(product, :product(left, right), held, bounds)

  whole = written(:product(left, right)) else return
  a = written(left) else return
  b = written(right) else return
  prove whole.is_product_of(a, b)
  bottom = a.denominator.value() * b.denominator.value()
  a_top = substituted(a.terms(), held.formal())
  b_top = substituted(b.terms(), held.formal())
  a_scaled = scaled(ours.formal(), a.denominator.value())
  b_scaled = scaled(theirs.formal(), b.denominator.value())
  top = formal_series.times(a_top, b_top)
  products_agree(a_top, a_scaled, b_top, b_scaled, ours.most, theirs.most, bounds)
  rewritten(
    top,
    formal_series.times(a_scaled, b_scaled),
    top,
    scaled(plain, bottom),
    product.most,
    bounds,
  )
  prove every probe: Probe {
    value(top, probe)
      == a.numerator.value_on(Point { held: held.formal(), probe })
        * b.numerator.value_on(Point { held: held.formal(), probe })
  } by {
    substituted_value(a.terms(), held.formal(), probe)
    substituted_value(b.terms(), held.formal(), probe)
  }

  equal_fraction_yields(whole, held.formal(), top, bottom, product, bounds)
}

proof fn nest_is_right(
  nested: Series,
  each_copy: Series,
  outer: Tree,
  inner: Tree,
  held: Series,
  bounds: Bounds,
) {
  require is_series_of(each_copy, inner, held, bounds),
    is_series_of(nested, outer, each_copy, bounds)
  claim is_series_of(nested, :nest(outer, inner), held, bounds)

  whole = written(:nest(outer, inner)) else return
  a = written(outer) else return
  b = written(inner) else return
  prove whole.is_nesting_of(a, b)
  writing.written_has_its_sizes(outer, a)
  scale = b.denominator.value()
  clearing = power(scale, a.positions)
  copy_top = substituted(b.terms(), held.formal())
  copy_scaled = scaled(each_copy.formal(), scale)
  top = cleared(a.terms(), copy_top, scale, a.positions)
  direct = substituted(a.terms(), each_copy.formal())
  substitutions_agree(
    a.terms(),
    copy_top,
    copy_scaled,
    scale,
    a.positions,
    a.positions,
    each_copy.most,
    bounds,
  )
  scaling_what_is_held(a.terms(), each_copy.formal(), scale, a.positions)
  rewritten(
    top,
    cleared(a.terms(), copy_scaled, scale, a.positions),
    top,
    scaled(direct, clearing),
    nested.most,
    bounds,
  )
  multiples_agree(
    direct,
    scaled(nested.formal(), a.denominator.value()),
    clearing,
    nested.most,
    bounds,
  )
  rewritten(
    top,
    scaled(scaled(nested.formal(), a.denominator.value()), clearing),
    top,
    scaled(nested.formal(), a.denominator.value() * clearing),
    nested.most,
    bounds,
  )
  prove every probe: Probe {
    whole.numerator.value_on(Point { held: held.formal(), probe })
        * (a.denominator.value() * clearing)
      == value(top, probe) * whole.denominator.value()
  } by {
    point = Point { held: held.formal(), probe }
    substitution.cleared_value(a.terms(), copy_top, scale, a.positions, probe)
    unfold point.around(b.terms())
    prove whole.is_nesting_on(point, a, b)
  }

  equal_fraction_yields(whole, held.formal(), top, a.denominator.value() * clearing, nested, bounds)
}

proof fn scaling_what_is_held(
  terms: [MapEntry<CycleType, Nat>],
  held: [Item],
  scale: Int,
  most: Int,
) {
  spec larger = cleared(terms, scaled(held, scale), scale, most)

  require scale >= 1, substitution.have_few_cycles(terms, most)

  claim have_same_values(larger, scaled(substituted(terms, held), power(scale, most)))

  prove every probe: Probe {
    value(larger, probe) == power(scale, most) * value(substituted(terms, held), probe)
  } by {
    substitution.cleared_value(terms, scaled(held, scale), scale, most, probe)
    substituted_value(terms, held, probe)
    substitution.scale_is_cleared(
      terms,
      Point { held: scaled(held, scale), probe },
      Point { held, probe },
      scale,
      most,
    )
  }
}

proof fn substitutions_agree(
  terms: [MapEntry<CycleType, Nat>],
  ours: [Item],
  theirs: [Item],
  scale: Int,
  cycles: Int,
  size: Int,
  most: Int,
  bounds: Bounds,
) {
  require scale >= 1,
    most >= 0,
    agree(ours, theirs, most, bounds),
    every term in terms { positions_in(term.key) <= size }
  claim agree(
    cleared(terms, ours, scale, cycles),
    cleared(terms, theirs, scale, cycles),
    size * most,
    bounds,
  )
  decreases terms.size

  unfold cleared(terms, ours, scale, cycles)
  unfold cleared(terms, theirs, scale, cycles)
  if terms.last() is some(last) {
    substitutions_agree(terms[..terms.size - 1], ours, theirs, scale, cycles, size, most, bounds)
    cycles_agree(lengths_in(last.key), ours, theirs, most, bounds)
    prove lengths_in(last.key).sum() * most <= size * most
    prove agree(
      unchanged(lengths_in(last.key), ours),
      unchanged(lengths_in(last.key), theirs),
      size * most,
      bounds,
    )
  }
}

proof fn cycles_agree(lengths: [Int], ours: [Item], theirs: [Item], most: Int, bounds: Bounds) {
  require agree(ours, theirs, most, bounds), every length in lengths { length >= 1 }
  claim agree(unchanged(lengths, ours), unchanged(lengths, theirs), lengths.sum() * most, bounds)
  decreases lengths.size

  if lengths.last() is some(last) {
    earlier = lengths[..lengths.size - 1]
    cycles_agree(earlier, ours, theirs, most, bounds)
    agreement.stretches_agree_alike(ours, theirs, last, most, bounds)
    products_agree(
      stretched(ours, last),
      stretched(theirs, last),
      unchanged(earlier, ours),
      unchanged(earlier, theirs),
      most * last,
      earlier.sum() * most,
      bounds,
    )
  }
}

spec fn term_of(cycle_type: [Cycles], symmetries: Int, held: [Item]) -> [Item] {
  require symmetries >= 0

  scaled(unchanged(lengths_in(cycle_type), held), symmetries)
}

spec fn is_term(
  series: Series,
  cycle_type: [Cycles],
  symmetries: Int,
  held: Series,
  bounds: Bounds,
) -> Bool {
  require symmetries >= 0

  series.most == positions_in(cycle_type) * held.most
    and series.stands_for(term_of(cycle_type, symmetries, held.formal()), bounds)
}

proof fn more_cycles(
  product: Series,
  alike: Series,
  cycle_type: [Cycles],
  symmetries: Int,
  held: Series,
  bounds: Bounds,
) {
  require cycle_type.size > 0, symmetries >= 0

  spec first = cycle_type[0]
  spec added = stretched(raised(held.formal(), first.count), first.length)
  spec whole = term_of(cycle_type, symmetries, held.formal())

  require is_term(product, cycle_type[1..], symmetries, held, bounds)
  require alike.most == held.most * first.count * first.length, alike.stands_for(added, bounds)

  claim product.most + alike.most == positions_in(cycle_type) * held.most
  claim agree(
    formal_series.times(product.formal(), alike.formal()),
    whole,
    product.most + alike.most,
    bounds,
  )

  rest = term_of(cycle_type[1..], symmetries, held.formal())
  ours = formal_series.times(product.formal(), alike.formal())
  products_agree(product.formal(), rest, alike.formal(), added, product.most, alike.most, bounds)
  prove every probe: Probe {
    value(formal_series.times(rest, added), probe) == value(whole, probe)
  } by {
    point = Point { held: held.formal(), probe }
    substitution.monomial_is_product(cycle_type, point)
    substitution.monomial_is_product(cycle_type[1..], point)
    substitution.first_cycles_factor_out(cycle_type, point)
    prove value(added, probe) == power(point.variable(first.length), first.count)
  }

  rewritten(ours, formal_series.times(rest, added), ours, whole, product.most + alike.most, bounds)
}

proof fn one_more_term(
  total: Series,
  added: Series,
  terms: [MapEntry<CycleType, Nat>],
  held: [Item],
  bounds: Bounds,
) {
  require terms.size > 0

  spec last = terms[terms.size - 1]

  require total.most == added.most,
    total.stands_for(substituted(terms[..terms.size - 1], held), bounds)
  require added.stands_for(term_of(last.key, last.value.value(), held), bounds)

  claim agree(plus(total.formal(), added.formal()), substituted(terms, held), total.most, bounds)

  prove power(1, 0 - cycles_in(last.key)) == 1
}

// With x + y + z at each position, a coefficient counts the colorings that have its amounts.
proof fn coefficients_count_colorings(terms: [MapEntry<CycleType, Nat>], held: [Item], at: Powers) {
  require are_same(held, formal_series.position())
  claim coefficient(substituted(terms, held), at)
    == sum_with_amounts(terms, [at.red, at.green, at.blue])
  decreases terms.size

  unfold cleared(terms, held, 1, 0)
  if terms.last() is some(last) {
    coefficients_count_colorings(terms[..terms.size - 1], held, at)
    cycles_are_colored(lengths_in(last.key), held, at)
    prove power(1, 0 - cycles_in(last.key)) == 1
  }
}

proof fn cycles_are_colored(lengths: [Int], held: [Item], at: Powers) {
  require are_same(held, formal_series.position()), every length in lengths { length >= 1 }
  claim coefficient(unchanged(lengths, held), at) == colorings(lengths, [at.red, at.green, at.blue])
  decreases lengths.size

  if lengths.last() is some(last) {
    earlier = lengths[..lengths.size - 1]
    agreement.cycle_takes_one_color(held, last, unchanged(earlier, held), at)
    cycles_are_colored(earlier, held, at.minus(formal_series.powers(last, 0, 0)))
    cycles_are_colored(earlier, held, at.minus(formal_series.powers(0, last, 0)))
    cycles_are_colored(earlier, held, at.minus(formal_series.powers(0, 0, last)))
    one_of_three_colors(lengths, at.red, at.green, at.blue)
  }
}
