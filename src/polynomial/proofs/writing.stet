// Lemmas that show that a structure's written-out polynomial agrees with its parts.

part of writing

pub proof fn written_has_its_sizes(tree: Tree, index: WrittenOut) {
  require identical(written(tree), some(index))
  claim index.positions == tree.positions() and index.numerator.spans(tree.span())

  if tree is :sum(left, right) | :product(left, right) | :nest(left, right) {
    ours = written(left) else return
    theirs = written(right) else return
    written_has_its_sizes(left, ours)
    written_has_its_sizes(right, theirs)
    if tree is :sum(_, _) {
      prove ours.numerator.spans(tree.span()) and theirs.numerator.spans(tree.span())
    } else if tree is :product(_, _) {
      prove index.numerator.spans(left.span().plus(right.span()))
    } else {
      prove index.numerator.spans(left.span().times(right.span()))
    }
  }
}

pub proof fn written_has_its_count(tree: Tree, index: WrittenOut, colors: Int) {
  require identical(written(tree), some(index)), colors >= 0, tree.is_whole_in(colors)
  claim index.evaluates_to(colors, tree.count_in(colors))

  point = uniform_point(colors)
  uniform_sum(index.terms(), point, colors)
  top = index.numerator_at(colors)
  bottom = index.denominator.value()
  match tree {
    :listed(listing) => {
      listed_is_average(listing, index)
      is_whole(
        top,
        bottom,
        sum_at(listing.terms, colors),
        listing.symmetries(),
        tree.count_in(colors),
      )
    }
    :unordered(size) => {
      unordered_is_average(size, index)
      reorderings.reordered_in_colors(size, point, colors)
      numbers.multisets_from_factorials(size, colors)
      is_whole(
        top,
        bottom,
        falling(colors + size - 1, size),
        falling(size, size),
        tree.count_in(colors),
      )
    }
    :sum(left, right) | :product(left, right) => {
      ours = written(left) else return
      theirs = written(right) else return
      written_has_its_count(left, ours, colors)
      written_has_its_count(right, theirs, colors)
      both = ours.denominator.value() * theirs.denominator.value()
      if tree is :sum(_, _) {
        prove index.is_sum_of(ours, theirs)
        is_whole(
          top,
          bottom,
          ours.numerator_at(colors) * theirs.denominator.value()
            + theirs.numerator_at(colors) * ours.denominator.value(),
          both,
          tree.count_in(colors),
        )
      } else {
        prove index.is_product_of(ours, theirs)
        is_whole(
          top,
          bottom,
          ours.numerator_at(colors) * theirs.numerator_at(colors),
          both,
          tree.count_in(colors),
        )
      }
    }
    :nest(outer, inner) => {
      holder = written(outer) else return
      held = written(inner) else return
      written_has_its_count(inner, held, colors)
      more_colors_count_more(inner, colors, colors)
      written_has_its_count(outer, holder, inner.count_in(colors))
      counts_nest(index, holder, held, colors, inner.count_in(colors), tree.count_in(colors))
    }
  }
}

proof fn counts_nest(
  index: WrittenOut,
  outer: WrittenOut,
  inner: WrittenOut,
  colors: Int,
  held: Int,
  count: Int,
) {
  require colors >= 0, held >= 0, index.is_nesting_of(outer, inner)
  require inner.evaluates_to(colors, held), outer.evaluates_to(held, count)
  claim index.evaluates_to(colors, count)

  point = uniform_point(colors)
  scale = inner.denominator.value()
  uniform_sum(index.terms(), point, colors)
  uniform_sum(inner.terms(), point, colors)
  uniform_sum(outer.terms(), uniform_point(held), held)
  prove every length: Size {
    if length >= 1 {
      point.around(inner.terms()).variable(length) == scale * uniform_point(held).variable(length)
    }
  } by {
    substitution.variable_around(point, inner.terms(), max(length, 1))
  }

  substitution.scale_is_cleared(
    outer.terms(),
    point.around(inner.terms()),
    uniform_point(held),
    scale,
    outer.positions,
  )
  prove index.is_nesting_on(point, outer, inner)
  clearing = power(scale, outer.positions)
  is_whole(
    index.numerator_at(colors),
    index.denominator.value(),
    clearing * outer.numerator_at(held),
    outer.denominator.value() * clearing,
    count,
  )
}

pub proof fn listed_is_average(listing: Listing, index: WrittenOut) {
  require identical(written(:listed(listing)), some(index))
  claim every x: Point {
    index.numerator.value_on(x) * listing.symmetries()
      == sum_on(listing.terms, x) * index.denominator.value()
  }

  uniform_sum(listing.terms, uniform_point(1), 1)
}

pub proof fn unordered_is_average(size: Size, index: WrittenOut) {
  require identical(written(:unordered(size)), some(index))
  claim every x: Point {
    index.numerator.value_on(x) * falling(size, size)
      == reordered_on(size, x) * index.denominator.value()
  }

  reorderings.reordered_in_colors(size, uniform_point(1), 1)
}

// If two fractions are equal and one is whole, so is the other.
pub proof fn is_whole(top: Int, bottom: Int, other_top: Int, other_bottom: Int, whole: Int) {
  require other_bottom > 0,
    top * other_bottom == other_top * bottom,
    other_top == whole * other_bottom
  claim top == whole * bottom
}
