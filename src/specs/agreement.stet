// Says when two polynomials in x, y and z agree in every cell that matters to a question, and shows
// that arithmetic keeps them so. It's all for claims, and none of it is compiled.

import ../by_parts/bounds { Bounds }
import ../by_parts/cells { admits }
import ./formal_series {
  Item, Powers, are_same, coefficient, have_same_values, convolution, plus, raised,
  same_values_same_coefficients, scaled, stretched, times,
}

// No arrangement has more than `most` positions.
pub spec fn is_at_most(list: [Item], most: Int) -> Bool {
  every at: Powers {
    if at.size() > most { coefficient(list, at) == 0 }
  }
}

pub spec fn matters(at: Powers, most: Int, bounds: Bounds) -> Bool {
  admits(bounds, at.sorted(), most)
}

pub spec fn agree(ours: [Item], theirs: [Item], most: Int, bounds: Bounds) -> Bool {
  is_at_most(ours, most) and is_at_most(theirs, most) and every at: Powers {
    if matters(at, most, bounds) { coefficient(ours, at) == coefficient(theirs, at) }
  }
}

pub proof fn each_item_counts(list: [Item]) {
  claim every item in list { item.weight <= coefficient(list, item.powers) }
  decreases list.size

  if list.size > 0 { each_item_counts(list[..list.size - 1]) }
}

pub proof fn products_commute(left: [Item], right: [Item]) {
  claim every at: Powers { convolution(left, right, at) == convolution(right, left, at) }

  same_values_same_coefficients(times(left, right), times(right, left))
}

pub proof fn sizes_add(left: [Item], right: [Item], left_most: Int, right_most: Int) {
  require is_at_most(left, left_most), is_at_most(right, right_most)
  claim is_at_most(times(left, right), left_most + right_most)

  each_item_counts(left)
  prove every at: Powers {
    if at.size() > left_most + right_most { convolution(left, right, at) == 0 }
  }
}

proof fn one_side_is_replaced(
  fixed: [Item],
  ours: [Item],
  theirs: [Item],
  fixed_most: Int,
  most: Int,
  bounds: Bounds,
  at: Powers,
) {
  require is_at_most(fixed, fixed_most),
    agree(ours, theirs, most, bounds),
    matters(at, fixed_most + most, bounds)
  claim convolution(fixed, ours, at) == convolution(fixed, theirs, at)

  prove every item in fixed {
    item.weight * coefficient(ours, at.minus(item.powers))
      == item.weight * coefficient(theirs, at.minus(item.powers))
  } by {
    // Taking a piece from amounts that matter leaves amounts that matter.
    if item.weight > 0 { prove matters(at.minus(item.powers), most, bounds) }
  }
}

pub proof fn products_agree(
  a: [Item],
  other_a: [Item],
  b: [Item],
  other_b: [Item],
  a_most: Int,
  b_most: Int,
  bounds: Bounds,
) {
  require agree(a, other_a, a_most, bounds), agree(b, other_b, b_most, bounds)
  claim agree(times(a, b), times(other_a, other_b), a_most + b_most, bounds)

  sizes_add(a, b, a_most, b_most)
  products_commute(a, other_b)
  products_commute(other_a, other_b)
  prove every at: Powers {
    if matters(at, a_most + b_most, bounds) {
      convolution(a, b, at) == convolution(other_a, other_b, at)
    }
  } by {
    one_side_is_replaced(a, b, other_b, a_most, b_most, bounds, at)
    one_side_is_replaced(other_b, a, other_a, b_most, a_most, bounds, at)
  }
}

pub proof fn powers_agree(ours: [Item], theirs: [Item], exponent: Int, most: Int, bounds: Bounds) {
  require agree(ours, theirs, most, bounds), exponent >= 0
  claim agree(raised(ours, exponent), raised(theirs, exponent), most * exponent, bounds)
  decreases exponent

  if exponent > 0 {
    powers_agree(ours, theirs, exponent - 1, most, bounds)
    products_agree(
      ours,
      theirs,
      raised(ours, exponent - 1),
      raised(theirs, exponent - 1),
      most,
      most * (exponent - 1),
      bounds,
    )
  }
}

// Each of several copies that are alike only needs its share of the amounts.
pub proof fn stretches_agree(
  ours: [Item],
  theirs: [Item],
  factor: Int,
  most: Int,
  share: Bounds,
  bounds: Bounds,
) {
  require factor >= 1, agree(ours, theirs, most, share), share.slack == bounds.slack
  require bounds.amounts.powers().shrunk(factor).is_within(share.amounts.powers())
  claim agree(stretched(ours, factor), stretched(theirs, factor), most * factor, bounds)

  prove every at: Powers {
    if at.is_multiple_of(factor) {
      (if at.size() > most * factor { at.shrunk(factor).size() > most })
        and if at.is_natural() and matters(at, most * factor, bounds) {
          matters(at.shrunk(factor), most, share)
        }
    }
  } by {
    share_matters(at.shrunk(factor), factor, most, share, bounds)
  }
}

proof fn share_matters(
  copy_amounts: Powers,
  factor: Int,
  most: Int,
  share: Bounds,
  bounds: Bounds,
) {
  spec all = copy_amounts.stretched(factor)

  require factor >= 1, share.slack == bounds.slack
  require bounds.amounts.powers().shrunk(factor).is_within(share.amounts.powers())

  claim if all.size() > most * factor { copy_amounts.size() > most }
  claim if matters(all, most * factor, bounds) { matters(copy_amounts, most, share) }

  formal_series.stretching_keeps_order(copy_amounts, factor)
}

pub proof fn stretches_agree_alike(
  ours: [Item],
  theirs: [Item],
  factor: Int,
  most: Int,
  bounds: Bounds,
) {
  require factor >= 1, agree(ours, theirs, most, bounds)
  claim agree(stretched(ours, factor), stretched(theirs, factor), most * factor, bounds)

  stretches_agree(ours, theirs, factor, most, bounds, bounds)
}

pub proof fn multiples_agree(ours: [Item], theirs: [Item], factor: Int, most: Int, bounds: Bounds) {
  require factor >= 1
  claim agree(scaled(ours, factor), scaled(theirs, factor), most, bounds)
    == agree(ours, theirs, most, bounds)
}

// Either side can be rewritten by the laws of algebra.
pub proof fn rewritten(
  ours: [Item],
  theirs: [Item],
  new_ours: [Item],
  new_theirs: [Item],
  most: Int,
  bounds: Bounds,
) {
  require agree(ours, theirs, most, bounds),
    have_same_values(ours, new_ours),
    have_same_values(theirs, new_theirs)
  claim agree(new_ours, new_theirs, most, bounds)

  same_values_same_coefficients(ours, new_ours)
}

// Swapping two colors changes no coefficient.
pub spec fn is_symmetric(list: [Item]) -> Bool {
  every at: Powers { coefficient(list, at) == coefficient(list, at.sorted()) }
}

// Swaps green with red, or else with blue.
pub spec fn swapped(at: Powers, with_red: Bool) -> Powers {
  if with_red {
    formal_series.powers(at.green, at.red, at.blue)
  } else {
    formal_series.powers(at.red, at.blue, at.green)
  }
}

spec fn all_swapped(list: [Item], with_red: Bool) -> [Item] {
  opaque

  claim every at: Powers {
    coefficient(result, at) == coefficient(list, swapped(at, with_red))
  }

  decreases list.size

  last = list.last() else return []
  all_swapped(list[..list.size - 1], with_red)
    + [Item { ..last, powers: swapped(last.powers, with_red) }]
}

proof fn swapping_one_side(left: [Item], right: [Item], at: Powers, with_red: Bool) {
  require is_symmetric(right)
  claim convolution(all_swapped(left, with_red), right, swapped(at, with_red))
    == convolution(left, right, at)
  decreases left.size

  unfold all_swapped(left, with_red)
  if left.last() is some(last) {
    swapping_one_side(left[..left.size - 1], right, at, with_red)
    rest = at.minus(last.powers)
    prove swapped(at, with_red).minus(swapped(last.powers, with_red)) == swapped(rest, with_red)
    prove swapped(rest, with_red).sorted() == rest.sorted()
  }
}

pub proof fn same_sides_same_product(ours: [Item], theirs: [Item], fixed: [Item], at: Powers) {
  require are_same(ours, theirs)
  claim convolution(ours, fixed, at) == convolution(theirs, fixed, at)

  products_commute(ours, fixed)
  products_commute(theirs, fixed)
}

// A cycle of single positions has any one of the colors.
pub proof fn cycle_takes_one_color(held: [Item], length: Int, others: [Item], at: Powers) {
  require are_same(held, formal_series.position()), length >= 1
  claim convolution(stretched(held, length), others, at)
    == coefficient(others, at.minus(formal_series.powers(length, 0, 0)))
      + coefficient(others, at.minus(formal_series.powers(0, length, 0)))
      + coefficient(others, at.minus(formal_series.powers(0, 0, length)))

  colors = formal_series.cycle(length)
  formal_series.same_values_same_coefficients(stretched(formal_series.position(), length), colors)
  same_sides_same_product(stretched(held, length), colors, others, at)
  three_items_multiply(colors, others, at)
}

proof fn three_items_multiply(three: [Item], others: [Item], at: Powers) {
  require three.size == 3, every item in three { item.weight == 1 }
  claim convolution(three, others, at)
    == coefficient(others, at.minus(three[0].powers))
      + coefficient(others, at.minus(three[1].powers))
      + coefficient(others, at.minus(three[2].powers))
}

proof fn product_ignores_a_swap(left: [Item], right: [Item], at: Powers, with_red: Bool) {
  require is_symmetric(left), is_symmetric(right)
  claim convolution(left, right, swapped(at, with_red)) == convolution(left, right, at)

  swapping_one_side(left, right, at, with_red)

  same_sides_same_product(all_swapped(left, with_red), left, right, swapped(at, with_red))
}

pub proof fn product_is_symmetric(left: [Item], right: [Item]) {
  require is_symmetric(left), is_symmetric(right)
  claim is_symmetric(times(left, right))

  prove every at: Powers {
    convolution(left, right, at) == convolution(left, right, at.sorted())
  } by {
    first = if at.red > at.green { swapped(at, true) } else { at }
    second = if first.green > first.blue { swapped(first, false) } else { first }
    product_ignores_a_swap(left, right, at, true)
    product_ignores_a_swap(left, right, first, false)
    product_ignores_a_swap(left, right, second, true)
  }
}

pub proof fn power_is_symmetric(base: [Item], exponent: Int) {
  require is_symmetric(base)
  claim is_symmetric(raised(base, exponent))
  decreases exponent

  if exponent > 0 {
    power_is_symmetric(base, exponent - 1)
    product_is_symmetric(base, raised(base, exponent - 1))
  }
}
