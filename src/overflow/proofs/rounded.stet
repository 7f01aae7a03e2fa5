// Lemmas that show that rounding keeps a bound on its side of the exact number.

part of rounded

proof fn scaling_keeps_sides(rounded: Int, exact: Int, factor: Int, rounding: Rounding) {
  require factor >= 1
  claim rounding.allows(rounded * factor, exact * factor) == rounding.allows(rounded, exact)
}

proof fn sides_multiply(a: Int, exact_a: Int, b: Int, exact_b: Int, rounding: Rounding) {
  require a >= 0, exact_a >= 0, b >= 0, exact_b >= 0
  require rounding.allows(a, exact_a), rounding.allows(b, exact_b)
  claim rounding.allows(a * b, exact_a * exact_b)
}

// The exponent may be any difference of two that aren't negative.
proof fn either_side_can_be_doubled(
  digits: Int,
  ups: Int,
  downs: Int,
  ratio: Ratio,
  rounding: Rounding,
) {
  require ups >= 0, downs >= 0
  claim is_bound(digits, ups - downs, ratio, rounding)
    == rounding.allows(digits * power(2, ups) * ratio.bottom, ratio.top * power(2, downs))

  both = min(ups, downs)
  prove power(2, ups - downs) == power(2, ups - both)
    and power(2, downs - ups) == power(2, downs - both)
}

proof fn digits_are_added(digits: Int, exponent: Int, added: Int, rounding: Rounding) {
  require added >= 0
  claim every a: Ratio {
    is_bound(digits * power(2, added), exponent - added, a, rounding)
      == is_bound(digits, exponent, a, rounding)
  } by {
    ups = max(exponent, 0)
    downs = max(-exponent, 0) + added
    either_side_can_be_doubled(digits * power(2, added), ups, downs, a, rounding)
    either_side_can_be_doubled(digits, ups + added, downs, a, rounding)
    big.exponents_add(2, ups, added)
  }
}

proof fn digits_are_dropped(
  digits: Int,
  exponent: Int,
  dropped: Int,
  kept: Int,
  rounding: Rounding,
) {
  spec rounded = kept + Int(rounding.is_up)

  require dropped >= 0, digits >= 0, kept == digits / power(2, dropped)

  claim every a: Ratio {
    if is_bound(digits, exponent, a, rounding) {
      is_bound(rounded, exponent + dropped, a, rounding)
    }
  } by {
    digits_are_added(rounded, exponent + dropped, dropped, rounding)
    prove rounding.allows(rounded * power(2, dropped), digits)
  }
}

proof fn bounds_multiply(
  left: Rounded,
  right: Rounded,
  product: Rounded,
  a: Ratio,
  b: Ratio,
  rounding: Rounding,
) {
  require left.bounds(a, rounding), right.bounds(b, rounding)
  require product.digits.value() == left.digits.value() * right.digits.value()
  require product.exponent.value() == left.exponent.value() + right.exponent.value()
  claim product.bounds(a.times(b), rounding)

  (left_ups, left_downs) = (max(left.exponent.value(), 0), max(-left.exponent.value(), 0))
  (right_ups, right_downs) = (max(right.exponent.value(), 0), max(-right.exponent.value(), 0))
  either_side_can_be_doubled(left.digits.value(), left_ups, left_downs, a, rounding)
  either_side_can_be_doubled(right.digits.value(), right_ups, right_downs, b, rounding)
  either_side_can_be_doubled(
    product.digits.value(),
    left_ups + right_ups,
    left_downs + right_downs,
    a.times(b),
    rounding,
  )
  big.exponents_add(2, left_ups, right_ups)
  big.exponents_add(2, left_downs, right_downs)
  sides_multiply(
    left.digits.value() * power(2, left_ups) * a.bottom,
    a.top * power(2, left_downs),
    right.digits.value() * power(2, right_ups) * b.bottom,
    b.top * power(2, right_downs),
    rounding,
  )
}

proof fn bounds_turn_over(
  number: Rounded,
  inverse: Rounded,
  shift: Int,
  a: Ratio,
  rounding: Rounding,
) {
  spec digits = number.digits.value()

  require shift >= 0, digits > 0, a.top > 0, number.bounds(a, rounding.opposite())
  require inverse.digits.value() == power(2, shift) / digits + Int(rounding.is_up)
  require inverse.exponent.value() == -(number.exponent.value() + shift)

  claim inverse.bounds(Ratio { top: a.bottom, bottom: a.top }, rounding)

  (ups, downs) = (max(number.exponent.value(), 0), max(-number.exponent.value(), 0))
  quotient = inverse.digits.value()
  either_side_can_be_doubled(
    quotient,
    downs,
    ups + shift,
    Ratio { top: a.bottom, bottom: a.top },
    rounding,
  )
  big.exponents_add(2, ups, shift)
  sides_multiply(
    quotient * digits,
    power(2, shift),
    a.top * power(2, downs),
    digits * power(2, ups) * a.bottom,
    rounding,
  )
  scaling_keeps_sides(
    quotient * power(2, downs) * a.top,
    a.bottom * power(2, ups + shift),
    digits,
    rounding,
  )
}

proof fn length_settles_it(number: Rounded, bits: Int) {
  spec digits = number.digits.value()
  spec exponent = number.exponent.value()
  spec reaches = digits > 0 and exponent + bits > 0

  require bits >= 0, digits < power(2, bits), bits == 0 or power(2, bits - 1) <= digits

  claim every a: Ratio {
    every rounding: Rounding {
      if number.bounds(a, rounding) and reaches != rounding.is_up { reaches == (a.top >= a.bottom) }
    }
  } by {
    if reaches {
      if exponent < 0 { big.power_of_two_is_monotonic(-exponent, bits - 1) }
    } else {
      if digits > 0 { big.power_of_two_is_monotonic(bits, -exponent) }
    }
  }
}

// A bound on a ratio holds for any that's equal to it, or further from the bound.
pub proof fn bound_is_looser(bound: Rounded, nearer: Ratio, further: Ratio, rounding: Rounding) {
  require bound.bounds(nearer, rounding)
  require rounding.allows(nearer.top * further.bottom, further.top * nearer.bottom)
  claim bound.bounds(further, rounding)
}

pub proof fn over_one_bottom(
  left: Rounded,
  a: Ratio,
  right: Rounded,
  b: Ratio,
  rounding: Rounding,
) {
  require left.bounds(a, rounding), right.bounds(b, rounding)
  claim left.bounds(Ratio { ..a.plus(b), top: a.top * b.bottom }, rounding)
  claim right.bounds(Ratio { ..a.plus(b), top: b.top * a.bottom }, rounding)
}

proof fn falling_is_between(top: Int, count: Int) {
  require 0 <= count <= top
  claim power(top - count + 1, count) <= falling(top, count) <= power(top, count)
  decreases count

  if count > 0 {
    falling_is_between(top - 1, count - 1)
    tree.power_grows(top - 1, top, count - 1)
  }
}
