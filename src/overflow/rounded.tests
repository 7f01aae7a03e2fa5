// Says which side of the exact number it's on, as `compare` does.
fn Rounded.side_of(self, exact: Nat) -> Int {
  exponent = @exponent.to_int() else panic("the tests keep to small exponents")
  @digits.shl(max(exponent, 0)).compare(exact.shl(max(-exponent, 0)))
}

test "a long product is bounded from both sides, and more closely with more effort" {
  (top, count) = each((0, 0), (40, 40), (1000, 999), (1 << 56, 700))
  exact = falling_factorial(top, count)
  for effort in 0..4 {
    expect falling_product(top, count, Rounding { is_up: true, effort }).side_of(exact) >= 0
    expect falling_product(top, count, Rounding { is_up: false, effort }).side_of(exact) <= 0
  }

  close = exact.shr(100)
  expect falling_product(top, count, Rounding { is_up: true, effort: 4 }).side_of(exact.add(close))
    <= 0
  expect falling_product(top, count, Rounding { is_up: false, effort: 4 })
      .side_of(exact.checked_sub(close) else exact)
    >= 0
}

test "numbers that are too large for memory are added, multiplied and compared" {
  rounding = Rounding { is_up: each(true, false), effort: 0 }
  huge = falling_product(1 << 56, 1 << 56, rounding)
  tiny = falling_product(1 << 56, 1 << 56, rounding.opposite()).inverse(rounding)
  expect huge.plus(tiny, rounding).is_at_least_one()
  expect not tiny.plus(exactly(Nat.zero()), rounding).is_at_least_one()
  expect not tiny.times(falling_product(1 << 56, 1 << 50, rounding), rounding).is_at_least_one()
}
