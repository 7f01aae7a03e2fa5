// At a large enough probe, a list's coefficients are the digits of its value.

part of formal_series

pub proof fn same_values_same_coefficients(left: [Item], right: [Item]) {
  require have_same_values(left, right)
  claim are_same(left, right)

  prove every at: Powers { coefficient(left, at) == coefficient(right, at) } by {
    if at.is_natural() { same_digit(left, right, at) }
  }
}

proof fn same_digit(left: [Item], right: [Item], at: Powers) {
  require at.is_natural(), have_same_values(left, right)
  claim coefficient(left, at) == coefficient(right, at)

  base = total_weight(left) + total_weight(right) + 1
  radix = total_size(left) + total_size(right) + at.size() + 1
  probe = Probe { base, scales: powers(1, radix, radix * radix) }
  unit = power(base, probe.exponent(at))
  value_splits(left, at, base, radix)
  value_splits(right, at, base, radix)
  digit_is_unique(
    value(left, probe),
    unit,
    base,
    total_weight(left),
    below(left, probe, at),
    coefficient(left, at),
    above(left, probe, at),
  )
  digit_is_unique(
    value(right, probe),
    unit,
    base,
    total_weight(right),
    below(right, probe, at),
    coefficient(right, at),
    above(right, probe, at),
  )
}

spec fn total_weight(list: [Item]) -> Int {
  claim result >= 0

  list.sum(item => item.weight)
}

spec fn total_size(list: [Item]) -> Int {
  claim result >= 0

  list.sum(item => item.powers.size())
}

// The part of the value that's below the digit for `at`.
spec fn below(list: [Item], probe: Probe, at: Powers) -> Int {
  list.sum(item => if probe.exponent(item.powers) < probe.exponent(at) {
    item.value(probe)
  } else {
    0
  })
}

// The number that the digits above it make.
spec fn above(list: [Item], probe: Probe, at: Powers) -> Int {
  list.sum(
    item => item_above(item.weight, probe.base, probe.exponent(item.powers), probe.exponent(at))
  )
}

spec fn item_above(weight: Int, base: Int, exponent: Int, place: Int) -> Int {
  if exponent > place { weight * power(base, exponent - place - 1) } else { 0 }
}

proof fn value_splits(list: [Item], at: Powers, base: Int, radix: Int) {
  spec probe = Probe { base, scales: powers(1, radix, radix * radix) }
  spec unit = power(base, probe.exponent(at))

  require base >= 1, at.is_natural(), radix > total_size(list), radix > at.size()

  claim value(list, probe)
    == below(list, probe, at) + unit * coefficient(list, at) + unit * base * above(list, probe, at)
  claim 0 <= below(list, probe, at) * base <= total_weight(list) * unit
  claim above(list, probe, at) >= 0 and coefficient(list, at) <= total_weight(list)

  decreases list.size

  if list.last() is some(last) {
    earlier = list[..list.size - 1]
    value_splits(earlier, at, base, radix)
    exponents_differ(last.powers, at, radix)
    item_splits(last.weight, base, probe.exponent(last.powers), probe.exponent(at))
  }
}

proof fn exponents_differ(a: Powers, b: Powers, radix: Int) {
  require a.is_natural(), b.is_natural(), a.size() < radix, b.size() < radix
  claim if a.red + radix * a.green + radix * radix * a.blue
      == b.red + radix * b.green + radix * radix * b.blue {
    a == b
  }

  last_digit(b.red, b.green + radix * b.blue, radix)
}

proof fn last_digit(digit: Int, rest: Int, radix: Int) {
  require 0 <= digit < radix, rest >= 0
  claim (digit + radix * rest) % radix == digit and (digit + radix * rest) / radix == rest
}

proof fn item_splits(weight: Int, base: Int, exponent: Int, place: Int) {
  require weight >= 0, base >= 1, exponent >= 0, place >= 0
  claim if exponent > place {
    weight * power(base, exponent)
      == power(base, place) * base * item_above(weight, base, exponent, place)
  }

  claim if exponent < place {
    0 <= weight * power(base, exponent) * base <= weight * power(base, place)
  }

  claim item_above(weight, base, exponent, place) >= 0

  if exponent > place { big.exponents_add(base, place + 1, exponent - place - 1) }
}

proof fn digit_is_unique(
  number: Int,
  unit: Int,
  base: Int,
  weight: Int,
  low: Int,
  digit: Int,
  high: Int,
) {
  require unit > 0, 0 <= digit <= weight < base, high >= 0, 0 <= low * base <= weight * unit
  require number == low + unit * digit + unit * base * high
  claim digit == number / unit % base

  prove 0 <= low < unit
}
