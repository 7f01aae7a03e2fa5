// Says what it means to substitute a polynomial in x, y and z into one in a1, a2, a3 and so on.
// It's all for claims, and none of it is compiled.

import big { Nat, power }
import ../arithmetic/numbers
import ../polynomial/cycle_type { CycleType, Cycles, copies_of, cycles_in, lengths_in }
import ./formal_series { Item, Probe, constant, plus, scaled, stretched, times, value }

// A value for each variable: a(n) is what a position holds, stretched n times, at the probe. But a1
// may be given a value of its own, as `first`.
pub spec data Point { held: List<Item>, probe: Probe, first: Int? = none }

pub spec fn Point.variable(self, length: Int) -> Int {
  if length <= 1 and @first is some(first) { return first }
  value(@held, @probe.stretched(max(length, 1)))
}

pub spec fn Point.stretched(self, factor: Int) -> Point {
  opaque

  require factor >= 1
  claim result
    == if factor == 1 { self } else { Point { held: @held, probe: @probe.stretched(factor) } }

  if factor == 1 { self } else { Point { held: @held, probe: @probe.stretched(factor) } }
}

// Every variable is the number of colors.
pub spec fn uniform_point(colors: Int) -> Point {
  require colors >= 0

  Point { held: constant(colors), probe: Probe { base: 1, scales: formal_series.powers(0, 0, 0) } }
}

pub spec fn product_on(lengths: [Int], point: Point) -> Int {
  decreases lengths.size

  last = lengths.last() else return 1
  product_on(lengths[..lengths.size - 1], point) * point.variable(last)
}

pub spec fn monomial_on(cycle_type: [Cycles], point: Point) -> Int {
  opaque

  claim if cycle_type.size == 0 { result == 1 }
  decreases cycle_type.size

  last = cycle_type.last() else return 1
  monomial_on(cycle_type[..cycle_type.size - 1], point)
    * power(point.variable(last.length), last.count)
}

pub spec fn term_on(cycle_type: [Cycles], coefficient: Nat, point: Point) -> Int {
  coefficient.value() * monomial_on(cycle_type, point)
}

pub spec fn sum_on(terms: [MapEntry<CycleType, Nat>], point: Point) -> Int {
  terms.sum(term => term_on(term.key, term.value, point))
}

// The same when each variable is divided by `scale`, and the sum is multiplied by `scale` to the
// power `most`, so that it stays whole.
pub spec fn cleared_on(
  terms: [MapEntry<CycleType, Nat>],
  point: Point,
  scale: Int,
  most: Int,
) -> Int {
  terms.sum(term => term_on(term.key, term.value, point) * power(scale, most - cycles_in(term.key)))
}

pub spec fn have_few_cycles(terms: [MapEntry<CycleType, Nat>], most: Int) -> Bool {
  every term in terms { cycles_in(term.key) <= most }
}

// The arrangements that cycles of these lengths leave unchanged.
pub spec fn unchanged(lengths: [Int], held: [Item]) -> [Item] {
  opaque

  claim every probe: Probe {
    value(result, probe) == product_on(lengths, Point { held, probe })
  }

  decreases lengths.size

  last = lengths.last() else return constant(1)
  times(stretched(held, max(last, 1)), unchanged(lengths[..lengths.size - 1], held))
}

pub spec fn cleared(
  terms: [MapEntry<CycleType, Nat>],
  held: [Item],
  scale: Int,
  most: Int,
) -> [Item] {
  opaque

  require scale >= 1
  decreases terms.size

  last = terms.last() else return []
  weight = last.value.value() * power(scale, most - cycles_in(last.key))
  plus(
    cleared(terms[..terms.size - 1], held, scale, most),
    scaled(unchanged(lengths_in(last.key), held), weight),
  )
}

pub proof fn cleared_value(
  terms: [MapEntry<CycleType, Nat>],
  held: [Item],
  scale: Int,
  most: Int,
  probe: Probe,
) {
  require scale >= 1
  claim value(cleared(terms, held, scale, most), probe)
    == cleared_on(terms, Point { held, probe }, scale, most)
  decreases terms.size

  if terms.last() is some(last) {
    cleared_value(terms[..terms.size - 1], held, scale, most, probe)
    monomial_is_product(last.key, Point { held, probe })
  }
}

// What the terms come to when each position holds `held`.
pub spec fn substituted(terms: [MapEntry<CycleType, Nat>], held: [Item]) -> [Item] {
  cleared(terms, held, 1, 0)
}

pub proof fn substituted_value(terms: [MapEntry<CycleType, Nat>], held: [Item], probe: Probe) {
  claim value(substituted(terms, held), probe) == sum_on(terms, Point { held, probe })

  cleared_value(terms, held, 1, 0, probe)
  prove every term in terms { power(1, 0 - cycles_in(term.key)) == 1 }
}

// The point for an outer structure, each of whose positions holds the inner one.
pub spec fn Point.around(self, inner: [MapEntry<CycleType, Nat>]) -> Point {
  opaque

  first: Int? = if @first is none { none } else { sum_on(inner, self) }
  Point { ..self, held: substituted(inner, @held), first }
}

pub proof fn variable_around(point: Point, inner: [MapEntry<CycleType, Nat>], length: Int) {
  require length >= 1
  claim point.around(inner).variable(length) == sum_on(inner, point.stretched(length))

  substituted_value(inner, point.held, point.probe.stretched(length))
}

proof fn products_join(left: [Int], right: [Int], point: Point) {
  claim product_on(left + right, point) == product_on(left, point) * product_on(right, point)
  decreases right.size

  if right.size > 0 { products_join(left, right[..right.size - 1], point) }
}

proof fn copies_give_a_power(length: Int, count: Int, point: Point) {
  claim product_on(copies_of(length, count), point) == power(point.variable(length), count)
  decreases count

  if count > 0 { copies_give_a_power(length, count - 1, point) }
}

pub proof fn monomial_is_product(cycle_type: [Cycles], point: Point) {
  claim monomial_on(cycle_type, point) == product_on(lengths_in(cycle_type), point)
  decreases cycle_type.size

  if cycle_type.last() is some(last) {
    earlier = cycle_type[..cycle_type.size - 1]
    monomial_is_product(earlier, point)
    products_join(lengths_in(earlier), copies_of(last.length, last.count), point)
    copies_give_a_power(last.length, last.count, point)
  }
}

proof fn any_factor_can_go_last(lengths: [Int], at: Int, point: Point) {
  require 0 <= at < lengths.size
  claim product_on(lengths, point)
    == product_on(lengths.without(at), point) * point.variable(lengths[at])

  products_join(lengths[..at + 1], lengths[at + 1..], point)
  products_join(lengths[..at], lengths[at + 1..], point)
}

proof fn order_of_factors_is_ignored(ours: [Int], theirs: [Int], point: Point) {
  require is_permutation(ours, theirs)
  claim product_on(ours, point) == product_on(theirs, point)
  decreases ours.size

  if ours.last() is some(last) {
    at = theirs.find(last) else return
    order_of_factors_is_ignored(ours[..ours.size - 1], theirs.without(at), point)
    any_factor_can_go_last(theirs, at, point)
  }
}

pub proof fn monomials_multiply(both: [Cycles], left: [Cycles], right: [Cycles], point: Point) {
  require is_permutation(lengths_in(both), lengths_in(left) + lengths_in(right))
  claim monomial_on(both, point) == monomial_on(left, point) * monomial_on(right, point)

  monomial_is_product(both, point)
  order_of_factors_is_ignored(lengths_in(both), lengths_in(left) + lengths_in(right), point)
  products_join(lengths_in(left), lengths_in(right), point)
}

pub proof fn first_cycles_factor_out(cycle_type: [Cycles], point: Point) {
  require cycle_type.size > 0
  claim monomial_on(cycle_type, point)
    == power(point.variable(cycle_type[0].length), cycle_type[0].count)
      * monomial_on(cycle_type[1..], point)
  decreases cycle_type.size

  if cycle_type.size > 1 {
    first_cycles_factor_out(cycle_type[..cycle_type.size - 1], point)
  }
}

pub proof fn power_of_both(a: Int, b: Int, exponent: Int) {
  claim power(a * b, exponent) == power(a, exponent) * power(b, exponent)
}

pub proof fn repeating_raises(repeated: [Cycles], cycle_type: [Cycles], copies: Int, point: Point) {
  require copies >= 0, repeated.size == cycle_type.size
  require every i, cycles in cycle_type {
    repeated[i].length == cycles.length and repeated[i].count == cycles.count * copies
  }

  claim monomial_on(repeated, point) == power(monomial_on(cycle_type, point), copies)
  decreases cycle_type.size

  if cycle_type.last() is some(last) {
    earlier = cycle_type[..cycle_type.size - 1]
    repeating_raises(repeated[..earlier.size], earlier, copies, point)
    numbers.power_of_term(
      monomial_on(earlier, point),
      point.variable(last.length),
      last.count,
      copies,
    )
  }
}

pub proof fn stretching_moves_the_point(
  longer: [Cycles],
  cycle_type: [Cycles],
  factor: Int,
  point: Point,
) {
  require factor >= 1, longer.size == cycle_type.size
  require every i, cycles in cycle_type {
    longer[i].length == cycles.length * factor and longer[i].count == cycles.count
  }

  claim monomial_on(longer, point) == monomial_on(cycle_type, point.stretched(factor))
  decreases cycle_type.size

  if cycle_type.last() is some(last) {
    earlier = cycle_type[..cycle_type.size - 1]
    stretching_moves_the_point(longer[..earlier.size], earlier, factor, point)
    prove point.probe.stretched(factor).stretched(last.length)
      == point.probe.stretched(last.length * factor)
  }
}

// Each variable at `larger` is `scale` times what it is at `smaller`.
pub spec fn are_in_proportion(larger: Point, smaller: Point, scale: Int) -> Bool {
  every length: Size {
    if length >= 1 { larger.variable(length) == scale * smaller.variable(length) }
  }
}

proof fn monomial_in_proportion(cycle_type: [Cycles], larger: Point, smaller: Point, scale: Int) {
  require are_in_proportion(larger, smaller, scale)
  claim monomial_on(cycle_type, larger)
    == power(scale, cycles_in(cycle_type)) * monomial_on(cycle_type, smaller)
  decreases cycle_type.size

  if cycle_type.last() is some(last) {
    earlier = cycle_type[..cycle_type.size - 1]
    monomial_in_proportion(earlier, larger, smaller, scale)
    power_of_both(scale, smaller.variable(last.length), last.count)
    big.exponents_add(scale, cycles_in(earlier), last.count)
  }
}

pub proof fn scale_is_cleared(
  terms: [MapEntry<CycleType, Nat>],
  larger: Point,
  smaller: Point,
  scale: Int,
  most: Int,
) {
  require are_in_proportion(larger, smaller, scale), have_few_cycles(terms, most)
  claim cleared_on(terms, larger, scale, most) == power(scale, most) * sum_on(terms, smaller)
  decreases terms.size

  if terms.last() is some(last) {
    scale_is_cleared(terms[..terms.size - 1], larger, smaller, scale, most)
    monomial_in_proportion(last.key, larger, smaller, scale)
    big.exponents_add(scale, most - cycles_in(last.key), cycles_in(last.key))
  }
}

pub proof fn any_power_clears(
  terms: [MapEntry<CycleType, Nat>],
  point: Point,
  scale: Int,
  one: Int,
  other: Int,
) {
  require have_few_cycles(terms, one), have_few_cycles(terms, other)
  claim cleared_on(terms, point, scale, one) * power(scale, other)
    == cleared_on(terms, point, scale, other) * power(scale, one)
  decreases terms.size

  if terms.last() is some(last) {
    any_power_clears(terms[..terms.size - 1], point, scale, one, other)
    cycles = cycles_in(last.key)
    big.exponents_add(scale, one - cycles, other)
    big.exponents_add(scale, other - cycles, one)
  }
}

pub spec fn Point.is_uniform(self, colors: Int) -> Bool {
  every length: Size {
    if length >= 1 { @variable(length) == colors }
  }
}

pub spec fn Point.is_uniform_past_one(self, rest: Int) -> Bool {
  every length: Size {
    if length >= 2 { @variable(length) == rest }
  }
}

pub spec fn Point.is_constant(self, rest: Int) -> Bool {
  every probe: Probe { value(@held, probe) == rest }
}

pub proof fn uniform_monomial(cycle_type: [Cycles], point: Point, colors: Int) {
  require point.is_uniform(colors)
  claim monomial_on(cycle_type, point) == power(colors, cycles_in(cycle_type))
  decreases cycle_type.size

  if cycle_type.last() is some(last) {
    earlier = cycle_type[..cycle_type.size - 1]
    uniform_monomial(earlier, point, colors)
    big.exponents_add(colors, cycles_in(earlier), last.count)
  }
}
