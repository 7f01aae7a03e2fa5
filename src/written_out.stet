// A cycle index whose polynomial is multiplied out, term by term.

part proofs/fractions

import big { Nat, power }
import ./amounts as given_amounts { total_of, unchanged_colorings }
import ./colorings { fixed_positions_have_many_colorings }
import ./cycle_type as cycle_types { lengths_in }
import ./divisions { divisions_cover_polynomial, lists_each_division }
import ./nesting
import ./numbers { divide_exactly, nat, power_is_large }
import ./polynomial { Polynomial, Span, exactly, term_with }

// It's kept in lowest terms, so two are `==` exactly when they're the same polynomial.
pub type WrittenOut {
  pub readonly numerator: Polynomial,
  pub readonly denominator: Nat,
  pub readonly positions: Size,
} where not denominator.is_zero()
  claim @numerator.spans(Span { fewest: 0, most: @positions })

pub fn WrittenOut.plus(self, other: WrittenOut) -> WrittenOut {
  claim result.positions == max(@positions, other.positions)
  claim if @is_one_size() and other.is_one_size() and @positions == other.positions {
    result.is_one_size()
  }

  claim every colors: Int { is_sum_at(colors, self, other, result) }

  var numerator = Polynomial.zero()
  numerator.add_scaled(@numerator, other.denominator)
  numerator.add_scaled(other.numerator, @denominator)
  positions = max(@positions, other.positions)
  denominator = @denominator.mul(other.denominator)
  spec unreduced = numerator
  sum = in_lowest_terms(numerator, denominator, positions)
  prove every colors: Int { is_sum_at(colors, self, other, sum) } by {
    spec crosswise = @numerator_at(colors) * other.denominator.value()
      + other.numerator_at(colors) * @denominator.value()
    prove unreduced.value_at(colors) == crosswise
    counts_add(colors, self, other, sum)
  }

  sum
}

pub fn WrittenOut.beside(self, other: WrittenOut) -> WrittenOut {
  claim result.positions == @positions + other.positions
  claim if @is_one_size() and other.is_one_size() { result.is_one_size() }
  claim every colors: Int { is_product_at(colors, self, other, result) }

  positions: Size = @positions + other.positions
  numerator = @numerator.times(other.numerator)
  prove numerator.spans(@span().plus(other.span()))
  product = in_lowest_terms(numerator, @denominator.mul(other.denominator), positions)
  prove every colors: Int { is_product_at(colors, self, other, product) } by {
    counts_multiply(colors, self, other, product)
  }

  product
}

pub fn WrittenOut.of(self, inner: WrittenOut) -> WrittenOut {
  claim result.positions == @positions * inner.positions
  claim if @is_one_size() and inner.is_one_size() { result.is_one_size() }
  claim every colors: Int { is_nesting_at(colors, self, inner, result) }

  positions: Size = @positions * inner.positions
  nested = nesting.nest(@numerator, inner.numerator, inner.denominator)
  prove nested.numerator.spans(@span().times(inner.span()))
  spec unreduced = nested.numerator
  spec scale = nested.denominator.value()
  index = in_lowest_terms(nested.numerator, nested.denominator.mul(@denominator), positions)
  prove every colors: Int { is_nesting_at(colors, self, inner, index) } by {
    counts_nest(colors, self, inner, index, unreduced.value_at(colors), scale)
  }

  index
}

pub fn WrittenOut.big_count_with(self, amounts: [Int]) -> Nat {
  proved require every amount in amounts { amount >= 0 }
  claim @evaluates_with(amounts, result.value())
  claim if not @fewest_positions() <= amounts.sum() <= @positions { result.value() == 0 }

  prove if not @span().has(amounts.sum()) { @numerator_with(amounts) == 0 } by {
    given_amounts.other_sizes_count_nothing(@numerator, @span(), amounts)
  }

  divide_exactly(unchanged_colorings(@numerator, amounts), @denominator)
}

// The counts for all the ways of dividing the positions among the colors add up to the unrestricted
// count.
pub proof fn divisions_add_up(
  index: WrittenOut,
  colors: Int,
  divisions: [List<Int>],
  counts: [Int],
) {
  require colors >= 0, index.is_divided_by(divisions, colors), counts.size == divisions.size
  require every at, amounts in divisions { index.evaluates_with(amounts, counts[at]) }
  claim index.evaluates_to(colors, counts.sum())

  divisions_cover_polynomial(index.numerator, divisions, colors, index.span())
  whole_counts_add(index, divisions, counts)
}

// Spots a count that's too large from the term for the symmetry that moves nothing. That one term
// is quick to work out, where all of them may take minutes.
pub fn WrittenOut.plainly_overflows_with(self, amounts: [Int]) -> Bool {
  proved require every amount in amounts { amount >= 0 }
  claim result == (@unmoved_with(amounts) >= (1 << 63) * @denominator.value())
  claim @numerator_with(amounts) >= @unmoved_with(amounts)

  total = total_of(amounts) else return false
  identity = cycle_types.uniform(1, total)
  weight = @numerator.terms.get(identity) else return false

  // If m positions don't have the commonest color, there are at least 2^m colorings, which might
  // not fit in memory.
  commonest = amounts.max() else 0
  bits = @denominator.bit_length()
  if total - commonest >= bits + 63 {
    proof fixed_positions_have_many_colorings(lengths_in(identity), amounts, commonest)
    proof power_is_large(2, total - commonest, bits)
    return true
  }

  unmoved = unchanged_colorings(Polynomial.single(identity, weight), amounts)
  unmoved.compare(@denominator.mul(Nat.from_u64(1 << 63))) >= 0
}

// Turns a tally of symmetries into their cycle index, by dividing by how many there are.
pub fn average(take tally: Polynomial, positions: Size) -> WrittenOut {
  proved require tally.spans(exactly(positions))
  claim result.positions == positions and result.is_one_size()

  symmetry_count = tally.evaluate(nat(1))
  in_lowest_terms(tally, symmetry_count, positions)
}

fn in_lowest_terms(take numerator: Polynomial, denominator: Nat, positions: Size) -> WrittenOut {
  proved require numerator.spans(Span { fewest: 0, most: positions })
  claim result.positions == positions
  claim if (old numerator).spans(exactly(positions)) { result.is_one_size() }
  claim if denominator.value() > 0 { result.denominator.value() > 0 }
  claim every x: Int {
    result.numerator_at(x) * denominator.value()
      == (old numerator).value_at(x) * result.denominator.value()
  }

  factor = numerator.common_factor(denominator)
  if factor == nat(1) { return WrittenOut { numerator, denominator, positions } }

  WrittenOut {
    numerator: numerator.divided_by(factor),
    denominator: divide_exactly(denominator, factor),
    positions,
  }
}

// The claims are written in terms of these definitions, which are never compiled.

// Every term has all of the positions. Only a sum of different sizes has terms with fewer.
pub spec fn WrittenOut.is_one_size(self) -> Bool { @numerator.spans(exactly(@positions)) }

// The fewest positions that an arrangement might have.
pub spec fn WrittenOut.fewest_positions(self) -> Int {
  if @is_one_size() { @positions } else { 0 }
}

// The list has each way to divide the positions among the colors, exactly once. For a sum of
// different sizes, it also has the ways to divide each smaller number of positions.
pub spec fn WrittenOut.is_divided_by(self, divisions: [List<Int>], colors: Int) -> Bool {
  lists_each_division(divisions, colors, @span())
}

spec fn WrittenOut.span(self) -> Span {
  claim @numerator.spans(result)

  Span { fewest: @fewest_positions(), most: @positions }
}

// Putting the number of colors for every variable gives exactly this count.
pub spec fn WrittenOut.evaluates_to(self, colors: Int, count: Int) -> Bool {
  @denominator.value() > 0 and count * @denominator.value() == @numerator_at(colors)
}

pub spec fn WrittenOut.numerator_at(self, colors: Int) -> Int { @numerator.value_at(colors) }

// The colorings with these amounts that a symmetry leaves unchanged average exactly this count.
pub spec fn WrittenOut.evaluates_with(self, amounts: [Int], count: Int) -> Bool {
  @denominator.value() > 0 and count * @denominator.value() == @numerator_with(amounts)
}

pub spec fn WrittenOut.numerator_with(self, amounts: [Int]) -> Int {
  @numerator.with_amounts(amounts)
}

// The part of that which comes from moving nothing. Over the denominator, it's the number of
// colorings divided by the number of symmetries.
pub spec fn WrittenOut.unmoved_with(self, amounts: [Int]) -> Int {
  total = Size.of(amounts.sum()) else return 0
  identity = cycle_types.uniform(1, total)
  weight = @numerator.terms.get(identity) else return 0
  term_with(identity, weight, amounts)
}

// Whatever counts `a` and `b` give for this many colors, `sum` gives their sum.
pub spec fn is_sum_at(colors: Int, a: WrittenOut, b: WrittenOut, sum: WrittenOut) -> Bool {
  every m: Nat {
    every n: Nat {
      if a.evaluates_to(colors, m.value()) and b.evaluates_to(colors, n.value()) {
        sum.evaluates_to(colors, m.value() + n.value())
      }
    }
  }
}

pub spec fn is_product_at(colors: Int, a: WrittenOut, b: WrittenOut, product: WrittenOut) -> Bool {
  every m: Nat {
    every n: Nat {
      if a.evaluates_to(colors, m.value()) and b.evaluates_to(colors, n.value()) {
        product.evaluates_to(colors, m.value() * n.value())
      }
    }
  }
}

// If `inner` has m arrangements in this many colors, `nested` has as many as `outer` has in m
// colors.
pub spec fn is_nesting_at(
  colors: Int,
  outer: WrittenOut,
  inner: WrittenOut,
  nested: WrittenOut,
) -> Bool {
  every m: Nat {
    every n: Nat {
      if inner.evaluates_to(colors, m.value()) and outer.evaluates_to(m.value(), n.value()) {
        nested.evaluates_to(colors, n.value())
      }
    }
  }
}
