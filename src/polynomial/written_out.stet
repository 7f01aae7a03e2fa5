// A cycle index whose polynomial is multiplied out, term by term.

import big { Nat, power }
import ../arithmetic/numbers { divide_exactly, nat }
import ../specs/divisions { divisions_cover_polynomial, lists_each_division }
import ../specs/substitution { Point, cleared_on, have_few_cycles, uniform_point }
import ./cycle_type as cycle_types { CycleType }
import ./nesting
import ./polynomial { Polynomial, Span, exactly, term_with }
import ./term_amounts { unchanged_colorings }

// It's kept in lowest terms, so two are `==` exactly when they're the same polynomial.
pub type WrittenOut {
  pub readonly numerator: Polynomial,
  pub readonly denominator: Nat,
  pub readonly positions: Size,
} where not denominator.is_zero()
  claim @numerator.spans(Span { fewest: 0, most: @positions })

pub fn WrittenOut.plus(self, other: WrittenOut) -> WrittenOut {
  claim result.positions == max(@positions, other.positions)
  claim every span: Span {
    if @numerator.spans(span) and other.numerator.spans(span) { result.numerator.spans(span) }
  }

  claim result.is_sum_of(self, other)

  var numerator = Polynomial.zero()
  numerator.add_scaled(@numerator, other.denominator)
  numerator.add_scaled(other.numerator, @denominator)
  prove every x: Point {
    numerator.value_on(x)
      == @numerator.value_on(x) * other.denominator.value()
        + other.numerator.value_on(x) * @denominator.value()
  }

  prove every amounts: List<Int> {
    numerator.with_amounts(amounts)
      == @numerator_with(amounts) * other.denominator.value()
        + other.numerator_with(amounts) * @denominator.value()
  }

  in_lowest_terms(numerator, @denominator.mul(other.denominator), max(@positions, other.positions))
}

pub fn WrittenOut.beside(self, other: WrittenOut) -> WrittenOut {
  claim result.positions == @positions + other.positions
  claim every ours: Span {
    every theirs: Span {
      if @numerator.spans(ours) and other.numerator.spans(theirs) {
        result.numerator.spans(ours.plus(theirs))
      }
    }
  }

  claim result.is_product_of(self, other)

  numerator = @numerator.times(other.numerator)
  in_lowest_terms(numerator, @denominator.mul(other.denominator), @positions + other.positions)
}

pub fn WrittenOut.of(self, inner: WrittenOut) -> WrittenOut {
  claim result.positions == @positions * inner.positions
  claim every copies: Span {
    every copy_span: Span {
      if @numerator.spans(copies) and nesting.is_span_of(inner.numerator, copy_span) {
        result.numerator.spans(copies.times(copy_span))
      }
    }
  }

  claim result.is_nesting_of(self, inner)

  nested = nesting.nest(@numerator, inner.numerator, inner.denominator)
  proof @has_few_cycles()
  spec unreduced = nested.numerator
  spec scale = nested.denominator.value()
  index = in_lowest_terms(
    nested.numerator,
    nested.denominator.mul(@denominator),
    @positions * inner.positions,
  )
  prove every x: Point { index.is_nesting_on(x, self, inner) } by {
    fractions_chain(
      index.numerator.value_on(x),
      index.denominator.value(),
      unreduced.value_on(x),
      scale,
      @denominator.value(),
      power(inner.denominator.value(), @positions),
      cleared_on(
        @terms(),
        nesting.around(inner.numerator, x),
        inner.denominator.value(),
        @positions,
      ),
    )
  }

  index
}

pub fn WrittenOut.big_count_with(self, amounts: [Int]) -> Nat {
  proved require every amount in amounts { amount >= 0 }
  claim @evaluates_with(amounts, result.value())

  divide_exactly(unchanged_colorings(@numerator, amounts), @denominator)
}

// The counts for all the ways of dividing the positions among the colors add up to the unrestricted
// count.
pub proof fn divisions_add_up(
  index: WrittenOut,
  colors: Int,
  divisions: [List<Int>],
  counts: [Int],
  span: Span,
) {
  require colors >= 0, index.numerator.spans(span), lists_each_division(divisions, colors, span)
  require counts.size == divisions.size
  require every at, amounts in divisions { index.evaluates_with(amounts, counts[at]) }
  claim index.evaluates_to(colors, counts.sum())

  divisions_cover_polynomial(index.numerator, divisions, colors, span)
  whole_counts_add(index, divisions, counts)
}

// Turns a tally of symmetries into their cycle index, by dividing by how many there are.
pub fn average(take tally: Polynomial, positions: Size) -> WrittenOut {
  proved require tally.spans(exactly(positions))
  claim result.positions == positions and result.numerator.spans(exactly(positions))
  claim every x: Point {
    result.numerator.value_on(x) * (old tally).value_on(uniform_point(1))
      == (old tally).value_on(x) * result.denominator.value()
  }

  proof polynomial.uniform_sum(tally.terms.entry_list(), uniform_point(1), 1)
  symmetry_count = tally.evaluate(nat(1))
  in_lowest_terms(tally, symmetry_count, positions)
}

fn in_lowest_terms(take numerator: Polynomial, denominator: Nat, positions: Size) -> WrittenOut {
  proved require numerator.spans(Span { fewest: 0, most: positions })
  claim result.positions == positions
  claim every span: Span {
    if (old numerator).spans(span) { result.numerator.spans(span) }
  }

  claim every x: Point {
    result.numerator.value_on(x) * denominator.value()
      == (old numerator).value_on(x) * result.denominator.value()
  }

  claim every amounts: List<Int> {
    result.numerator_with(amounts) * denominator.value()
      == (old numerator).with_amounts(amounts) * result.denominator.value()
  }

  factor = numerator.common_factor(denominator)
  if factor == nat(1) { return WrittenOut { numerator, denominator, positions } }

  WrittenOut {
    numerator: numerator.divided_by(factor),
    denominator: divide_exactly(denominator, factor),
    positions,
  }
}

// The claims are written in terms of these definitions, which are never compiled.

pub spec fn WrittenOut.terms(self) -> [MapEntry<CycleType, Nat>] { @numerator.terms.entry_list() }

// Putting the number of colors for every variable gives exactly this count.
pub spec fn WrittenOut.evaluates_to(self, colors: Int, count: Int) -> Bool {
  @denominator.value() > 0 and count * @denominator.value() == @numerator_at(colors)
}

pub spec fn WrittenOut.numerator_at(self, colors: Int) -> Int { @numerator.value_at(colors) }

// The colorings with these amounts that a symmetry leaves unchanged average exactly this count.
pub spec fn WrittenOut.evaluates_with(self, amounts: [Int], count: Int) -> Bool {
  @denominator.value() > 0 and count * @denominator.value() == @numerator_with(amounts)
}

pub spec fn WrittenOut.numerator_with(self, amounts: [Int]) -> Int {
  @numerator.with_amounts(amounts)
}

pub spec fn WrittenOut.overflows_with(self, amounts: [Int]) -> Bool {
  @numerator_with(amounts) > ((1 << 63) - 1) * @denominator.value()
}

// The part of that which comes from moving nothing. Over the denominator, it's the number of
// colorings divided by the number of symmetries.
pub spec fn WrittenOut.unmoved_with(self, amounts: [Int]) -> Int {
  total = Size.of(amounts.sum()) else return 0
  identity = cycle_types.uniform(1, total)
  weight = @numerator.terms.get(identity) else return 0
  term_with(identity, weight, amounts)
}

pub spec fn WrittenOut.is_sum_of(self, a: WrittenOut, b: WrittenOut) -> Bool {
  (every x: Point {
    @numerator.value_on(x) * (a.denominator.value() * b.denominator.value())
      == (
        a.numerator.value_on(x) * b.denominator.value()
          + b.numerator.value_on(x) * a.denominator.value()
      ) * @denominator.value()
  })
    and every amounts: List<Int> {
      @numerator_with(amounts) * (a.denominator.value() * b.denominator.value())
        == (
          a.numerator_with(amounts) * b.denominator.value()
            + b.numerator_with(amounts) * a.denominator.value()
        ) * @denominator.value()
    }
}

pub spec fn WrittenOut.is_product_of(self, a: WrittenOut, b: WrittenOut) -> Bool {
  every x: Point {
    @numerator.value_on(x) * (a.denominator.value() * b.denominator.value())
      == a.numerator.value_on(x) * b.numerator.value_on(x) * @denominator.value()
  }
}

// Each outer variable a(n) is the inner polynomial with every cycle stretched n times.
pub spec fn WrittenOut.is_nesting_of(self, outer: WrittenOut, inner: WrittenOut) -> Bool {
  every x: Point { @is_nesting_on(x, outer, inner) }
}

pub spec fn WrittenOut.is_nesting_on(self, x: Point, outer: WrittenOut, inner: WrittenOut) -> Bool {
  scale = inner.denominator.value()
  @numerator.value_on(x) * (outer.denominator.value() * power(scale, outer.positions))
    == cleared_on(outer.terms(), x.around(inner.terms()), scale, outer.positions)
      * @denominator.value()
}

pub proof fn WrittenOut.overflows_as(self, amounts: [Int], count: Int) {
  require @evaluates_with(amounts, count)
  claim @overflows_with(amounts) == (count >= 1 << 63)
}

pub proof fn WrittenOut.has_few_cycles(self) { claim have_few_cycles(@terms(), @positions) }

proof fn fractions_chain(
  top: Int,
  bottom: Int,
  unreduced: Int,
  scale: Int,
  outer: Int,
  clearing: Int,
  cleared: Int,
) {
  require scale > 0,
    top * (scale * outer) == unreduced * bottom,
    unreduced * clearing == cleared * scale
  claim top * (outer * clearing) == cleared * bottom
}

proof fn whole_counts_add(index: WrittenOut, divisions: [List<Int>], counts: [Int]) {
  require counts.size == divisions.size
  require every at, amounts in divisions { index.evaluates_with(amounts, counts[at]) }
  claim counts.sum() * index.denominator.value()
    == divisions.sum(amounts => index.numerator.with_amounts(amounts))
  decreases counts.size

  if counts.size > 0 {
    whole_counts_add(index, divisions[..counts.size - 1], counts[..counts.size - 1])
  }
}
