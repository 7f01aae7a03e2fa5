// Counts the distinct ways to color a structure, when those that a symmetry turns into each other
// are the same. It lists no colorings, and works from the structure's cycle index (Pólya's method).
//
//     necklaces = symmetry.ring(6).count(2)  // 14

pub module

part proofs/fractions

import big { Nat, power }
import ./src/amounts as given_amounts { total_of, unchanged_colorings }
import ./src/colorings { fixed_positions_have_many_colorings }
import ./src/cycle_type as cycle_types { cycle_count, cycles_in, lengths_in }
import ./src/divisions { divisions_cover_polynomial, lists_each_division }
import ./src/nesting
import ./src/numbers { divide_exactly, nat, power_is_large }
import ./src/permutations
import ./src/polynomial { Polynomial, Span, exactly, term_with }
import ./src/shapes

// A Size that is at least 1.
pub type Positive = cycle_types.Positive

// A structure's symmetries, summarized as a polynomial with fractions for coefficients. It's kept
// in lowest terms, so two are `==` exactly when they're the same polynomial.
pub type CycleIndex {
  numerator: Polynomial,
  pub readonly denominator: Nat,

  // How many positions the structure has. For a sum, it's the number in the largest alternative.
  pub readonly positions: Size,
} where not denominator.is_zero()
  claim @numerator.spans(Span { fewest: 0, most: @positions })

pub CycleIndex is Equal

// Writes the polynomial, as in "(a1^4 + a2^2 + 2 a4) / 4", where a2 stands for a cycle of two.
CycleIndex is Shown {
  fn text(self) -> Text {
    sum = @terms().map(term => term_text(term)).join(" + ")
    if @denominator == nat(1) { sum } else { "({sum}) / {@denominator}" }
  }
}

// `count` cycles of `length` positions each.
pub type Cycles = cycle_types.Cycles

// One way to cycle the positions, shortest cycles first. Its coefficient in the cycle index is
// `weight` divided by the index's `denominator`.
pub data Term { cycles: List<Cycles>, weight: Nat }

pub type Colors = Int where it >= 0

// The count is larger than an Int's 2^63 - 1.
pub data CountOverflow {}

CountOverflow is Shown {
  fn text(self) -> Text { "the count is too large for an Int" }
}

// The structure would have more positions than a Size's 2^56.
pub data TooManyPositions {}

TooManyPositions is Shown {
  fn text(self) -> Text { "the structure would have more than 2^56 positions" }
}

// Why a list of symmetries was refused. A number is an index in that list.
pub type InvalidSymmetries =
  | empty
  | different_size(Size)
  | not_a_permutation(Size)
  | not_closed(Missing)

pub type Missing = permutations.Missing

InvalidSymmetries is Shown {
  fn text(self) -> Text {
    match self {
      :empty => "there are no symmetries, not even the one that moves nothing"
      :different_size(at) => "symmetry {at} doesn't have as many positions as symmetry 0"
      :not_a_permutation(at) => "symmetry {at} doesn't list each position exactly once"
      :not_closed(missing) => "symmetry {missing.first} followed by symmetry {missing.second} gives {missing.symmetry}, which is missing"
    }
  }
}

// Positions in a fixed order, with no symmetry.
pub fn row(size: Size) -> CycleIndex {
  claim result.positions == size and result.is_one_size()

  average(shapes.identity(size), size)
}

// Positions in a circle that can be rotated, but not turned over, like seats at a round table.
pub fn ring(size: Size) -> CycleIndex {
  claim result.positions == size and result.is_one_size()

  if size == 0 { row(0) } else { average(shapes.rotations(size), size) }
}

// Positions in a circle that can be rotated and turned over, like the beads of a bracelet.
pub fn flippable_ring(size: Size) -> CycleIndex {
  claim result.positions == size and result.is_one_size()

  if size == 0 { row(0) } else { average(shapes.rotations_and_reflections(size), size) }
}

// Positions whose order doesn't matter at all, like the members of a team. The polynomial has a
// term for each partition of the size, which is 627 terms for 20 and about a million for 60.
pub fn unordered(size: Size) -> CycleIndex {
  claim result.positions == size and result.is_one_size()

  average(shapes.reorderings(size), size)
}

// A structure with exactly these symmetries. Each lists where the positions 0, 1, 2 and so on move
// to. Their order doesn't matter, and one that's repeated counts once.
pub fn from_symmetries(symmetries: [List<Int>]) -> CycleIndex fails InvalidSymmetries {
  spec are_permutations = symmetries.size > 0
    and every symmetry in symmetries { permutations.permutes(symmetry, symmetries[0].size) }

  claim succeeds == (are_permutations and permutations.is_closed(symmetries))
  claim (fails :not_closed(_)) == (are_permutations and not permutations.is_closed(symmetries))
  claim if fails :not_closed(missing) { permutations.is_missing_from(symmetries, missing) }
  claim (fails :empty) == symmetries.is_empty()
  claim if fails :different_size(at) {
    at < symmetries.size and symmetries[at].size != symmetries[0].size
  }

  claim if fails :not_a_permutation(at) {
    at < symmetries.size and not permutations.permutes(symmetries[at], symmetries[at].size)
  }

  claim if succeeds {
    every symmetry in symmetries { result.positions == symmetry.size }
  }

  claim if succeeds { result.is_one_size() }

  size = symmetries.first()?.size else fail :empty
  for at, symmetry in symmetries {
    if symmetry.size != size { fail :different_size(at) }
    if not permutations.is_permutation_of_positions(symmetry) { fail :not_a_permutation(at) }
  }

  // Pólya's method only holds for a group. For any other set it gives a wrong count, or a fraction.
  if permutations.find_missing(symmetries) is some(missing) { fail :not_closed(missing) }

  var tally = Polynomial.zero()
  for symmetry in Set.of(symmetries) {
    tally.add_term(permutations.cycle_type_of(symmetry), nat(1))
  }

  average(tally, size)
}

// Adds two cycle indexes. An arrangement is one of this structure or else one of the other. The two
// are always told apart, even if they have the same shape.
pub fn CycleIndex.plus(self, other: CycleIndex) -> CycleIndex {
  claim result.positions == max(@positions, other.positions)
  claim if @is_one_size() and other.is_one_size() and @positions == other.positions {
    result.is_one_size()
  }

  claim every colors: Colors { is_sum_at(colors, self, other, result) }

  var numerator = Polynomial.zero()
  numerator.add_scaled(@numerator, other.denominator)
  numerator.add_scaled(other.numerator, @denominator)
  positions = max(@positions, other.positions)
  denominator = @denominator.mul(other.denominator)
  spec unreduced = numerator
  sum = in_lowest_terms(numerator, denominator, positions)
  prove every colors: Colors { is_sum_at(colors, self, other, sum) } by {
    spec crosswise = @numerator_at(colors) * other.denominator.value()
      + other.numerator_at(colors) * @denominator.value()
    prove unreduced.value_at(colors) == crosswise
    counts_add(colors, self, other, sum)
  }

  sum
}

// Multiplies two cycle indexes, which places the structures side by side. Each keeps its own
// symmetries, and they can't trade places. For two that can, use `unordered(2).of(…)`.
pub fn CycleIndex.beside(self, other: CycleIndex) -> CycleIndex fails TooManyPositions {
  claim fails == (@positions + other.positions > 1 << 56)
  claim if succeeds { result.positions == @positions + other.positions }
  claim if succeeds and @is_one_size() and other.is_one_size() { result.is_one_size() }
  claim if succeeds {
    every colors: Colors { is_product_at(colors, self, other, result) }
  }

  positions = Size.of(@positions + other.positions) else fail TooManyPositions {}
  numerator = @numerator.times(other.numerator)
  prove numerator.spans(@span().plus(other.span()))
  product = in_lowest_terms(numerator, @denominator.mul(other.denominator), positions)
  prove every colors: Colors { is_product_at(colors, self, other, product) } by {
    counts_multiply(colors, self, other, product)
  }

  product
}

// Nests two cycle indexes, which puts a copy of `inner` at each of this structure's positions. So
// `unordered(3).of(unordered(4))` is three teams of four. Each copy is rearranged independently,
// and an outer symmetry moves it as a whole: flipping a ring of rows doesn't reverse the rows.
// The result can have far more terms than either: 595,762 for `ring(100).of(flippable_ring(6))`.
pub fn CycleIndex.of(self, inner: CycleIndex) -> CycleIndex fails TooManyPositions {
  claim fails == (@positions * inner.positions > 1 << 56)
  claim if succeeds { result.positions == @positions * inner.positions }
  claim if succeeds and @is_one_size() and inner.is_one_size() { result.is_one_size() }
  claim if succeeds {
    every colors: Colors { is_nesting_at(colors, self, inner, result) }
  }

  product = @positions.checked_mul(inner.positions) else fail TooManyPositions {}
  positions = Size.of(product) else fail TooManyPositions {}
  nested = nesting.nest(@numerator, inner.numerator, inner.denominator)
  prove nested.numerator.spans(@span().times(inner.span()))
  spec unreduced = nested.numerator
  spec scale = nested.denominator.value()
  index = in_lowest_terms(nested.numerator, nested.denominator.mul(@denominator), positions)
  prove every colors: Colors { is_nesting_at(colors, self, inner, index) } by {
    counts_nest(colors, self, inner, index, unreduced.value_at(colors), scale)
  }

  index
}

// Returns the number of distinct arrangements in which each position has one of this many colors.
// They needn't all be used. It fails only if the answer itself is too large.
pub fn CycleIndex.count(self, colors: Colors) -> Int fails CountOverflow {
  claim fails == (@numerator_at(colors) >= (1 << 63) * @denominator.value())
  claim if succeeds { @evaluates_to(colors, result) }

  if @plainly_overflows(colors) { fail CountOverflow {} }
  count = @big_count(colors)

  // Without this step, the proof takes a long search.
  proof scaling_keeps_order(count.value(), 1 << 63, @denominator.value())
  to_int(count)
}

// The same as `count`, for an answer of any size. Its time and memory grow with the answer's
// digits.
pub fn CycleIndex.big_count(self, colors: Colors) -> Nat {
  claim @evaluates_to(colors, result.value())

  divide_exactly(@numerator.evaluate(nat(colors)), @denominator)
}

// Returns the number of distinct arrangements in which color i is used exactly `amounts[i]` times.
// That's 0 if the amounts don't add up to the number of positions. In a sum, it counts the
// alternatives of the size that they add up to. It fails only if the answer itself is too large.
pub fn CycleIndex.count_with(self, amounts: [Int]) -> Int fails CountOverflow {
  require amounts.all(amount => amount >= 0)
  claim fails == (@numerator_with(amounts) >= (1 << 63) * @denominator.value())
  claim if succeeds { @evaluates_with(amounts, result) }

  // Nobody waits for a count when the symmetries are too few to bring it within an Int.
  claim if @unmoved_with(amounts) >= (1 << 63) * @denominator.value() {
    CycleIndex.big_count_with never called
  }

  if @plainly_overflows_with(amounts) { fail CountOverflow {} }
  count = @big_count_with(amounts)

  // Without this step, the proof takes a long search.
  proof scaling_keeps_order(count.value(), 1 << 63, @denominator.value())
  to_int(count)
}

// The same as `count_with`, for an answer of any size.
pub fn CycleIndex.big_count_with(self, amounts: [Int]) -> Nat {
  require amounts.all(amount => amount >= 0)
  claim @evaluates_with(amounts, result.value())
  claim if not @fewest_positions() <= amounts.sum() <= @positions { result.value() == 0 }

  prove if not @span().has(amounts.sum()) { @numerator_with(amounts) == 0 } by {
    given_amounts.other_sizes_count_nothing(@numerator, @span(), amounts)
  }

  divide_exactly(unchanged_colorings(@numerator, amounts), @denominator)
}

// The counts for all the ways of dividing the positions among the colors add up to the unrestricted
// count.
pub proof fn divisions_add_up(
  index: CycleIndex,
  colors: Colors,
  divisions: [List<Int>],
  counts: [Int],
) {
  require index.is_divided_by(divisions, colors), counts.size == divisions.size
  require every at, amounts in divisions { index.evaluates_with(amounts, counts[at]) }
  claim index.evaluates_to(colors, counts.sum())

  divisions_cover_polynomial(index.numerator, divisions, colors, index.span())
  whole_counts_add(index, divisions, counts)
}

// Returns the polynomial's terms, starting with those that have the most short cycles.
pub fn CycleIndex.terms(self) -> List<Term> {
  var terms = @numerator.terms.map((cycles, weight) => Term { cycles, weight })
  terms.sort_with((a, b) => cycle_types.comes_before(a.cycles, b.cycles))
  terms
}

fn term_text(term: Term) -> Text {
  var factors = List<Text>()
  if term.weight != nat(1) or term.cycles.is_empty() { factors.push("{term.weight}") }
  for cycles in term.cycles {
    factors.push(
      if cycles.count == 1 { "a{cycles.length}" } else { "a{cycles.length}^{cycles.count}" }
    )
  }

  factors.join(" ")
}

// A term with c cycles adds at least 2^c / denominator to the count. Spotting that here saves
// working out a number that might not fit in memory, only to refuse it.
fn CycleIndex.plainly_overflows(self, colors: Colors) -> Bool {
  claim if result { @numerator_at(colors) >= (1 << 63) * @denominator.value() }

  too_many_cycles = @denominator.bit_length() + 63
  prove every cycle_type, _ in @numerator.terms {
    if colors >= 2 and cycles_in(cycle_type) >= too_many_cycles {
      @numerator_at(colors) >= (1 << 63) * @denominator.value()
    }
  } by {
    power_is_large(colors, cycles_in(cycle_type), too_many_cycles - 63)
  }

  colors >= 2
    and @numerator.terms.any((cycle_type, _) => cycle_count(cycle_type) >= too_many_cycles)
}

// The same for given amounts, from the term for the symmetry that moves nothing. That one term is
// quick to work out, where all of them may take minutes.
fn CycleIndex.plainly_overflows_with(self, amounts: [Int]) -> Bool {
  proved require every amount in amounts { amount >= 0 }
  claim result == (@unmoved_with(amounts) >= (1 << 63) * @denominator.value())
  claim @numerator_with(amounts) >= @unmoved_with(amounts)

  total = total_of(amounts) else return false
  identity = cycle_types.uniform(1, total)
  weight = @numerator.terms.get(identity) else return false

  // If m positions don't have the commonest color, there are at least 2^m colorings, which might
  // not fit in memory.
  commonest = amounts.max() else 0
  bits = @denominator.bit_length()
  if total - commonest >= bits + 63 {
    proof fixed_positions_have_many_colorings(lengths_in(identity), amounts, commonest)
    proof power_is_large(2, total - commonest, bits)
    return true
  }

  unmoved = unchanged_colorings(Polynomial.single(identity, weight), amounts)
  unmoved.compare(@denominator.mul(Nat.from_u64(1 << 63))) >= 0
}

fn to_int(count: Nat) -> Int fails CountOverflow {
  count.to_integer().to_int() else fail CountOverflow {}
}

// Turns a tally of symmetries into their cycle index, by dividing by how many there are.
fn average(take tally: Polynomial, positions: Size) -> CycleIndex {
  proved require tally.spans(exactly(positions))
  claim result.positions == positions and result.is_one_size()

  symmetry_count = tally.evaluate(nat(1))
  in_lowest_terms(tally, symmetry_count, positions)
}

fn in_lowest_terms(take numerator: Polynomial, denominator: Nat, positions: Size) -> CycleIndex {
  proved require numerator.spans(Span { fewest: 0, most: positions })
  claim result.positions == positions
  claim if (old numerator).spans(exactly(positions)) { result.is_one_size() }
  claim if denominator.value() > 0 { result.denominator.value() > 0 }
  claim every x: Int {
    result.numerator_at(x) * denominator.value()
      == (old numerator).value_at(x) * result.denominator.value()
  }

  factor = numerator.common_factor(denominator)
  if factor == nat(1) { return CycleIndex { numerator, denominator, positions } }

  CycleIndex {
    numerator: numerator.divided_by(factor),
    denominator: divide_exactly(denominator, factor),
    positions,
  }
}

// The claims are written in terms of these definitions, which are never compiled.

// Every term has all of the positions. Only a sum of different sizes has terms with fewer.
pub spec fn CycleIndex.is_one_size(self) -> Bool { @numerator.spans(exactly(@positions)) }

// The fewest positions that an arrangement might have.
pub spec fn CycleIndex.fewest_positions(self) -> Int {
  if @is_one_size() { @positions } else { 0 }
}

// The list has each way to divide the positions among the colors, exactly once. For a sum of
// different sizes, it also has the ways to divide each smaller number of positions.
pub spec fn CycleIndex.is_divided_by(self, divisions: [List<Int>], colors: Int) -> Bool {
  lists_each_division(divisions, colors, @span())
}

spec fn CycleIndex.span(self) -> Span {
  claim @numerator.spans(result)

  Span { fewest: @fewest_positions(), most: @positions }
}

// Putting the number of colors for every variable gives exactly this count.
pub spec fn CycleIndex.evaluates_to(self, colors: Int, count: Int) -> Bool {
  @denominator.value() > 0 and count * @denominator.value() == @numerator_at(colors)
}

pub spec fn CycleIndex.numerator_at(self, colors: Int) -> Int { @numerator.value_at(colors) }

// The colorings with these amounts that a symmetry leaves unchanged average exactly this count.
pub spec fn CycleIndex.evaluates_with(self, amounts: [Int], count: Int) -> Bool {
  @denominator.value() > 0 and count * @denominator.value() == @numerator_with(amounts)
}

pub spec fn CycleIndex.numerator_with(self, amounts: [Int]) -> Int {
  @numerator.with_amounts(amounts)
}

// The part of that which comes from moving nothing. Over the denominator, it's the number of
// colorings divided by the number of symmetries.
pub spec fn CycleIndex.unmoved_with(self, amounts: [Int]) -> Int {
  total = Size.of(amounts.sum()) else return 0
  identity = cycle_types.uniform(1, total)
  weight = @numerator.terms.get(identity) else return 0
  term_with(identity, weight, amounts)
}

// Whatever counts `a` and `b` give for this many colors, `sum` gives their sum.
pub spec fn is_sum_at(colors: Int, a: CycleIndex, b: CycleIndex, sum: CycleIndex) -> Bool {
  every m: Nat {
    every n: Nat {
      if a.evaluates_to(colors, m.value()) and b.evaluates_to(colors, n.value()) {
        sum.evaluates_to(colors, m.value() + n.value())
      }
    }
  }
}

pub spec fn is_product_at(colors: Int, a: CycleIndex, b: CycleIndex, product: CycleIndex) -> Bool {
  every m: Nat {
    every n: Nat {
      if a.evaluates_to(colors, m.value()) and b.evaluates_to(colors, n.value()) {
        product.evaluates_to(colors, m.value() * n.value())
      }
    }
  }
}

// If `inner` has m arrangements in this many colors, `nested` has as many as `outer` has in m
// colors.
pub spec fn is_nesting_at(
  colors: Int,
  outer: CycleIndex,
  inner: CycleIndex,
  nested: CycleIndex,
) -> Bool {
  every m: Nat {
    every n: Nat {
      if inner.evaluates_to(colors, m.value()) and outer.evaluates_to(m.value(), n.value()) {
        nested.evaluates_to(colors, n.value())
      }
    }
  }
}
