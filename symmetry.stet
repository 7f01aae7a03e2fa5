// Counts the distinct ways to color a structure, when those that a symmetry turns into each other
// are the same. It lists no colorings, and works from the structure's cycle index (Pólya's method).
//
//     necklaces = symmetry.ring(6).count(2)  // 14
//
// Each kind of question has a module with a `count` and a `plainly_overflows`. The second refuses
// early, from an estimate, and may say false of a count that then turns out to be too large.

pub module

import big { Nat }
import ./src/arithmetic/numbers { nat, total_of }
import ./src/overflow/one_family_quotient
import ./src/polynomial/cycle_type as cycle_types
import ./src/polynomial/polynomial { Polynomial, exactly }
import ./src/polynomial/writing
import ./src/polynomial/written_out { WrittenOut }
import ./src/questions/every_color
import ./src/questions/every_family
import ./src/questions/families as family_sizes
import ./src/questions/family_amounts { Question }
import ./src/questions/named_amounts
import ./src/questions/one_family
import ./src/questions/unrestricted
import ./src/specs/divisions { lists_each_division }
import ./src/specs/exact_quotient
import ./src/specs/onto_colorings
import ./src/specs/tree { Tree }
import ./src/structure/description as descriptions { Description, parts_have_distinct_fingerprints }
import ./src/structure/listing { Listing }
import ./src/structure/permutations
import ./src/structure/shapes
import ./src/structure/structure { Structure }

// A Size that is at least 1.
pub type Positive = cycle_types.Positive

// A structure's symmetries, summarized as a polynomial with fractions for coefficients. It's held
// in the parts that it was described with, and is only multiplied out when a question needs that.
pub type CycleIndex {
  description: Description,

  // How many positions the structure has. For a sum, it's the number in the largest alternative.
  pub readonly positions: Size,
}
  claim @positions == @description.most

// Two are `==` exactly when they're the same polynomial, so this writes both out.
pub CycleIndex is Equal {
  fn equals(self, other: Self) -> Bool {
    @positions == other.positions and @written_out() == other.written_out()
  }
}

// Writes the polynomial, as in "(a1^4 + a2^2 + 2 a4) / 4", where a2 stands for a cycle of two.
CycleIndex is Shown {
  fn text(self) -> Text {
    written = @written_out()
    sum = terms_of(written).map(term => term_text(term)).join(" + ")
    if written.denominator == nat(1) { sum } else { "({sum}) / {written.denominator}" }
  }
}

// `count` cycles of `length` positions each.
pub type Cycles = cycle_types.Cycles

// One way to cycle the positions, shortest cycles first. Its coefficient in the cycle index is
// `weight` divided by the index's `denominator()`.
pub data Term { cycles: List<Cycles>, weight: Nat }

pub type Colors = Int where it >= 0

// The count is larger than an Int's 2^63 - 1.
pub data CountOverflow {}

CountOverflow is Shown {
  fn text(self) -> Text { "the count is too large for an Int" }
}

// The structure would have more positions than a Size's 2^56.
pub data TooManyPositions {}

TooManyPositions is Shown {
  fn text(self) -> Text { "the structure would have more than 2^56 positions" }
}

// Why a list of symmetries was refused. A number is an index in that list.
pub type InvalidSymmetries =
  | empty
  | different_size(Size)
  | not_a_permutation(Size)
  | not_closed(Missing)

pub type Missing = permutations.Missing

InvalidSymmetries is Shown {
  fn text(self) -> Text {
    match self {
      :empty => "there are no symmetries, not even the one that moves nothing"
      :different_size(at) => "symmetry {at} doesn't have as many positions as symmetry 0"
      :not_a_permutation(at) => "symmetry {at} doesn't list each position exactly once"
      :not_closed(missing) => "symmetry {missing.first} followed by symmetry {missing.second} gives {missing.symmetry}, which is missing"
    }
  }
}

// Positions in a fixed order, with no symmetry.
pub fn row(size: Size) -> CycleIndex {
  claim result.positions == size and result.is_one_size()

  listed(shapes.identity(size), size)
}

// Positions in a circle that can be rotated, but not turned over, like seats at a round table.
pub fn ring(size: Size) -> CycleIndex {
  claim result.positions == size and result.is_one_size()

  if size == 0 { row(0) } else { listed(shapes.rotations(size), size) }
}

// Positions in a circle that can be rotated and turned over, like the beads of a bracelet.
pub fn flippable_ring(size: Size) -> CycleIndex {
  claim result.positions == size and result.is_one_size()

  if size == 0 { row(0) } else { listed(shapes.rotations_and_reflections(size), size) }
}

// Positions whose order doesn't matter at all, like the members of a team. Written out, the
// polynomial has a term for each partition of the size: 627 for 20, and about a million for 60.
pub fn unordered(size: Size) -> CycleIndex {
  claim Polynomial.add_term never called
  claim result.positions == size and result.is_one_size()

  index_of(descriptions.unordered(size))
}

// A structure with exactly these symmetries. Each lists where the positions 0, 1, 2 and so on move
// to. Their order doesn't matter, and one that's repeated counts once.
pub fn from_symmetries(symmetries: [List<Int>]) -> CycleIndex fails InvalidSymmetries {
  spec are_permutations = symmetries.size > 0
    and every symmetry in symmetries { permutations.permutes(symmetry, symmetries[0].size) }

  claim succeeds == (are_permutations and permutations.is_closed(symmetries))
  claim (fails :not_closed(_)) == (are_permutations and not permutations.is_closed(symmetries))
  claim if fails :not_closed(missing) { permutations.is_missing_from(symmetries, missing) }
  claim (fails :empty) == symmetries.is_empty()
  claim if fails :different_size(at) {
    at < symmetries.size and symmetries[at].size != symmetries[0].size
  }

  claim if fails :not_a_permutation(at) {
    at < symmetries.size and not permutations.permutes(symmetries[at], symmetries[at].size)
  }

  claim if succeeds {
    every symmetry in symmetries { result.positions == symmetry.size }
  }

  claim if succeeds { result.is_one_size() }

  size = symmetries.first()?.size else fail :empty
  for at, symmetry in symmetries {
    if symmetry.size != size { fail :different_size(at) }
    if not permutations.is_permutation_of_positions(symmetry) { fail :not_a_permutation(at) }
  }

  // Pólya's method only holds for a group. For any other set it gives a wrong count, or a fraction.
  if permutations.find_missing(symmetries) is some(missing) { fail :not_closed(missing) }

  var tally = Polynomial.zero()
  for symmetry in Set.of(symmetries) {
    tally.add_term(permutations.cycle_type_of(symmetry), nat(1))
  }

  listed(tally, size)
}

// Adds two cycle indexes. An arrangement is one of this structure or else one of the other. The two
// are always told apart, even if they have the same shape.
pub fn CycleIndex.plus(take self, take other: CycleIndex) -> CycleIndex {
  claim Polynomial.add_term never called
  claim result.positions == max(@positions, other.positions)
  claim if @is_one_size() and other.is_one_size() and @positions == other.positions {
    result.is_one_size()
  }

  claim if result.has_distinct_fingerprints() {
    every colors: Colors {
      result.count_in(colors) == @count_in(colors) + other.count_in(colors)
    }
  }

  joined = @description.plus(other.description)

  // What's supposed of the whole holds for each side, so each side counts as it was described.
  proof parts_have_distinct_fingerprints(joined, (old self).description)
  proof parts_have_distinct_fingerprints(joined, (old other).description)
  index_of(joined)
}

// Multiplies two cycle indexes, which places the structures side by side. Each keeps its own
// symmetries, and they can't trade places. For two that can, use `unordered(2).of(…)`.
pub fn CycleIndex.beside(take self, take other: CycleIndex) -> CycleIndex fails TooManyPositions {
  claim Polynomial.add_term never called
  claim fails == (@positions + other.positions > 1 << 56)
  claim if succeeds { result.positions == @positions + other.positions }
  claim if succeeds and @is_one_size() and other.is_one_size() { result.is_one_size() }
  claim if succeeds and result.has_distinct_fingerprints() {
    every colors: Colors {
      result.count_in(colors) == @count_in(colors) * other.count_in(colors)
    }
  }

  if @positions + other.positions > 1 << 56 { fail TooManyPositions {} }
  joined = @description.beside(other.description)
  proof parts_have_distinct_fingerprints(joined, (old self).description)
  proof parts_have_distinct_fingerprints(joined, (old other).description)
  index_of(joined)
}

// Nests two cycle indexes, which puts a copy of `inner` at each of this structure's positions. So
// `unordered(3).of(unordered(4))` is three teams of four. Each copy is rearranged independently,
// and an outer symmetry moves it as a whole: flipping a ring of rows doesn't reverse the rows.
pub fn CycleIndex.of(take self, take inner: CycleIndex) -> CycleIndex fails TooManyPositions {
  claim Polynomial.add_term never called
  claim fails == (@positions * inner.positions > 1 << 56)
  claim if succeeds { result.positions == @positions * inner.positions }
  claim if succeeds and @is_one_size() and inner.is_one_size() { result.is_one_size() }
  claim if succeeds and result.has_distinct_fingerprints() {
    every colors: Colors { result.count_in(colors) == @count_in(inner.count_in(colors)) }
  }

  if i128(@positions) * inner.positions > 1 << 56 { fail TooManyPositions {} }
  joined = @description.of(inner.description)
  proof nest_has_its_count(joined, old self, old inner)
  index_of(joined)
}

// Returns the number of distinct arrangements in which each position has one of this many colors.
// They needn't all be used. It fails only if the answer itself is too large.
pub fn CycleIndex.count(self, colors: Colors) -> Int fails CountOverflow {
  claim Polynomial.add_term never called
  claim fails == (@count_in(colors) >= 1 << 63)
  claim if succeeds {
    result == @count_in(colors) and @evaluates_to(colors, result)
  }

  if unrestricted.plainly_overflows(@structure(), nat(colors)) { fail CountOverflow {} }
  to_int(@big_count(colors))
}

// The same as `count`, for an answer of any size. Its time and memory grow with the answer's
// digits.
pub fn CycleIndex.big_count(self, colors: Colors) -> Nat {
  claim Polynomial.add_term never called
  claim result.value() == @count_in(colors) and @evaluates_to(colors, result.value())

  proof if @polynomial() is some(whole) and @tree().is_whole_in(colors) {
    writing.written_has_its_count(@tree(), whole, colors)
  }

  structure = @structure()
  unrestricted.count(structure, structure.root, nat(colors))
}

// Returns the number of distinct arrangements in which color i is used exactly `amounts[i]` times.
// That's 0 if the amounts don't add up to the number of positions. In a sum, it counts the
// alternatives of the size that they add up to. It fails only if the answer itself is too large.
// If the colorings divided by the symmetries are already too many, it fails without counting.
// Otherwise, using four or more colors writes the polynomial out.
pub fn CycleIndex.count_with(self, amounts: [Int]) -> Int fails CountOverflow {
  require amounts.all(amount => amount >= 0)
  claim @is_rightly_refused(amounts, fails)
  claim if succeeds { @evaluates_with(amounts, result) }

  // Nobody waits for a count, or for the polynomial, when the symmetries are too few to bring it
  // within an Int.
  claim if @has_too_few_symmetries_for(amounts) { fails }
  claim before named_amounts.count(structure, _) {
    not has_too_few_symmetries(structure.tree(), amounts)
  }

  claim named_amounts.count called or Polynomial.add_term never called

  structure = @structure()
  proof exact_quotient.count_is_no_smaller(structure.tree(), amounts, (1 << 63) - 1)
  if named_amounts.plainly_overflows(structure, amounts) { fail CountOverflow {} }
  count = named_amounts.count(structure, amounts)
  proof if @polynomial() is some(whole) { whole.overflows_as(amounts, count.value()) }
  to_int(count)
}

// So `count_with` refuses at once all that the written-out polynomial would show to be too large.
pub proof fn one_term_shows_no_more(index: CycleIndex, amounts: [Int]) {
  claim if index.overflows_by_one_term(amounts) { index.has_too_few_symmetries_for(amounts) }

  whole = index.polynomial() else return
  exact_quotient.quotient_lies_between(index.tree(), whole, amounts)
}

// The same as `count_with`, for an answer of any size.
pub fn CycleIndex.big_count_with(self, amounts: [Int]) -> Nat {
  require amounts.all(amount => amount >= 0)
  claim @evaluates_with(amounts, result.value())
  claim if not @fewest_positions() <= amounts.sum() <= @positions { result.value() == 0 }

  named_amounts.count(@structure(), amounts)
}

// Returns the number of distinct arrangements when the colors come in families of these sizes, and
// those of one family may trade places. So `[2, 1]` is two interchangeable colors and a third that
// stays itself. They needn't all be used. It fails only if the answer itself is too large.
pub fn CycleIndex.count_families(self, sizes: [Int]) -> Int fails CountOverflow {
  require sizes.all(size => size >= 0)
  claim if @big_count_families(sizes) returns count {
    (if succeeds { result == count.value() })
      and if every size in sizes { min(size, @positions) <= 16 } {
        fails == (count.value() >= 1 << 63)
      }
  }

  if family_sizes.plainly_overflows(@structure(), sizes) { fail CountOverflow {} }
  to_int(@big_count_families(sizes))
}

// The same as `count_families`, for an answer of any size.
pub fn CycleIndex.big_count_families(self, sizes: [Int]) -> Nat {
  require sizes.all(size => size >= 0)
  claim if every size in sizes { size <= 1 } { result.value() == @count_in(sizes.sum()) }

  family_sizes.count(@structure(), sizes)
}

// Returns the number of distinct arrangements with a list of amounts for each family of colors. So
// `[[2, 2], [3]]` is two interchangeable colors used twice each, and a third used three times.
// Which of a family's colors has which amount makes no difference. Otherwise it's like
// `count_with`.
pub fn CycleIndex.count_families_with(self, families: [List<Int>]) -> Int fails CountOverflow {
  require families.all(amounts => amounts.all(amount => amount >= 0))
  claim if @big_count_families_with(families) returns count {
    (if succeeds { result == count.value() })
      and if @can_be_written_out() { fails == (count.value() >= 1 << 63) }
  }

  structure = @structure()
  question = Question(families)
  if family_amounts.plainly_overflows(structure, question) { fail CountOverflow {} }
  to_int(family_amounts.count(structure, question))
}

// The same as `count_families_with`, for an answer of any size.
pub fn CycleIndex.big_count_families_with(self, families: [List<Int>]) -> Nat {
  require families.all(amounts => amounts.all(amount => amount >= 0))
  claim if every amounts in families { amounts.size <= 1 } {
    @evaluates_with(families.flat_map(amounts => amounts), result.value())
  }

  family_amounts.count(@structure(), Question(families))
}

// Returns the number of distinct arrangements in which each of this many colors appears at least
// once. That's 0 if there are more colors than positions. It fails only if the answer itself is too
// large.
pub fn CycleIndex.count_using_all(self, colors: Colors) -> Int fails CountOverflow {
  claim if succeeds {
    result == @count_using_all_in(colors) and @evaluates_using_all(colors, result)
  }

  claim if colors > @positions { succeeds and result == 0 }
  claim if @big_count_using_all(colors) returns count {
    if colors <= 16 and @count_in(1) <= 1 << 63 and @can_be_written_out() {
      fails == (count.value() >= 1 << 63)
    }
  }

  proof every_color.enough_are_too_many(@tree(), colors)
  if every_color.plainly_overflows(@structure(), colors) { fail CountOverflow {} }
  to_int(@big_count_using_all(colors))
}

// The same as `count_using_all`, for an answer of any size.
pub fn CycleIndex.big_count_using_all(self, colors: Colors) -> Nat {
  claim result.value() == @count_using_all_in(colors)
  claim @evaluates_using_all(colors, result.value())
  claim if colors > @positions { result.value() == 0 }
  claim if @can_be_written_out() { result.value() <= @count_in(colors) }
  claim every_color.is_enough(result.value(), @tree(), colors)

  every_color.count(@structure(), colors)
}

// Returns the number of distinct arrangements in families of these sizes, as for `count_families`,
// in which every color of every family appears. So `[3]` splits the positions into exactly three
// unnamed kinds. It fails only if the answer itself is too large.
pub fn CycleIndex.count_families_using_all(self, sizes: [Int]) -> Int fails CountOverflow {
  require sizes.all(size => size >= 0)
  claim if @big_count_families_using_all(sizes) returns count {
    if succeeds { result == count.value() }
  }

  claim if sizes.sum() > @positions { succeeds and result == 0 }

  // With one family, nobody waits for a count when the symmetries are too few to bring it within an
  // Int.
  claim if sizes.count(size => size > 0) == 1 and @has_too_many_splits(sizes.sum()) { fails }
  claim before CycleIndex.big_count_families_using_all(_, _) {
    sizes.count(size => size > 0) != 1 or one_family.plainly_overflows returned false
  }

  colors = total_of(sizes) else return 0
  if every_family.plainly_overflows(@structure(), sizes, colors) { fail CountOverflow {} }
  to_int(@big_count_families_using_all(sizes))
}

// The same as `count_families_using_all`, for an answer of any size.
pub fn CycleIndex.big_count_families_using_all(self, sizes: [Int]) -> Nat {
  require sizes.all(size => size >= 0)
  claim if sizes.sum() > @positions { result.value() == 0 }
  claim if every size in sizes { size <= 1 } { result.value() == @count_using_all_in(sizes.sum()) }

  every_family.count(@structure(), sizes)
}

// The counts for all the ways of dividing the positions among the colors add up to the unrestricted
// count.
pub proof fn divisions_add_up(
  index: CycleIndex,
  colors: Colors,
  divisions: [List<Int>],
  counts: [Int],
) {
  require index.is_divided_by(divisions, colors), counts.size == divisions.size
  require every at, amounts in divisions { index.evaluates_with(amounts, counts[at]) }
  claim index.evaluates_to(colors, counts.sum())

  whole = index.polynomial() else return
  writing.written_has_its_sizes(index.tree(), whole)
  written_out.divisions_add_up(whole, colors, divisions, counts, index.tree().span())
}

// Returns the number that each term's weight is divided by. It writes the polynomial out.
pub fn CycleIndex.denominator(self) -> Nat { @written_out().denominator }

// Writes the polynomial out, and returns its terms, starting with those that have the most short
// cycles.
pub fn CycleIndex.terms(self) -> List<Term> { terms_of(@written_out()) }

fn CycleIndex.written_out(self) -> WrittenOut {
  claim identical(@polynomial(), some(result))

  structure = @structure()
  writing.write_out(structure, structure.root)
}

fn terms_of(written: WrittenOut) -> List<Term> {
  var terms = written.numerator.terms.map((cycles, weight) => Term { cycles, weight })
  terms.sort_with((a, b) => cycle_types.comes_before(a.cycles, b.cycles))
  terms
}

fn term_text(term: Term) -> Text {
  var factors = List<Text>()
  if term.weight != nat(1) or term.cycles.is_empty() { factors.push("{term.weight}") }
  for cycles in term.cycles {
    factors.push(
      if cycles.count == 1 { "a{cycles.length}" } else { "a{cycles.length}^{cycles.count}" }
    )
  }

  factors.join(" ")
}

fn to_int(count: Nat) -> Int fails CountOverflow {
  count.to_integer().to_int() else fail CountOverflow {}
}

fn index_of(take description: Description) -> CycleIndex {
  CycleIndex { positions: description.most, description }
}

fn CycleIndex.structure(self) -> Structure {
  claim result.tree() == @tree()

  Structure(@description)
}

fn listed(tally: Polynomial, positions: Size) -> CycleIndex {
  proved require tally.spans(exactly(positions))
  claim result.positions == positions and result.is_one_size()

  index_of(descriptions.listed(Listing(tally, positions)))
}

// The claims are written in terms of these definitions, which are never compiled.

// The structure that a question goes through.
spec fn CycleIndex.tree(self) -> Tree {
  opaque

  claim result.positions() == @positions and result.fewest() == @description.fewest
  claim if @has_distinct_fingerprints() { result == @description.tree() }

  if structure_if_returns(@description) is some(structure) {
    structure.tree()
  } else {
    @description.tree()
  }
}

// To a proof, an optional result is none if the call doesn't return.
fn structure_if_returns(description: Description) -> Structure? { Structure(description) }

// No two of its parts are taken for each other because they have the same SHA-256. That's proved if
// its joins are no more than ten deep. Otherwise it rests on nobody being able to find such a pair.
pub spec fn CycleIndex.has_distinct_fingerprints(self) -> Bool {
  @description.has_distinct_fingerprints()
}

proof fn nest_has_its_count(nest: Description, outer: CycleIndex, inner: CycleIndex) {
  spec holder = outer.description.tree()
  spec held = inner.description.tree()

  require nest.has(outer.description)
  require outer.positions == 0 or inner.description.depth == 0 or nest.has(inner.description)

  claim every colors: Colors {
    if nest.has_distinct_fingerprints() {
      outer.count_in(inner.count_in(colors)) == holder.count_in(held.count_in(colors))
    }
  } by {
    parts_have_distinct_fingerprints(nest, outer.description)
    parts_have_distinct_fingerprints(nest, inner.description)
    if outer.positions == 0 {
      tree.no_positions_ignore_colors(holder, inner.count_in(colors), held.count_in(colors))
    }
  }
}

// Every alternative has all of the positions. Only a sum of different sizes has some with fewer.
pub spec fn CycleIndex.is_one_size(self) -> Bool { @fewest_positions() == @positions }

// The arrangements in this many colors, worked out part by part.
pub spec fn CycleIndex.count_in(self, colors: Int) -> Int { @tree().count_in(colors) }

// Those that use every color, worked out from those counts by inclusion and exclusion.
pub spec fn CycleIndex.count_using_all_in(self, colors: Int) -> Int {
  every_color.count_in(@tree(), colors)
}

// The positions in the smallest alternative.
pub spec fn CycleIndex.fewest_positions(self) -> Int { @tree().fewest() }

// The list has each way to divide the positions among the colors, exactly once. For a sum of
// different sizes, it has the ways to divide each number of positions from the fewest on.
pub spec fn CycleIndex.is_divided_by(self, divisions: [List<Int>], colors: Int) -> Bool {
  lists_each_division(divisions, colors, @tree().span())
}

// The polynomial that printing would show, whether or not anyone waits for it.
spec fn CycleIndex.polynomial(self) -> WrittenOut? { writing.written(@tree()) }

pub spec fn CycleIndex.can_be_written_out(self) -> Bool { @polynomial() is not none }

// Putting the number of colors for each of its variables gives exactly this count.
pub spec fn CycleIndex.evaluates_to(self, colors: Int, count: Int) -> Bool {
  if @polynomial() is some(whole) { whole.evaluates_to(colors, count) }
}

// The colorings with these amounts that its symmetries leave unchanged average exactly this count.
pub spec fn CycleIndex.evaluates_with(self, amounts: [Int], count: Int) -> Bool {
  if @polynomial() is some(whole) { whole.evaluates_with(amounts, count) }
}

// That average is too large for an Int exactly if `is_refused` is true.
pub spec fn CycleIndex.is_rightly_refused(self, amounts: [Int], is_refused: Bool) -> Bool {
  if @polynomial() is some(whole) { is_refused == whole.overflows_with(amounts) }
}

// The colorings that use every color and that its symmetries leave unchanged average exactly this
// count.
pub spec fn CycleIndex.evaluates_using_all(self, colors: Int, count: Int) -> Bool {
  if @polynomial() is some(whole) {
    count * whole.denominator.value() == onto_colorings.sum_using_all(whole.terms(), colors)
  }
}

// The colorings with these amounts, divided by the symmetries, are too many for an Int.
pub spec fn CycleIndex.has_too_few_symmetries_for(self, amounts: [Int]) -> Bool {
  has_too_few_symmetries(@tree(), amounts)
}

spec fn has_too_few_symmetries(tree: Tree, amounts: [Int]) -> Bool {
  exact = exact_quotient.quotient(tree, amounts)
  exact.top >= (1 << 63) * exact.bottom
}

// The same, by the polynomial's term for the symmetry that moves nothing.
pub spec fn CycleIndex.overflows_by_one_term(self, amounts: [Int]) -> Bool {
  @polynomial() is some(whole)
    and whole.unmoved_with(amounts) >= (1 << 63) * whole.denominator.value()
}

// It has at most 1,000 positions, no unordered group of more, and at most 10,000 levels. The ways
// to split the positions into this many kinds, divided by the symmetries, are too many for an Int.
//
// This is the promise to callers, so it has its own numbers. Lowering the code's limits breaks it.
pub spec fn CycleIndex.has_too_many_splits(self, kinds: Int) -> Bool {
  exact = one_family_quotient.quotient_for(@tree(), kinds)
  @tree().is_within(1000) and @tree().levels() <= 10_000 and exact.top >= (1 << 63) * exact.bottom
}
