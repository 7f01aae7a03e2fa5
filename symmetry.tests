// Known answers for shapes and joins, and checks that need to see inside a CycleIndex.
// src/README.md says where the other tests go.

import random { Rng }
import ./src/by_parts/by_parts
import ./src/by_parts/cells { cell }
import ./src/by_parts/splits { Split }
import ./src/by_parts/trades_by_parts
import ./src/overflow/amounts_quotient
import ./src/overflow/large_alternatives
import ./src/polynomial/term_trades { Alike, unchanged_by_trades }
import ./src/work/budget { Budget }
import ./tests/helpers/substitution { random_recipe }

test "a row has a coloring for every choice at every position" {
  expect row(5).big_count(3) == nat(243)
  expect "{row(100).big_count(2)}" == "1267650600228229401496703205376"
}

test "rings give the known numbers of necklaces" {
  necklaces = [1, 2, 3, 4, 6, 8, 14, 20, 36, 60, 108, 188, 352, 632, 1182, 2192, 4116]
  for size, known in necklaces { expect ring(size).big_count(2) == nat(known) }
}

test "flippable rings give the known numbers of bracelets" {
  bracelets = [1, 2, 3, 4, 6, 8, 13, 18, 30, 46, 78, 126, 224, 380, 687, 1224, 2250]
  for size, known in bracelets { expect flippable_ring(size).count(2) == known }
}

test "an unordered group is colored by choosing how many get each color" {
  size = each(0..=16)
  expect unordered(size).count(2) == size + 1
  expect unordered(size).count(3) == (size + 1) * (size + 2) / 2
}

test "shapes with the same symmetries are equal" {
  expect flippable_ring(1) == row(1) and unordered(0) == row(0)
  expect flippable_ring(2) == ring(2) and ring(2) == unordered(2)
  expect flippable_ring(3) == unordered(3)
  expect flippable_ring(4) != unordered(4)
}

test "with no colors, only an empty structure can be colored" {
  expect ring(3).big_count(0) == nat(0)
  expect ring(0).big_count(0) == nat(1)
}

test "a ring has one rotation for each position" {
  size = each(1, 97, 360, 1_000_000_007, 963_761_198_400, 1 << 56)
  expect ring(size).denominator() == nat(size)
}

test "a count is given up to the largest Int, and refused from there on" {
  expect row(1).count(Int.max_value()) == Int.max_value()
  expect row(62).count(2) == 1 << 62
  expect row(63).count(2) fails CountOverflow {}
  expect row(2).count(3_037_000_499) == 9_223_372_030_926_249_001
  expect row(2).count(3_037_000_500) fails CountOverflow {}
}

test "a count that fits is given, though the sum behind it doesn't fit" {
  expect ring(69).count(2) == 8_555_011_744_329_310_568
  expect ring(70).count(2) fails CountOverflow {}
}

test "a count too large for memory is refused without being worked out" {
  expect ring(1 << 56).count(2) fails CountOverflow {}
  expect ring(1 << 56).count(1) == 1
  expect ring(1 << 56).count(0) == 0
}

test "cycle indexes print as they do in textbooks" {
  expect "{row(0)}" == "1"
  expect "{row(3)}" == "a1^3"
  expect "{ring(6)}" == "(a1^6 + a2^3 + 2 a3^2 + 2 a6) / 6"
  expect "{flippable_ring(5)}" == "(a1^5 + 5 a1 a2^2 + 4 a5) / 10"
  expect "{flippable_ring(4)}" == "(a1^4 + 2 a1^2 a2 + 3 a2^2 + 2 a4) / 8"
  expect "{unordered(4)}" == "(a1^4 + 6 a1^2 a2 + 8 a1 a3 + 3 a2^2 + 6 a4) / 24"
}

test "the terms can be read as data" {
  expect ring(3).terms() == [
    Term { cycles: [Cycles { length: 1, count: 3 }], weight: nat(1) },
    Term { cycles: [Cycles { length: 3, count: 1 }], weight: nat(2) },
  ]

  expect unordered(20).terms().size == 627
}

test "a sum holds both structures, in lowest terms" {
  expect "{ring(2).plus(ring(2))}" == "a1^2 + a2"
  either = ring(3).plus(row(1))
  expect "{either}" == "(a1^3 + 3 a1 + 2 a3) / 3"
  expect either.positions == 3 and either.count(2) == 4 + 2
}

test "structures side by side keep their own symmetries" {
  both = ring(3).beside(unordered(2))
  expect "{both}" == "(a1^5 + a1^3 a2 + 2 a1^2 a3 + 2 a2 a3) / 6"
  expect both.positions == 5 and both.count(2) == 4 * 3
  expect row(2).beside(row(3)) == row(5)
}

test "too many positions side by side are reported" {
  expect row(1 << 55).beside(row(1 << 55)) == row(1 << 56)
  expect row(1 << 56).beside(row(1)) fails TooManyPositions {}
}

test "two pairs that can trade places have the symmetries of a square" {
  expect unordered(2).of(unordered(2)) == flippable_ring(4)
}

test "it matters which structure is inside" {
  expect unordered(3).of(row(2)).count(2) == 20
  expect row(2).of(unordered(3)).count(2) == 16
}

test "a sum is chosen afresh at each position that holds it" {
  either = row(1).plus(ring(2))
  expect row(2).of(either) == either.beside(either)
  expect "{unordered(2).of(row(0).plus(row(1)))}" == "(a1^2 + 2 a1 + a2 + 2) / 2"
}

test "huge structures can be nested, until there are too many positions" {
  expect row(1 << 28).of(row(1 << 28)) == row(1 << 56)
  expect "{ring(2).of(row(1 << 55))}" == "(a1^{1 << 56} + a2^{1 << 55}) / 2"
  expect ring(1 << 56).of(row(0)) == row(0)
  expect row(1 << 28).of(row((1 << 28) + 1)) fails TooManyPositions {}
  expect row(1 << 56).of(row(1 << 56)) fails TooManyPositions {}
}

test "arrangements are counted for a required amount of each color" {
  expect flippable_ring(6).count_with([2, 2, 2]) == 11
  expect ring(6).count_with([3, 0, 3]) == 4
  expect row(11).count_with([1, 4, 4, 2]) == 34_650
  expect unordered(9).count_with([2, 3, 4]) == 1
  expect unordered(3).of(unordered(4)).count_with(List.filled(12, 1)) == 5775
}

test "amounts that don't fill the positions have no arrangements" {
  expect ring(6).count_with([2, 3]) == 0 and ring(6).count_with([4, 3]) == 0
  expect ring(6).count_with([]) == 0 and ring(0).count_with([]) == 1
  expect ring(6).count_with([1 << 55, 1 << 55]) == 0
  expect ring(6).count_with(List.filled(256, 1 << 56) + [6]) == 0
  expect ring(6).count_with([4, Int.max_value(), Int.max_value(), 4]) == 0
}

test "amounts pick out the alternatives of their size from a sum" {
  either = ring(4).plus(row(4)).plus(row(2))
  expect either.count_with([2, 2]) == 2 + 6 and either.count_with([1, 1]) == 2
}

test "a count for given amounts is refused only if it doesn't fit" {
  expect row(66).count_with([33, 33]) == 7_219_428_434_016_265_740
  expect row(67).count_with([33, 34]) fails CountOverflow {}
  expect "{row(67).big_count_with([33, 34])}" == "14226520737620288370"
  expect ring(21).count_with(List.filled(21, 1)) == 2_432_902_008_176_640_000
  expect ring(22).count_with(List.filled(22, 1)) fails CountOverflow {}
  expect row(40).of(ring(2)).count_with([40, 40]) == 934_837_217_271_732_457
}

test "a huge structure is counted or refused at once" {
  expect flippable_ring(1 << 56).count_with([(1 << 56) - 2, 2]) == 1 << 55
  expect flippable_ring(1 << 56).count_with([1 << 55, 1 << 55]) fails CountOverflow {}
}

test "each refusal says what's wrong" {
  expect "{CountOverflow {}}" == "the count is too large for an Int"
  expect "{TooManyPositions {}}" == "the structure would have more than 2^56 positions"
  expect "{InvalidSymmetries.empty}"
    == "there are no symmetries, not even the one that moves nothing"
  expect "{InvalidSymmetries.different_size(2)}"
    == "symmetry 2 doesn't have as many positions as symmetry 0"
  expect "{InvalidSymmetries.not_a_permutation(2)}"
    == "symmetry 2 doesn't list each position exactly once"
}

test "many amounts, and very long rings, are counted from the polynomial" {
  named = unordered(6).of(unordered(6)).big_count_with(List.filled(36, 1))
  expect "{named}" == "3708580189773818399040"
  expect flippable_ring(1_000_000).count_with([4, 999_996]) == 20_833_270_833_500_000
  expect "{unordered(2).of(unordered(2))}" == "(a1^4 + 2 a1^2 a2 + 3 a2^2 + 2 a4) / 8"
}

// A caller can't choose how a count is worked out, so this asks each way directly.
test "counting part by part gives what the written-out polynomial does" (seed: u64) {
  var rng = random.new(seed)
  index = random_recipe(edit rng, rng.below(25), 6).built()
  (structure, written) = (index.structure(), index.written_out())
  var budget = Budget.unlimited()
  for _ in 0..10 {
    total = index.positions - rng.below(2) * rng.below(index.positions + 1)
    red = rng.below(total + 1)
    green = rng.below(total - red + 1)
    blue = total - red - green
    expect by_parts.count(structure, structure.root, cell(red, green, blue), edit budget)
      == written.big_count_with([red, green, blue])
  }
}

test "a renaming leaves as much unchanged part by part as in the written-out polynomial" (
  seed: u64,
) {
  var rng = random.new(seed)
  index = random_recipe(edit rng, 3 + rng.below(22), 6).built()
  written = index.written_out()
  var budget = Budget.unlimited()
  for total in 2..=index.positions {
    amount = 1 + rng.below(total / 2)
    swapped = Split { moving: 2 * amount, staying: total - 2 * amount }
    var groups: List<Alike> = [Alike { colors: 2, amount }]
    if swapped.staying > 0 { groups.push(Alike { colors: 1, amount: swapped.staying }) }
    expect index.unchanged_by_parts(2, swapped, edit budget).mul(written.denominator)
      == unchanged_by_trades(written.numerator, groups)

    if total % 3 != 0 { continue }
    by_swap =
      index.unchanged_by_parts(2, Split { moving: total / 3 * 2, staying: total / 3 }, edit budget)
    by_turn = index.unchanged_by_parts(3, Split { moving: total, staying: 0 }, edit budget)
    expect by_swap.mul(nat(3)).add(by_turn.mul(nat(2))).mul(written.denominator)
      == unchanged_by_trades(written.numerator, [Alike { colors: 3, amount: total / 3 }])
  }
}

fn CycleIndex.unchanged_by_parts(self, colors: Positive, split: Split, edit budget: Budget) -> Nat {
  structure = @structure()
  trades_by_parts.unchanged(structure, structure.root, colors, split, edit budget)
}

test "the quotient from the parts is too large just when the polynomial's term says so" (
  seed: u64,
) {
  var rng = random.new(seed)
  index = random_recipe(edit rng, rng.below(25), 6).built()
  written = index.written_out()
  total = index.positions - rng.below(2) * rng.below(index.positions + 1)
  weight = written.numerator.terms.get(cycle_types.uniform(1, total)) else return

  // Alternatives with no positions multiply the quotient, so these are just under 2^63 and just
  // over.
  red = rng.below(total + 1)
  amounts = [red, total - red]
  unmoved = weight.mul(row(total).big_count_with(amounts))
  under = written.denominator.mul(nat(Int.max_value())).div_rem(unmoved)?.quotient
    else panic("it isn't 0")
  over = written.denominator.shl(63).div_rem(unmoved)?.quotient.add(nat(1)) else panic("it isn't 0")
  expect not amounts_quotient.plainly_overflows(index.copied(under).structure(), amounts, nat(1))
  expect amounts_quotient.plainly_overflows(index.copied(over).structure(), amounts, nat(1))
}

// The arrangements with at least this many positions, from the written-out polynomial.
fn CycleIndex.count_from(self, positions: Int, colors: Nat) -> Nat {
  var total = Nat.zero()
  for term in @terms() {
    if cycle_types.position_count(term.cycles) < positions { continue }
    total = total.add(term.weight.mul(colors.pow(cycle_types.cycle_count(term.cycles))))
  }

  total.div_rem(@denominator())?.quotient else panic("it isn't 0")
}

// Asks with the fewest spare bits that the true count fits in.
fn expect_no_false_overflow(index: CycleIndex, colors: Nat) {
  structure = index.structure()
  for positions in 0..=index.positions + 1 {
    spare = max(index.count_from(positions, colors).bit_length() - 63, 0)
    expect not large_alternatives.plainly_overflows(
      structure, structure.root, colors, positions, spare,
    )
  }
}

// Some of its alternatives come many times over, so that the small ones may outnumber the large.
fn random_lopsided(edit rng: Rng, size: Size, depth: Size) -> CycleIndex {
  decreases depth

  if depth == 0 {
    shape = random_recipe(edit rng, size, 4).built()
    return if rng.below(2) == 0 { shape } else { shape.copied(nat(1).shl(rng.below(80))) }
  }

  part = rng.below(size + 1)
  left = random_lopsided(edit rng, part, depth - 1)
  match rng.below(4) {
    0 | 1 => left.plus(random_lopsided(edit rng, size, depth - 1))
    2 => left.beside(random_lopsided(edit rng, size - part, depth - 1))
    else => left.of(random_lopsided(edit rng, size / max(part, 1), depth - 1))
  }
}

test "arrangements with enough positions are never said to be more than they are" (seed: u64) {
  var rng = random.new(seed)
  index = random_lopsided(edit rng, rng.below(8), 1 + rng.below(3))
  expect_no_false_overflow(index, nat(1).shl(rng.below(3) * rng.below(12)))
}

test "nor are they when it's the many copies that make them many" {
  outer = each(row(70), ring(66).plus(row(3)), row(2).copied(nat(1).shl(70)).plus(ring(9)))
  inner = each(row(0).plus(row(1)), row(1).plus(row(2)), row(0).copied(nat(200)).plus(row(1)))
  expect_no_false_overflow(outer.of(inner), nat(each(1, 3)))
}

test "nor when a few copies hold very many small alternatives" {
  many_small = row(each(0, 1)).copied(nat(1).shl(70))
  outer = each(unordered(2), ring(3), many_small.plus(row(2)))
  expect_no_false_overflow(outer.of(each(row(2), many_small.plus(row(3)))), nat(1))
}

test "the largest multiple of a count that fits isn't refused, where every color is used" (
  seed: u64,
) {
  var rng = random.new(seed)
  index = random_lopsided(edit rng, rng.below(13), rng.below(3))
  sizes = List.filled_by(rng.below(4), _ => rng.below(4))
  count = index.big_count_families_using_all(sizes)
  if nat(Int.max_value()).div_rem(count) is some(times) and not times.quotient.is_zero() {
    expect nat(index.copied(times.quotient).count_families_using_all(sizes))
      == count.mul(times.quotient)
  } else if count.is_zero() {
    expect index.count_families_using_all(sizes) == 0
  } else {
    expect index.count_families_using_all(sizes) fails CountOverflow {}
  }
}

// A sum of this many of the structure.
fn CycleIndex.copied(self, times: Nat) -> CycleIndex {
  var empty = row(0)
  for bit in reverse 0..times.bit_length() - 1 {
    empty = empty.plus(empty)
    if times.has_bit(bit) { empty = empty.plus(row(0)) }
  }

  @beside(empty)
}

test "one family that's all used is given up to the largest Int, and refused past it" (seed: u64) {
  var rng = random.new(seed)
  index = random_recipe(edit rng, 1 + rng.below(14), 6).built()
  sizes = [1 + rng.below(max(index.positions, 1))]
  count = index.big_count_families_using_all(sizes)
  most = nat(Int.max_value()).div_rem(count)?.quotient else return
  expect nat(index.copied(most).count_families_using_all(sizes)) == count.mul(most)
  expect index.copied(most.add(nat(1))).count_families_using_all(sizes) fails CountOverflow {}
}
